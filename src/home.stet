// What each person sees first.
import time
import server/backend { Now, User }
import ./access
import ./access { Caller }
import ./consignment { Cargo, Consignment }
import ./days { date_of }
import ./register
import ./register { Listed }
import ./roles { Country }
import ./shown_hold { ShownHold }
import ./standing { Standing }
import ./state { State }

pub type Home = own_goods(List<Standing>) | desk(Desk) | shed(List<Listed>)

export query mine(user: User, db: State, now: Now) -> Home {
  (caller, today) = (access.reader(user), db.post.day_at(now))
  if not caller.works_here() {
    return :own_goods(
      access.own_in_shed(db, caller).map((number, goods) => Standing(number, goods, today))
    )
  }

  in_shed = access.all_in_shed(db, caller)
  if caller.country() is some(country) { return :desk(Desk(caller, country, in_shed)) }
  :shed(register.list(in_shed, today))
}

pub data Job { cargo: Cargo, trader_name: Text, is_own: Bool, hold: ShownHold }
pub data Arrival { key number: Int, goods: Text, trader_name: Text, arrived: time.Date }

// One office's work. Each list begins with what has waited longest.
pub data Desk {
  country: Country,
  answered: List<Job> = [],
  with_us: List<Job> = [],
  with_traders: List<Job> = [],
  unseen: List<Arrival> = [],
}

fn Desk.new(caller: Caller, country: Country, in_shed: Map<Int, Consignment>) -> Desk {
  var desk = Desk { country }
  for number, goods in in_shed { desk.add(caller, number, goods) }

  desk.answered.sort_by(job => job.hold.since)
  desk.with_us.sort_by(job => job.hold.since)
  desk.with_traders.sort_by(job => job.hold.since)
  desk.unseen.sort_by(arrival => arrival.arrived)
  desk
}

fn Desk.add(edit self, caller: Caller, number: Int, entry: Consignment) {
  (goods, trader_name) = (entry.details.goods, entry.details.trader_name)
  if entry.stance_of(@country) is :not_seen {
    @unseen.push(Arrival { number, goods, trader_name, arrived: date_of(entry.arrived) })
  }

  for index, saved in entry.holds {
    if saved.country != @country or not saved.is_open() { continue }
    hold = ShownHold(number, entry, index)
    job = Job { cargo: entry.details.cargo(), trader_name, is_own: caller.owns(entry), hold }
    match job.hold.state {
      :answered(_) => @answered.push(job)
      :with_office => @with_us.push(job)
      :with_trader => @with_traders.push(job)
      :lifted | :withdrawn(_) => panic("the hold is open")
    }
  }
}
