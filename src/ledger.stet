// Each part that has left, and each entry that was struck out: what was paid, and what the offices'
// delays excused.
import time
import server/backend { Now, User }
import ./access
import ./consignment { Consignment, Exit }
import ./days { Day, date_of }
import ./roles { Country }
import ./state { State }
import ./tariff { Bill }

pub type Kind = earlier_part | last_part | struck_out

// An entry is counted once, so only the row that closed it has the offices' days.
pub data Departure {
  number: Int,
  part: Int,  // from 1, within the entry
  kind: Kind,
  goods: Text,
  trader_name: Text,
  arrived: time.Date,
  left: time.Date,
  spaces: Int,
  first_office_days: Int = 0,
  second_office_days: Int = 0,
  paid: Bill,
}

pub data Ledger { first: time.Date, last: time.Date, entries: List<Departure> }

// It ends today unless `to` says otherwise, and begins with that month, or for a trader, a year
// before it.
export query between(user: User, db: State, now: Now, from: time.Date?, to: time.Date?) -> Ledger {
  caller = access.reader(user)
  last = to else date_of(db.post.day_at(now))
  month = last.with_day(1)
  first = from else if caller.works_here() { month } else { month.plus_months(-12) else month }

  var entries = List<Departure>()
  for number, goods in access.left_between(db, caller, first.day_number(), last.day_number()) {
    entries.append(departures(number, goods).filter(row => first <= row.left <= last))
  }

  Ledger { first, last, entries }
}

fn departures(number: Int, goods: Consignment) -> List<Departure> {
  var rows = List<Departure>()
  for index, part in goods.earlier_parts {
    rows.push(Departure(number, goods, index + 1, part.day, part.spaces, part.paid))
  }

  exit = goods.exit else return rows
  var closing = Departure(number, goods, rows.size + 1, exit.day, goods.rest(), exit.paid)
  closing.kind = if exit.way is :collected(_) { :last_part } else { :struck_out }
  closing.first_office_days = office_days(goods, exit, :first)
  closing.second_office_days = office_days(goods, exit, :second)
  rows.push(closing)
  rows
}

fn Departure.new(
  number: Int,
  goods: Consignment,
  part: Int,
  day: Day,
  spaces: Int,
  paid: Bill,
) -> Departure {
  Departure {
    number,
    part,
    kind: :earlier_part,
    goods: goods.details.goods,
    trader_name: goods.details.trader_name,
    arrived: date_of(goods.arrived),
    left: date_of(day),
    spaces,
    paid,
  }
}

// Counts the days after the free period on which the goods waited on that country's office.
fn office_days(goods: Consignment, exit: Exit, country: Country) -> Int {
  var days = 0
  for day in goods.arrived + goods.tariff.free_days..=exit.day {
    if goods.holds.any(hold => hold.country == country and hold.waited_on(:office, day)) {
      days += 1
    }
  }

  days
}
