// The goods that are in the shed now.
import time
import server/backend { Now, User }
import ./access
import ./charges
import ./consignment { Consignment }
import ./days { Day, date_of }
import ./roles { Country }
import ./standing { Status, status_of }
import ./state { State }
import ./tariff { Bill }

// Where some goods stand with one country.
pub type Stance = not_seen | with_office | with_trader | cleared

pub data Listed {
  number: Int,
  goods: Text,
  trader_name: Text,
  vehicle: Text,
  spaces: Int,  // that remain
  arrived: time.Date,
  first: Stance,
  second: Stance,
  status: Status,
  bill: Bill,
}

export query in_shed(user: User, db: State, now: Now) -> List<Listed> {
  list(access.all_in_shed(db, access.reader(user)), db.post.day_at(now))
}

pub fn list(all: Map<Int, Consignment>, today: Day) -> List<Listed> {
  all.map((number, goods) => listed(number, goods, today))
}

fn listed(number: Int, goods: Consignment, today: Day) -> Listed {
  Listed {
    number,
    goods: goods.details.goods,
    trader_name: goods.details.trader_name,
    vehicle: goods.details.vehicle,
    spaces: goods.rest(),
    arrived: date_of(goods.arrived),
    first: stance_of(goods, :first),
    second: stance_of(goods, :second),
    status: status_of(goods),
    bill: charges.bill_on(goods, today),
  }
}

fn stance_of(goods: Consignment, country: Country) -> Stance {
  if not goods.was_seen_by(country) { return :not_seen }
  open = goods.holds.filter(hold => hold.country == country and hold.is_open())
  if open.is_empty() { return :cleared }
  if open.any(hold => hold.whose_move() is some(:office)) { :with_office } else { :with_trader }
}
