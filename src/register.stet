// The goods that are in the shed now.
import time
import server/backend { Now, User }
import ./access
import ./charges
import ./consignment { Consignment, Stance }
import ./days { Day, date_of }
import ./standing { Status, status_of }
import ./state { State }
import ./tariff { Bill }

pub data Listed {
  number: Int,
  goods: Text,
  trader_name: Text,
  vehicle: Text,
  spaces: Int,  // that remain
  arrived: time.Date,
  first: Stance,
  second: Stance,
  status: Status,
  bill: Bill,
}

export query in_shed(user: User, db: State, now: Now) -> List<Listed> {
  list(access.all_in_shed(db, access.reader(user)), db.post.day_at(now))
}

pub fn list(all: Map<Int, Consignment>, today: Day) -> List<Listed> {
  all.map((number, goods) => listed(number, goods, today))
}

fn listed(number: Int, goods: Consignment, today: Day) -> Listed {
  Listed {
    number,
    goods: goods.details.goods,
    trader_name: goods.details.trader_name,
    vehicle: goods.details.vehicle,
    spaces: goods.remaining(),
    arrived: date_of(goods.arrived),
    first: goods.stance_of(:first),
    second: goods.stance_of(:second),
    status: status_of(goods),
    bill: charges.owed(goods, today),
  }
}
