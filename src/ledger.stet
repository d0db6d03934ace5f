// The entries that have been closed: what was paid, and what the offices' delays excused.
import time
import server/backend { Now, User }
import ./access
import ./consignment { Consignment, Exit }
import ./days { date_of }
import ./roles { Country }
import ./state { State }
import ./tariff { Bill }

pub data Closed {
  number: Int,
  goods: Text,
  trader_name: Text,
  arrived: time.Date,
  left: time.Date,
  is_struck_out: Bool,
  first_office_days: Int,
  second_office_days: Int,
  paid: Bill,
}

pub data Ledger { first: time.Date, last: time.Date, entries: List<Closed> }

// It ends today unless `to` says otherwise, and begins with that month, or for a trader, a year
// before it.
export query between(user: User, db: State, now: Now, from: time.Date?, to: time.Date?) -> Ledger {
  caller = access.reader(user)
  last = to else date_of(db.post.day_at(now))
  month = last.with_day(1)
  first = from else if caller.works_here() { month } else { month.plus_months(-12) else month }

  var entries = List<Closed>()
  for number, goods in access.closed_between(db, caller, first.day_number(), last.day_number()) {
    if goods.exit is some(exit) { entries.push(Closed(number, goods, exit)) }
  }

  Ledger { first, last, entries }
}

fn Closed.new(number: Int, goods: Consignment, exit: Exit) -> Closed {
  Closed {
    number,
    goods: goods.details.goods,
    trader_name: goods.details.trader_name,
    arrived: date_of(goods.arrived),
    left: date_of(exit.day),
    is_struck_out: exit.way is :struck_out(_),
    first_office_days: office_days(goods, exit, :first),
    second_office_days: office_days(goods, exit, :second),
    paid: exit.paid,
  }
}

// Counts the days after the free period on which the goods waited on that country's office.
fn office_days(goods: Consignment, exit: Exit, country: Country) -> Int {
  var days = 0
  for day in goods.arrived + goods.tariff.free_days..=exit.day {
    if goods.holds.any(hold => hold.country == country and hold.waited_on(:office, day)) {
      days += 1
    }
  }

  days
}
