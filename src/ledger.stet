// Each part that has left, and each entry that was struck out: what was paid, and what the offices'
// delays excused.
import time
import server/backend { Now, User }
import ./access
import ./consignment { Consignment, Exit, Part }
import ./days { Day, date_of }
import ./roles { Country }
import ./state { State }
import ./tariff { Bill }

pub type Kind = earlier_part | last_part | struck_out

// An entry is counted once, so only the row that closed it has the offices' days.
pub data Departure {
  number: Int,
  part: Int,  // from 1, within the entry
  kind: Kind,
  goods: Text,
  trader_name: Text,
  arrived: time.Date,
  left: time.Date,
  spaces: Int,
  first_office_days: Int,
  second_office_days: Int,
  paid: Bill,
}

pub data Ledger { first: time.Date, last: time.Date, rows: List<Departure> }

// It ends today unless `to` says otherwise, and begins with that month, or for a trader, a year
// before it.
export query between(user: User, db: State, now: Now, from: time.Date?, to: time.Date?) -> Ledger {
  caller = access.reader(user)
  last = to else date_of(db.post.day_at(now))
  month = last.with_day(1)
  first = from else if caller.works_here() { month } else { month.plus_months(-12) else month }

  var rows = List<Departure>()
  for number, goods in access.left_between(db, caller, first.day_number(), last.day_number()) {
    rows.append(departures(number, goods).filter(row => first <= row.left <= last))
  }

  Ledger { first, last, rows }
}

fn departures(number: Int, goods: Consignment) -> List<Departure> {
  if goods.exit is some(Exit { day, paid, way: :struck_out(_) }) {
    return [Departure(number, goods, :struck_out, 1, day, goods.details.spaces, paid)]
  }

  parts = goods.parts()
  List.filled_by(parts.size, index => {
    Part { day, spaces, paid, .. } = parts[index]
    is_last = goods.exit is not none and index == parts.size - 1
    kind = if is_last { Kind.last_part } else { :earlier_part }
    Departure(number, goods, kind, index + 1, day, spaces, paid)
  })
}

fn Departure.new(
  number: Int,
  goods: Consignment,
  kind: Kind,
  part: Int,
  day: Day,
  spaces: Int,
  paid: Bill,
) -> Departure {
  closes_entry = kind is not :earlier_part
  Departure {
    number,
    part,
    kind,
    goods: goods.details.goods,
    trader_name: goods.details.trader_name,
    arrived: date_of(goods.arrived),
    left: date_of(day),
    spaces,
    first_office_days: if closes_entry { office_days(goods, :first, day) } else { 0 },
    second_office_days: if closes_entry { office_days(goods, :second, day) } else { 0 },
    paid,
  }
}

// Counts the days after the free period on which the goods waited on that country's office.
fn office_days(goods: Consignment, country: Country, last: Day) -> Int {
  var days = 0
  for day in goods.arrived + goods.tariff.free_days..=last {
    if goods.holds.any(hold => hold.country == country and hold.waited_on(:office, day)) {
      days += 1
    }
  }

  days
}
