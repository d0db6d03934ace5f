// What the shed keeper does.
import calls
import time
import server/backend { Tx }
import ./access
import ./consignment { Consignment, Details }
import ./days { Day }
import ./state { State }

// The free period runs from the arrival, so a slip in the month or the year would use it up.
const most_days_late = 14

// Returns the goods' number. No entry is ever deleted, so the register has no gaps.
export mutation log(edit db: State, edit tx: Tx, details: Details, arrived: time.Date) -> Int {
  access.writer(tx).check_keeper()
  if not db.is_open {
    fail calls.invalid("The supervisor has to set up the post first.")
  }

  check_arrival(arrived.day_number(), db.post.day_at(tx.now))
  goods = Consignment { details, arrived: arrived.day_number(), tariff: db.post.tariff }
  number = db.consignments.size() + 1
  if db.consignments.has(number) { panic("the register has a gap") }
  db.record(tx, number, goods, :logged)
  number
}

fn check_arrival(arrived: Day, today: Day) {
  if arrived > today {
    fail calls.invalid("Goods can't be logged before they arrive.", field: "arrived")
  }

  if arrived < today - most_days_late {
    fail calls.invalid("Choose a day within the last {most_days_late} days.", field: "arrived")
  }
}
