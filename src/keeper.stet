// What the shed keeper does.
import calls
import server/backend { Tx }
import server/private_rows { Private }
import ./access
import ./consignment { Consignment, Details }
import ./state { State }

// Returns the goods' number. No entry is ever deleted, so the register has no gaps.
export mutation log(edit db: State, edit tx: Tx, details: Details) -> Int {
  access.check_keeper(tx)
  if not db.is_open {
    fail calls.invalid("The supervisor has to set up the post first.")
  }

  number = db.consignments.size() + 1
  db.consignments.insert(number, Private("", Consignment { details }))
  number
}
