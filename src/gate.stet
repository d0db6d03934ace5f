// The two ways that the keeper closes an entry: the goods leave, or it was a mistake.
import calls { Seen }
import server/backend { Tx }
import ./access
import ./charges
import ./consignment { Consignment, Details, Exit, Name, Reason }
import ./days { Day }
import ./roles
import ./state { State }
import ./tariff { Bill }

// What the keeper sees while taking the money. If midnight passes or the entry is corrected in the
// meantime, the release is refused, so the register never says that another amount was paid.
pub data Checkout { number: Int, details: Details, bill: Bill }

pub fn Checkout.new(number: Int, goods: Consignment, today: Day) -> Checkout {
  Checkout { number, details: goods.details, bill: charges.bill_through(goods, today) }
}

export mutation release(edit db: State, edit tx: Tx, seen: Seen<Checkout>, collected_by: Name) {
  // Goods are never kept from a keeper who has the right bill, unless a hold is open or they're her
  // own.
  claim succeeds
    == (roles.with_rank(old tx.role) is :keeper
      and (old db).saved(seen.value.number) is some(was)
      and was.exit is none
      and was.details.account != old tx.user_id
      and was.holds.all(hold => hold.lifted_on is not none)
      and seen.value.details == was.details
      and seen.value.bill == charges.bill_through(was, (old db).post.day_at(old tx.now)))
  claim if succeeds {
    db.saved(seen.value.number)?.exit is some(exit)
      and exit.paid == seen.value.bill
      and exit.way == :collected(collected_by)
  }

  claim if succeeds { db.follows_from(old db, tx, seen.value.number) }

  number = seen.value.number
  var goods = access.goods_for_keeper(db, access.writer(tx), number)
  if goods.holds.first_where(hold => not hold.is_lifted()) is some(hold) {
    country = db.post.name_of(hold.country)
    fail calls.invalid("These goods can't leave. {country} still holds them for “{hold.subject}”.")
  }

  today = db.post.day_at(tx.now)
  checkout = Checkout(number, goods, today)
  seen.check_unchanged(
    checkout,
    message: "The bill or the details have changed. Check them, and press again.",
  )
  goods.exit = Exit { day: today, paid: checkout.bill, way: :collected(collected_by) }
  db.record(tx, number, goods, :closed(:collected(collected_by)))
}

// Once an officer has held the goods they may owe something, so they can only be released.
export mutation strike_out(edit db: State, edit tx: Tx, seen: Seen<Checkout>, reason: Reason) {
  number = seen.value.number
  var goods = access.goods_for_keeper(db, access.writer(tx), number)
  if not goods.holds.is_empty() {
    fail calls.invalid("An officer has held these goods, so their entry can't be struck out.")
  }

  today = db.post.day_at(tx.now)
  checkout = Checkout(number, goods, today)
  seen.check_unchanged(checkout)
  goods.exit = Exit { day: today, paid: checkout.bill, way: :struck_out(reason) }
  db.record(tx, number, goods, :closed(:struck_out(reason)))
}
