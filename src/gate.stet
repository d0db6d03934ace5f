// The keeper lets goods leave, all at once or in parts, or strikes out an entry that was a mistake.
import calls { Seen }
import server/backend { Tx }
import ./access
import ./charges
import ./consignment { Consignment, Details, Exit, Name, Part, Reason }
import ./days { Day }
import ./roles
import ./state { State }
import ./tariff { Bill }

// What the keeper sees while taking the money. If midnight adds to the bill, the entry is corrected
// or another part leaves in the meantime, the release is refused. So the register never says that
// another amount was paid, and a second press can't let out a second part.
pub data Checkout { number: Int, details: Details, remaining: Int, per_space: Bill }

pub fn Checkout.new(number: Int, goods: Consignment, today: Day) -> Checkout {
  Checkout {
    number,
    details: goods.details,
    remaining: goods.remaining(),
    per_space: charges.bill_for(goods, 1, today),
  }
}

export mutation release(
  edit db: State,
  edit tx: Tx,
  seen: Seen<Checkout>,
  spaces: Int,
  collected_by: Name,
) {
  spec shown = seen.value

  // Goods are never kept from a keeper who has the right bill, unless a hold is open or they're her
  // own.
  claim succeeds
    == (roles.with_rank(old tx.role) is :keeper
      and (old db).saved(shown.number) is some(was)
      and was.exit is none
      and was.details.account != old tx.user_id
      and was.holds.all(hold => hold.lifted_on is not none or hold.withdrawal is not none)
      and shown.details == was.details
      and shown.remaining == was.remaining()
      and shown.per_space == charges.bill_for(was, 1, (old db).post.day_at(old tx.now))
      and 1 <= spaces <= was.remaining())

  // What's saved is what she asked for, at the price that she saw.
  claim if succeeds {
    db.saved(shown.number) is some(now)
      and now.parts().last() is some(part)
      and part.spaces == spaces
      and is_priced(part.paid, spaces, shown)
      and part.collected_by == collected_by
      and now.remaining() == shown.remaining - spaces
      and if spaces == shown.remaining { now.last_part() == part } else { now.exit is none }
  }

  claim if succeeds { db.follows_from(old db, tx, shown.number) }

  number = seen.value.number
  var goods = access.goods_for_keeper(db, access.writer(tx), number)
  if goods.holds.first_where(hold => hold.is_open()) is some(hold) {
    country = db.post.name_of(hold.country)
    fail calls.invalid("These goods can't leave. {country} still holds them for “{hold.subject}”.")
  }

  today = db.post.day_at(tx.now)
  checkout = Checkout(number, goods, today)
  message = if seen.value.remaining > checkout.remaining {
    "Another part has left. Check what remains before you release any more."
  } else {
    "The bill or the details have changed. Check them, and press again."
  }

  seen.check_unchanged(checkout, message: message)
  if spaces < 1 or spaces > checkout.remaining {
    fail calls.invalid("Enter a whole number from 1 to {checkout.remaining}.", field: "spaces")
  }

  paid = charges.bill_for(goods, spaces, today)
  if spaces < checkout.remaining {
    index = goods.earlier_parts.size
    goods.earlier_parts.push(Part { day: today, spaces, collected_by, paid })
    db.record(tx, number, goods, :part_left(index))
  } else {
    goods.exit = Exit { day: today, paid, way: :collected(collected_by) }
    db.record(tx, number, goods, :closed(:collected(collected_by)))
  }
}

spec fn is_priced(paid: Bill, spaces: Int, shown: Checkout) -> Bool {
  paid.days == shown.per_space.days and paid.amount.units == shown.per_space.amount.units * spaces
}

// Once an officer has held the goods they may owe something, so they can only be released.
export mutation strike_out(edit db: State, edit tx: Tx, seen: Seen<Checkout>, reason: Reason) {
  number = seen.value.number
  var goods = access.goods_for_keeper(db, access.writer(tx), number)
  if not goods.earlier_parts.is_empty() {
    fail calls.invalid("Part of these goods has left, so their entry can't be struck out.")
  }

  if not goods.holds.is_empty() {
    fail calls.invalid("An officer has held these goods, so their entry can't be struck out.")
  }

  today = db.post.day_at(tx.now)
  seen.check_unchanged(Checkout(number, goods, today))
  goods.exit = Exit { day: today, paid: charges.owed(goods, today), way: :struck_out(reason) }

  db.record(tx, number, goods, :closed(:struck_out(reason)))
}
