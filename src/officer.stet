// What an officer does: places a hold, says who it's waiting on, and lifts or withdraws it.
import calls { Seen }
import time
import zone
import server/backend { Tx }
import ./access
import ./consignment { Cargo, Consignment, Details, Reason, Turn }
import ./days { Day, date_of }
import ./hold { Hold, Note, Party, Subject, Withdrawal }
import ./roles
import ./shown_hold { HoldVersion }
import ./state { State }
import ./trader_mail

// Who a hold is to wait on. An office's wait can be dated back, and otherwise it begins today.
pub data Waiting { party: Party, since: time.Date? = none, note: Note = "" }

// An office's wait begins no later than the day that the trader `answered`.
spec fn waits_as_asked(hold: Hold, asked: Waiting, answered: Day?, today: Day) -> Bool {
  first = asked.since?.day_number() else today
  hold.lifted_on is none
    and hold.waiting_on == asked.party
    and hold.since == if asked.party is :office { min(first, answered else first) } else { today }
}

export mutation place(
  edit db: State,
  edit tx: Tx,
  number: Int,
  subject: Subject,
  waiting: Waiting,
) {
  claim if succeeds {
    (old db).saved(number) is some(was)
      and db.saved_hold(number, was.holds.size) is some(placed)
      and placed.subject == subject
      and waits_as_asked(placed, waiting, none, db.post.day_at(tx.now))
  }

  claim if succeeds { db.follows_from(old db, tx, number) }

  caller = access.writer(tx)
  country = caller.officer_of()
  var goods = access.goods_for_post(db, caller, number)
  Waiting { party, note, .. } = waiting
  since = first_day(waiting, goods, db.post.day_at(tx.now))

  index = goods.holds.size
  goods.holds.push(Hold { country, subject, note, waiting_on: party, since })
  db.record(tx, number, goods, :placed(Turn { index, party, since, note }))
  if party is :trader { trader_mail.tell_trader(edit tx, number, goods, :needed) }
}

export mutation pass(edit db: State, edit tx: Tx, seen: Seen<HoldVersion>, waiting: Waiting) {
  spec named = seen.value
  claim if succeeds {
    (old db).saved_hold(named.number, named.index) is some(was)
      and db.saved_hold(named.number, named.index) is some(passed)
      and waits_as_asked(passed, waiting, was.answer?.day, db.post.day_at(tx.now))
  }

  claim if succeeds { db.follows_from(old db, tx, named.number) }

  HoldVersion { number, index, .. } = seen.value
  var goods = goods_as_seen(db, tx, seen)
  Waiting { party, note, .. } = waiting
  today = db.post.day_at(tx.now)
  since = first_day(waiting, goods, today)

  edit hold = goods.holds[index]
  if party is :office { hold.take_over(since, today) } else { hold.pass_to(:trader, today, today) }
  hold.note = note
  turn = Turn { index, party, since: hold.since, note }
  db.record(tx, number, goods, :passed(turn))
  if party is :trader { trader_mail.tell_trader(edit tx, number, goods, :needed) }
}

// An officer can always end an open hold of her own country, as she last saw it, unless the goods
// are hers.
spec fn may_end(db: State, tx: Tx, named: HoldVersion) -> Bool {
  db.saved(named.number) is some(was)
    and was.exit is none
    and was.details.account != tx.user_id
    and was.holds.get(named.index) is some(hold)
    and hold.lifted_on is none
    and hold.withdrawal is none
    and roles.with_rank(tx.role).country() == hold.country
    and named == HoldVersion(named.number, was, named.index)
}

// A lifting clears the goods, so unlike other decisions on a hold, it's for the cargo that she saw.
export mutation lift(edit db: State, edit tx: Tx, seen: Seen<HoldVersion>, cargo: Seen<Cargo>) {
  spec named = seen.value
  claim succeeds
    == (may_end(old db, old tx, named)
      and (old db).saved(named.number) is some(was)
      and was.details.goods == cargo.value.goods
      and was.details.spaces == cargo.value.spaces
      and was.details.bound_for == cargo.value.bound_for)
  claim if succeeds {
    db.saved_hold(named.number, named.index)?.lifted_on == db.post.day_at(tx.now)
  }

  claim if succeeds { db.follows_from(old db, tx, named.number) }

  HoldVersion { number, index, .. } = seen.value
  var goods = goods_as_seen(db, tx, seen)
  cargo.check_unchanged(
    goods.details.cargo(),
    message: "The goods have changed since you saw them. Check them, and press Lift again.",
  )

  today = db.post.day_at(tx.now)
  goods.holds[index].lift(today, goods.revision())
  db.record(tx, number, goods, :lifted(index))
  trader_mail.tell_if_ready(edit tx, number, goods)
}

// Takes back a hold that was placed by mistake.
export mutation withdraw(edit db: State, edit tx: Tx, seen: Seen<HoldVersion>, reason: Reason) {
  spec named = seen.value

  // Just those who could lift it can withdraw it, whatever has become of the goods.
  claim succeeds == may_end(old db, old tx, named)
  claim if succeeds {
    db.saved_hold(named.number, named.index)?.withdrawal
      == Withdrawal { day: db.post.day_at(tx.now), reason }
  }

  claim if succeeds { db.follows_from(old db, tx, named.number) }

  HoldVersion { number, index, .. } = seen.value
  var goods = goods_as_seen(db, tx, seen)
  goods.holds[index].withdrawal = Withdrawal { day: db.post.day_at(tx.now), reason }
  db.record(tx, number, goods, :withdrawn(index))
  trader_mail.tell_if_ready(edit tx, number, goods)
}

// Signs off goods that her country has no reason to hold. That's saved as a hold on her own office,
// which is lifted as it's placed.
export mutation clear(edit db: State, edit tx: Tx, number: Int, seen: Seen<Details>) {
  claim if succeeds { db.saved(number)?.details == seen.value }
  claim if succeeds { db.follows_from(old db, tx, number) }

  caller = access.writer(tx)
  country = caller.officer_of()
  var goods = access.goods_for_post(db, caller, number)
  if goods.stance_of(country) is not :not_seen {
    fail calls.invalid("Your office has already dealt with these goods.")
  }

  seen.check_unchanged(goods.details)

  today = db.post.day_at(tx.now)
  goods.holds.push(Hold {
    country,
    subject: "Routine check",
    waiting_on: :office,
    since: today,
    lifted_on: today,
    revision: goods.revision(),
  })

  db.record(tx, number, goods, :cleared(country))
  trader_mail.tell_if_ready(edit tx, number, goods)
}

fn goods_as_seen(db: State, tx: Tx, seen: Seen<HoldVersion>) -> Consignment {
  claim if succeeds { db.has_saved(seen.value.number, result) }

  HoldVersion { number, index, .. } = seen.value
  goods = access.goods_with_own_hold(db, access.writer(tx), number, index)
  seen.check_unchanged(HoldVersion(number, goods, index))
  goods
}

// An office can own up to a delay afterward, but a trader is never blamed for days before they were
// asked.
fn first_day(waiting: Waiting, goods: Consignment, today: Day) -> Day {
  claim if succeeds {
    result <= today and (waiting.party is :office or result == today)
  }

  since = (waiting.since else return today).day_number()
  if waiting.party is :trader and since != today {
    fail calls.invalid("A wait on the trader can only begin today.", field: "since")
  }

  // A part's limit is the tighter one, so it's the one for a refusal to give.
  check_after_parts(since, goods, today)
  check_within_stay(since, goods, today)
  since
}

// A part has paid for the days before it left. If the clock has since been set back to one of
// those, a wait can still begin today.
fn check_after_parts(since: Day, goods: Consignment, today: Day) {
  latest = goods.earlier_parts.last() else return
  if min(latest.day, today) <= since <= today { return }
  left = zone.format("%B %-d, %Y", date_of(latest.day).start_of_day())
  fail calls.invalid(
    "Choose a day from {left}, when the latest part left, to today.",
    field: "since",
  )
}

fn check_within_stay(since: Day, goods: Consignment, today: Day) {
  if goods.arrived <= since <= today { return }
  fail calls.invalid("Choose a day from the goods' arrival to today.", field: "since")
}
