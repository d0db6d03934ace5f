// What an officer does: places a hold, says who it's waiting on, and lifts it.
import calls { Seen }
import time
import server/backend { Tx }
import ./access
import ./consignment { Consignment, Details, Turn }
import ./days { Day }
import ./hold { Hold, Note, Party, Subject }
import ./shown_hold { HoldVersion }
import ./state { State }
import ./trader_mail

// Who a hold is to wait on. An office's wait can be dated back, and otherwise it begins today.
pub data Waiting { party: Party, since: time.Date? = none, note: Note = "" }

export mutation place(
  edit db: State,
  edit tx: Tx,
  number: Int,
  subject: Subject,
  waiting: Waiting,
) {
  caller = access.writer(tx)
  country = caller.officer_of()
  var goods = access.goods_in_shed(db, caller, number)
  Waiting { party, note, .. } = waiting
  since = first_day(waiting, goods.arrived, db.post.day_at(tx.now))

  index = goods.holds.size
  goods.holds.push(Hold { country, subject, note, waiting_on: party, since })
  db.record(tx, number, goods, :placed(Turn { index, party, since, note }))
  if party is :trader { trader_mail.tell_trader(edit tx, number, goods, :needed) }
}

export mutation pass(edit db: State, edit tx: Tx, seen: Seen<HoldVersion>, waiting: Waiting) {
  HoldVersion { number, index, .. } = seen.value
  var goods = goods_as_seen(db, tx, seen)
  Waiting { party, note, .. } = waiting
  today = db.post.day_at(tx.now)
  since = first_day(waiting, goods.arrived, today)

  edit hold = goods.holds[index]
  if party is :office { hold.take_over(since, today) } else { hold.pass_to(:trader, today, today) }
  hold.note = note
  turn = Turn { index, party, since: hold.since, note }
  db.record(tx, number, goods, :passed(turn))
  if party is :trader { trader_mail.tell_trader(edit tx, number, goods, :needed) }
}

export mutation lift(edit db: State, edit tx: Tx, seen: Seen<HoldVersion>) {
  HoldVersion { number, index, .. } = seen.value
  var goods = goods_as_seen(db, tx, seen)
  today = db.post.day_at(tx.now)
  goods.holds[index].lift(today)
  db.record(tx, number, goods, :lifted(index))
  trader_mail.tell_if_cleared(edit tx, number, goods)
}

// Signs off goods that her country has no reason to hold. That's saved as a hold on her own office,
// which is lifted as it's placed.
export mutation clear(edit db: State, edit tx: Tx, number: Int, seen: Seen<Details>) {
  caller = access.writer(tx)
  country = caller.officer_of()
  var goods = access.goods_in_shed(db, caller, number)
  if goods.was_seen_by(country) {
    fail calls.invalid("Your office has already dealt with these goods.")
  }

  seen.check_unchanged(goods.details)

  today = db.post.day_at(tx.now)
  goods.holds.push(Hold {
    country,
    subject: "Routine check",
    waiting_on: :office,
    since: today,
    lifted_on: today,
  })

  db.record(tx, number, goods, :cleared(country))
  trader_mail.tell_if_cleared(edit tx, number, goods)
}

fn goods_as_seen(db: State, tx: Tx, seen: Seen<HoldVersion>) -> Consignment {
  claim if succeeds { db.has_saved(seen.value.number, result) }

  HoldVersion { number, index, .. } = seen.value
  goods = access.goods_with_own_hold(db, access.writer(tx), number, index)
  seen.check_unchanged(HoldVersion(number, goods, index))
  goods
}

// An office can own up to a delay afterward, but a trader is never blamed for days before they were
// asked.
fn first_day(waiting: Waiting, arrived: Day, today: Day) -> Day {
  claim if succeeds {
    result <= today and (waiting.party is :office or result == today)
  }

  since = (waiting.since else return today).day_number()
  if waiting.party is :trader and since != today {
    fail calls.invalid("A wait on the trader can only begin today.", field: "since")
  }

  if since < arrived or since > today {
    fail calls.invalid("Choose a day from the goods' arrival to today.", field: "since")
  }

  since
}
