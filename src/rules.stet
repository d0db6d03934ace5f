// How an entry in the register may change. `State.rules` holds every change to these. Each takes
// the entry as it `was`, and as it is `now`.
import ./charges { bill_for, kind_of, owed }
import ./consignment { Consignment }
import ./days { Day }
import ./hold { Hold, Wait }
import ./post { Post }
import ./roles { Country, Role }

pub fn is_fair(
  was: Consignment,
  now: Consignment,
  given_role: Role,
  user_id: Str,
  today: Day,
) -> Bool {
  // On their own goods, everyone is only a trader.
  role = if was.details.account == user_id { Role.trader } else { given_role }

  // An entry that's closed never changes.
  was.exit is none
    // Only a keeper corrects the details.
    and (role is :keeper or now.details == was.details)
    and keeps_cargo(was, now)
    and counts_revisions(was, now, today)
    and keeps_terms(was, now)
    and keeps_code(was, now)
    and keeps_history(was, now)
    and keeps_holds(was, now)
    and touches_only_own_holds(was, now, role)
    and withdraws_plainly(was, now, today)
    and only_owner_answers(was, now, role, user_id)
    and keeps_answers(was, now, today)
    and keeps_dates(was, now, today)
    and spares_the_past(was, now, today)
    and keeps_parts(was, now)
    and leaves_only_when_unheld(was, now)
    and strikes_out_only_untouched(now)
    and leaves_paid(was, now, role, today)
    and part_leaves_paid(was, now, role, today)
}

// This doesn't call `Role.country`, so that a slip there would break a rule.
table serves(role: Role, country: Country) -> Bool {
  :first_officer  | :first  => true
  :second_officer | :second => true
  _               | _       => false
}

// Nor does this call `Hold.is_open`.
fn has_ended(hold: Hold) -> Bool { hold.lifted_on is not none or hold.withdrawal is not none }

// Goods are logged at the post's tariff, within 14 days of arriving, with nothing yet done to them.
pub fn is_fresh(now: Consignment, post: Post, today: Day) -> Bool {
  now.holds.is_empty()
    and now.earlier_parts.is_empty()
    and now.exit is none
    and now.revised_on.is_empty()
    and now.tariff == post.tariff
    and today - 14 <= now.arrived <= today
}

// This doesn't call `Details.cargo`, so that a slip there would break a rule.
fn is_same_goods(was: Consignment, now: Consignment) -> Bool {
  now.details.goods == was.details.goods
    and now.details.spaces == was.details.spaces
    and now.details.bound_for == was.details.bound_for
}

// What the goods are only changes while each country that has looked at them still holds them,
// and no part has left. A withdrawn hold was no look at them, and nor is an outdated lifting.
fn keeps_cargo(was: Consignment, now: Consignment) -> Bool {
  if is_same_goods(was, now) { return true }
  was.earlier_parts.is_empty() and was.holds.all(seen => {
    seen.withdrawal is not none
      or (was.lifting_of(seen) is some(lifting) and lifting.is_outdated())
      or was.holds.any(open => open.country == seen.country and not has_ended(open))
  })
}

// Each change to what the goods are begins a revision, today, and a hold is lifted for the latest.
fn counts_revisions(was: Consignment, now: Consignment, today: Day) -> Bool {
  now.revised_on
      == (if is_same_goods(was, now) { was.revised_on } else { was.revised_on + [today] })
    and every i in 0..now.holds.size {
      now.holds[i].lifted_on == was.holds.get(i)?.lifted_on
        or now.holds[i].revision == was.revised_on.size
    }
}

// Goods keep the tariff and the arrival that they were logged with.
fn keeps_terms(was: Consignment, now: Consignment) -> Bool {
  now.arrived == was.arrived and now.tariff == was.tariff
}

// A receipt's code lasts until the goods are taken off an account, which only a keeper can do.
fn keeps_code(was: Consignment, now: Consignment) -> Bool {
  now.code == was.code or leaves_account(was, now)
}

pub fn leaves_account(was: Consignment, now: Consignment) -> Bool {
  was.details.account is not none and now.details.account != was.details.account
}

// No line of the history is ever changed.
fn keeps_history(was: Consignment, now: Consignment) -> Bool {
  was.history.size <= now.history.size
    and every i in 0..was.history.size { now.history[i] == was.history[i] }
}

// A hold is never removed, renamed or given to the other country, and one that has ended never
// changes.
fn keeps_holds(was: Consignment, now: Consignment) -> Bool {
  was.holds.size <= now.holds.size and every i in 0..was.holds.size {
    now.holds[i].country == was.holds[i].country
      and now.holds[i].subject == was.holds[i].subject  // The history calls it by this.
      and (not has_ended(was.holds[i]) or now.holds[i] == was.holds[i])
  }
}

// Only a country's own officers place, change, lift or withdraw its holds.
fn touches_only_own_holds(was: Consignment, now: Consignment, role: Role) -> Bool {
  every i in 0..now.holds.size {
    serves(role, now.holds[i].country)
      or (i < was.holds.size and is_same_but_for_answer(was.holds[i], now.holds[i]))
  }
}

fn is_same_but_for_answer(was: Hold, now: Hold) -> Bool {
  now == Hold { ..was, answer: now.answer }
}

// A hold is withdrawn today, and keeps its waits and its answer as they were. None is placed
// withdrawn.
fn withdraws_plainly(was: Consignment, now: Consignment, today: Day) -> Bool {
  every i in 0..now.holds.size {
    now.holds[i].withdrawal == was.holds.get(i)?.withdrawal
      or (i < was.holds.size
        and now.holds[i].withdrawal?.day == today
        and is_same_but_for_withdrawal(was.holds[i], now.holds[i]))
  }
}

fn is_same_but_for_withdrawal(was: Hold, now: Hold) -> Bool {
  now == Hold { ..was, withdrawal: now.withdrawal }
}

// An officer clears an answer when she has dealt with it, but can't put words in a trader's mouth.
fn only_owner_answers(was: Consignment, now: Consignment, role: Role, user_id: Str) -> Bool {
  every i in 0..now.holds.size {
    now.holds[i].answer == was.holds.get(i)?.answer
      or was.details.account == user_id
      or (now.holds[i].answer is none and serves(role, now.holds[i].country))
  }
}

// An answer's date decides whose days follow, so it has to be true, and the office has to heed it.
fn keeps_answers(was: Consignment, now: Consignment, today: Day) -> Bool {
  every i in 0..min(was.holds.size, now.holds.size) {
    is_answered_in_turn(was.holds[i], now.holds[i], today)
      and heeds_answer(was.holds[i], now.holds[i], today)
  }
}

// A new answer is dated today, and is to a hold that's waiting on the trader by then.
fn is_answered_in_turn(was: Hold, now: Hold, today: Day) -> Bool {
  (none, some(given)) = (was.answer, now.answer) else return true
  given.day == today
    and was.waiting_on is :trader
    and was.since <= today
    and is_same_but_for_answer(was, now)
}

// An answer stands until the office takes on the days since it was given, or asks again.
fn heeds_answer(was: Hold, now: Hold, today: Day) -> Bool {
  given = was.answer else return true
  if now.answer is not none { return is_same_but_for_withdrawal(was, now) }
  if now.earlier == was.earlier { return false }
  match now.waiting_on {
    :office => now.since <= given.day
    :trader => now.since == today and now.lifted_on is none
  }
}

// A hold is lifted today, a wait ends as `ended_waits` says, and the next begins today unless it's
// an office's. That can go back to the arrival, or to the day that the latest part left.
fn keeps_dates(was: Consignment, now: Consignment, today: Day) -> Bool {
  earliest = max(was.arrived, was.earlier_parts.last()?.day else was.arrived)
  every i in 0..now.holds.size {
    if i < was.holds.size {
      change_is_dated(was.holds[i], now.holds[i], earliest, today)
    } else {
      new_hold_is_dated(now.holds[i], earliest, today)
    }
  }
}

fn new_hold_is_dated(hold: Hold, earliest: Day, today: Day) -> Bool {
  hold.earlier.is_empty()
    and hold.answer is none
    and (hold.lifted_on else today) == today
    and begins_in_time(hold, earliest, today)
}

fn change_is_dated(was: Hold, now: Hold, earliest: Day, today: Day) -> Bool {
  if now.lifted_on != was.lifted_on and now.lifted_on != today { return false }
  if now.earlier == was.earlier {
    return now.waiting_on == was.waiting_on and now.since == was.since
  }

  is_from_answer = now.waiting_on is :office and was.answer?.day == now.since
  now.earlier == was.earlier + ended_waits(was, today)
    and (is_from_answer or begins_in_time(now, earliest, today))
}

// A wait ends today, or on an earlier day if it was answered then. The whole days between an answer
// and today are the office's.
fn ended_waits(was: Hold, today: Day) -> List<Wait> {
  marked = Wait { party: was.waiting_on, first: was.since, last: today }
  given = was.answer else return [marked]
  if given.day >= today { return [marked] }
  answered = Wait { ..marked, last: given.day }
  if given.day == today - 1 { return [answered] }
  [answered, Wait { party: :office, first: given.day + 1, last: today - 1 }]
}

fn begins_in_time(hold: Hold, earliest: Day, today: Day) -> Bool {
  hold.since == today or (hold.waiting_on is :office and earliest <= hold.since < today)
}

// No earlier day is taken from an office's account, or added to the trader's.
fn spares_the_past(was: Consignment, now: Consignment, today: Day) -> Bool {
  every i in 0..now.holds.size {
    every day in was.arrived..today {
      if i < was.holds.size {
        change_spares(was.holds[i], now.holds[i], day)
      } else {
        new_hold_spares(now.holds[i], day)
      }
    }
  }
}

fn new_hold_spares(hold: Hold, day: Int) -> Bool {
  not hold.waited_on(:trader, day) and not ended_before(hold, day)
}

fn change_spares(was: Hold, now: Hold, day: Int) -> Bool {
  (now.waited_on(:office, day) or not was.waited_on(:office, day))
    and (was.waited_on(:trader, day) or not now.waited_on(:trader, day))
    and (ended_before(was, day) or not ended_before(now, day))
}

fn ended_before(hold: Hold, day: Int) -> Bool { hold.lifted_on is some(lifted) and lifted < day }

// What those rules are for: a day that has gone by without a charge never gets one.
pub proof fn no_charge_is_dated_back(was: Consignment, now: Consignment, today: Day, day: Day) {
  require keeps_terms(was, now) and keeps_holds(was, now) and spares_the_past(was, now, today)
  require counts_revisions(was, now, today), was.arrived <= day < today
  claim if kind_of(now, day).is_charged { kind_of(was, day).is_charged }
}

// A part that has left never changes, and only one leaves at a time.
fn keeps_parts(was: Consignment, now: Consignment) -> Bool {
  now.earlier_parts == was.earlier_parts
    or (now.earlier_parts.last() is some(part)
      and now.earlier_parts == was.earlier_parts + [part]
      and now.exit is none)
}

// Goods leave only when every hold is lifted or withdrawn, and so does any part of them.
fn leaves_only_when_unheld(was: Consignment, now: Consignment) -> Bool {
  (now.exit is none and now.earlier_parts.size == was.earlier_parts.size)
    or now.holds.all(has_ended)
}

// An entry that an officer has held or cleared, or of which a part has left, can only be released.
// That goes for a withdrawn hold too.
fn strikes_out_only_untouched(now: Consignment) -> Bool {
  (now.holds.is_empty() and now.earlier_parts.is_empty())
    or now.exit?.way is not some(:struck_out(_))
}

// Only a keeper closes an entry, and for exactly today's bill on the spaces that remain.
fn leaves_paid(was: Consignment, now: Consignment, role: Role, today: Day) -> Bool {
  exit = now.exit else return true
  role is :keeper
    and exit.day == today
    and exit.paid == owed(was, today)
    and now.holds == was.holds
    and now.details == was.details
}

// Only a keeper lets out a part, and for exactly today's bill on its spaces. It leaves some behind,
// since the last part closes the entry.
fn part_leaves_paid(was: Consignment, now: Consignment, role: Role, today: Day) -> Bool {
  part = now.earlier_parts.get(was.earlier_parts.size) else return true
  role is :keeper
    and part.day == today
    and 1 <= part.spaces < was.remaining()
    and part.paid == bill_for(was, part.spaces, today)
    and now.holds == was.holds
    and now.details == was.details
}
