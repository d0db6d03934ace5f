// The harms that the rules are there to prevent, from the side of whoever would suffer them. Each
// is proved from the tests that `State.rules` makes, so weakening a rule too far breaks a proof
// here.
import ./audit { is_recorded }
import ./charges { kind_of }
import ./consignment { Consignment, Details }
import ./days { Day }
import ./hold { Hold }
import ./roles { Country, Role }
import ./rules { is_fair, no_charge_is_dated_back }

pub proof fn a_free_day_stays_free(
  was: Consignment,
  now: Consignment,
  role: Role,
  by: Str,
  today: Day,
  day: Day,
) {
  require is_fair(was, now, role, by, today), was.arrived <= day < today
  claim if kind_of(now, day).is_charged { kind_of(was, day).is_charged }

  no_charge_is_dated_back(was, now, today, day)
}

// This covers today too, so an office can't be rid of a day by handing the hold on before midnight.
// The one exception is the day on which it reads an answer and asks again.
pub proof fn an_office_keeps_its_days(
  was: Consignment,
  now: Consignment,
  role: Role,
  by: Str,
  today: Day,
  day: Day,
) {
  require is_fair(was, now, role, by, today), day <= today
  claim every i in 0..was.holds.size {
    if was.holds[i].waited_on(:office, day)
        and not (day == today and is_asked_again(was.holds[i], now.holds[i])) {
      now.holds[i].waited_on(:office, day) and not kind_of(now, day).is_charged
    }
  }

  // Even that day stays the office's if an officer had marked it so.
  claim every i in 0..was.holds.size {
    every wait in was.holds[i].earlier {
      if wait.party is :office and wait.first <= day <= wait.last {
        not kind_of(now, day).is_charged
      }
    }
  }
}

spec fn is_asked_again(was: Hold, now: Hold) -> Bool {
  was.answer is not none and now.answer is none and now.waiting_on is :trader
}

// Whatever is done next, a whole day on which an answer lay unread is that office's.
pub proof fn an_unread_answer_costs_nothing(
  was: Consignment,
  now: Consignment,
  role: Role,
  by: Str,
  today: Day,
  day: Day,
) {
  require is_fair(was, now, role, by, today), day < today
  claim every i in 0..was.holds.size {
    if was.holds[i].answer is some(unread) and unread.day < day and was.holds[i].lifted_on is none {
      now.holds[i].waited_on(:office, day) and not kind_of(now, day).is_charged
    }
  }
}

// An answer frees only the days after its own, and an officer is no officer on her own goods.
pub proof fn only_officers_move_a_day(
  was: Consignment,
  now: Consignment,
  role: Role,
  by: Str,
  today: Day,
  day: Day,
) {
  require is_fair(was, now, role, by, today)
  require role is :trader | :keeper | :supervisor or was.details.account == by
  claim if day <= today or was.details.account != by {
    kind_of(now, day).is_charged == kind_of(was, day).is_charged
  }
}

// A country that has let goods go never finds that they've become other goods. This lists what may
// change, so it also covers any detail that's added later.
pub proof fn a_clearance_fits_the_goods(
  was: Consignment,
  now: Consignment,
  role: Role,
  by: Str,
  today: Day,
  country: Country,
) {
  require is_fair(was, now, role, by, today), now.was_seen_by(country)
  require every hold in now.holds { hold.country != country or hold.is_lifted() }
  claim now.details == Details {
    ..was.details,
    vehicle: now.details.vehicle,
    trader_name: now.details.trader_name,
    phone: now.details.phone,
    account: now.details.account,
  }
}

// Whatever their role, all that anyone can do to their own goods is answer a hold.
pub proof fn an_owner_only_answers(
  was: Consignment,
  now: Consignment,
  role: Role,
  by: Str,
  today: Day,
) {
  require is_fair(was, now, role, by, today), was.details.account == by
  claim now.details == was.details and now.exit is none and now.holds.size == was.holds.size
  claim every i in 0..was.holds.size {
    was.holds[i] == now.holds[i] or was.holds[i] == Hold { ..now.holds[i], answer: none }
  }
}

pub proof fn a_stranger_changes_nothing(
  was: Consignment,
  now: Consignment,
  role: Role,
  by: Str,
  today: Day,
  at: Moment,
) {
  require is_fair(was, now, role, by, today), is_recorded(was, now, by, at)
  claim if role is :trader | :supervisor { was.details.account == by }
  claim role is :keeper or now.code == was.code
}
