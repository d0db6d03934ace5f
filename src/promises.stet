// The harms that the rules are there to prevent, from the side of whoever would suffer them. Each
// is proved from the tests that `State.rules` makes, so weakening a rule too far breaks a proof
// here.
import ./audit { describes, is_recorded }
import ./charges { kind_of, kinds_through }
import ./consignment { Consignment, Details }
import ./days { Day }
import ./hold { Hold }
import ./post { Post }
import ./roles { Country, Role }
import ./rules { is_fair, is_fresh, no_charge_is_dated_back }

pub proof fn a_free_day_stays_free(
  was: Consignment,
  now: Consignment,
  role: Role,
  by: Str,
  today: Day,
  day: Day,
) {
  require is_fair(was, now, role, by, today), was.arrived <= day < today
  claim if kind_of(now, day).is_charged { kind_of(was, day).is_charged }

  no_charge_is_dated_back(was, now, today, day)
}

// This covers today too, so an office can't be rid of a day by handing the hold on before midnight.
// The one exception is the day on which it reads an answer and asks again.
pub proof fn an_office_keeps_its_days(
  was: Consignment,
  now: Consignment,
  role: Role,
  by: Str,
  today: Day,
  day: Day,
) {
  require is_fair(was, now, role, by, today), day <= today
  claim every i in 0..was.holds.size {
    if was.holds[i].waited_on(:office, day)
        and not (day == today and is_asked_again(was.holds[i], now.holds[i])) {
      now.holds[i].waited_on(:office, day) and not kind_of(now, day).is_charged
    }
  }

  // Even that day stays the office's if an officer had marked it so.
  claim every i in 0..was.holds.size {
    every wait in was.holds[i].earlier {
      if wait.party is :office and wait.first <= day <= wait.last {
        not kind_of(now, day).is_charged
      }
    }
  }
}

spec fn is_asked_again(was: Hold, now: Hold) -> Bool {
  was.answer is not none and now.answer is none and now.waiting_on is :trader
}

// Whatever is done next, a whole day on which an answer lay unread is that office's.
pub proof fn an_unread_answer_costs_nothing(
  was: Consignment,
  now: Consignment,
  role: Role,
  by: Str,
  today: Day,
  day: Day,
) {
  require is_fair(was, now, role, by, today), day < today
  claim every i in 0..was.holds.size {
    if was.holds[i].answer is some(unread)
        and unread.day < day
        and was.holds[i].lifted_on is none
        and day <= (was.holds[i].withdrawal?.day else day) {
      now.holds[i].waited_on(:office, day) and not kind_of(now, day).is_charged
    }
  }
}

// An answer or a correction frees only the days after its own, and an officer is no officer on her
// own goods.
pub proof fn only_officers_move_a_day(
  was: Consignment,
  now: Consignment,
  role: Role,
  by: Str,
  today: Day,
  day: Day,
) {
  require is_fair(was, now, role, by, today)
  require role is :trader | :keeper | :supervisor or was.details.account == by
  claim if day <= today
      or (was.details.account != by and now.details.cargo() == was.details.cargo()) {
    kind_of(now, day).is_charged == kind_of(was, day).is_charged
  }
}

// A country that has let goods go never finds that they've become other goods. This lists what may
// change, so it also covers any detail that's added later.
pub proof fn a_clearance_fits_the_goods(
  was: Consignment,
  now: Consignment,
  role: Role,
  by: Str,
  today: Day,
  country: Country,
) {
  require is_fair(was, now, role, by, today)
  require was.stance_of(country) is :done or now.stance_of(country) is :done
  claim now.details == Details {
    ..was.details,
    vehicle: now.details.vehicle,
    trader_name: now.details.trader_name,
    phone: now.details.phone,
    account: now.details.account,
  }
}

// Whatever their role, all that anyone can do to their own goods is answer a hold.
pub proof fn an_owner_only_answers(
  was: Consignment,
  now: Consignment,
  role: Role,
  by: Str,
  today: Day,
) {
  require is_fair(was, now, role, by, today), was.details.account == by
  claim now.details == was.details and now.exit is none and now.holds.size == was.holds.size
  claim now.earlier_parts == was.earlier_parts
  claim every i in 0..was.holds.size {
    was.holds[i] == now.holds[i] or was.holds[i] == Hold { ..now.holds[i], answer: none }
  }
}

pub proof fn a_stranger_changes_nothing(
  was: Consignment,
  now: Consignment,
  role: Role,
  by: Str,
  today: Day,
  at: Moment,
) {
  require is_fair(was, now, role, by, today), is_recorded(was, now, by, at)
  claim if role is :trader | :supervisor { was.details.account == by }
  claim role is :keeper or now.code == was.code
}

// ## Corrections

// Whether a lifting or a clearing by that country counts for the goods as they're now described.
spec fn has_current_lifting(goods: Consignment, country: Country) -> Bool {
  any hold in goods.holds {
    hold.country == country and hold.lifted_on is not none and hold.revision == goods.revision()
  }
}

// No lifting is for a revision that has yet to come. New goods have no holds, so they start so.
spec fn has_true_revisions(goods: Consignment) -> Bool {
  every hold in goods.holds {
    hold.lifted_on is none or 0 <= hold.revision <= goods.revision()
  }
}

// A lifting is only by the country's own officer, and is outdated when the goods change, even back
// again.
pub proof fn a_country_is_done_only_with_what_it_saw(
  was: Consignment,
  now: Consignment,
  role: Role,
  by: Str,
  today: Day,
  country: Country,
) {
  require is_fair(was, now, role, by, today), has_true_revisions(was)
  claim has_true_revisions(now)
  claim if now.stance_of(country) is :done { has_current_lifting(now, country) }

  spec is_same_goods = now.details.goods == was.details.goods
    and now.details.spaces == was.details.spaces
    and now.details.bound_for == was.details.bound_for
  spec has_just_lifted = role.country() == country and any i in 0..now.holds.size {
    now.holds[i].country == country
      and now.holds[i].lifted_on == today
      and was.holds.get(i)?.lifted_on is none
  }

  claim if has_current_lifting(now, country) {
    is_same_goods and (has_current_lifting(was, country) or has_just_lifted)
  }

  // Nor does anything else take a country's clearance away.
  claim if has_current_lifting(was, country) and is_same_goods { has_current_lifting(now, country) }
}

pub proof fn corrected_goods_wait_for_both_countries(goods: Consignment, day: Day) {
  require has_true_revisions(goods), goods.revised_on.all(corrected => corrected < day)
  claim if kind_of(goods, day) is :uncollected {
    every country: Country { has_current_lifting(goods, country) }
  }
}

// ## Withdrawals

pub proof fn only_its_own_officer_withdraws_a_hold(
  was: Consignment,
  now: Consignment,
  role: Role,
  by: Str,
  today: Day,
) {
  require is_fair(was, now, role, by, today)
  claim every i in 0..now.holds.size {
    if now.holds[i].withdrawal is some(withdrawn) and was.holds.get(i) != now.holds[i] {
      was.holds.get(i) is some(hold)
        and hold.is_open()
        and role.country() == hold.country
        and was.details.account != by
        and withdrawn.day == today
    }
  }

  claim every i in 0..was.holds.size {
    if was.holds[i].withdrawal is not none { now.holds[i] == was.holds[i] }
  }
}

// `rest` is the entry as it would be if no withdrawn hold had ever been placed.
spec fn is_without_mistakes(rest: Consignment, goods: Consignment) -> Bool {
  rest.arrived == goods.arrived
    and rest.tariff == goods.tariff
    and rest.revised_on == goods.revised_on
    and rest.holds == goods.holds.filter(hold => hold.withdrawal is none)
}

pub proof fn a_withdrawn_hold_is_no_look_at_the_goods(
  goods: Consignment,
  rest: Consignment,
  country: Country,
) {
  require is_without_mistakes(rest, goods)

  spec was_seen = any hold in rest.holds {
    hold.country == country
      and (hold.lifted_on is none or rest.revised_on.get(hold.revision) is none)
  }

  claim (goods.stance_of(country) is not :not_seen) == was_seen
  claim (goods.stance_of(country) is :done)
    == (was_seen and rest.holds.all(hold => hold.country != country or hold.lifted_on is not none))
}

pub proof fn a_withdrawn_hold_charges_no_day(goods: Consignment, rest: Consignment, day: Day) {
  require is_without_mistakes(rest, goods)
  claim if kind_of(goods, day).is_charged { kind_of(goods, day) == kind_of(rest, day) }

  // Nor does it free any, but its office's own and those on which it kept cleared goods in.
  claim if kind_of(rest, day).is_charged and not kind_of(goods, day).is_charged {
    any hold in goods.holds {
      hold.withdrawal is not none
        and (hold.waited_on(:office, day)
          or (hold.was_mistaken_on(day) and kind_of(rest, day) is :uncollected))
    }
  }
}

// This covers today too, which `a_free_day_stays_free` leaves out.
pub proof fn a_withdrawal_never_raises_the_bill(
  was: Consignment,
  now: Consignment,
  role: Role,
  by: Str,
  today: Day,
  index: Int,
  day: Day,
) {
  require is_fair(was, now, role, by, today), describes(:withdrawn(index), was, now), day <= today
  claim if kind_of(now, day).is_charged { kind_of(was, day).is_charged }
}

// ## Parts

// Each space is in just one part or still in the shed, and an entry is open while any remain. One
// that was struck out has let out nothing.
spec fn is_accounted_for(goods: Consignment) -> Bool {
  if goods.exit?.way is some(:struck_out(_)) { return goods.parts().is_empty() }
  goods.parts().sum(part => part.spaces) + goods.remaining() == goods.details.spaces
    and goods.parts().all(part => part.spaces >= 1)
    and if goods.exit is none { goods.remaining() >= 1 } else { goods.remaining() == 0 }
}

pub proof fn new_goods_are_all_in_the_shed(now: Consignment, post: Post, today: Day) {
  require is_fresh(now, post, today)
  claim is_accounted_for(now) and now.remaining() == now.details.spaces
}

pub proof fn every_space_leaves_once(
  was: Consignment,
  now: Consignment,
  role: Role,
  by: Str,
  today: Day,
) {
  require is_fair(was, now, role, by, today), is_accounted_for(was)
  claim is_accounted_for(now)
}

// Nor do the goods that its pass describes.
pub proof fn a_part_never_changes(
  was: Consignment,
  now: Consignment,
  role: Role,
  by: Str,
  today: Day,
) {
  require is_fair(was, now, role, by, today)
  claim was.parts().size <= now.parts().size <= was.parts().size + 1
  claim every i in 0..was.parts().size { now.parts()[i] == was.parts()[i] }
  claim if not was.parts().is_empty() {
    now.details.goods == was.details.goods
      and now.details.spaces == was.details.spaces
      and now.details.bound_for == was.details.bound_for
  }
}

// This covers the last part too.
pub proof fn a_part_leaves_unheld_and_pays_for_its_own_stay(
  was: Consignment,
  now: Consignment,
  role: Role,
  by: Str,
  today: Day,
) {
  require is_fair(was, now, role, by, today), now.parts().size > was.parts().size

  spec part = now.parts()[was.parts().size]
  claim role is :keeper and was.details.account != by and part.day == today
  claim every hold in was.holds + now.holds {
    hold.lifted_on is not none or hold.withdrawal is not none
  }

  claim part.paid.amount.units == was.tariff.rate.units * part.spaces * part.paid.days
  claim part.paid.days == kinds_through(was, part.day).count(kind => kind.is_charged)

  // The harm: it pays for no day after it left, and none that was an office's by then.
  claim part.paid.days <= max(0, part.day - was.arrived + 1 - was.tariff.free_days)
  claim every i, kind in kinds_through(was, part.day) {
    if kind.is_charged {
      every hold in was.holds { not hold.waited_on(:office, was.arrived + i) }
    }
  }
}

// No office takes a day from before the latest part left. An answer could only be that old if the
// clock had been set back, since no hold was open when the part went.
pub proof fn no_wait_is_dated_before_a_part(
  was: Consignment,
  now: Consignment,
  role: Role,
  by: Str,
  today: Day,
  day: Day,
) {
  require is_fair(was, now, role, by, today), day < today
  require was.earlier_parts.last() is some(latest) and day < latest.day
  claim every i in 0..now.holds.size {
    if now.holds[i].waited_on(:office, day) {
      was.holds.get(i) is some(hold)
        and (hold.waited_on(:office, day) or (hold.answer is some(given) and given.day <= day))
    }
  }
}
