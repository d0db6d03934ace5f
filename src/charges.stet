// Which days are charged, and what they add up to. A bill goes through the days, and not through
// the holds, so holds that overlap can't count a day twice.
import ./consignment { Consignment }
import ./days { Day }
import ./hold { Hold }
import ./roles { Country }
import ./tariff { Bill, Money }

pub table DayKind | is_charged: Bool {
  free            | false
  office          | false
  unexamined      | false  // No hold was open, but an office had yet to look at the goods.
  withdrawn       | false  // Both offices were done, but a hold that was a mistake kept them in.
  trader          | true
  uncollected     | true  // Both offices were done, but the goods were left in the shed.
}

pub fn kind_of(goods: Consignment, day: Int) -> DayKind {
  spec is_free = day < goods.arrived + goods.tariff.free_days
  spec waited_on_office = any hold in goods.holds { hold.waited_on(:office, day) }
  spec waited_on_trader = any hold in goods.holds {
    hold.withdrawal is none and hold.waited_on(:trader, day)
  }

  spec was_kept_in = any hold in goods.holds {
    hold.withdrawal is some(withdrawn)
      and day <= withdrawn.day
      and if hold.earlier.is_empty() { hold.since <= day } else { hold.earlier[0].first <= day }
  }

  spec both_were_done = every country: Country {
    any hold in goods.holds {
      hold.country == country
        and hold.withdrawal is none
        and hold.lifted_on is some(lifted)
        and lifted < day
        and not (goods.revised_on.get(hold.revision) is some(corrected) and corrected < day)
    }
  }

  claim result.is_charged
    == (not is_free
      and not waited_on_office
      and (waited_on_trader or (both_were_done and not was_kept_in)))

  // The harm, in terms of the saved dates alone: nobody pays for a day that an office took.
  claim every hold in goods.holds {
    if hold.waiting_on is :office and hold.since <= day and had_not_ended(hold, day) {
      not result.is_charged
    }
  }

  claim every hold in goods.holds {
    every wait in hold.earlier {
      if wait.party is :office and wait.first <= day <= wait.last { not result.is_charged }
    }
  }

  claim every hold in goods.holds {
    if hold.answer is some(unread) and unread.day < day and had_not_ended(hold, day) {
      not result.is_charged
    }
  }

  // Nor does anyone pay for a day unless they had been asked for something by a hold that
  // stands, or both countries had lifted a hold before it, with no correction in between.
  spec had_been_asked = any hold in goods.holds {
    hold.withdrawal is none
      and ((hold.waiting_on is :trader and hold.since <= day and had_not_ended(hold, day))
        or any wait in hold.earlier { wait.party is :trader and wait.first <= day <= wait.last })
  }

  claim if result.is_charged { had_been_asked or both_were_done }

  if day < goods.arrived + goods.tariff.free_days { return :free }

  // An office keeps its days even if it withdraws the hold, or its mistake could raise the bill.
  if goods.holds.any(hold => hold.waited_on(:office, day)) { return :office }
  if goods.holds.any(hold => not hold.is_withdrawn() and hold.waited_on(:trader, day)) {
    return :trader
  }

  if not (had_lifted(goods, :first, day) and had_lifted(goods, :second, day)) { return :unexamined }
  if goods.holds.any(hold => hold.was_mistaken_on(day)) { :withdrawn } else { :uncollected }
}

spec fn had_not_ended(hold: Hold, day: Int) -> Bool {
  if hold.withdrawal is some(withdrawn) {
    day <= withdrawn.day
  } else {
    day <= (hold.lifted_on else day)
  }
}

fn had_lifted(goods: Consignment, country: Country, day: Int) -> Bool {
  goods.holds.any(hold => {
    hold.country == country and goods.lifting_of(hold) is some(lifting) and lifting.counts_on(day)
  })
}

// One kind for each day in the shed, from the day of arrival through `last`.
pub fn kinds_through(goods: Consignment, last: Day) -> List<DayKind> {
  claim result.size == max(0, last - goods.arrived + 1)
  claim every i in 0..result.size { result[i] == kind_of(goods, goods.arrived + i) }

  List.filled_by(max(0, last - goods.arrived + 1), i => kind_of(goods, goods.arrived + i))
}

// What that many of the goods' spaces pay, if they leave on the day `last`.
pub fn bill_for(goods: Consignment, spaces: Int, last: Day) -> Bill {
  claim result.days == kinds_through(goods, last).count(kind => kind.is_charged)
  claim result.amount.units == goods.tariff.rate.units * spaces * result.days

  // The harm: however many holds there are, nobody pays for more days than the goods have spent in
  // the shed since their free period.
  claim 0 <= result.days <= max(0, last - goods.arrived + 1 - goods.tariff.free_days)

  var days = 0
  for passed, kind in kinds_through(goods, last) {
    invariant 0 <= days <= max(0, passed - goods.tariff.free_days)

    if kind.is_charged { days += 1 }
  }

  Bill { days, amount: goods.tariff.rate * spaces * days }
}

// What the spaces that remain owe, if they leave today.
pub fn owed(goods: Consignment, today: Day) -> Bill { bill_for(goods, goods.remaining(), today) }

pub fn daily_charge(goods: Consignment) -> Money { goods.tariff.rate * goods.remaining() }
