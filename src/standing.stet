// Where some goods stand: what's holding them, how each day counts, and what's owed.
import time
import ./charges
import ./charges { DayKind }
import ./consignment { Consignment, Part, WayOut }
import ./days { Day, date_of }
import ./hold { Hold, Party }
import ./roles { Country }
import ./shown_hold
import ./shown_hold { ShownHold }
import ./tariff { Bill, Money, Tariff }

// Why neither country has seen the goods as they're now described.
pub type WhyUnseen = never_held | holds_withdrawn | liftings_outdated

// Goods can leave if they're `ready` or `unseen`.
pub type Status =
  | ready
  | unseen(WhyUnseen)
  | with_trader
  | with_both
  | with_office
  | left
  | struck_out

pub fn status_of(goods: Consignment) -> Status {
  // The keeper is told that goods can leave exactly when no hold is in the way.
  claim (result is :ready | :unseen(_))
    == (goods.exit is none
      and every hold in goods.holds { hold.lifted_on is not none or hold.withdrawal is not none })

  if goods.exit is some(exit) {
    return if exit.way is :collected(_) { :left } else { :struck_out }
  }

  if goods.stance_of(:first) is :not_seen and goods.stance_of(:second) is :not_seen {
    return :unseen(why_unseen(goods))
  }

  match (is_waiting_on(goods, :trader), is_waiting_on(goods, :office)) {
    (true, true) => :with_both
    (true, false) => :with_trader
    (false, true) => :with_office
    (false, false) => :ready
  }
}

fn why_unseen(goods: Consignment) -> WhyUnseen {
  if goods.holds.is_empty() { return :never_held }
  if goods.holds.all(hold => hold.is_withdrawn()) { :holds_withdrawn } else { :liftings_outdated }
}

fn is_waiting_on(goods: Consignment, party: Party) -> Bool {
  goods.holds.any(hold => hold.whose_move() == party)
}

// `waits` has an item for each hold, which says who it waited on that day, if anyone.
pub data ShownDay { date: time.Date, kind: DayKind, is_charged: Bool, waits: List<Party?> }

pub data ShownExit { date: time.Date, way: WayOut }

// Parts are numbered from 1, within their entry.
pub data ShownPart {
  number: Int,
  date: time.Date,
  spaces: Int,
  collected_by: Text,
  paid: Bill,
  left_behind: Int,
}

pub data Standing {
  number: Int,
  goods: Text,
  spaces: Int,
  remaining: Int,
  status: Status,
  holds: List<ShownHold>,
  unseen_by: List<Country>,
  arrived: time.Date,
  days: List<ShownDay>,
  tariff: Tariff,
  days_charged: Int,
  daily_charge: Money,  // for the spaces that remain
  owed: Money,          // by the spaces that remain
  parts: List<ShownPart>,
  paid: Money,  // by all the parts
  exit: ShownExit?,
}

pub fn Standing.new(number: Int, goods: Consignment, today: Day) -> Standing {
  // A closed entry owes nothing, and keeps the count of days that it was closed with.
  owing = if goods.exit is some(exit) {
    Bill { days: exit.paid.days, amount: 0 }
  } else {
    charges.owed(goods, today)
  }

  parts = goods.parts()
  Standing {
    number,
    goods: goods.details.goods,
    spaces: goods.details.spaces,
    remaining: goods.remaining(),
    status: status_of(goods),
    holds: shown_hold.all_of(number, goods),
    unseen_by: Country.all.filter(country => goods.stance_of(country) is :not_seen),
    arrived: date_of(goods.arrived),
    days: days_through(goods, goods.exit?.day else today),
    tariff: goods.tariff,
    days_charged: owing.days,
    daily_charge: charges.daily_charge(goods),
    owed: owing.amount,
    parts: shown_parts(parts, goods.details.spaces),
    paid: parts.sum(part => part.paid.amount),
    exit: goods.exit.map(exit => ShownExit { date: date_of(exit.day), way: exit.way }),
  }
}

fn shown_parts(parts: [Part], all_spaces: Int) -> List<ShownPart> {
  var shown = List<ShownPart>(), left_behind = all_spaces
  for index, part in parts {
    Part { day, spaces, collected_by, paid } = part
    left_behind -= spaces
    shown.push(ShownPart {
      number: index + 1,
      date: date_of(day),
      spaces,
      collected_by,
      paid,
      left_behind,
    })
  }

  shown
}

fn days_through(goods: Consignment, last: Day) -> List<ShownDay> {
  claim result.size == max(0, last - goods.arrived + 1)
  claim every i in 0..result.size { shows(result[i], goods, goods.arrived + i) }

  var shown = List<ShownDay>()
  for passed, kind in charges.kinds_through(goods, last) {
    invariant shown.size == passed
    invariant every i in 0..passed { shows(shown[i], goods, goods.arrived + i) }

    day = goods.arrived + passed
    waits = goods.holds.map(hold => wait_on(hold, day))
    shown.push(ShownDay { date: date_of(day), kind, is_charged: kind.is_charged, waits })
  }

  shown
}

spec fn shows(shown: ShownDay, goods: Consignment, day: Day) -> Bool {
  shown.date == date_of(day)
    and shown.kind == charges.kind_of(goods, day)
    and shown.is_charged == shown.kind.is_charged
    and shown.waits == goods.holds.map(hold => wait_on(hold, day))
}

// A day on which a hold waited on both is shown as the office's, since that's how it's billed.
fn wait_on(hold: Hold, day: Int) -> Party? {
  if hold.waited_on(:office, day) { return :office }
  if hold.waited_on(:trader, day) { :trader } else { none }
}
