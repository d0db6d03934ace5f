// A hold as the page shows it.
import time
import ./consignment { Consignment }
import ./days { Day, date_of }
import ./hold { Hold }
import ./roles { Country }

// The page passes this back with each decision, which is refused if the hold has changed since. An
// open hold only changes by being answered, or by beginning another wait.
pub data HoldVersion { number: Int, index: Int, earlier_waits: Int, is_answered: Bool }

pub fn HoldVersion.new(number: Int, goods: Consignment, index: Int) -> HoldVersion {
  hold = goods.holds[index]
  HoldVersion {
    number,
    index,
    earlier_waits: hold.earlier.size,
    is_answered: hold.answer is not none,
  }
}

// Who an open hold is with, or how it ended. One that's `answered` is with its office, which has
// yet to read the answer.
pub type HoldState =
  | with_trader
  | with_office
  | answered(text: Text)
  | lifted
  | withdrawn(reason: Text)

pub data ShownHold {
  number: Int,
  index: Int,
  version: HoldVersion,
  country: Country,
  subject: Text,
  note: Text,
  state: HoldState,
  since: time.Date,  // the day from which it has been in that state
}

pub fn ShownHold.new(number: Int, goods: Consignment, index: Int) -> ShownHold {
  hold = goods.holds[index]
  (state, since) = state_of(hold)
  ShownHold {
    number,
    index,
    version: HoldVersion(number, goods, index),
    country: hold.country,
    subject: hold.subject,
    note: hold.note,
    state,
    since: date_of(since),
  }
}

fn state_of(hold: Hold) -> (HoldState, Day) {
  if hold.withdrawal is some(withdrawal) { return (:withdrawn(withdrawal.reason), withdrawal.day) }
  if hold.lifted_on is some(day) { return (:lifted, day) }
  if hold.answer is some(answer) { return (:answered(answer.text), answer.day) }
  (if hold.waiting_on is :trader { :with_trader } else { :with_office }, hold.since)
}

pub fn all_of(number: Int, goods: Consignment) -> List<ShownHold> {
  List.filled_by(goods.holds.size, index => ShownHold(number, goods, index))
}
