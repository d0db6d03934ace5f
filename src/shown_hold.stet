// A hold as the page shows it.
import time
import ./consignment { Consignment }
import ./days { date_of }
import ./hold { Party }
import ./roles { Country }

pub data ShownAnswer { text: Text, date: time.Date }
pub data ShownWithdrawal { reason: Text, date: time.Date }

// The page passes this back with each decision, which is refused if the hold has changed since. An
// open hold only changes by being answered, or by beginning another wait.
pub data HoldVersion { number: Int, index: Int, earlier_waits: Int, is_answered: Bool }

pub fn HoldVersion.new(number: Int, goods: Consignment, index: Int) -> HoldVersion {
  hold = goods.holds[index]
  HoldVersion {
    number,
    index,
    earlier_waits: hold.earlier.size,
    is_answered: hold.answer is not none,
  }
}

pub data ShownHold {
  number: Int,
  index: Int,
  version: HoldVersion,
  country: Country,
  subject: Text,
  note: Text,
  waiting_on: Party,  // the office, while an answer is unread
  since: time.Date,
  answer: ShownAnswer?,  // only while it's waiting to be read
  is_open: Bool,
  lifted_on: time.Date?,
  withdrawal: ShownWithdrawal?,
}

pub fn ShownHold.new(number: Int, goods: Consignment, index: Int) -> ShownHold {
  hold = goods.holds[index]
  unread = if hold.is_open() { hold.answer } else { none }
  ShownHold {
    number,
    index,
    version: HoldVersion(number, goods, index),
    country: hold.country,
    subject: hold.subject,
    note: hold.note,
    waiting_on: hold.whose_move() else hold.waiting_on,
    since: date_of(hold.answer?.day else hold.since),
    answer: unread.map(answer => ShownAnswer { text: answer.text, date: date_of(answer.day) }),
    is_open: hold.is_open(),
    lifted_on: hold.lifted_on.map(day => date_of(day)),
    withdrawal: hold.withdrawal.map(it => ShownWithdrawal {
      reason: it.reason,
      date: date_of(it.day),
    }),
  }
}

pub fn all_of(number: Int, goods: Consignment) -> List<ShownHold> {
  List.filled_by(goods.holds.size, index => ShownHold(number, goods, index))
}
