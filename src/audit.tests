import ./consignment { Details, HistoryLine, Exit, Part }
import ./days { Day }
import ./hold { Answer, Withdrawal }
import ./scenes { busia, maize }
import ./tariff { Bill }

const permit = Hold { country: :first, subject: "Permit", waiting_on: :trader, since: 0 }
const smaller = Details { ..maize, spaces: 1 }
const today = 9

const held = Consignment {
  details: maize,
  code: "1",
  arrived: 0,
  tariff: busia.tariff,
  holds: [permit, permit],
}

type Change = correct | place | pass | answer | lift | withdraw | clear | release_part | close

// Returns the line that tells the truth about it.
fn make(change: Change, edit goods: Consignment) -> Event {
  match change {
    :correct => {
      goods.details = smaller
      :corrected(maize, smaller)
    }
    :place => {
      goods.holds.push(Hold { ..permit, waiting_on: :office, since: today })
      :placed(turn_at(2))
    }
    :pass => {
      goods.holds[0].pass_to(:office, today, today)
      :passed(turn_at(0))
    }
    :answer => {
      goods.holds[0].answer = Answer { text: "Done", day: today }
      :answered(0, "Done")
    }
    :lift => {
      goods.holds[0].lifted_on = today
      :lifted(0)
    }
    :withdraw => {
      goods.holds[0].withdrawal = Withdrawal { day: today, reason: "Meant for No. 2" }
      :withdrawn(0)
    }
    :clear => {
      goods.holds.push(Hold { ..permit, waiting_on: :office, since: today, lifted_on: today })
      :cleared(:first)
    }
    :release_part => {
      paid = Bill { days: 0, amount: 0 }
      goods.earlier_parts.push(Part { day: today, spaces: 1, collected_by: "Bo", paid })
      :part_left(0)
    }
    :close => {
      goods.exit = Exit { day: today, paid: Bill { days: 0, amount: 0 }, way: :collected("Bo") }
      :closed(:collected("Bo"))
    }
  }
}

fn turn_at(index: Int) -> Turn { Turn { index, party: :office, since: today, note: "" } }

fn event_of(change: Change) -> Event {
  var goods = copy held
  make(change, edit goods)
}

fn accepts(event: Event, take now: Consignment) -> Bool {
  now.history.push(HistoryLine { at: Moment.epoch(), by: "ann", event })
  is_recorded(held, now, "ann", Moment.epoch())
}

test "a line is accepted for its own change, and for no other" {
  (made, told) = (each(Change.all), each(Change.all))
  var now = copy held
  expect not accepts(event_of(told), now)
  _ = make(made, edit now)
  expect accepts(event_of(told), now) == (told == made)
  expect not accepts(:logged, now) and not accepts(:logged, held)
}

test "a line can't get a particular wrong" {
  (made, told) = each<(Change, Event)>(
    (:correct, :corrected(maize, Details { ..maize, spaces: 2 })),
    (:correct, :corrected(Details { ..maize, spaces: 2 }, smaller)),
    (:place, :placed(Turn { ..turn_at(2), party: :trader })),
    (:pass, :passed(Turn { ..turn_at(0), since: 1 })),
    (:pass, :passed(Turn { ..turn_at(0), note: "Never said" })),
    (:answer, :answered(0, "Never said")),
    (:lift, :lifted(1)),
    (:withdraw, :withdrawn(1)),
    (:clear, :cleared(:second)),
    (:release_part, :part_left(1)),
    (:close, :closed(:collected("Cy"))),
  )

  var now = copy held
  _ = make(made, edit now)
  expect not accepts(told, now)
}

test "a second change can't hide behind a true line" {
  var now = copy held
  now.holds[1].lifted_on = today
  expect accepts(:lifted(1), now)
  _ = make(each(Change.all), edit now)
  expect not accepts(:lifted(1), now)
}

test "a clearing is the office's day, and a passing begins a new wait" {
  var now = copy held
  expect not accepts(:passed(Turn { index: 0, party: :trader, since: 0, note: "" }), now)
  now.holds.push(Hold { ..permit, since: today, lifted_on: today })
  expect not accepts(:cleared(:first), now)
}

// Neither line has a date, so a reader takes it that no earlier day changed hands.
test "a lifting or a clearing can't quietly give the office earlier days" (since: Day) {
  var lifted = copy held, cleared = copy held
  lifted.holds[0].pass_to(:office, since, today)
  lifted.holds[0].lifted_on = today
  expect not accepts(:lifted(0), lifted)

  cleared.holds.push(Hold { ..permit, waiting_on: :office, since, lifted_on: today })
  expect accepts(:cleared(:first), cleared) == (since == today)
}

test "lifting an answered hold gives the office the days since the answer, and no more" {
  var answered = copy held
  answered.holds[0].answer = Answer { text: "Done", day: 5 }
  since = each(0..=today)
  var lifted = copy answered
  lifted.holds[0].pass_to(:office, since, today)
  lifted.holds[0].lifted_on = today
  expect describes(:lifted(0), answered, lifted) == (since == 5)
}
