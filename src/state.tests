// These tests break each rule in `State.rules` on purpose. The mutations never do, so nothing else
// would notice if a rule were weakened or removed.
import ./consignment { Details, Exit, Part }
import ./days { Day }
import ./hold { Answer, Hold, Party, Wait, Withdrawal }
import ./scenes { maize, other_details, other_goods }
import ./tariff { Bill }

const today = 9

fn this_moment() -> Moment { Moment.epoch() + 24h * today }

// Goods that arrived on day 0. The first country's hold is open, and the second's is lifted.
fn held_goods() -> Consignment {
  holds: List<Hold> = [
    Hold { country: :first, subject: "Lab test", waiting_on: :office, since: 0 },
    Hold { country: :second, subject: "Permit", waiting_on: :trader, since: 0, lifted_on: 1 },
  ]
  history: List<HistoryLine> = [HistoryLine { at: Moment.epoch(), by: "kofi", event: :logged }]
  Consignment { details: maize, code: "1", arrived: 0, tariff: Post {}.tariff, holds, history }
}

fn stored(goods: Consignment) -> Private<Consignment> {
  Private(goods.details.account else "", goods)
}

// Returns the first rule that Ann breaks by this edit, if she has this role.
fn broken_by(role: Role, make_edit: fn(edit State), start: Consignment = held_goods()) -> Text? {
  var before = State { is_open: true }
  before.consignments.put(1, stored(start))
  var after = copy before
  var tx = saved_state.fake_tx("ann", this_moment(), role.rank())
  make_edit(edit after)
  saved_state.run_rules(before, after, edit tx)
  tx.broken_rule.map(rule => Text(rule.text()))
}

fn is_allowed(role: Role, make_edit: fn(edit State)) -> Bool { broken_by(role, make_edit) is none }

// Returns the roles that the rules let make this edit to the goods, but for the line of history
// that it lacks. That rule comes last, so it doesn't hide whether the others refuse the edit.
fn who_may(make_edit: fn(edit Consignment), start: Consignment = held_goods()) -> List<Role> {
  var edited = copy start
  make_edit(edit edited)
  Role.all.filter(role => {
    broken = broken_by(role, db => db.consignments.put(1, stored(edited)), start: start)
    broken is none or broken == "each change adds a true line to the history"
  })
}

test "only a supervisor sets someone else's name" (role: Role) {
  expect is_allowed(role, db => db.names.put("ann", "Ann"))
  expect is_allowed(role, db => db.names.put("bo", "Bo")) == (role is :supervisor)
}

test "only a supervisor changes the post" (role: Role) {
  expect is_allowed(role, db => db.post.tariff.free_days = 0) == (role is :supervisor)
}

test "once goods are logged, the currency and the date stay" {
  expect not is_allowed(:supervisor, db => db.post.currency = "KES")
  expect not is_allowed(:supervisor, db => db.post.zone = "America/Lima")
  expect is_allowed(:supervisor, db => db.post.zone = "Africa/Nairobi")
}

fn fresh_goods() -> Consignment {
  line = HistoryLine { at: this_moment(), by: "ann", event: :logged }
  Consignment { ..held_goods(), code: "2", holds: [], history: [line] }
}

fn may_log(role: Role, goods: Consignment) -> Bool {
  is_allowed(role, db => db.consignments.put(2, stored(goods)))
}

test "only a keeper logs goods, with no holds and at the post's tariff" (role: Role) {
  var fresh = fresh_goods()
  expect may_log(role, fresh) == (role is :keeper)
  expect not may_log(role, Consignment { ..fresh, holds: held_goods().holds })
  expect not may_log(role, Consignment { ..fresh, exit: unpaid })
  expect not may_log(role, Consignment { ..fresh, earlier_parts: [one_space] })
  expect not may_log(role, Consignment { ..fresh, revised_on: [today] })
  fresh.tariff.rate = 0
  expect not may_log(role, fresh)
}

test "nothing is logged until the post is set up" {
  var after = State {}, tx = saved_state.fake_tx("ann", this_moment(), Role.keeper.rank())
  after.consignments.put(1, stored(fresh_goods()))
  saved_state.run_rules(State {}, after, edit tx)
  expect tx.broken_rule is not none
}

test "goods are logged up to 14 days after they arrive" {
  late = each(-1, 0, 14, 15)
  expect may_log(:keeper, Consignment { ..fresh_goods(), arrived: today - late })
    == (late is 0 | 14)
}

test "a history begins with who logged the goods, and when" {
  var fresh = fresh_goods()
  line = copy fresh.history[0]
  fresh.history = each<List<HistoryLine>>(
    [],
    [line, line],
    [HistoryLine { ..line, by: "bo" }],
    [HistoryLine { ..line, at: Moment.epoch() }],
    [HistoryLine { ..line, event: :cleared(:first) }],
  )

  expect not may_log(:keeper, fresh)
}

test "no entry is deleted, and its history isn't changed" (role: Role) {
  expect not is_allowed(role, db => db.consignments.remove(1))
  expect who_may(goods => goods.history.clear()).is_empty()
  expect who_may(goods => goods.history[0].by = "bo").is_empty()
}

fn with_lines(take goods: Consignment, lines: [HistoryLine]) -> Private<Consignment> {
  goods.history.extend(lines)
  stored(goods)
}

test "a change adds one line, in its maker's name and at its own time" {
  var lifted = held_goods()
  lifted.holds[0].lifted_on = today
  line = HistoryLine { at: this_moment(), by: "ann", event: :lifted(0) }
  lines = each<List<HistoryLine>>(
    [line],
    [],
    [line, line],
    [HistoryLine { ..line, by: "bo" }],
    [HistoryLine { ..line, at: line.at - 1ms }],
    [HistoryLine { ..line, at: line.at + 1ms }],
  )

  expect is_allowed(:first_officer, db => db.consignments.put(1, with_lines(lifted, lines)))
    == (lines == [line])
}

test "nobody adds a line for something that didn't happen" (role: Role, event: Event) {
  line = HistoryLine { at: this_moment(), by: "ann", event }
  expect not is_allowed(role, db => db.consignments.put(1, with_lines(held_goods(), [line])))
}

test "only a keeper corrects the details" {
  expect who_may(goods => goods.details.vehicle = "UBA 1") == [Role.keeper]
}

fn revise(edit goods: Consignment, details: Details) {
  goods.details = details
  goods.revised_on.push(today)
}

test "what the goods are doesn't change while a country is done with them" {
  other = each(other_goods(maize))
  var start = held_goods()
  expect who_may(goods => revise(edit goods, other), start: start).is_empty()
  outdated = Consignment { ..start, revised_on: [1] }
  expect who_may(goods => revise(edit goods, other), start: outdated) == [Role.keeper]
  start.holds.push(Hold { country: :second, subject: "Recount", waiting_on: :office, since: 2 })
  expect who_may(goods => revise(edit goods, other), start: start) == [Role.keeper]
}

test "a revision begins just when what the goods are changes, and is dated that day" {
  start = Consignment { ..held_goods(), revised_on: [1] }
  (details, is_same_goods) = each(other_details(maize))
  revised_on = each<List<Day>>(
    [],
    [1],
    [2],
    [today],
    [1, today],
    [1, today - 1],
    [1, today + 1],
    [1, today, today],
  )
  edited = Consignment { ..start, details, revised_on }
  expect who_may(goods => goods = copy edited, start: start).has(:keeper)
    == (revised_on == if is_same_goods { [1] } else { [1, today] })
}

test "a hold is lifted, and goods are cleared, for the latest revision" {
  (start, revision) = (Consignment { ..held_goods(), revised_on: [1] }, each(-1..=2))
  clearing = Hold { ..start.holds[0], since: today, lifted_on: today, revision }
  expect who_may(goods => goods.holds[0].lift(today, revision), start: start).has(:first_officer)
    == (revision == 1)
  expect who_may(goods => goods.holds.push(clearing), start: start).has(:first_officer)
    == (revision == 1)
  expect who_may(goods => goods.holds[1].revision = 1, start: start).is_empty()
}

test "goods belong to the account that their details name" (role: Role) {
  expect not is_allowed(role, db => db.consignments.put(1, Private("ann", held_goods())))
}

test "a receipt's code changes just when a keeper takes the goods off an account" {
  start = each(held_goods(), asked_goods(owner: "tia"))
  expect who_may(goods => goods.code = "2", start: start).is_empty()

  was_linked = start.details.account is not none
  with_old_code = who_may(goods => goods.details.account = "bo", start: start)
  with_new_code = who_may(goods => {
    goods.details.account = "bo"
    goods.code = "2"
  }, start: start)

  expect with_old_code + with_new_code == [Role.keeper]
  expect with_old_code.is_empty() == was_linked
}

test "goods keep their tariff and their arrival" {
  expect who_may(goods => goods.tariff.rate = 9.00).is_empty()
  expect who_may(goods => goods.arrived = 1).is_empty()
}

test "only a country's own officers place, change or lift its holds" {
  expect who_may(goods => goods.holds[0].lifted_on = today) == [Role.first_officer]
  expect who_may(goods => goods.holds[0].pass_to(:trader, today, today)) == [Role.first_officer]
  another = Hold { country: :second, subject: "Duty", waiting_on: :trader, since: today }
  expect who_may(goods => goods.holds.push(another)) == [Role.second_officer]
}

test "a hold isn't removed, renamed, taken over by the neighbor, or brought back" {
  expect who_may(goods => goods.holds[0].subject = "Duty").is_empty()
  expect who_may(goods => goods.holds.truncate(1)).is_empty()
  expect who_may(goods => goods.holds[0].country = :second).is_empty()
  expect who_may(goods => goods.holds[1].lifted_on = none).is_empty()
}

// Goods that the first country has been waiting on their owner for since day 5.
fn asked_goods(answer: Answer? = none, owner: Str = "ann") -> Consignment {
  var goods = held_goods()
  goods.details.account = Text(owner)
  goods.holds[0] = Hold { ..goods.holds[0], waiting_on: :trader, since: 5, answer }
  goods
}

fn done_on(day: Int) -> Answer { Answer { text: "Done", day } }

test "nobody answers for a trader" {
  var start = asked_goods()
  expect who_may(goods => goods.holds[0].answer = done_on(today), start: start).has(:trader)
  start.details.account = each(none, some("bo"))
  expect who_may(goods => goods.holds[0].answer = done_on(today), start: start).is_empty()
}

test "an answer is dated on the day that it's given" {
  misdated = done_on(each(0, 5, today - 1, today + 1))
  expect who_may(goods => goods.holds[0].answer = misdated, start: asked_goods()).is_empty()
}

test "a trader answers only a hold that's waiting on them" {
  var start = asked_goods()
  asked = copy start.holds[0]
  start.holds[0] = each(
    Hold { ..asked, waiting_on: :office },
    Hold { ..asked, since: today + 1 },
    Hold { ..asked, lifted_on: today },
  )

  expect who_may(goods => goods.holds[0].answer = done_on(today), start: start).is_empty()
}

test "an officer who owns the goods can't slip an answer into her own change" {
  var edited = asked_goods()
  answered = Hold { ..edited.holds[0], answer: done_on(today) }
  if each(true, false) {
    edited.holds[0] = Hold { ..answered, lifted_on: today }
  } else {
    edited.holds.push(Hold { ..answered, since: today, answer: done_on(0) })
  }

  expect who_may(goods => goods = copy edited, start: asked_goods()).is_empty()
}

test "an answer stands until the office takes the days since, or asks again" {
  start = asked_goods(answer: done_on(7), owner: "tia")
  officer = [Role.first_officer]
  expect who_may(goods => goods.holds[0].lift(today, 0), start: start) == officer
  expect who_may(goods => goods.holds[0].take_over(today, today), start: start) == officer
  expect who_may(goods => goods.holds[0].pass_to(:trader, today, today), start: start) == officer

  either = each(copy start, asked_goods(answer: done_on(7)))
  expect who_may(goods => goods.holds[0].answer = done_on(today), start: either).is_empty()
  expect who_may(goods => goods.holds[0].answer = none, start: either).is_empty()
  expect who_may(goods => goods.holds[0].lifted_on = today, start: start).is_empty()
  expect who_may(goods => goods.holds[0].pass_to(:office, 8, today), start: start).is_empty()
}

test "an office that asks again keeps just the whole days that the answer lay unread" {
  start = asked_goods(answer: done_on(6), owner: "tia")
  asked = Wait { party: :trader, first: 5, last: 6 }
  unread = Wait { party: :office, first: 7, last: today - 1 }
  earlier = each<List<Wait>>(
    [asked, unread],
    [asked],
    [Wait { ..asked, last: today }],
    [asked, Wait { ..unread, first: 6 }],
    [asked, Wait { ..unread, first: 8 }],
    [asked, Wait { ..unread, last: 7 }],
    [asked, Wait { ..unread, last: today }],
  )

  again = Hold { ..start.holds[0], since: today, earlier, answer: none }
  expect who_may(goods => goods.holds[0] = again, start: start).has(:first_officer)
    == (earlier == [asked, unread])
}

test "an answer isn't dropped without a new wait, even on the day of asking" {
  var start = asked_goods(answer: done_on(today), owner: each("ann", "tia"))
  start.holds[0].since = today
  expect who_may(goods => goods.holds[0].answer = none, start: start).is_empty()
}

test "an office can't blame its past days on the trader" {
  expect who_may(goods => goods.holds[0].waiting_on = :trader).is_empty()
  expect who_may(goods => goods.holds[0].lifted_on = today - 2).is_empty()
}

test "an office can't drop today from its wait, or forget the trader's" {
  handed_on = who_may(goods => goods.holds[0].pass_to(:trader, today, today - 1))
  expect handed_on.is_empty()
  expect who_may(goods => goods.holds[0].since = today, start: asked_goods(owner: "tia")).is_empty()
}

test "no lifting or wait is dated ahead" {
  (ahead, party) = (today + each(1, 30), each(Party.all))
  expect who_may(goods => goods.holds[0].lifted_on = ahead).is_empty()
  expect who_may(goods => goods.holds[0].pass_to(party, ahead, today)).is_empty()
  expect who_may(goods => goods.holds[0].pass_to(party, today, ahead)).is_empty()

  fair = Hold { country: :second, subject: "Duty", waiting_on: party, since: today }
  expect who_may(goods => goods.holds.push(fair)) == [Role.second_officer]
  misdated = each(
    Hold { ..fair, since: ahead },
    Hold { ..fair, lifted_on: ahead },
    Hold { ..fair, earlier: [Wait { party, first: today, last: ahead }] },
  )

  expect who_may(goods => goods.holds.push(misdated)).is_empty()
}

test "only an office's wait is dated back, and no further than the arrival" {
  (since, party) = (each(-1, 0, today - 1), each(Party.all))
  is_fair = party is :office and since >= 0
  placed = Hold { country: :first, subject: "Duty", waiting_on: party, since }
  expect who_may(goods => goods.holds.push(placed)).has(:first_officer) == is_fair
  expect who_may(goods => goods.holds[0].pass_to(party, since, today)).has(:first_officer)
    == is_fair
}

// The last hold was lifted two days ago, and each day costs 4 spaces at the default rate of 5.
fn cleared_goods() -> Consignment {
  var goods = held_goods()
  goods.holds[0].lifted_on = today - 2
  goods
}

const paid_up = Exit {
  day: today,
  paid: Bill { days: 2, amount: 40.00 },
  way: :collected("Driver"),
}

const unpaid = Exit { ..paid_up, paid: Bill { days: 0, amount: 0 } }

test "goods leave only when every hold is lifted" {
  expect who_may(goods => goods.exit = unpaid).is_empty()
}

test "only a keeper releases goods, for exactly their bill" {
  expect who_may(goods => goods.exit = paid_up, start: cleared_goods()) == [Role.keeper]

  overpaid = Exit { ..paid_up, paid: Bill { days: 2, amount: 40.01 } }
  wrong = each(unpaid, overpaid, Exit { ..unpaid, day: today - 2 })
  expect who_may(goods => goods.exit = wrong, start: cleared_goods()).is_empty()
}

test "a release is dated today, and changes nothing that its bill came from" {
  start = cleared_goods()
  misdated = Exit { ..paid_up, day: today + each(-1, 1) }
  expect who_may(goods => goods.exit = misdated, start: start).is_empty()

  resized = Consignment { ..start, details: Details { ..maize, spaces: 1 }, exit: paid_up }
  expect who_may(goods => goods = resized, start: start).is_empty()
}

test "a keeper strikes out only goods that no officer has held or cleared" {
  struck_out = Exit { ..paid_up, way: :struck_out("Logged twice") }
  expect who_may(goods => goods.exit = struck_out, start: cleared_goods()).is_empty()

  (unheld, for_nothing) =
    (Consignment { ..held_goods(), holds: [] }, Exit { ..struck_out, paid: unpaid.paid })
  expect who_may(goods => goods.exit = for_nothing, start: unheld) == [Role.keeper]
}

test "no role lets Ann do more to her own goods than answer" {
  own = asked_goods()
  var cleared = cleared_goods()
  cleared.details.account = "ann"
  another = Hold { country: :second, subject: "Duty", waiting_on: :office, since: 0 }
  expect who_may(goods => goods.holds.push(another), start: own).is_empty()
  expect who_may(goods => goods.holds[0].take_over(0, today), start: own).is_empty()
  expect who_may(goods => goods.holds[0].lift(today, 0), start: own).is_empty()
  expect who_may(goods => goods.details.vehicle = "UBA 1", start: own).is_empty()
  expect who_may(goods => goods.exit = paid_up, start: cleared).is_empty()
  expect who_may(goods => goods.holds[0].answer = done_on(today), start: own) == Role.all
}

test "an entry that's closed never changes" {
  gone = Consignment { ..cleared_goods(), exit: paid_up }
  expect who_may(goods => goods.exit = none, start: gone).is_empty()
}

// ## Parts

const one_space = Part {
  day: today,
  spaces: 1,
  collected_by: "Driver",
  paid: Bill { days: 2, amount: 10.00 },
}

// One of the four spaces left yesterday.
fn part_gone() -> Consignment {
  gone = Part { ..one_space, day: today - 1, paid: Bill { days: 1, amount: 5.00 } }
  Consignment { ..cleared_goods(), earlier_parts: [gone] }
}

test "only a keeper lets out a part, today, for exactly the bill on its spaces" {
  start = each(cleared_goods(), part_gone())
  expect who_may(goods => goods.earlier_parts.push(one_space), start: start) == [Role.keeper]
  wrong = each(
    Part { ..one_space, day: today - 1 },
    Part { ..one_space, day: today + 1 },
    Part { ..one_space, spaces: 2 },
    Part { ..one_space, paid: Bill { days: 1, amount: 10.00 } },
    Part { ..one_space, paid: paid_up.paid },
  )

  expect who_may(goods => goods.earlier_parts.push(wrong), start: start).is_empty()
}

test "a part that doesn't close the entry takes at least one space, and leaves at least one" {
  spaces = each(-1..=4)
  part = Part {
    ..one_space,
    spaces,
    paid: Bill { days: 2, amount: one_space.paid.amount * spaces },
  }

  expect who_may(goods => goods.earlier_parts.push(part), start: part_gone()).has(:keeper)
    == (spaces is 1 | 2)
}

test "no part leaves while a hold is open, or by the hand of its owner" {
  free = Part { ..one_space, paid: unpaid.paid }
  expect who_may(goods => goods.earlier_parts.push(free)).is_empty()

  var own = cleared_goods()
  own.details.account = "ann"
  expect who_may(goods => goods.earlier_parts.push(one_space), start: own).is_empty()
}

test "a part leaves by itself" {
  start = cleared_goods()
  once = Consignment { ..start, earlier_parts: [one_space] }
  edited = each(
    Consignment { ..once, earlier_parts: [one_space, one_space] },
    Consignment { ..once, exit: paid_up },
    Consignment { ..once, details: Details { ..maize, vehicle: "UBA 1" } },
  )

  expect who_may(goods => goods = copy edited, start: start).is_empty()
}

test "a part that has left never changes" {
  start = part_gone()
  gone = copy start.earlier_parts[0]
  parts = each<List<Part>>(
    [],
    [Part { ..gone, day: today }],
    [Part { ..gone, spaces: 2 }],
    [Part { ..gone, collected_by: "Bo" }],
    [Part { ..gone, paid: unpaid.paid }],
    [one_space, one_space],
  )

  expect who_may(goods => goods.earlier_parts = parts, start: start).is_empty()
}

test "the last part pays for just the spaces that remain" {
  for_three = Exit { ..paid_up, paid: Bill { days: 2, amount: 30.00 } }
  expect who_may(goods => goods.exit = for_three, start: part_gone()) == [Role.keeper]
  expect who_may(goods => goods.exit = paid_up, start: part_gone()).is_empty()
}

test "once a part has left, the entry isn't struck out, and the goods stay what they were" {
  var start = Consignment { ..part_gone(), holds: [] }
  struck_out = Exit { ..unpaid, way: :struck_out("Logged twice") }
  expect who_may(goods => goods.exit = struck_out, start: start).is_empty()

  if each(true, false) { start.holds.push(held_goods().holds[0]) }
  other = each(other_goods(maize))
  expect who_may(goods => revise(edit goods, other), start: start).is_empty()
  expect who_may(goods => goods.details.phone = "0700 123", start: start) == [Role.keeper]
}

test "an office's wait is dated back no further than the day that the latest part left" {
  var start = part_gone()
  start.earlier_parts.insert(0, Part { ..one_space, day: 3 })
  since = each(0..=today)
  is_fair = since >= today - 1
  placed = Hold { country: :first, subject: "Duty", waiting_on: :office, since }
  expect who_may(goods => goods.holds.push(placed), start: start).has(:first_officer) == is_fair

  start.holds.push(Hold { ..placed, since: today })
  expect who_may(goods => goods.holds[2].take_over(since, today), start: start).has(:first_officer)
    == is_fair
}

// ## Withdrawals

fn mistake_on(day: Int) -> Withdrawal { Withdrawal { day, reason: "Meant for No. 2" } }

// The first country withdrew its only hold yesterday.
fn withdrawn_from(take goods: Consignment) -> Consignment {
  goods.holds[0].withdrawal = mistake_on(today - 1)
  goods
}

test "only a country's own officers withdraw its hold, and not on their own goods" {
  start =
    each(held_goods(), asked_goods(owner: "tia"), asked_goods(answer: done_on(7), owner: "tia"))
  expect who_may(goods => goods.holds[0].withdrawal = mistake_on(today), start: start)
    == [Role.first_officer]
  expect who_may(goods => goods.holds[0].withdrawal = mistake_on(today), start: asked_goods())
    .is_empty()
}

test "a withdrawal is dated today, is of an open hold, and changes nothing else in it" {
  start = asked_goods(answer: each(none, some(done_on(7))), owner: "tia")
  fair = Hold { ..start.holds[0], withdrawal: mistake_on(today) }
  var taken_over = copy start.holds[0]
  taken_over.take_over(0, today)
  wrong = each(
    Hold { ..fair, withdrawal: mistake_on(today - 1) },
    Hold { ..fair, withdrawal: mistake_on(today + 1) },
    Hold { ..fair, lifted_on: today },
    Hold { ..taken_over, withdrawal: mistake_on(today) },
  )

  expect who_may(goods => goods.holds[0] = wrong, start: start).is_empty()
  expect who_may(goods => goods.holds[1].withdrawal = mistake_on(today)).is_empty()
  expect who_may(goods => goods.holds.push(Hold { ..fair, since: today, answer: none })).is_empty()
}

test "a withdrawn hold never changes" {
  start = withdrawn_from(asked_goods(owner: each("ann", "tia")))
  ended = copy start.holds[0]
  changed = each(
    Hold { ..ended, withdrawal: none },
    Hold { ..ended, withdrawal: mistake_on(today) },
    Hold { ..ended, lifted_on: today },
    Hold { ..ended, answer: done_on(today) },
    Hold { ..ended, note: "Never said" },
  )

  expect who_may(goods => goods.holds[0] = changed, start: start).is_empty()
}

test "a withdrawn hold stops a striking out, but not a release or a correction" {
  var start = withdrawn_from(held_goods())
  expect who_may(goods => revise(edit goods, Details { ..maize, spaces: 6 }), start: start)
    .is_empty()
  start.holds.truncate(1)
  expect who_may(goods => revise(edit goods, Details { ..maize, spaces: 6 }), start: start)
    == [Role.keeper]
  expect who_may(goods => goods.exit = unpaid, start: start) == [Role.keeper]
  struck_out = Exit { ..unpaid, way: :struck_out("Logged twice") }
  expect who_may(goods => goods.exit = struck_out, start: start).is_empty()

  // Nor does it reopen goods that its country has cleared.
  start.holds.push(Hold { ..held_goods().holds[1], country: :first })
  expect who_may(goods => revise(edit goods, Details { ..maize, spaces: 6 }), start: start)
    .is_empty()
}
