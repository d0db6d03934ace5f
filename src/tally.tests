// Plays histories of one entry through the real mutations and `State.rules`, and compares what they
// allow, and each day that they charge, with the clerk in clerk.tests.
import calls { Edit, Seen }
import server/backend { Tx }
import server/private_rows { Private }
import server/saved_state
import server/scenarios { kill, move_clock, start }
import ./access
import ./account { signed_in }
import ./clerk { Act, Asked, Clerk, Person, everyone }
import ./consignment { Consignment, Details }
import ./days { Day, date_of }
import ./gate
import ./gate { Checkout }
import ./goods
import ./home
import ./keeper
import ./ledger
import ./main { play }
import ./officer
import ./officer { Waiting }
import ./older_entries
import ./people { invited }
import ./post { Post }
import ./register
import ./roles { Country, Role }
import ./scenes { busia, change_post, log_goods, maize, march, new_trader, officers }
import ./shown_hold { HoldVersion }
import ./standing { Standing }
import ./state { State }
import ./tariff { Bill, Money, Tariff }
import ./tracking
import ./trader

type FewDays = Int where 0 <= it <= 2

table role_of(person: Person) -> Role {
  :owner or :stranger => :trader
  :officer(:first)    => :first_officer
  :officer(:second)   => :second_officer
  :keeper             => :keeper
  :supervisor         => :supervisor
}

table name_of(person: Person) -> Str {
  :owner            => "tia"
  :stranger         => "uma"
  :officer(:first)  => "wanjiru"
  :officer(:second) => "nakato"
  :keeper           => "kofi"
  :supervisor       => "admin"
}

fn waiting(asked: Asked, today: Day) -> Waiting {
  Waiting { party: asked.party, since: asked.back.map(back => date_of(today - back)) }
}

// If there's no such hold, this makes one up.
fn version_of(standing: Standing, index: Int) -> Seen<HoldVersion> {
  made_up = HoldVersion { number: 1, index, earlier_waits: 0, is_answered: false }
  Seen.of(standing.holds.get(index)?.version else made_up)
}

fn priced(spaces: Int, days: Int) -> Bill {
  Bill { days, amount: Money.units(250 * spaces * days) }
}

// What the spaces that remain owe.
fn bill_of(clerk: Clerk) -> Bill {
  priced(clerk.spaces, clerk.charged().count(is_charged => is_charged))
}

fn payments_of(clerk: Clerk) -> List<(Int, Bill)> {
  clerk.stubs.map(stub => (stub.spaces, priced(stub.spaces, stub.charged_days)))
}

fn expect_same_days(standing: Standing, clerk: Clerk) {
  expect standing.days.map(day => day.is_charged) == clerk.charged()
  expect Bill { days: standing.days_charged, amount: standing.owed } == bill_of(clerk)
  expect (standing.status is :ready | :unseen(_)) == (clerk.who_may(:release) is not none)
  expect standing.unseen_by == Country.all.filter(country => not clerk.has_looked(country))
  expect (standing.status is :unseen(_)) == (not clerk.is_closed and standing.unseen_by.size == 2)

  expect standing.remaining == if clerk.is_closed { 0 } else { clerk.spaces }
  expect standing.parts.map(part => (part.spaces, part.paid)) == payments_of(clerk)
  expect standing.paid == payments_of(clerk).sum(payment => payment.1.amount)
  expect standing.parts.map(part => part.date.day_number() - standing.arrived.day_number())
    == clerk.stubs.map(stub => stub.day)
  expect standing.parts.all(part => {
    part.left_behind == clerk.spaces + clerk.stubs[part.number..].sum(stub => stub.spaces)
  })
}

// ## With no server, which is quick enough for thousands of histories

// A register with one entry, and the clerk who watches it.
data Shed { db: State, clerk: Clerk, today: Day = 0 }

fn Shed.new(free_days: FewDays) -> Shed {
  var db = State { is_open: true }
  details = Details { ..maize, account: "tia" }
  goods = Consignment { details, code: "1", arrived: 0, tariff: Tariff { free_days, rate: 2.50 } }
  db.consignments.put(1, Private("tia", goods))
  Shed { db, clerk: Clerk(free_days, maize.spaces) }
}

fn Shed.tx_of(self, person: Person, role: Role) -> Tx {
  saved_state.fake_tx(name_of(person), Moment.epoch() + 24h * @today, role.rank())
}

fn Shed.goods(self) -> Consignment {
  access.goods(@db, access.writer(@tx_of(:keeper, :keeper)), 1)
}

// Returns the register as the mutation leaves it, or none if it refuses.
fn Shed.attempt(self, person: Person, act: Act, role: Role? = none) -> State? {
  var db = copy @db, tx = @tx_of(person, role else role_of(person))
  mutate(edit db, edit tx, act, @goods(), @today) catch _ { return none }
  saved_state.run_rules(@db, db, edit tx)
  expect tx.broken_rule is none
  db
}

fn mutate(edit db: State, edit tx: Tx, act: Act, goods: Consignment, today: Day) {
  (standing, checkout) = (Standing(1, goods, today), Seen.of(Checkout(1, goods, today)))
  match act {
    :place(_, asked) => officer.place(edit db, edit tx, 1, "Permit", waiting(asked, today))
    :pass(slot, asked) =>
      officer.pass(edit db, edit tx, version_of(standing, slot), waiting(asked, today))
    :answer(slot) => trader.answer(edit db, edit tx, version_of(standing, slot), "Done")
    :lift(slot) =>
      officer.lift(edit db, edit tx, version_of(standing, slot), Seen.of(goods.details.cargo()))
    :withdraw(slot) => officer.withdraw(edit db, edit tx, version_of(standing, slot), "A slip")
    :clear(_) => officer.clear(edit db, edit tx, 1, Seen.of(goods.details))
    :correct(spaces) => {
      change = Edit.of(goods.details, Details { ..goods.details, spaces })
      _ = keeper.correct(edit db, edit tx, 1, change)
    }
    :release => gate.release(edit db, edit tx, checkout, goods.remaining(), "Driver")
    :release_part(spaces) => gate.release(edit db, edit tx, checkout, spaces, "Driver")
    :strike_out => gate.strike_out(edit db, edit tx, checkout, "Logged twice")
  }
}

// Everyone tries it, and it has to work for just the one whom the clerk names.
fn Shed.try_out(edit self, act: Act) {
  allowed = @clerk.who_may(act)
  for person in everyone {
    // The neighbor's officer would be making a hold of her own, which is another act.
    if (person, act) is (:officer(own), :place(named, _) | :clear(named)) and own != named {
      continue
    }

    if person != allowed { expect @attempt(person, act) is none }
  }

  // A role at the post gives the owner nothing more, and takes nothing away.
  for role in [Role.first_officer, :second_officer, :keeper] {
    expect (@attempt(:owner, act, role: role) is not none) == (allowed is some(:owner))
  }

  after = @attempt(allowed else return, act)
  expect after is not none
  @db = after else return
  @clerk.note(act)
  expect_same_days(Standing(1, @goods(), @today), @clerk)

  listed = register.list(Map.of([1], number => (number, @goods())), @today)[0]
  for (country, stance) in [(Country.first, listed.first), (Country.second, listed.second)] {
    expect @goods().stance_of(country) == stance
    expect (stance is :done) == @clerk.is_done(country)
    expect (stance is :not_seen) == not @clerk.has_looked(country)
  }
}

fn Shed.sleep(edit self, days: Int) {
  for _ in 0..days {
    @today += 1
    @clerk.begin_day()
    expect_same_days(Standing(1, @goods(), @today), @clerk)

    // It's the same if an older build saved the entry.
    if @goods().revision() > 0 and not @clerk.is_closed {
      expect_same_days(Standing(1, older_entries.saved_and_upgraded(@goods()), @today), @clerk)
    }
  }
}

data Step { act: Act, then_sleep: FewDays }
type Steps = List<Step> where it.size <= 30

test "the mutations agree with the clerk" (free_days: FewDays, steps: Steps) {
  set_time_limit(2m)
  var shed = Shed(free_days)
  for step in steps {
    var next = copy shed
    next.try_out(next.clerk.aimed(step.act))
    next.sleep(step.then_sleep)

    // A closed entry refuses the rest, and then the history goes on as if it were still open.
    if next.clerk.is_closed {
      for later in steps { next.try_out(next.clerk.aimed(later.act)) }
    } else {
      shed = next
    }
  }
}

// The steps that decide whose day it was, which a generated history seldom has all in a row.
const deciding_acts: List<Act> = [
  :answer(0),
  :pass(0, Asked { party: :trader }),
  :pass(0, Asked { party: :office }),
  :pass(0, Asked { party: :office, back: 2 }),
  :lift(0),
  :clear(:second),
  :place(:second, Asked { party: :office, back: 1 }),
  :lift(1),
]

fn try_every_history(shed: Shed, acts: [Act], steps_left: Int) {
  var rested = copy shed
  rested.sleep(1)
  if steps_left == 0 { return }
  try_every_history(rested, acts, steps_left - 1)
  for act in acts {
    var next = copy shed
    next.try_out(act)
    if shed.clerk.who_may(act) is none { continue }
    try_every_history(next, acts, steps_left - 1)
  }
}

test "they agree on every short history that follows a hold on the trader" {
  set_time_limit(2m)
  var shed = Shed(0)
  shed.try_out(:place(:first, Asked { party: :trader }))
  shed.sleep(2)
  try_every_history(shed, deciding_acts, 5)
}

// A generated history seldom has every hold lifted, so few of its parts leave.
const acts_between_parts: List<Act> = [
  :release_part(1),
  :release_part(3),
  :place(:first, Asked { party: :trader }),
  :place(:second, Asked { party: :office, back: 1 }),
  :pass(2, Asked { party: :office, back: 2 }),
  :answer(2),
  :lift(2),
]

test "they agree on every short history of cleared goods that leave in parts" {
  set_time_limit(2m)
  var shed = Shed(0)
  shed.try_out(:clear(:first))
  shed.try_out(:clear(:second))
  shed.sleep(2)
  try_every_history(shed, acts_between_parts, 5)
}

// Hold 1 is the one that may be a mistake.
const acts_around_a_mistake: List<Act> = [
  :withdraw(1),
  :answer(1),
  :pass(1, Asked { party: :trader }),
  :pass(1, Asked { party: :office, back: 1 }),
  :lift(0),
  :clear(:first),
  :release_part(1),
]

test "they agree on every short history of a hold that may be withdrawn" {
  set_time_limit(2m)
  var shed = Shed(0)
  shed.try_out(each(Act.clear(:second), :place(:second, Asked { party: :trader })))
  shed.sleep(1)
  shed.try_out(:place(:first, Asked { party: :trader }))
  if each(true, false) {
    shed.try_out(:place(:first, Asked { party: :trader }))
    shed.try_out(:lift(2))
  }

  shed.sleep(1)
  try_every_history(shed, acts_around_a_mistake, 4)
}

// The goods begin as 3 spaces, so a correction can be undone. Holds 2 and 3 are open.
const acts_around_a_correction: List<Act> = [
  :correct(2),
  :correct(3),
  :withdraw(2),
  :withdraw(3),
  :lift(2),
  :lift(3),
  :clear(:first),
  :place(:first, Asked { party: :trader }),
]

test "they agree on every short history of cleared goods that are held again and corrected" {
  set_time_limit(2m)
  var shed = Shed(0)
  shed.try_out(:correct(3))
  for country in Country.all { shed.try_out(:clear(country)) }
  shed.sleep(1)
  for country in Country.all { shed.try_out(:place(country, Asked { party: :trader })) }
  try_every_history(shed, acts_around_a_correction, 5)
}

// ## Through the server, to each reply that has a bill in it

data Scene { clerk: Clerk, today: Day }

fn Scene.new(free_days: FewDays) -> Scene {
  change_post(Post { ..busia, tariff: Tariff { free_days, rate: 2.50 } })
  ((kofi, _), _, (_, tias)) = (invited("kofi", :keeper), officers(), new_trader("tia"))
  _ = log_goods(kofi, tias)
  Scene { clerk: Clerk(free_days, tias.spaces), today: march(1).day_number() }
}

// Does nothing unless the clerk allows it. People sign in afresh, since a history can outlast a
// session.
fn Scene.send(edit self, act: Act) {
  by = signed_in(name_of(@clerk.who_may(act) else return))
  sheet = by.send(Server.goods.sheet(1))
  per_space = priced(1, bill_of(@clerk).days)
  checkout =
    Seen.of(Checkout { number: 1, details: sheet.details, remaining: @clerk.spaces, per_space })
  match act {
    :place(_, asked) => by.send(Server.officer.place(1, "Permit", waiting(asked, @today)))
    :pass(slot, asked) =>
      by.send(Server.officer.pass(version_of(sheet.standing, slot), waiting(asked, @today)))
    :answer(slot) => by.send(Server.trader.answer(version_of(sheet.standing, slot), "Done"))
    :lift(slot) =>
      by.send(Server.officer.lift(version_of(sheet.standing, slot), Seen.of(sheet.cargo)))
    :withdraw(slot) => by.send(Server.officer.withdraw(version_of(sheet.standing, slot), "A slip"))
    :clear(_) => by.send(Server.officer.clear(1, Seen.of(sheet.details)))
    :correct(spaces) => {
      change = Edit.of(sheet.details, Details { ..sheet.details, spaces })
      _ = by.send(Server.keeper.correct(1, change))
    }
    :release => by.send(Server.gate.release(checkout, @clerk.spaces, "Driver"))
    :release_part(spaces) => by.send(Server.gate.release(checkout, spaces, "Driver"))
    :strike_out => by.send(Server.gate.strike_out(checkout, "Logged twice"))
  }

  @clerk.note(act)
}

fn Scene.sleep(edit self, days: Int) {
  move_clock(24h * days)
  @today += days
  for _ in 0..days { @clerk.begin_day() }
}

fn Scene.expect_same_bills(self) {
  (tia, kofi) = (signed_in("tia"), signed_in("kofi"))
  sheet = tia.send(Server.goods.sheet(1))
  expect_same_days(sheet.standing, @clerk)
  expect tia.send(Server.tracking.find(sheet.code else ""))?.standing == sheet.standing
  expect tia.send(Server.home.mine()) == :own_goods([sheet.standing])
  expect kofi.send(Server.register.in_shed()).map(it => it.bill) == [bill_of(@clerk)]
}

test "the server's bills and its ledger agree with the clerk" (free_days: FewDays, steps: Steps)
    with scenarios {
  set_time_limit(2m)
  play(() => {
    var scene = Scene(free_days)
    for step in steps {
      would_close =
        step.act is :release | :strike_out or step.act == :release_part(scene.clerk.spaces)
      if not would_close { scene.send(scene.clerk.aimed(step.act)) }
      scene.sleep(step.then_sleep)
    }

    kill()
    start([])
    scene.expect_same_bills()

    kofi = signed_in("kofi")
    for hold in kofi.send(Server.goods.sheet(1)).standing.holds {
      scene.send(:lift(u8(hold.index)))
    }

    if scene.clerk.spaces > 1 { scene.send(:release_part(1)) }
    scene.sleep(1)
    scene.send(:release)
    scene.sleep(1)
    rows = kofi.send(Server.ledger.between(march(1), none)).rows
    expect rows.map(row => (row.spaces, row.paid)) == payments_of(scene.clerk)
    expect rows.sum(row => row.first_office_days) == scene.clerk.office_days(:first)
    expect rows.sum(row => row.second_office_days) == scene.clerk.office_days(:second)
  })
}
