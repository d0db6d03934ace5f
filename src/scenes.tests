// The post and the people that the scenes share. A scene starts on Monday, March 1, 2027, at noon
// at the post.
import calls { Edit, Seen }
import tasks
import test_tabs { BrowserTab, open_tab }
import time
import server/scenarios { Call, TestClient, move_clock, wait }
import ./account { signed_in }
import ./consignment { Cargo, Details, Name, Reason, Spaces }
import ./gate { Checkout }
import ./goods
import ./hold { Party, Subject }
import ./keeper
import ./officer { Waiting }
import ./people { invited }
import ./post { Post }
import ./roles { Country }
import ./setup
import ./shown_hold { ShownHold }
import ./standing { Standing }
import ./tariff { Bill, Money, Tariff }
import ./trader

pub const busia = Post {
  name: "Busia Joint Shed",
  first_country: "Kenya",
  second_country: "Uganda",
  zone: "Africa/Nairobi",
  currency: "USD",
  tariff: Tariff { free_days: 3, rate: 2.50 },
}

// At Busia's rate, this costs $10 a day.
pub const maize = Details { goods: "Maize", spaces: 4, bound_for: :second, trader_name: "Tia" }

pub fn seen_maize() -> Seen<Cargo> { Seen.of(maize.cargo()) }

pub fn change_post(wanted: Post) {
  supervisor = signed_in("admin")
  current = supervisor.send(Server.account.me()).post
  _ = supervisor.send(Server.setup.save(Edit.of(current, wanted)))
}

// Sets up the post, and returns its keeper.
pub fn open_shed() -> TestClient {
  change_post(busia)
  invited("kofi", :keeper).0
}

pub fn march(day: Int) -> time.Date { time.Date.of(2027, 3, day) else panic("no such day") }

// Logs goods that have arrived today, and returns their number.
pub fn log_goods(by_keeper: TestClient, details: Details = maize) -> Int {
  by_keeper.send(Server.keeper.log(details, by_keeper.send(Server.account.me()).today))
}

// Returns an officer of Kenya and one of Uganda.
pub fn officers() -> (TestClient, TestClient) {
  (invited("wanjiru", :first_officer).0, invited("nakato", :second_officer).0)
}

pub fn hold_of(viewer: TestClient, number: Int, index: Int) -> ShownHold {
  viewer.send(Server.goods.sheet(number)).standing.holds[index]
}

pub fn code_of(viewer: TestClient, number: Int) -> Text {
  viewer.send(Server.goods.sheet(number)).code else panic("only the keeper and the trader see it")
}

pub fn place_hold(by: TestClient, number: Int, subject: Subject, party: Party) {
  by.send(Server.officer.place(number, subject, Waiting { party }))
}

pub fn pass_hold(by: TestClient, number: Int, index: Int, party: Party) {
  by.send(Server.officer.pass(Seen.of(hold_of(by, number, index).version), Waiting { party }))
}

pub fn answer_hold(by: TestClient, number: Int, index: Int) {
  by.send(Server.trader.answer(Seen.of(hold_of(by, number, index).version), "Handed it in."))
}

pub fn lift_hold(by: TestClient, number: Int, index: Int) {
  sheet = by.send(Server.goods.sheet(number))
  by.send(Server.officer.lift(Seen.of(sheet.standing.holds[index].version), Seen.of(sheet.cargo)))
}

pub fn withdraw_hold(by: TestClient, number: Int, index: Int, reason: Reason = "Meant for No. 2") {
  by.send(Server.officer.withdraw(Seen.of(hold_of(by, number, index).version), reason))
}

// Saves these details over the present ones, and returns them as they were saved.
pub fn correct_goods(by: TestClient, number: Int, details: Details) -> Details {
  was = by.send(Server.goods.sheet(number)).details
  by.send(Server.keeper.correct(number, Edit.of(was, details)))
}

pub fn as_cigarettes(was: Details) -> Details { Details { ..was, goods: "Cigarettes", spaces: 40 } }

// A correction of each detail by itself, and whether it leaves them the same goods.
pub fn other_details(was: Details) -> List<(Details, Bool)> {
  // A new detail won't compile until it's listed here.
  Details { goods: _, spaces: _, bound_for: _, vehicle: _, trader_name: _, phone: _, account: _ } =
    was
  [
    (Details { ..was, goods: "Cigarettes" }, false),
    (Details { ..was, spaces: 40 }, false),
    (Details { ..was, spaces: 1 }, false),
    (Details { ..was, bound_for: :first }, false),
    (Details { ..was, vehicle: "UBA 1" }, true),
    (Details { ..was, trader_name: "Okello" }, true),
    (Details { ..was, phone: "0700 111222" }, true),
    (Details { ..was, account: none }, true),
  ]
}

// Those of them that make the goods other goods.
pub fn other_goods(was: Details) -> List<Details> {
  other_details(was).filter(((_, is_same_goods)) => not is_same_goods).map(other => other.0)
}

pub fn clear_goods(by: TestClient, number: Int) {
  by.send(Server.officer.clear(number, Seen.of(by.send(Server.goods.sheet(number)).details)))
}

pub fn checkout_of(viewer: TestClient, number: Int) -> Seen<Checkout> {
  Seen.of(viewer.send(Server.goods.sheet(number)).checkout else panic("the goods can't leave"))
}

pub fn release_goods(by: TestClient, number: Int) {
  release_part(by, number, checkout_of(by, number).value.remaining)
}

pub fn release_part(by: TestClient, number: Int, spaces: Int, collected_by: Name = "Driver") {
  by.send(Server.gate.release(checkout_of(by, number), spaces, collected_by))
}

// The keeper, each country's officer, and a trader. `umas` is some maize on her account.
pub data Cast {
  kofi: TestClient,
  kenya: TestClient,
  uganda: TestClient,
  uma: TestClient,
  umas: Details,
}

// Sets up the post, with nothing in the shed.
pub fn new_cast() -> Cast {
  (kofi, (kenya, uganda), (uma, umas)) = (open_shed(), officers(), new_trader("uma"))
  Cast { kofi, kenya, uganda, uma, umas }
}

// Five consignments arrive on March 1, on no account. This ends on March 6, three days after their
// free period.
// 1. Maize, 4 spaces: Kenya waits on the trader.
// 2. Fish, 2 spaces: Kenya waits on the trader, and Uganda on its own office.
// 3. Cloth, 1 space: both countries cleared it at once, but it's still there.
// 4. Soap, 2 spaces: cleared like the cloth, and collected on March 5.
// 5. Tiles, 3 spaces: no officer has looked at them.
pub fn busy_shed() -> Cast {
  cast = new_cast()
  Cast { kofi, kenya, uganda, .. } = cast
  _ = log_goods(kofi)
  _ = log_goods(kofi, Details { ..maize, goods: "Fish", spaces: 2, trader_name: "Okello" })
  _ = log_goods(kofi, Details { ..maize, goods: "Cloth", spaces: 1 })
  _ = log_goods(kofi, Details { ..maize, goods: "Soap", spaces: 2 })
  _ = log_goods(kofi, Details { ..maize, goods: "Tiles", spaces: 3 })
  place_hold(kenya, 1, "Permit", :trader)
  place_hold(kenya, 2, "Invoice", :trader)
  place_hold(uganda, 2, "Lab test", :office)
  for number in 3..=4 {
    clear_goods(kenya, number)
    clear_goods(uganda, number)
  }

  wait(4 * 24h)
  release_goods(kofi, 4)
  wait(24h)
  cast
}

// Returns a trader who has an account, and the details of some maize that's linked to it.
pub fn new_trader(name: Str) -> (TestClient, Details) {
  (client, id) = invited(name, :trader)
  (client, Details { ..maize, trader_name: name, account: id })
}

// No. 1 is `umas`: 24 spaces of her maize, which arrive on March 1 and would cost $60 a day.
pub fn unseen_load(spaces: Spaces = 24) -> Cast {
  var cast = new_cast()
  cast.umas.spaces = spaces
  _ = log_goods(cast.kofi, cast.umas)
  cast
}

// The same, once both countries have cleared it that day.
pub fn cleared_load(spaces: Spaces = 24) -> Cast {
  cast = unseen_load(spaces: spaces)
  clear_goods(cast.kenya, 1)
  clear_goods(cast.uganda, 1)
  cast
}

// No. 1 is held after a part has left, No. 2 has left, and nobody has looked at No. 3.
pub fn varied_shed() -> Cast {
  cast = cleared_load()
  cast.release_on(5, 8)
  place_hold(cast.kenya, 1, "Permit", :trader)
  release_goods(cast.kofi, log_goods(cast.kofi, Details { ..cast.umas, goods: "Fish" }))
  _ = log_goods(cast.kofi, Details { ..cast.umas, goods: "Cloth" })
  cast
}

// Moves the clock on to the same hour of that day in March.
pub fn Cast.skip_to(self, day: Int) {
  move_clock(24h * (day - @kofi.send(Server.account.me()).today.day))
}

pub fn Cast.release_on(self, day: Int, spaces: Int, collected_by: Name = "Driver") {
  @skip_to(day)
  release_part(@kofi, 1, spaces, collected_by: collected_by)
}

// One thing that's done about No. 1. `ask` and `examine` place a hold on the trader or the office,
// and those after them are done to that country's latest hold.
pub type Move = clear | ask | examine | answer | hand_to_trader | take_over | lift | withdraw

// Brings the goods to some stage with that country. Its officer makes each move but Uma's answer.
pub fn Cast.make_moves(self, country: Country, moves: [Move]) {
  by = if country is :first { @kenya } else { @uganda }
  for move in moves {
    holds = copy by.send(Server.goods.sheet(1)).standing.holds
    latest = holds.find_last_where(hold => hold.country == country)
    match (move, latest) {
      (:clear, _) => clear_goods(by, 1)
      (:ask, _) => place_hold(by, 1, "Permit", :trader)
      (:examine, _) => place_hold(by, 1, "Scan", :office)
      (_, none) => panic("that country has no hold")
      (:answer, some(index)) => answer_hold(@uma, 1, index)
      (:hand_to_trader, some(index)) => pass_hold(by, 1, index, :trader)
      (:take_over, some(index)) => pass_hold(by, 1, index, :office)
      (:lift, some(index)) => lift_hold(by, 1, index)
      (:withdraw, some(index)) => withdraw_hold(by, 1, index)
    }
  }
}

// No. 1, as Uma sees it.
pub fn Cast.standing(self) -> Standing { @uma.send(Server.goods.sheet(1)).standing }

pub fn Cast.owed(self) -> Money { @standing().owed }
pub fn Cast.days_charged(self) -> Int { @standing().days_charged }
pub fn Cast.payments(self) -> List<Bill> { @standing().parts.map(part => part.paid) }

// Each as its day of the month.
pub fn Cast.charged_dates(self) -> List<Int> {
  @standing().days.filter(day => day.is_charged).map(day => day.date.day)
}

pub fn open_by_code(cast: Cast) -> BrowserTab {
  open_tab("/track#{code_of(cast.uma, 1)}", browser: "phone")
}

// Sends two calls together, and returns whether each was accepted. A scene is too long for
// `simulate` to try many orders, so this runs it again with each of several head starts.
pub fn race(first: Call, second: Call) -> (Bool, Bool) {
  head_start = each(-4..5)
  racers = [(first, max(0, -head_start)), (second, max(0, head_start))]
  statuses = simulate(only: [], () => {
    tasks.map(racers, ((call, delay)) => {
      wait(1ms * delay)
      call.send().status()
    })
  })

  // A 500 would mean that a mutation missed the clash, and only `State.rules` caught it.
  expect statuses.all(status => status is 200 | 400 | 409)
  (statuses[0] == 200, statuses[1] == 200)
}
