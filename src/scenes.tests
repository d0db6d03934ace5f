// The post and the people that the scenes share. A scene starts on Monday, March 1, 2027, at noon
// at the post.
import calls { Edit, Seen }
import test_tabs { BrowserTab, css }
import time
import server/scenarios { TestClient }
import ./account { signed_in }
import ./consignment { Details }
import ./gate { Checkout }
import ./goods
import ./hold { Party, Subject }
import ./keeper
import ./officer { Waiting }
import ./people { invited }
import ./post { Post }
import ./setup
import ./shown_hold { ShownHold }
import ./tariff { Tariff }

pub const busia = Post {
  name: "Busia Joint Shed",
  first_country: "Kenya",
  second_country: "Uganda",
  zone: "Africa/Nairobi",
  currency: "USD",
  tariff: Tariff { free_days: 3, rate: 2.50 },
}

// At Busia's rate, this costs $10 a day.
pub const maize = Details { goods: "Maize", spaces: 4, bound_for: :second, trader_name: "Tia" }

pub fn change_post(wanted: Post) {
  supervisor = signed_in("admin")
  current = supervisor.send(Server.account.me()).post
  _ = supervisor.send(Server.setup.save(Edit.of(current, wanted)))
}

// Sets up the post, and returns its keeper.
pub fn open_shed() -> TestClient {
  change_post(busia)
  invited("kofi", :keeper).0
}

pub fn march(day: Int) -> time.Date { time.Date.of(2027, 3, day) else panic("no such day") }

// Logs goods that have arrived today, and returns their number.
pub fn log_goods(by_keeper: TestClient, details: Details = maize) -> Int {
  by_keeper.send(Server.keeper.log(details, by_keeper.send(Server.account.me()).today))
}

// Returns an officer of Kenya and one of Uganda.
pub fn officers() -> (TestClient, TestClient) {
  (invited("wanjiru", :first_officer).0, invited("nakato", :second_officer).0)
}

pub fn hold_of(viewer: TestClient, number: Int, index: Int) -> ShownHold {
  viewer.send(Server.goods.sheet(number)).standing.holds[index]
}

pub fn place_hold(by: TestClient, number: Int, subject: Subject, party: Party) {
  by.send(Server.officer.place(number, subject, Waiting { party }))
}

pub fn pass_hold(by: TestClient, number: Int, index: Int, party: Party) {
  by.send(Server.officer.pass(Seen.of(hold_of(by, number, index)), Waiting { party }))
}

pub fn lift_hold(by: TestClient, number: Int, index: Int) {
  by.send(Server.officer.lift(Seen.of(hold_of(by, number, index))))
}

// Reads a list of figures from the page, each as "name: value".
pub fn figures(tab: BrowserTab, within: Str) -> List<Text> {
  tab.texts(css("{within} dt, {within} dt + dd")).chunks(2).map(pair => pair.join(": "))
}

pub fn checkout_of(viewer: TestClient, number: Int) -> Seen<Checkout> {
  Seen.of(viewer.send(Server.goods.sheet(number)).checkout else panic("the goods can't leave"))
}

pub fn release_goods(by: TestClient, number: Int) {
  by.send(Server.gate.release(checkout_of(by, number), "Driver"))
}
