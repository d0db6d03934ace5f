// The post and the people that the scenes share. A scene starts on Monday, March 1, 2027, at noon
// at the post.
import calls { Edit }
import time
import server/scenarios { TestClient }
import ./account { signed_in }
import ./consignment { Details }
import ./keeper
import ./people { invited }
import ./post { Post }
import ./setup
import ./tariff { Tariff }

pub const busia = Post {
  name: "Busia Joint Shed",
  first_country: "Kenya",
  second_country: "Uganda",
  zone: "Africa/Nairobi",
  currency: "USD",
  tariff: Tariff { free_days: 3, rate: 2.50 },
}

// At Busia's rate, this costs $10 a day.
pub const maize = Details { goods: "Maize", spaces: 4, bound_for: :second, trader_name: "Tia" }

pub fn change_post(wanted: Post) {
  supervisor = signed_in("admin")
  current = supervisor.send(Server.account.me()).post
  _ = supervisor.send(Server.setup.save(Edit.of(current, wanted)))
}

// Sets up the post, and returns its keeper.
pub fn open_shed() -> TestClient {
  change_post(busia)
  invited("kofi", :keeper).0
}

pub fn march(day: Int) -> time.Date { time.Date.of(2027, 3, day) else panic("no such day") }

// Logs goods that have arrived today, and returns their number.
pub fn log_goods(by_keeper: TestClient, details: Details = maize) -> Int {
  by_keeper.send(Server.keeper.log(details, by_keeper.send(Server.account.me()).today))
}
