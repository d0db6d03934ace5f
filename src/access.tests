import calls { Seen }
import test_tabs { css }
import server/access_test { Customer }
import server/saved_state
import server/scenarios { TestClient, anonymous, move_clock }
import server/two_worlds
import ./account { joined, signed_in }
import ./consignment { Details }
import ./goods
import ./main { play }
import ./officer { Waiting }
import ./people { invited }
import ./roles { Role }
import ./scenes {
  Cast, answer_hold, busia, change_post, clear_goods, code_of, correct_goods, hold_of, lift_hold,
  log_goods, maize, march, new_cast, new_trader, officers, open_shed, place_hold, release_goods,
  withdraw_hold,
}
import ./shown_hold { HoldVersion }
import ./tariff { Bill }
import ./tracking
import ./trader
import ./keeper
import ./gate
import ./gate { Checkout }

// This finds each export by itself, and fails if a trader can see or change what's another's, or if
// anyone can use what isn't for their role.
test "each route keeps traders apart, and each role to its own work" with scenarios {
  set_time_limit(5m)
  access_test.run(play, set_up_trader, [
    :shared("/_calls/account/join"),
    :shared("/_calls/reset/*"),
    :shared_input("/_calls/tracking/find", "code"),
    :outlives_removal("/_calls/tracking/find"),
  ])
}

// This plays a scene twice, changing only a secret, and fails if any route then sends an outsider
// something different.
test "neither a trader nor an officer can tell what someone's email address is" with scenarios {
  set_time_limit(5m)
  two_worlds.run(play, worlds => {
    supervisor = signed_in("admin")
    _ = worlds.secretly_either(
      owner: supervisor,
      outsiders: [joined("bo"), invited("cy", :first_officer).0, anonymous()],
      () => supervisor.post_call(Server.people.invite("Ann", "ann@example.com", :trader)),
      () => supervisor.post_call(Server.people.invite("Ann", "amy@example.com", :trader)),
    )
  })
}

test "no other trader can tell what's in a consignment, or what's holding it" with scenarios {
  set_time_limit(5m)
  two_worlds.run(play, worlds => {
    (kofi, (kenya, _), (_, tias), (uma, umas)) =
      (open_shed(), officers(), new_trader("tia"), new_trader("uma"))
    (_, held) = (log_goods(kofi, umas), log_goods(kofi, tias))
    _ = worlds.secretly_either(
      owner: kofi,
      outsiders: [uma, anonymous()],
      () => kofi.post_call(Server.keeper.log(tias, march(1))),
      () => {
        place_hold(kenya, held, "Search", :office)
        kofi.post_call(Server.keeper.log(Details { ..maize, goods: "Gold" }, march(1)))
      },
    )

    guess = Checkout {
      number: held,
      details: tias,
      remaining: 4,
      per_space: Bill { days: 0, amount: 0 },
    }

    for outsider in [uma, anonymous()] {
      _ = outsider.post_call(Server.gate.release(Seen.of(guess), 1, "Driver"))
    }
  })
}

test "no other trader can tell that a consignment has left" with scenarios {
  set_time_limit(5m)
  two_worlds.run(play, worlds => {
    (kofi, (uma, umas)) = (open_shed(), new_trader("uma"))
    release_goods(kofi, log_goods(kofi, umas))

    // If the scene read these goods' sheet, the test would hand Uma the code on their receipt.
    checkout = Checkout {
      number: log_goods(kofi),
      details: maize,
      remaining: 4,
      per_space: Bill { days: 0, amount: 0 },
    }

    releasing = Server.gate.release(Seen.of(checkout), 4, "Driver")
    _ = worlds.secretly(owner: kofi, outsiders: [uma], () => kofi.post_call(releasing))

    guess = HoldVersion { number: checkout.number, index: 0, earlier_waits: 0, is_answered: false }
    _ = uma.post_call(Server.trader.answer(Seen.of(guess), "Done"))
  })
}

test "a visitor or a job isn't taken for the owner of goods that are on no account" {
  unlinked = Consignment { details: maize, code: "1", arrived: 0, tariff: busia.tariff }
  nobody = writer(saved_state.fake_tx("", Moment.epoch()))
  expect open(nobody, Private("", unlinked)) is none
}

fn give_role(details: Details, role: Role) {
  id = details.account else panic("the goods are on no account")
  signed_in("admin").send(Server.people.set_role(id, role))
}

test "a trader who is given a role at the post leaves her own goods to a colleague" with scenarios {
  play(() => {
    Cast { kofi, kenya, uganda, uma, umas } = new_cast()
    place_hold(kenya, log_goods(kofi, umas), "Permit", :trader)
    clear_goods(uganda, 1)
    move_clock(9 * 24h)

    give_role(umas, :first_officer)
    dated_back = Waiting { party: :office, since: march(1) }
    expect uma.send(Server.officer.pass(Seen.of(hold_of(uma, 1, 0).version), dated_back)) fails e
      and e.kind is :forbidden
      and e.message.contains("a colleague must")
    expect lift_hold(uma, 1, 0) fails e and e.kind is :forbidden
    expect withdraw_hold(uma, 1, 0) fails e and e.kind is :forbidden
    expect place_hold(uma, 1, "Scan", :office) fails e and e.kind is :forbidden
    expect uma.send(Server.goods.sheet(1)).standing.owed == 70.00
    answer_hold(uma, 1, 0)
    place_hold(uma, log_goods(kofi, new_trader("tia").1), "Scan", :office)
    lift_hold(kenya, 1, 0)

    give_role(umas, :keeper)
    expect release_goods(uma, 1) fails e and e.kind is :forbidden
    expect correct_goods(uma, 1, Details { ..umas, account: none }) fails e and e.kind is :forbidden
    release_goods(kofi, 1)
    expect uma.send(Server.goods.sheet(1)).standing.paid == 60.00
  })
}

test "a keeper can't put goods on her own account" with scenarios {
  play(() => {
    (kofi, (uma, umas)) = (open_shed(), new_trader("uma"))
    give_role(umas, :keeper)
    expect log_goods(uma, umas) fails e and e.field == "account"
    expect correct_goods(uma, log_goods(kofi), umas) fails e and e.field == "account"
  })
}

test "whatever her role, the page offers an owner nothing but to answer" with scenarios, test_tabs {
  play(() => {
    Cast { kofi, kenya, uma, umas, .. } = new_cast()
    (unheld, held, others) = (log_goods(kofi, umas), log_goods(kofi, umas), log_goods(kofi))
    place_hold(kenya, held, "Permit", :trader)
    place_hold(kenya, others, "Invoice", :trader)
    role = each(Role.all)
    if role is not :trader { give_role(umas, role) }
    has_duties = role is :first_officer | :second_officer | :keeper
    notice = "These goods are on your own account, so a colleague must deal with them."

    tab = uma.open_tab("/goods/{unheld}")
    offered = css("main button, main a.button")
    expect tab.texts(offered) == ["Receipt"] and tab.is_visible(notice) == has_duties
    tab.visit("/goods/{held}")
    expect tab.texts(offered) == ["Receipt", "I've done this"]
    expect tab.is_visible(notice) == has_duties
    tab.click("I've done this: Permit")
    tab.type("What did you do?", "Handed it in.")
    tab.click("Send")
    expect tab.texts(offered) == ["Receipt"] and hold_of(kenya, held, 0).state is :answered(_)

    if has_duties {
      tab.visit("/goods/{others}")
      expect tab.count(offered) > 1 and not tab.is_visible(notice)
    }

    if role is :first_officer {
      tab.visit("/")
      expect tab.count(css("#answered button")) == 0 and tab.has_text(css("#answered"), notice)
      expect tab.texts(css("#with-traders button")) == ["Now with us", "Lift", "Withdraw"]
    }

    if role is :keeper {
      tab.visit("/goods/{unheld}/correct")
      expect tab.is_visible(notice) and not tab.is_visible("Save")
    }
  })
}

// Each role is refused every route but those that it lists, so a new one starts out refused.
fn all_but(own_routes: Str) -> Text {
  """
    /_calls/* except /_calls/account/* /_calls/reset/* /_calls/session /_calls/sign_out
    /_calls/goods/* /_calls/home/* /_calls/ledger/* /_calls/register/* /_calls/tracking/*
    {own_routes}
    """
}

// This is called for each of two traders, on one server.
fn set_up_trader(name: Str) -> Customer {
  change_post(busia)
  ((owner, details), signed_out, supervisor) =
    (new_trader(name), joined("old-{name}"), signed_in("admin"))
  expect signed_out.post("/_calls/sign_out", "").status() == 204
  (kofi, _) = invited("keeper-{name}", :keeper)
  (kenya, _) = invited("officer-{name}", :first_officer)
  (leaver, leaver_id) = invited("left-{name}", :keeper)
  add_goods(kofi, kenya, owner, Details { ..details, goods: "Maize of {name}" })

  Customer {
    people: [owner],
    staff: [copy supervisor, copy kofi, copy kenya],
    staff_only: ["people", "setup", "register", "keeper", "directory", "gate", "officer"].map(
      file => "/_calls/{file}/*"
    ),
    refused: [
      (signed_out, "/_calls/account/me"),
      (kofi, all_but("/_calls/keeper/* /_calls/directory/* /_calls/gate/*")),
      (kenya, all_but("/_calls/officer/*")),
      (copy supervisor, all_but("/_calls/people/* /_calls/setup/*")),
    ],
    leavers: [(leaver, supervisor.new_call(Server.people.set_disabled(leaver_id, true)))],
  }
}

// This leaves goods that are held and goods that can leave, for the test to try each route on. It
// also sends the requests that the test can't make up.
fn add_goods(kofi: TestClient, kenya: TestClient, owner: TestClient, details: Details) {
  (held, _) = (log_goods(kofi, details), log_goods(kofi, details))
  for _ in 0..2 { place_hold(kenya, held, "Permit", :trader) }
  _ = owner.send(Server.tracking.find(code_of(owner, held)))
  release_goods(kofi, log_goods(kofi, details))
  taking_over = Waiting { party: :office, since: march(1) }
  kenya.send(Server.officer.pass(Seen.of(hold_of(kenya, held, 1).version), taking_over))
}
