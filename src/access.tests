import calls { Seen }
import server/access_test { Customer }
import server/scenarios { anonymous }
import server/two_worlds
import ./account { joined, signed_in }
import ./main { play }
import ./officer { Waiting }
import ./people { invited }
import ./scenes {
  busia, change_post, checkout_of, release_goods, hold_of, lift_hold, log_goods, march, pass_hold,
  place_hold,
}
import ./gate

// This finds each export by itself, and fails if a trader can see or change what's another's, or if
// anyone can use what isn't for their role.
test "each route keeps traders apart, and each role to its own work" with scenarios {
  set_time_limit(5m)
  access_test.run(play, set_up_trader, [
    :shared("/_calls/account/join"), :shared("/_calls/reset/*"),
  ])
}

// This plays a scene twice, changing only a secret, and fails if any route then sends an outsider
// something different.
test "neither a trader nor an officer can tell what someone's email address is" with scenarios {
  set_time_limit(5m)
  two_worlds.run(play, worlds => {
    supervisor = signed_in("admin")
    _ = worlds.secretly_either(
      owner: supervisor,
      outsiders: [joined("bo"), invited("cy", :first_officer).0, anonymous()],
      () => supervisor.post_call(Server.people.invite("Ann", "ann@example.com", :trader)),
      () => supervisor.post_call(Server.people.invite("Ann", "amy@example.com", :trader)),
    )
  })
}

// This is called for each of two traders, on one server.
fn set_up_trader(name: Str) -> Customer {
  (trader, signed_out, supervisor) = (joined(name), joined("old-{name}"), signed_in("admin"))
  expect signed_out.post("/_calls/sign_out", "").status() == 204
  change_post(busia)
  (keeper, _) = invited("keeper-{name}", :keeper)
  (leaver, leaver_id) = invited("left-{name}", :keeper)
  (kenya, _) = invited("officer-{name}", :first_officer)

  number = log_goods(keeper)
  for _ in 0..2 { place_hold(kenya, number, "Permit", :office) }
  pass_hold(kenya, number, 0, :trader)
  taking_over = Waiting { party: :office, since: march(1) }
  kenya.send(Server.officer.pass(Seen.of(hold_of(kenya, number, 0)), taking_over))
  lift_hold(kenya, number, 1)
  release_goods(keeper, log_goods(keeper))
  keeper.send(Server.gate.strike_out(checkout_of(keeper, log_goods(keeper)), "Logged twice"))

  Customer {
    people: [trader],
    staff: [copy supervisor, copy keeper, copy kenya],
    staff_only: [
      "/_calls/people/*", "/_calls/setup/*", "/_calls/register/*", "/_calls/keeper/*",
      "/_calls/gate/*", "/_calls/officer/*",
    ],
    refused: [
      (signed_out, "/_calls/account/me"),
      (keeper, "/_calls/people/* /_calls/setup/* /_calls/officer/*"),
      (kenya, "/_calls/people/* /_calls/setup/* /_calls/keeper/* /_calls/gate/*"),
      (copy supervisor, "/_calls/keeper/* /_calls/gate/* /_calls/officer/*"),
    ],
    leavers: [(leaver, supervisor.new_call(Server.people.set_disabled(leaver_id, true)))],
  }
}
