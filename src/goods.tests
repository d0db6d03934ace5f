import test_tabs { BrowserTab, css }
import server/scenarios { TestClient, becomes_true, move_clock, wait }
import ./account { signed_in }
import ./consignment { Details }
import ./main { play }
import ./post { Post }
import ./scenes {
  Move, answer_hold, busia, change_post, clear_goods, code_of, correct_goods, lift_hold, log_goods,
  new_trader, officers, open_shed, place_hold, unseen_load, withdraw_hold,
}
import ./screens { column, figures }
import ./tariff { Tariff }

with scenarios

// Kenya waits on the trader from March 2, and Uganda from March 4. Uganda's own office takes March
// 5 and 6. It ends on March 8, when the days to charge are March 4, 7 and 8.
fn hold_maize_for_a_week(kofi: TestClient) {
  (number, (kenya, uganda)) = (log_goods(kofi), officers())
  wait(24h)
  place_hold(kenya, number, "Export permit", :trader)
  wait(48h)
  place_hold(uganda, number, "Duty", :trader)
  wait(24h)
  place_hold(uganda, number, "Lab test", :office)
  wait(24h)
  lift_hold(uganda, number, 2)
  wait(48h)
}

test "the sheet shows the bill, each day and each hold" with test_tabs {
  play(() => {
    kofi = open_shed()
    hold_maize_for_a_week(kofi)
    tab = kofi.open_tab("/goods/1")
    expect tab.texts(css(".verdict strong, .verdict p")) == [
      "Held: waiting on the trader",
      "Storage is $10.00 a day while only the trader is waited on.",
    ]
    expect tab.texts(css(".amount, .sum")) == ["$30.00", "3 days × 4 pallet spaces × $2.50"]
    expect figures(tab, ".bill") == [
      "Free period: 3",
      "Waiting on an office: 2",
      "Waiting on the trader: 3",
      "Days in the shed: 8",
      "Days charged: 3",
    ]
    expect tab.texts(css(".tile.charged"))
      == [4, 7, 8].map(day => "Mar {day}: Waiting on the trader")
    expect tab.texts(css(".date"))[6..].map(date => date.replace(" ", "")) == ["Sun7", "Mon8"]
    expect tab.count(css(".bar.day-trader")) == 7 + 5 and tab.count(css(".bar.day-office")) == 2
    expect tab.count(css(`[aria-label="Mar 6: Lab test waited on the office"]`)) == 1
    expect tab.texts(css(".hold .stamp")) == ["Kenya", "Uganda", "Uganda"]
    expect tab.texts(css(".hold-state")) == [
      "Waiting on the trader since Mar 2",
      "Waiting on the trader since Mar 4",
      "Lifted on Mar 6",
    ]
  })
}

test "the history says who did what, by the post's clock" with test_tabs {
  play(() => {
    kofi = open_shed()
    hold_maize_for_a_week(kofi)
    tab = kofi.open_tab("/goods/1")
    expect tab.texts(css(".history p")) == [
      "Uganda's hold “Lab test” lifted",
      "Uganda's hold “Lab test” placed, waiting on the office",
      "Uganda's hold “Duty” placed, waiting on the trader",
      "Kenya's hold “Export permit” placed, waiting on the trader",
      "Logged in the register",
    ]
    expect tab.texts(css(".history small"))[0] == "nakato · Mar 6, 2027, 12:00 PM"
  })
}

test "a new tariff applies only to goods that are logged afterward" with test_tabs {
  play(() => {
    kofi = open_shed()
    hold_maize_for_a_week(kofi)
    change_post(Post { ..busia, tariff: Tariff { free_days: 2, rate: 9.00 } })
    expect kofi.open_tab("/goods/1").texts(css(".amount")) == ["$30.00"]

    tab = kofi.open_tab("/goods/{log_goods(kofi)}")
    expect tab.texts(css(".sum")) == ["0 days × 4 pallet spaces × $9.00"]
    expect tab.is_visible("Storage is free today, and for 1 more day.")
    wait(24h)
    tab.reload()
    expect tab.is_visible("Today is the last free day.")
  })
}

test "a screen that's left open catches up after midnight" with test_tabs {
  play(() => {
    kofi = open_shed()
    hold_maize_for_a_week(kofi)
    wait(11h + 58m)
    tab = kofi.open_tab("/goods/1")
    expect tab.texts(css(".amount")) == ["$30.00"]
    wait(6m)
    expect tab.texts(css(".amount")) == ["$40.00"]
  })
}

test "goods that a country has yet to see aren't said to cost anything until collected"
    with test_tabs {
  play(() => {
    (kofi, (kenya, _)) = (open_shed(), officers())
    place_hold(kenya, log_goods(kofi), "Permit", :trader)
    wait(4 * 24h)
    lift_hold(kenya, 1, 0)
    expect kofi.open_tab("/goods/1").texts(css(".verdict p"))
      == ["Storage is $10.00 for today, and then stops while the goods wait to be seen by Uganda."]
  })
}

// What one country does about some goods as they arrive, and on a day past their free period.
data Progress { earlier: List<Move> = [], today: List<Move> = [] }

const all_progress: List<Progress> = [
  Progress {},
  Progress { earlier: [:clear] },
  Progress { earlier: [:ask] },
  Progress { earlier: [:examine] },
  Progress { earlier: [:ask, :answer] },
  Progress { earlier: [:ask], today: [:answer] },
  Progress { earlier: [:ask], today: [:lift] },
  Progress { earlier: [:examine], today: [:lift] },
  Progress { earlier: [:examine], today: [:hand_to_trader] },
]

test "what the page says of storage is what the bill then does" with test_tabs {
  set_time_limit(2m)
  play(() => {
    cast = unseen_load(spaces: 4)
    (first, second) = (each(all_progress), each(all_progress))
    cast.make_moves(:first, first.earlier)
    cast.make_moves(:second, second.earlier)
    move_clock(4 * 24h)
    yesterday = cast.days_charged()
    move_clock(24h)
    cast.make_moves(:first, first.today)
    cast.make_moves(:second, second.today)
    today = cast.days_charged()
    said = copy cast.kofi.open_tab("/goods/1").texts(css(".verdict p"))[0]
    move_clock(24h)

    expect said.contains("isn't charged") == (today == yesterday)
    if today > yesterday {
      expect said.contains("a day") == (cast.days_charged() > today)
    }
  })
}

test "every screen says that an answered hold is with its office" with test_tabs {
  play(() => {
    (kofi, (kenya, _), (tia, tias)) = (open_shed(), officers(), new_trader("tia"))
    place_hold(kenya, log_goods(kofi, tias), "Permit", :trader)
    move_clock(4 * 24h)
    answer_hold(tia, 1, 0)
    unread_for = each(0, 2)
    move_clock(24h * unread_for)

    code = code_of(tia, 1)
    for (name, address) in [("tia", "/"), ("tia", "/goods/1"), ("kofi", "/track#{code}")] {
      tab = signed_in(name).open_tab(address)
      expect tab.texts(css(".verdict strong, .hold.on-office .hold-state"))
        == ["Held: waiting on Kenya's office", "Waiting on Kenya's office to read the answer"]
    }

    desk = kenya.open_tab("/")
    expect desk.texts(css("#answered .hold-state"))
      == ["Waiting on Kenya's office to read the answer"]
    expect desk.texts(css(".hold button")) == ["Now with us", "Ask again", "Lift", "Withdraw"]

    shed = kofi.open_tab("/")
    expect column(shed, 3) + column(shed, 4) + column(shed, 8)
      == ["Waiting on office", "Office", "$20.00"]
    expect figures(shed, ".stats").has("Waiting on an office: 1")

    chart = kofi.open_tab("/goods/1")
    expect chart.texts(css(".verdict p"))[0]
      == if unread_for == 0 {
        "Storage is $10.00 for today, and then stops while the answer is unread."
      } else {
        "Today isn't charged while the answer is unread."
      }

    expect chart.count(css(".bar.day-trader")) == 5
    expect chart.count(css(".bar.day-office")) == unread_for
    expect chart.count(css(".tile.day-office")) == unread_for
  })
}

test "the heading and the holds say “you” to the goods' own trader, and to nobody else"
    with test_tabs {
  play(() => {
    (kofi, (kenya, uganda), (tia, tias)) = (open_shed(), officers(), new_trader("tia"))
    place_hold(kenya, log_goods(kofi, tias), "Permit", :trader)
    place_hold(uganda, 1, "Duty", :trader)
    move_clock(4 * 24h)
    code = code_of(tia, 1)
    (name, address, is_own) = each(
      ("tia", "/", true),
      ("tia", "/goods/1", true),
      ("kofi", "/goods/1", false),
      ("kofi", "/track#{code}", false),
    )

    (who, subject) = if is_own { ("you", "you are") } else { ("the trader", "the trader is") }
    tab = signed_in(name).open_tab(address)
    expect tab.texts(css(".verdict strong, .verdict p, .hold-state")) == [
      "Held: waiting on {who}",
      "Storage is $10.00 a day while only {subject} waited on.",
      "Waiting on {who} since Mar 1",
      "Waiting on {who} since Mar 1",
    ]

    answer_hold(tia, 1, 1)
    tab.reload()
    expect tab.texts(css(".verdict strong")) == ["Held: waiting on {who} and Uganda's office"]
    expect tab.texts(css(".answer b"))
      == [if is_own { "You answered on Mar 5:" } else { "The trader answered on Mar 5:" }]
  })
}

test "the cards put open holds first, and one that has ended shows no answer" with test_tabs {
  play(() => {
    cast = unseen_load(spaces: 4)
    clear_goods(cast.uganda, 1)
    for subject in ["Permit", "Invoice", "Scan"] { place_hold(cast.kenya, 1, subject, :trader) }
    cast.skip_to(5)
    for index in [1, 2] { answer_hold(cast.uma, 1, index) }
    cast.skip_to(7)
    withdraw_hold(cast.kenya, 1, 2, reason: "Meant for No. 2")
    cast.skip_to(8)
    lift_hold(cast.kenya, 1, 1)
    cast.skip_to(10)

    tab = cast.uma.open_tab("/goods/1")
    expect tab.texts(css(".hold h3")) == ["Scan", "Routine check", "Permit", "Invoice"]
    expect tab.texts(css(".hold p")) == [
      "Waiting on you since Mar 1",
      "Lifted on Mar 1",
      "Lifted on Mar 8",
      "Withdrawn on Mar 7",
      "Meant for No. 2",
    ]
    expect tab.texts(css(".amount")) == ["$30.00"] and cast.charged_dates() == [4, 9, 10]
  })
}

fn expect_heading(tab: BrowserTab, heading: Str) {
  expect becomes_true(15s, () => tab.texts(css(".verdict strong")) == [heading])
}

test "the heading says why goods have no holds yet" with test_tabs {
  play(() => {
    cast = unseen_load(spaces: 4)
    tab = cast.kofi.open_tab("/goods/1")
    expect_heading(tab, "No officer has placed a hold")
    place_hold(cast.kenya, 1, "Permit", :trader)
    withdraw_hold(cast.kenya, 1, 0)
    expect_heading(tab, "No holds yet: any that were placed have been withdrawn")
    clear_goods(cast.kenya, 1)
    expect_heading(tab, "Can leave: every hold is lifted or withdrawn")
    place_hold(cast.kenya, 1, "Permit", :trader)
    _ = correct_goods(cast.kofi, 1, Details { ..cast.umas, bound_for: :first })
    withdraw_hold(cast.kenya, 1, 2)
    expect_heading(
      tab,
      "No holds yet: neither country has seen the goods since they were corrected",
    )
  })
}
