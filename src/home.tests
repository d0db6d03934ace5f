import test_tabs { BrowserTab, css }
import server/scenarios { wait }
import ./account { joined }
import ./consignment { Details }
import ./main { play }
import ./officer { Waiting }
import ./scenes {
  Cast, answer_hold, busy_shed, clear_goods, lift_hold, log_goods, march, officers, open_shed,
  place_hold, release_goods,
}
import ./screens { figures }

with scenarios

test "a trader sees what's still needed for their own goods, and what they owe" with test_tabs {
  play(() => {
    Cast { kofi, kenya, uganda, uma, umas } = busy_shed()
    tea = log_goods(kofi, Details { ..umas, goods: "Tea", spaces: 1 })
    rice = log_goods(kofi, Details { ..umas, goods: "Rice" })
    release_goods(kofi, log_goods(kofi, umas))
    clear_goods(kenya, tea)
    clear_goods(uganda, tea)
    place_hold(kenya, rice, "Invoice", :trader)
    place_hold(uganda, rice, "Duty", :trader)
    wait(4 * 24h)
    lift_hold(kenya, rice, 0)
    place_hold(kenya, rice, "Weighing", :office)

    tab = uma.open_tab("/")
    expect figures(tab, ".stats")
      == ["Needed from you: 1", "Ready to collect: 1", "Storage owed: $15.00"]
    expect tab.texts(css(".own-goods h2")) == ["Rice", "Tea"]
    expect tab.texts(css(".owed > *"))
      == ["$10.00", "1 of 5 days charged", "$5.00", "2 of 5 days charged"]
    expect tab.texts(css(".hold h3")) == ["Duty", "Weighing"]
    expect tab.count(css(".hold button")) == 1 and tab.is_visible("I've done this: Duty")
  })
}

test "a trader with no goods is told how to get them listed" with test_tabs {
  play(() => {
    _ = busy_shed()
    expect joined("tia").open_tab("/").has_text(css(".empty"), "You have nothing in the shed.")
  })
}

test "an officer's desk has only her own office's work, oldest first" with test_tabs {
  play(() => {
    Cast { kofi, uganda, uma, umas, .. } = busy_shed()
    place_hold(uganda, 1, "Weighing", :office)
    dated_back = Waiting { party: :office, since: march(3) }
    uganda.send(Server.officer.place(3, "Valuation", dated_back))
    number = log_goods(kofi, umas)
    place_hold(uganda, number, "Duty", :trader)
    place_hold(uganda, number, "License", :trader)
    answer_hold(uma, number, 0)

    tab = uganda.open_tab("/")
    expect tab.texts(css("#answered h3")) == ["Duty"]
    expect tab.texts(css("#with-us h3")) == ["Lab test", "Valuation", "Weighing"]
    expect tab.texts(css("#with-traders h3")) == ["License"]
    expect tab.texts(css("#unseen a, #unseen .badge")) == ["Tiles", "5 days"]

    tab.click("Now with us: Duty")
    tab.click("Save")
    expect tab.texts(css(".count")) == ["4", "1", "1"]
  })
}

test "an empty list on the desk or under Holds takes one line" with test_tabs {
  play(() => {
    (number, (kenya, _)) = (log_goods(open_shed()), officers())
    tab = kenya.open_tab("/")
    tab.resize(each(390, 1280), 800)
    expect_one_line(tab, "#with-us", "Nothing just now.")
    expect_one_line(tab, "#with-traders", "Nothing just now.")
    tab.visit("/goods/{number}")
    expect_one_line(tab, "#holds", "No holds have been placed.")
  })
}

// A line of text is about 24 pixels high, and it has a gap above it.
fn expect_one_line(tab: BrowserTab, list: Str, text: Str) {
  expect tab.texts(css("{list} p")) == [text]
  expect tab.bounding_box(css(list)).height - tab.bounding_box(css("{list} h2")).height < 48.0
}
