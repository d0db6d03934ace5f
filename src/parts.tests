// What the screens show of a load that leaves in parts. gate.tests has the release itself, and
// slips.tests the gate passes.
import calls { Seen }
import test_tabs { BrowserTab, css }
import server/scenarios
import ./consignment { Details }
import ./gate
import ./main { play }
import ./officer { Waiting }
import ./scenes {
  answer_hold, checkout_of, cleared_load, hold_of, lift_hold, log_goods, maize, march, open_by_code,
  open_shed, place_hold, release_part, unseen_load,
}
import ./screens { column, figures }

with scenarios, test_tabs

// Each part as one line: its number, day, spaces, collector, charged days and payment. For those
// who can print its pass, the number is a link to that.
fn parts_on(tab: BrowserTab) -> List<Text> {
  cells = tab.texts(css(".parts tbody tr > *"))
  cells.chunks(6).map(row => row.join(" | ").replace("Gate pass", "Part"))
}

test "the entry, the trader's screen and the code show what remains, and each part" {
  play(() => {
    cast = cleared_load()
    cast.release_on(5, 8, collected_by: "Otieno")
    cast.skip_to(6)
    for tab in [cast.kofi.open_tab("/goods/1"), cast.uma.open_tab("/"), open_by_code(cast)] {
      expect figures(tab, ".balance") == [
        "Spaces remaining: 16 of 24",
        "Paid so far: $40.00",
        "Owed now: $120.00",
        "Each charged day: $40.00",
      ]
      expect tab.is_visible("Storage is $40.00 a day until the goods are collected.")
      expect parts_on(tab) == ["Part 1 | Mar 5, 2027 | 8 | Otieno | 2 | $40.00"]
    }

    expect cast.uma.open_tab("/goods/1").texts(css(".amount, .sum"))
      == ["$120.00", "3 days × 16 pallet spaces × $2.50"]
    shed = cast.kofi.open_tab("/")
    expect shed.is_visible("16 pallet spaces") and column(shed, 8) == ["$120.00"]
    expect figures(shed, ".stats").has("Storage owed: $120.00")
  })
}

test "a closed entry shows every part, and the total paid" {
  play(() => {
    cast = cleared_load()
    cast.release_on(5, 8, collected_by: "Otieno")
    cast.release_on(8, 8)
    cast.release_on(11, 8, collected_by: "Achieng")
    cast.skip_to(13)
    for tab in [cast.uma.open_tab("/goods/1"), open_by_code(cast)] {
      expect tab.texts(css(".verdict strong, .verdict p"))
        == ["Left the shed on Mar 11, 2027", "The last of 3 parts was collected by Achieng."]
      expect tab.texts(css(".bill h2, .amount, .sum"))
        == ["Storage paid", "$300.00", "For 24 pallet spaces, in 3 parts"]
      expect figures(tab, ".balance") == ["Spaces remaining: 0 of 24", "Paid in all: $300.00"]
      expect parts_on(tab) == [
        "Part 1 | Mar 5, 2027 | 8 | Otieno | 2 | $40.00",
        "Part 2 | Mar 8, 2027 | 8 | Driver | 5 | $100.00",
        "Part 3 | Mar 11, 2027 | 8 | Achieng | 8 | $160.00",
      ]
    }
  })
}

test "a load has no parts until one leaves, and one that's struck out has none" {
  play(() => {
    cast = unseen_load()
    tab = cast.uma.open_tab("/goods/1")
    expect figures(tab, ".balance")[0] == "Spaces remaining: 24 of 24" and parts_on(tab).is_empty()
    cast.kofi.send(Server.gate.strike_out(checkout_of(cast.kofi, 1), "Logged twice"))
    tab.reload()
    expect tab.count(css(".balance, .parts")) == 0
  })
}

test "a day that becomes an office's after a part has gone is free only for the rest" {
  play(() => {
    cast = cleared_load()
    cast.release_on(5, 8)
    cast.skip_to(7)
    releasing = Server.gate.release(checkout_of(cast.kofi, 1), 1, "Driver")
    place_hold(cast.kenya, 1, "Scan", :office)
    dated_back = Waiting { party: :office, since: march(5) }
    cast.kenya.send(Server.officer.pass(Seen.of(hold_of(cast.kenya, 1, 2).version), dated_back))
    expect cast.kofi.send(releasing) fails e and e.message.contains("Kenya still holds them")

    cast.skip_to(9)
    lift_hold(cast.kenya, 1, 2)
    cast.release_on(11, 16)
    tab = cast.uma.open_tab("/goods/1")
    expect tab.texts(css(".tile.charged"))
      == [4, 10, 11].map(day => "Mar {day}: Waiting to be collected")
    expect parts_on(tab) == [
      "Part 1 | Mar 5, 2027 | 8 | Driver | 2 | $40.00",
      "Part 2 | Mar 11, 2027 | 16 | Driver | 3 | $120.00",
    ]
  })
}

test "what remains is held, answered for and charged like any goods" {
  play(() => {
    cast = cleared_load()
    cast.release_on(5, 8)
    cast.skip_to(7)
    place_hold(cast.uganda, 1, "Duty", :trader)
    expect cast.uma.open_tab("/").texts(css(".verdict strong, .hold-state"))
      == ["Held: waiting on you", "Waiting on you since Mar 7"]
    cast.skip_to(8)
    answer_hold(cast.uma, 1, 2)
    cast.skip_to(12)
    lift_hold(cast.uganda, 1, 2)
    release_part(cast.kofi, 1, 16)

    expect cast.payments().map(paid => paid.amount) == [40.00, 160.00]
    expect cast.charged_dates() == [4, 5, 6, 7]
  })
}

test "a load that leaves a space at a time lists its parts in pages" {
  play(() => {
    kofi = open_shed()
    number = log_goods(kofi, Details { ..maize, spaces: 30 })
    for _ in 0..26 { release_part(kofi, number, 1) }
    tab = kofi.open_tab("/goods/1")
    expect parts_on(tab).size == 25
    tab.click("Next page")
    expect parts_on(tab) == ["Part 26 | Mar 1, 2027 | 1 | Driver | 0 | $0.00"]
  })
}
