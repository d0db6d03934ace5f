// What the screens show of a load that leaves in parts.
import calls { Seen }
import test_tabs { BrowserTab, css, open_tab }
import server/scenarios
import ./account { signed_in }
import ./consignment { Details }
import ./gate
import ./inbox { mail_to, ready_mail, retry_time }
import ./main { play }
import ./officer { Waiting }
import ./scenes {
  answer_hold, checkout_of, cleared_load, code_of, column, correct_goods, figures, hold_of,
  lift_hold, log_goods, maize, march, new_trader, open_by_code, open_shed, place_hold, release_part,
  unseen_load,
}

with scenarios, test_tabs

// Each part as one line: its number, day, spaces, collector, charged days and payment. For those
// who can print its pass, the number is a link to that.
fn parts_on(tab: BrowserTab) -> List<Text> {
  cells = tab.texts(css(".parts tbody tr > *"))
  cells.chunks(6).map(row => row.join(" | ").replace("Gate pass", "Part"))
}

test "the entry, the trader's screen and the code show what remains, and each part" {
  play(() => {
    cast = cleared_load()
    cast.release_on(5, 8, collected_by: "Otieno")
    cast.skip_to(6)
    for tab in [cast.kofi.open_tab("/goods/1"), cast.uma.open_tab("/"), open_by_code(cast)] {
      expect figures(tab, ".balance") == [
        "Spaces remaining: 16 of 24",
        "Paid so far: $40.00",
        "Owed now: $120.00",
        "Each charged day: $40.00",
      ]
      expect tab.is_visible("Storage is $40.00 a day until the goods are collected.")
      expect parts_on(tab) == ["Part 1 | Mar 5, 2027 | 8 | Otieno | 2 | $40.00"]
    }

    expect cast.uma.open_tab("/goods/1").texts(css(".amount, .sum"))
      == ["$120.00", "3 days × 16 pallet spaces × $2.50"]
    shed = cast.kofi.open_tab("/")
    expect shed.is_visible("16 pallet spaces") and column(shed, 8) == ["$120.00"]
    expect figures(shed, ".stats").has("Storage owed: $120.00")
  })
}

test "a closed entry shows every part, and the total paid" {
  play(() => {
    cast = cleared_load()
    cast.release_on(5, 8, collected_by: "Otieno")
    cast.release_on(8, 8)
    cast.release_on(11, 8, collected_by: "Achieng")
    cast.skip_to(13)
    for tab in [cast.uma.open_tab("/goods/1"), open_by_code(cast)] {
      expect tab.texts(css(".verdict strong, .verdict p"))
        == ["Left the shed on Mar 11, 2027", "The last of 3 parts was collected by Achieng."]
      expect tab.texts(css(".bill h2, .amount, .sum"))
        == ["Storage paid", "$300.00", "For 24 pallet spaces, in 3 parts"]
      expect figures(tab, ".balance") == ["Spaces remaining: 0 of 24", "Paid in all: $300.00"]
      expect parts_on(tab) == [
        "Part 1 | Mar 5, 2027 | 8 | Otieno | 2 | $40.00",
        "Part 2 | Mar 8, 2027 | 8 | Driver | 5 | $100.00",
        "Part 3 | Mar 11, 2027 | 8 | Achieng | 8 | $160.00",
      ]
    }
  })
}

test "a load has no parts until one leaves, and one that's struck out has none" {
  play(() => {
    cast = unseen_load()
    tab = cast.uma.open_tab("/goods/1")
    expect figures(tab, ".balance")[0] == "Spaces remaining: 24 of 24" and parts_on(tab).is_empty()
    cast.kofi.send(Server.gate.strike_out(checkout_of(cast.kofi, 1), "Logged twice"))
    tab.reload()
    expect tab.count(css(".balance, .parts")) == 0
  })
}

test "a day that becomes an office's after a part has gone is free only for the rest" {
  play(() => {
    cast = cleared_load()
    cast.release_on(5, 8)
    cast.skip_to(7)
    releasing = Server.gate.release(checkout_of(cast.kofi, 1), 1, "Driver")
    place_hold(cast.kenya, 1, "Scan", :office)
    dated_back = Waiting { party: :office, since: march(5) }
    cast.kenya.send(Server.officer.pass(Seen.of(hold_of(cast.kenya, 1, 2).version), dated_back))
    expect cast.kofi.send(releasing) fails e and e.message.contains("Kenya still holds them")

    cast.skip_to(9)
    lift_hold(cast.kenya, 1, 2)
    cast.release_on(11, 16)
    tab = cast.uma.open_tab("/goods/1")
    expect tab.texts(css(".tile.charged"))
      == [4, 10, 11].map(day => "Mar {day}: Waiting to be collected")
    expect parts_on(tab) == [
      "Part 1 | Mar 5, 2027 | 8 | Driver | 2 | $40.00",
      "Part 2 | Mar 11, 2027 | 16 | Driver | 3 | $120.00",
    ]
  })
}

test "what remains is held, answered for and charged like any goods" {
  play(() => {
    cast = cleared_load()
    cast.release_on(5, 8)
    cast.skip_to(7)
    place_hold(cast.uganda, 1, "Duty", :trader)
    expect cast.uma.open_tab("/").texts(css(".verdict strong, .hold-state"))
      == ["Held: waiting on you", "Waiting on you since Mar 7"]
    cast.skip_to(8)
    answer_hold(cast.uma, 1, 2)
    cast.skip_to(12)
    lift_hold(cast.uganda, 1, 2)
    release_part(cast.kofi, 1, 16)

    expect cast.payments().map(paid => paid.amount) == [40.00, 160.00]
    expect cast.charged_dates() == [4, 5, 6, 7]
  })
}

test "a load that leaves a space at a time lists its parts in pages" {
  play(() => {
    kofi = open_shed()
    number = log_goods(kofi, Details { ..maize, spaces: 30 })
    for _ in 0..26 { release_part(kofi, number, 1) }
    tab = kofi.open_tab("/goods/1")
    expect parts_on(tab).size == 25
    tab.click("Next page")
    expect parts_on(tab) == ["Part 26 | Mar 1, 2027 | 1 | Driver | 0 | $0.00"]
  })
}

// ## Gate passes

fn pass_on(tab: BrowserTab) -> List<Text> {
  tab.texts(css(".slip h1, .slip h2")) + figures(tab, ".leaving") + tab.texts(css(".terms"))
}

test "each part has a pass that stays the same, and the receipt lasts while goods remain" {
  play(() => {
    cast = cleared_load()
    cast.release_on(5, 8, collected_by: "Otieno")
    tab = signed_in(each("kofi", "uma")).open_tab("/goods/1")
    tab.click("Gate pass 1")
    first = pass_on(tab)
    expect first == [
      "Gate pass 1 for No. 1",
      "Maize (8 of 24 pallet spaces)",
      "Pallet spaces on this pass: 8",
      "Left behind in the shed: 16",
      "Paid $40.00 for 2 of 5 days. Released to Otieno on Mar 5, 2027, with no hold open.",
    ]

    tab.click("Back to the goods")
    tab.click("Receipt")
    expect tab.texts(css(".slip h1")) == ["Receipt No. 1"] and tab.count(css(".code")) == 1
    expect tab.has_text(
      css(".terms"),
      "then $40.00 a day for the 16 pallet spaces still in the shed.",
    )

    cast.release_on(8, 8)
    cast.release_on(11, 8, collected_by: "Achieng")
    tab.visit("/goods/1/pass/1")
    expect pass_on(tab) == first
    tab.visit("/goods/1/pass/2")
    expect figures(tab, ".leaving")
      == ["Pallet spaces on this pass: 8", "Left behind in the shed: 8"]
    tab.click("Back to the goods")
    tab.click(each("Gate pass", "Gate pass 3"))
    expect pass_on(tab) == [
      "Gate pass 3 for No. 1",
      "Maize (8 of 24 pallet spaces)",
      "Pallet spaces on this pass: 8",
      "Left behind in the shed: 0",
      "Paid $160.00 for 8 of 11 days. Released to Achieng on Mar 11, 2027, with no hold open.",
    ]

    for missing in [0, 4] {
      tab.visit("/goods/1/pass/{missing}")
      expect tab.is_visible("No. 1 has no gate pass {missing}.")
    }
  })
}

test "only the keeper and the trader are offered a pass, and another trader can open none" {
  play(() => {
    cast = cleared_load()
    for day in [5, 8, 11] {
      expect cast.uma.open_tab("/").count(css(".parts a")) == (day - 5) / 3
      cast.release_on(day, 8, collected_by: "Otieno")
    }

    for tab in [cast.kenya.open_tab("/goods/1"), open_by_code(cast)] {
      expect parts_on(tab).size == 3 and tab.count(css(".parts a")) == 0
    }

    for tab in [new_trader("tia").0.open_tab("/"), open_tab("/", browser: "visitor")] {
      for slip in ["pass/1", "pass/2", "pass/3", "receipt"] {
        tab.visit("/goods/1/{slip}")
        expect tab.count(css(".slip")) == 0 and not tab.received_text().contains("Otieno")
      }
    }
  })
}

test "a gate pass has no code, and the receipt's still opens the entry" {
  play(() => {
    cast = cleared_load()
    cast.release_on(5, 8)
    tab = signed_in(each("kofi", "uma")).open_tab("/goods/1/pass/1")
    expect tab.is_visible("Gate pass 1 for No. 1")
      and not tab.screen().contains(code_of(cast.kofi, 1))

    tab.visit("/goods/1/receipt")
    expect tab.texts(css(".code")) == [code_of(cast.kofi, 1)]
    expect open_tab("/track#{code_of(cast.kofi, 1)}", browser: "phone").texts(css("h1"))
      == ["Maize"]

    cast.release_on(6, 16)
    tab.visit("/goods/1/pass/2")
    expect tab.is_visible("Gate pass 2 for No. 1")
      and not tab.screen().contains(code_of(cast.kofi, 1))
  })
}

test "an entry that's struck out has paid nothing, and has a void receipt and no pass" {
  play(() => {
    cast = unseen_load(spaces: 4)
    cast.skip_to(9)
    cast.kofi.send(Server.gate.strike_out(checkout_of(cast.kofi, 1), "Logged twice"))
    cast.skip_to(12)
    tab = cast.uma.open_tab("/goods/1")
    expect tab.texts(css(".bill h2, .amount, .sum"))
      == ["Storage paid", "$0.00", "0 days × 4 pallet spaces × $2.50"]
    expect figures(tab, ".bill").has("Days in the shed: 9")

    tab.click("Void receipt")
    expect tab.texts(css(".slip h1, .terms, .code"))
      == ["Void receipt No. 1", "Struck out on Mar 9, 2027: Logged twice", code_of(cast.kofi, 1)]
    tab.visit("/goods/1/pass/1")
    expect tab.is_visible("No. 1 has no gate pass 1.")
  })
}

test "goods that move to another account take their parts and passes with them" {
  play(() => {
    (cast, (tia, tias)) = (cleared_load(), new_trader("tia"))
    cast.release_on(5, 8, collected_by: "Otieno")
    cast.skip_to(6)
    old_code = code_of(cast.kofi, 1)
    moved = Details { ..tias, spaces: 24 }
    expect mail_to("tia", () => { _ = correct_goods(cast.kofi, 1, moved) }, within: retry_time)
      == [ready_mail]
    expect open_tab("/track#{old_code}", browser: "phone")
      .has_text(css(".alert"), "No goods have that code.")

    cast.release_on(7, 16)
    tab = tia.open_tab("/ledger")
    expect column(tab, 9) == ["$160.00", "$40.00"]
    expect figures(tab, ".stats").has("Storage paid: $200.00")
    expect cast.uma.open_tab("/ledger").is_visible("Nothing left the shed between these days.")

    tab.visit("/goods/1/pass/1")
    expect figures(tab, ".particulars").has("Trader: tia")
    expect tab.texts(css(".terms"))
      == ["Paid $40.00 for 2 of 5 days. Released to Otieno on Mar 5, 2027, with no hold open."]
  })
}
