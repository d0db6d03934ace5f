// The slips that are printed: a receipt, and a gate pass for each part.
import test_tabs { BrowserTab, css, open_tab }
import server/scenarios
import ./account { signed_in }
import ./consignment { Details }
import ./gate
import ./inbox { mail_to, ready_mail, retry_time }
import ./main { play }
import ./scenes {
  busy_shed, checkout_of, cleared_load, code_of, correct_goods, new_trader, open_by_code,
  unseen_load, varied_shed,
}
import ./screens { column, figures, follow_every_link }

with scenarios, test_tabs

fn pass_on(tab: BrowserTab) -> List<Text> {
  tab.texts(css(".slip h1, .slip h2")) + figures(tab, ".leaving") + tab.texts(css(".terms"))
}

test "a gate pass says what was paid" {
  play(() => {
    tab = busy_shed().kofi.open_tab("/goods/4")
    tab.click("Gate pass")
    expect tab.texts(css(".terms"))
      == ["Paid $10.00 for 2 of 5 days. Released to Driver on Mar 5, 2027, with no hold open."]
  })
}

test "each part has a pass that stays the same, and the receipt lasts while goods remain" {
  play(() => {
    cast = cleared_load()
    cast.release_on(5, 8, collected_by: "Otieno")
    tab = signed_in(each("kofi", "uma")).open_tab("/goods/1")
    tab.click("Gate pass 1")
    first = pass_on(tab)
    expect first == [
      "Gate pass 1 for No. 1",
      "Maize (8 of 24 pallet spaces)",
      "Pallet spaces on this pass: 8",
      "Left behind in the shed: 16",
      "Paid $40.00 for 2 of 5 days. Released to Otieno on Mar 5, 2027, with no hold open.",
    ]

    tab.click("Back to the goods")
    tab.click("Receipt")
    expect tab.texts(css(".slip h1")) == ["Receipt No. 1"] and tab.count(css(".code")) == 1
    expect tab.has_text(
      css(".terms"),
      "then $40.00 a day for the 16 pallet spaces still in the shed.",
    )

    cast.release_on(8, 8)
    cast.release_on(11, 8, collected_by: "Achieng")
    tab.visit("/goods/1/pass/1")
    expect pass_on(tab) == first
    tab.visit("/goods/1/pass/2")
    expect figures(tab, ".leaving")
      == ["Pallet spaces on this pass: 8", "Left behind in the shed: 8"]
    tab.click("Back to the goods")
    tab.click(each("Gate pass", "Gate pass 3"))
    expect pass_on(tab) == [
      "Gate pass 3 for No. 1",
      "Maize (8 of 24 pallet spaces)",
      "Pallet spaces on this pass: 8",
      "Left behind in the shed: 0",
      "Paid $160.00 for 8 of 11 days. Released to Achieng on Mar 11, 2027, with no hold open.",
    ]

    for missing in [0, 4] {
      tab.visit("/goods/1/pass/{missing}")
      expect tab.is_visible("No. 1 has no gate pass {missing}.")
    }
  })
}

test "only the keeper and the trader are offered a pass, and another trader can open none" {
  play(() => {
    cast = cleared_load()
    for day in [5, 8, 11] {
      expect cast.uma.open_tab("/").count(css(".parts a")) == (day - 5) / 3
      cast.release_on(day, 8, collected_by: "Otieno")
    }

    for tab in [cast.kenya.open_tab("/goods/1"), open_by_code(cast)] {
      expect tab.count(css(".parts tbody tr")) == 3 and tab.count(css(".parts a")) == 0
    }

    for tab in [new_trader("tia").0.open_tab("/"), open_tab("/", browser: "visitor")] {
      for slip in ["pass/1", "pass/2", "pass/3", "receipt"] {
        tab.visit("/goods/1/{slip}")
        expect tab.count(css(".slip")) == 0 and not tab.received_text().contains("Otieno")
      }
    }
  })
}

test "a gate pass has no code, and the receipt's still opens the entry" {
  play(() => {
    cast = cleared_load()
    cast.release_on(5, 8)
    tab = signed_in(each("kofi", "uma")).open_tab("/goods/1/pass/1")
    expect tab.is_visible("Gate pass 1 for No. 1")
      and not tab.screen().contains(code_of(cast.kofi, 1))

    tab.visit("/goods/1/receipt")
    expect tab.texts(css(".code")) == [code_of(cast.kofi, 1)]
    expect open_tab("/track#{code_of(cast.kofi, 1)}", browser: "phone").texts(css("h1"))
      == ["Maize"]

    cast.release_on(6, 16)
    tab.visit("/goods/1/pass/2")
    expect tab.is_visible("Gate pass 2 for No. 1")
      and not tab.screen().contains(code_of(cast.kofi, 1))
  })
}

test "of all the screens that someone with a code can reach, only a receipt shows it" {
  set_time_limit(2m)
  play(() => {
    kofi = varied_shed().kofi
    codes = [1, 2, 3].map(number => code_of(kofi, number))
    tab = signed_in(each("kofi", "uma")).open_tab("/account")
    var showing = List<Text>()
    for address in follow_every_link(tab) {
      tab.visit(address)
      if codes.any(code => tab.screen().contains(code)) { showing.push(tab.title()) }
    }

    expect showing == ["Receipt No. 1", "Receipt No. 3"]
  })
}

test "an entry that's struck out has paid nothing, and has a void receipt and no pass" {
  play(() => {
    cast = unseen_load(spaces: 4)
    cast.skip_to(9)
    cast.kofi.send(Server.gate.strike_out(checkout_of(cast.kofi, 1), "Logged twice"))
    cast.skip_to(12)
    tab = cast.uma.open_tab("/goods/1")
    expect tab.texts(css(".bill h2, .amount, .sum"))
      == ["Storage paid", "$0.00", "0 days × 4 pallet spaces × $2.50"]
    expect figures(tab, ".bill").has("Days in the shed: 9")

    tab.click("Void receipt")
    expect tab.texts(css(".slip h1, .terms, .code"))
      == ["Void receipt No. 1", "Struck out on Mar 9, 2027: Logged twice", code_of(cast.kofi, 1)]
    tab.visit("/goods/1/pass/1")
    expect tab.is_visible("No. 1 has no gate pass 1.")
  })
}

test "goods that move to another account take their parts and passes with them" {
  play(() => {
    (cast, (tia, tias)) = (cleared_load(), new_trader("tia"))
    cast.release_on(5, 8, collected_by: "Otieno")
    cast.skip_to(6)
    old_code = code_of(cast.kofi, 1)
    moved = Details { ..tias, spaces: 24 }
    expect mail_to("tia", () => { _ = correct_goods(cast.kofi, 1, moved) }, within: retry_time)
      == [ready_mail]
    expect open_tab("/track#{old_code}", browser: "phone")
      .has_text(css(".alert"), "No goods have that code.")

    cast.release_on(7, 16)
    tab = tia.open_tab("/ledger")
    expect column(tab, 9) == ["$160.00", "$40.00"]
    expect figures(tab, ".stats").has("Storage paid: $200.00")
    expect cast.uma.open_tab("/ledger").is_visible("Nothing left the shed between these days.")

    tab.visit("/goods/1/pass/1")
    expect figures(tab, ".particulars").has("Trader: tia")
    expect tab.texts(css(".terms"))
      == ["Paid $40.00 for 2 of 5 days. Released to Otieno on Mar 5, 2027, with no hold open."]
  })
}
