// What a withdrawn hold does to the bill, and what the screens show of it. officer.tests has who
// may withdraw one, and how.
import test_tabs { css }
import server/scenarios
import ./consignment { Details }
import ./gate
import ./goods
import ./inbox { mail_to, ready_mail }
import ./ledger
import ./main { play }
import ./scenes {
  Cast, answer_hold, checkout_of, clear_goods, cleared_load, correct_goods, lift_hold, march,
  open_by_code, place_hold, unseen_load, withdraw_hold,
}
import ./screens { column, figures }
import ./tariff { Bill }

with scenarios, test_tabs

fn office_days(cast: Cast) -> List<(Int, Int)> {
  rows = cast.kofi.send(Server.ledger.between(march(1), none)).rows
  rows.map(row => (row.first_office_days, row.second_office_days))
}

test "a withdrawn hold costs nothing, and its country has still to look" {
  play(() => {
    cast = unseen_load(spaces: 4)
    clear_goods(cast.uganda, 1)
    place_hold(cast.kenya, 1, "Permit", :trader)
    cast.skip_to(8)
    lines = cast.uma.send(Server.goods.sheet(1)).history.size
    expect cast.owed() == 50.00
    expect mail_to("uma", () => withdraw_hold(cast.kenya, 1, 1, reason: "Meant for No. 2")) == []

    (entry, officers_view) = (cast.uma.open_tab("/goods/1"), cast.kenya.open_tab("/goods/1"))
    for tab in [entry, officers_view, open_by_code(cast)] {
      expect tab.texts(css(".hold.withdrawn p")) == ["Withdrawn on Mar 8", "Meant for No. 2"]
      expect tab.texts(css(".amount")) == ["$0.00"] and tab.count(css(".hold button")) == 0
      expect tab.texts(css(".verdict strong, .verdict p")) == [
        "Can leave: every hold is lifted or withdrawn",
        "Not yet seen by Kenya, so today isn't charged.",
      ]
    }

    expect entry.count(css(".history li")) == lines + 1
    expect entry.texts(css(".history li:first-child :is(p, blockquote)"))
      == ["Kenya's hold “Permit” withdrawn", "Meant for No. 2"]
    expect officers_view.is_visible("Clear with no hold")
    entry.visit("/")
    expect entry.count(css(".hold")) == 0 and figures(entry, ".stats").has("Needed from you: 0")
    officers_view.visit("/")
    expect officers_view.texts(css("#unseen a")) == ["Maize"]
    expect officers_view.count(css(".hold")) == 0
    officers_view.visit("/shed")
    expect officers_view.texts(css(".stance")) == ["Not seen", "Cleared"]

    cast.skip_to(10)
    expect mail_to("uma", () => clear_goods(cast.kenya, 1)) == [ready_mail]
    cast.release_on(12, 4)
    expect cast.payments() == [Bill { days: 2, amount: 20.00 }] and cast.charged_dates() == [11, 12]
  })
}

test "the other country's hold still charges its own days, and keeps the goods in" {
  play(() => {
    cast = unseen_load(spaces: 4)
    checkout = checkout_of(cast.kofi, 1)
    place_hold(cast.kenya, 1, "Permit", :trader)
    cast.skip_to(6)
    place_hold(cast.uganda, 1, "Invoice", :trader)
    cast.skip_to(8)
    expect cast.owed() == 50.00
    withdraw_hold(cast.kenya, 1, 0)
    expect cast.owed() == 30.00 and cast.charged_dates() == [6, 7, 8]
    expect cast.kofi.send(Server.gate.release(checkout, 4, "Driver")) fails e
      and e.message == "These goods can't leave. Uganda still holds them for “Invoice”."
    expect cast.kofi.open_tab("/goods/1").texts(css(".hold h3")) == ["Invoice", "Permit"]
  })
}

test "cleared goods aren't charged while a withdrawn hold kept them in, and the screens say why" {
  play(() => {
    cast = cleared_load(spaces: 4)
    cast.skip_to(6)
    place_hold(cast.kenya, 1, "Permit", :trader)
    cast.skip_to(8)
    expect mail_to("uma", () => withdraw_hold(cast.kenya, 1, 2)) == [ready_mail]
    expect cast.uma.open_tab("/")
      .is_visible("Today isn't charged, since a withdrawn hold kept the goods in.")

    cast.release_on(10, 4)
    expect cast.payments() == [Bill { days: 4, amount: 40.00 }]
    expect cast.charged_dates() == [4, 5, 9, 10] and office_days(cast) == [(0, 0)]
    why = "Kept in by a withdrawn hold"
    for tab in [cast.kofi.open_tab("/goods/1"), open_by_code(cast)] {
      expect figures(tab, ".bill") == [
        "Free period: 3",
        "{why}: 3",
        "Waiting to be collected: 4",
        "Days in the shed: 10",
        "Days charged: 4",
      ]
      expect tab.texts(css(".tile.day-withdrawn")) == [6, 7, 8].map(day => "Mar {day}: {why}")
      expect tab.has_text(css(".legend"), why)
      expect tab.count(css(".bar.day-withdrawn")) == 3 and tab.count(css(".bar.day-trader")) == 0
    }
  })
}

test "goods with only a withdrawn hold have no holds yet, but can't be struck out" {
  play(() => {
    cast = unseen_load(spaces: 4)
    place_hold(cast.kenya, 1, "Permit", :trader)
    cast.skip_to(6)
    withdraw_hold(cast.kenya, 1, 0)
    tab = cast.kofi.open_tab("/")
    expect column(tab, 3) == ["No holds yet"] and figures(tab, ".stats").has("Can leave: 0")
    expect cast.kofi.send(Server.gate.strike_out(checkout_of(cast.kofi, 1), "Logged twice")) fails e
      and e.message == "An officer has held these goods, so their entry can't be struck out."

    _ = correct_goods(cast.kofi, 1, Details { ..cast.umas, spaces: 6 })
    tab.visit("/goods/1")
    expect tab.is_visible("No holds yet: any that were placed have been withdrawn")
    expect not tab.is_visible("Strike out")
    tab.click("Release goods")
    expect tab.has_text(css("dialog .alert"), "No officer of Kenya or Uganda has held or cleared")
    tab.type("Collected by", "Driver")
    tab.click("Release with no charge")
    parts = cast.standing().parts
    expect parts.map(part => (part.date, part.spaces, part.paid.amount)) == [(march(6), 6, 0)]
  })
}

test "a withdrawal leaves a part that has gone as it was" {
  play(() => {
    cast = cleared_load()
    cast.release_on(5, 8)
    cast.skip_to(7)
    place_hold(cast.uganda, 1, "Invoice", :trader)
    cast.skip_to(9)
    withdraw_hold(cast.uganda, 1, 2)
    cast.release_on(11, 16)
    expect cast.payments() == [Bill { days: 2, amount: 40.00 }, Bill { days: 5, amount: 200.00 }]
    expect cast.charged_dates() == [4, 5, 6, 10, 11]
  })
}

test "an office keeps the days that it took over a withdrawn hold, so the bill doesn't rise" {
  play(() => {
    cast = unseen_load(spaces: 4)
    place_hold(cast.uganda, 1, "Invoice", :trader)
    if each(true, false) {
      cast.skip_to(6)
      place_hold(cast.kenya, 1, "Scan", :office)
    } else {
      place_hold(cast.kenya, 1, "Permit", :trader)
      cast.skip_to(5)
      answer_hold(cast.uma, 1, 1)
    }

    cast.skip_to(8)
    expect cast.charged_dates() == [4, 5]
    withdraw_hold(cast.kenya, 1, 1)
    expect cast.charged_dates() == [4, 5]

    cast.skip_to(10)
    expect cast.uma.open_tab("/goods/1").texts(css(".verdict strong, .verdict p"))
      == ["Held: waiting on you", "Storage is $10.00 a day while only you are waited on."]
    lift_hold(cast.uganda, 1, 0)
    cast.release_on(10, 4)
    expect cast.charged_dates() == [4, 5, 9, 10] and office_days(cast) == [(3, 0)]
  })
}
