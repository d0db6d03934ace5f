// Whatever people can type has to fit the screen, even if it has no spaces to break at.
import calls { Seen }
import test_tabs { BrowserTab, css }
import server/scenarios
import ./consignment { Details, Goods }
import ./gate
import ./main { play }
import ./officer { Waiting }
import ./post { Post }
import ./scenes {
  busia, change_post, checkout_of, code_of, hold_of, log_goods, maize, new_trader, officers,
  open_shed, withdraw_hold,
}
import ./trader

with scenarios, test_tabs

fn word(letters: Int) -> Text { "W".repeat(letters) }

// A table and the chart scroll inside boxes of their own, so neither is listed here.
fn expect_fits(tab: BrowserTab) {
  expect tab.has_text(css("body"), word(40))
  expect not tab.overflows_horizontally(
    css("html, h1, h2, h3, p, li, dd, .card, .verdict, .hold, dialog")
  )
}

fn expect_screens_fit(tab: BrowserTab, addresses: [Text]) {
  for address in addresses {
    tab.visit(address)
    expect_fits(tab)
  }
}

fn expect_dialog_fits(tab: BrowserTab, button: Str) {
  tab.click(button)
  expect_fits(tab)
  tab.click("Cancel")
}

test "a description with no spaces wraps in the entry's heading" {
  play(() => {
    kofi = open_shed()
    description = Goods.of("Maize".repeat(24)) else panic("a description can have 120 letters")
    tab = kofi.open_tab("/goods/{log_goods(kofi, Details { ..maize, goods: description })}")
    width = each(390, 1280)
    tab.resize(width, 800)
    heading = tab.bounding_box(css("h1"))
    expect tab.texts(css("h1")) == [description] and heading.x + heading.width <= F64(width)
    expect not tab.overflows_horizontally(css("h1, html"))
  })
}

test "the longest word that each field takes fits every screen and dialog" {
  set_time_limit(3m)
  play(() => {
    (kofi, (kenya, _), (tia, tias)) = (open_shed(), officers(), new_trader("tia"))
    change_post(Post { ..busia, name: word(100), first_country: word(24) })
    details = Details {
      ..tias,
      goods: word(120),
      vehicle: word(40),
      trader_name: word(100),
      phone: word(40),
    }

    for _ in 1..=4 { _ = log_goods(kofi, details) }
    subject = word(80)
    for _ in 0..3 {
      kenya.send(Server.officer.place(1, subject, Waiting { party: :trader, note: word(500) }))
    }

    withdraw_hold(kenya, 1, 2, reason: word(200))
    tia.send(Server.trader.answer(Seen.of(hold_of(tia, 1, 0).version), word(500)))
    kofi.send(Server.gate.release(checkout_of(kofi, 2), 1, word(100)))
    kofi.send(Server.gate.release(checkout_of(kofi, 3), 4, word(100)))
    kofi.send(Server.gate.strike_out(checkout_of(kofi, 4), word(200)))
    code = code_of(kofi, 1)

    (gate_tab, desk, own) = (kofi.open_tab("/"), kenya.open_tab("/"), tia.open_tab("/"))
    width = each(390, 1280)
    for tab in [gate_tab, desk, own] { tab.resize(width, 800) }
    for number in 1..=4 {
      expect_screens_fit(gate_tab, ["/goods/{number}", "/goods/{number}/receipt"])
    }

    expect_screens_fit(gate_tab, ["/", "/ledger", "/track#{code}", "/goods/2/pass/1", "/goods/2"])
    expect_dialog_fits(gate_tab, "Release goods")

    expect_fits(desk)
    expect_dialog_fits(desk, "Ask again: {subject}")
    expect_dialog_fits(desk, css("#answered button", text: "Lift"))
    expect_dialog_fits(desk, css("#answered button", text: "Withdraw"))
    desk.visit("/goods/2")
    expect_dialog_fits(desk, "Clear with no hold")

    expect_fits(own)
    expect_dialog_fits(own, "I've done this: {subject}")
  })
}
