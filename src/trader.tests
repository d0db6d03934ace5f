import test_tabs { css }
import server/scenarios { TestClient, move_clock, wait }
import ./goods
import ./ledger
import ./main { play }
import ./officer { Waiting }
import ./scenes {
  answer_hold, hold_of, lift_hold, log_goods, officers, open_shed, pass_hold, place_hold,
  new_trader, race, clear_goods, release_goods,
}
import ./tariff { Money }

with scenarios

// Kenya asks Tia for a permit on March 1, and she answers on the 5th. It ends on the 8th, and
// returns Tia and the officer.
fn answered_three_days_ago() -> (TestClient, TestClient) {
  (kofi, (kenya, _), (tia, tias)) = (open_shed(), officers(), new_trader("tia"))
  place_hold(kenya, log_goods(kofi, tias), "Permit", :trader)
  wait(4 * 24h)
  answer_hold(tia, 1, 0)
  wait(3 * 24h)
  (tia, kenya)
}

fn days_charged(viewer: TestClient) -> Int {
  viewer.send(Server.goods.sheet(1)).standing.days_charged
}

test "an answer stops the bill after its own day, and lifting the hold gives back that day too" {
  play(() => {
    (tia, kenya) = answered_three_days_ago()
    expect days_charged(tia) == 2
    lift_hold(kenya, 1, 0)
    expect days_charged(tia) == 1
  })
}

test "an office that accepts an answer can't count its wait from any later" {
  play(() => {
    (tia, kenya) = answered_three_days_ago()
    pass_hold(kenya, 1, 0, :office)
    expect days_charged(tia) == 1
  })
}

test "only the goods' own trader answers, once, and only when asked" {
  play(() => {
    (tia, kenya) = answered_three_days_ago()
    expect answer_hold(tia, 1, 0) fails e and e.message.contains("already answered")
    pass_hold(kenya, 1, 0, :office)
    expect answer_hold(tia, 1, 0) fails e and e.message.contains("isn't waiting on you")
    pass_hold(kenya, 1, 0, :trader)

    answering = Server.trader.answer(Seen.of(hold_of(tia, 1, 0).version), "Done")
    expect new_trader("uma").0.send(answering) fails e and e.kind is :not_found
    expect kenya.send(answering) fails e and e.kind is :forbidden
    tia.send(answering)
  })
}

test "a clock that's set back can't date an answer before the trader was asked" {
  play(() => {
    (tia, kenya) = answered_three_days_ago()
    pass_hold(kenya, 1, 0, :trader)
    move_clock(-48h)
    expect answer_hold(tia, 1, 0) fails e and e.message.contains("before you were asked")
    move_clock(48h)
    answer_hold(tia, 1, 0)
    lift_hold(kenya, 1, 0)
    expect days_charged(tia) == 2
  })
}

test "if an answer races a new request, it's neither lost nor taken as an answer to that" {
  play(() => {
    (kofi, (kenya, _), (tia, tias)) = (open_shed(), officers(), new_trader("tia"))
    place_hold(kenya, log_goods(kofi, tias), "Permit", :trader)
    seen = Seen.of(hold_of(tia, 1, 0).version)
    (answered, asked) = race(
      tia.new_call(Server.trader.answer(seen, "Done")),
      kenya.new_call(Server.officer.pass(seen, Waiting { party: :trader, note: "A new one" })),
    )

    hold = hold_of(tia, 1, 0)
    if answered {
      expect not asked and hold.answer?.text == "Done" and hold.note == ""
    } else {
      expect asked and hold.answer is none and hold.note == "A new one"
    }
  })
}

test "an officer asks again, that day is charged, and the trader answers afresh" with test_tabs {
  play(() => {
    (tia, kenya) = answered_three_days_ago()
    office = kenya.open_tab("/goods/1")
    expect office.texts(css(".answer")) == ["The trader answered on Mar 5: Handed it in."]
    office.click("Ask again: Permit")
    office.type("What the trader should do", "That one has expired.")
    expect office.texts(css("dialog h2")) == ["Ask the trader again"]
    office.click("Save")
    expect days_charged(tia) == 3

    tab = tia.open_tab("/goods/1")
    expect tab.is_visible("That one has expired.") and tab.count(css(".answer")) == 0
    tab.click("I've done this: Permit")
    expect tab.texts(css("dialog hgroup p")) == [
      "From tomorrow, you pay nothing while Kenya's office has yet to read this. "
        + "If they accept it, today isn't charged either. "
        + "If they ask again, today and the day that they ask count as yours.",
    ]
    tab.type("What did you do?", "Renewed it.")
    tab.click("Send")
    expect tab.texts(css(".answer")) == ["You answered on Mar 8: Renewed it."]
    expect tab.count(css("main button")) == 0
  })
}

// ## While an answer is unread

data Cast { kofi: TestClient, kenya: TestClient, uma: TestClient }

// On March 1 Kenya asks Uma for a permit, and Uganda clears her maize or asks for duty. It ends on
// the 5th, when she has answered Kenya.
fn answered_on_march_5(uganda_asks_too: Bool = false) -> Cast {
  (kofi, (kenya, uganda), (uma, umas)) = (open_shed(), officers(), new_trader("uma"))
  place_hold(kenya, log_goods(kofi, umas), "Permit", :trader)
  if uganda_asks_too { place_hold(uganda, 1, "Duty", :trader) } else { clear_goods(uganda, 1) }
  move_clock(4 * 24h)
  answer_hold(uma, 1, 0)
  Cast { kofi, kenya, uma }
}

fn owed(viewer: TestClient) -> Money { viewer.send(Server.goods.sheet(1)).standing.owed }

fn charged_dates(viewer: TestClient) -> List<Int> {
  days = viewer.send(Server.goods.sheet(1)).standing.days
  days.filter(day => day.is_charged).map(day => day.date.day)
}

// Returns what was paid, and the days that the ledger gives to Kenya's office.
fn lift_and_release(cast: Cast) -> (Money, Int) {
  lift_hold(cast.kenya, 1, 0)
  release_goods(cast.kofi, 1)
  closed = copy cast.kofi.send(Server.ledger.between(none, none)).entries[0]
  (closed.paid.amount, closed.first_office_days)
}

test "an office that leaves an answer unread and then asks again keeps the days between"
    with test_tabs {
  play(() => {
    cast = answered_on_march_5()
    expect owed(cast.uma) == 20.00
    move_clock(10 * 24h)
    expect owed(cast.uma) == 20.00
    expect cast.uma.open_tab("/").is_visible("Held: waiting on Kenya's office")

    pass_hold(cast.kenya, 1, 0, :trader)
    expect owed(cast.uma) == 30.00 and charged_dates(cast.uma) == [4, 5, 15]
    expect lift_and_release(cast) == (30.00, 9)
  })
}

test "an office that lifts an answered hold takes the answer's own day too" {
  play(() => {
    cast = answered_on_march_5()
    move_clock(10 * 24h)
    expect lift_and_release(cast) == (10.00, 11)
  })
}

test "a false answer gains nothing from an office that reads it by the next day" {
  play(() => {
    Cast { kenya, uma, .. } = answered_on_march_5()
    move_clock(24h)
    pass_hold(kenya, 1, 0, :trader)
    answer_hold(uma, 1, 0)
    move_clock(24h)
    expect owed(uma) == 30.00
    pass_hold(kenya, 1, 0, :trader)
    expect owed(uma) == 40.00
  })
}

test "an unread answer frees its days even while the other country waits on the trader" {
  play(() => {
    Cast { kenya, uma, .. } = answered_on_march_5(uganda_asks_too: true)
    move_clock(4 * 24h)
    pass_hold(kenya, 1, 0, :trader)
    expect owed(uma) == 30.00 and charged_dates(uma) == [4, 5, 9]
  })
}
