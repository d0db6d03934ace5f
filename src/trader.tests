import test_tabs { css }
import server/scenarios { TestClient, move_clock, wait }
import ./goods
import ./main { play }
import ./officer { Waiting }
import ./scenes {
  answer_hold, hold_of, lift_hold, log_goods, officers, open_shed, pass_hold, place_hold,
  new_trader, race,
}

with scenarios

// Kenya asks Tia for a permit on March 1, and she answers on the 5th. It ends on the 8th, and
// returns Tia and the officer.
fn answered_three_days_ago() -> (TestClient, TestClient) {
  (kofi, (kenya, _), (tia, tias)) = (open_shed(), officers(), new_trader("tia"))
  place_hold(kenya, log_goods(kofi, tias), "Permit", :trader)
  wait(4 * 24h)
  answer_hold(tia, 1, 0)
  wait(3 * 24h)
  (tia, kenya)
}

fn days_charged(viewer: TestClient) -> Int { viewer.send(Server.goods.sheet(1)).standing.bill.days }

test "an answer doesn't stop the bill, but lifting the hold gives back the days since" {
  play(() => {
    (tia, kenya) = answered_three_days_ago()
    expect days_charged(tia) == 5
    lift_hold(kenya, 1, 0)
    expect days_charged(tia) == 1
  })
}

test "an office that accepts an answer can't count its wait from any later" {
  play(() => {
    (tia, kenya) = answered_three_days_ago()
    pass_hold(kenya, 1, 0, :office)
    expect days_charged(tia) == 1
  })
}

test "only the goods' own trader answers, once, and only when asked" {
  play(() => {
    (tia, kenya) = answered_three_days_ago()
    expect answer_hold(tia, 1, 0) fails e and e.message.contains("already answered")
    pass_hold(kenya, 1, 0, :office)
    expect answer_hold(tia, 1, 0) fails e and e.message.contains("isn't waiting on you")
    pass_hold(kenya, 1, 0, :trader)

    answering = Server.trader.answer(Seen.of(hold_of(tia, 1, 0).version), "Done")
    expect new_trader("uma").0.send(answering) fails e and e.kind is :not_found
    expect kenya.send(answering) fails e and e.kind is :forbidden
    tia.send(answering)
  })
}

test "a clock that's set back can't date an answer before the trader was asked" {
  play(() => {
    (tia, kenya) = answered_three_days_ago()
    pass_hold(kenya, 1, 0, :trader)
    move_clock(-48h)
    expect answer_hold(tia, 1, 0) fails e and e.message.contains("before you were asked")
    move_clock(48h)
    answer_hold(tia, 1, 0)
    lift_hold(kenya, 1, 0)
    expect days_charged(tia) == 4
  })
}

test "if an answer races a new request, it's neither lost nor taken as an answer to that" {
  play(() => {
    (kofi, (kenya, _), (tia, tias)) = (open_shed(), officers(), new_trader("tia"))
    place_hold(kenya, log_goods(kofi, tias), "Permit", :trader)
    seen = Seen.of(hold_of(tia, 1, 0).version)
    (answered, asked) = race(
      tia.new_call(Server.trader.answer(seen, "Done")),
      kenya.new_call(Server.officer.pass(seen, Waiting { party: :trader, note: "A new one" })),
    )

    hold = hold_of(tia, 1, 0)
    if answered {
      expect not asked and hold.answer?.text == "Done" and hold.note == ""
    } else {
      expect asked and hold.answer is none and hold.note == "A new one"
    }
  })
}

test "an officer asks again, the days stay charged, and the trader answers afresh" with test_tabs {
  play(() => {
    (tia, kenya) = answered_three_days_ago()
    office = kenya.open_tab("/goods/1")
    expect office.texts(css(".answer")) == ["The trader answered on Mar 5: Handed it in."]
    office.click("Ask again: Permit")
    office.type("What the trader should do", "That one has expired.")
    office.click("Save")
    expect days_charged(tia) == 5

    tab = tia.open_tab("/goods/1")
    expect tab.is_visible("That one has expired.") and tab.count(css(".answer")) == 0
    tab.click("I've done this: Permit")
    tab.type("What did you do?", "Renewed it.")
    tab.click("Send")
    expect tab.texts(css(".answer")) == ["The trader answered on Mar 8: Renewed it."]
    expect tab.count(css("main button")) == 0
  })
}
