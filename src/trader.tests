import test_tabs { css }
import server/scenarios { move_clock, wait }
import ./ledger
import ./main { play }
import ./officer { Waiting }
import ./scenes {
  Cast, Move, answer_hold, hold_of, lift_hold, new_trader, pass_hold, place_hold, race,
  release_goods, unseen_load,
}
import ./tariff { Money }

with scenarios

// On March 1 Kenya asks Uma for a permit, and Uganda makes its own moves. It ends on the 5th, when
// she has answered Kenya.
fn answered_on_march_5(uganda: List<Move> = [:clear]) -> Cast {
  cast = unseen_load(spaces: 4)
  place_hold(cast.kenya, 1, "Permit", :trader)
  cast.make_moves(:second, uganda)
  cast.skip_to(5)
  answer_hold(cast.uma, 1, 0)
  cast
}

// The same on the 8th, where Uganda has yet to look.
fn answered_three_days_ago() -> Cast {
  cast = answered_on_march_5(uganda: [])
  wait(3 * 24h)
  cast
}

test "an answer stops the bill after its own day, and lifting the hold gives back that day too" {
  play(() => {
    cast = answered_three_days_ago()
    expect cast.days_charged() == 2
    lift_hold(cast.kenya, 1, 0)
    expect cast.days_charged() == 1
  })
}

test "an office that accepts an answer can't count its wait from any later" {
  play(() => {
    cast = answered_three_days_ago()
    pass_hold(cast.kenya, 1, 0, :office)
    expect cast.days_charged() == 1
  })
}

test "only the goods' own trader answers, once, and only when asked" {
  play(() => {
    cast = answered_three_days_ago()
    expect answer_hold(cast.uma, 1, 0) fails e and e.message.contains("already answered")
    pass_hold(cast.kenya, 1, 0, :office)
    expect answer_hold(cast.uma, 1, 0) fails e and e.message.contains("isn't waiting on you")
    pass_hold(cast.kenya, 1, 0, :trader)

    answering = Server.trader.answer(Seen.of(hold_of(cast.uma, 1, 0).version), "Done")
    expect new_trader("tia").0.send(answering) fails e and e.kind is :not_found
    expect cast.kenya.send(answering) fails e and e.kind is :forbidden
    cast.uma.send(answering)
  })
}

test "a clock that's set back can't date an answer before the trader was asked" {
  play(() => {
    cast = answered_three_days_ago()
    pass_hold(cast.kenya, 1, 0, :trader)
    move_clock(-48h)
    expect answer_hold(cast.uma, 1, 0) fails e and e.message.contains("before you were asked")
    move_clock(48h)
    answer_hold(cast.uma, 1, 0)
    lift_hold(cast.kenya, 1, 0)
    expect cast.days_charged() == 2
  })
}

test "if an answer races a new request, it's neither lost nor taken as an answer to that" {
  play(() => {
    cast = unseen_load(spaces: 4)
    place_hold(cast.kenya, 1, "Permit", :trader)
    seen = Seen.of(hold_of(cast.uma, 1, 0).version)
    (answered, asked) = race(
      cast.uma.new_call(Server.trader.answer(seen, "Done")),
      cast.kenya.new_call(Server.officer.pass(seen, Waiting { party: :trader, note: "A new one" })),
    )

    hold = hold_of(cast.uma, 1, 0)
    if answered {
      expect not asked and hold.state == :answered("Done") and hold.note == ""
    } else {
      expect asked and hold.state is :with_trader and hold.note == "A new one"
    }
  })
}

test "an officer asks again, that day is charged, and the trader answers afresh" with test_tabs {
  play(() => {
    cast = answered_three_days_ago()
    office = cast.kenya.open_tab("/goods/1")
    expect office.texts(css(".answer")) == ["The trader answered on Mar 5: Handed it in."]
    office.click("Ask again: Permit")
    office.type("What the trader should do", "That one has expired.")
    expect office.texts(css("dialog h2")) == ["Ask the trader again"]
    office.click("Save")
    expect cast.days_charged() == 3

    tab = cast.uma.open_tab("/goods/1")
    expect tab.is_visible("That one has expired.") and tab.count(css(".answer")) == 0
    tab.click("I've done this: Permit")
    expect tab.texts(css("dialog hgroup p")) == [
      "From tomorrow, you pay nothing while Kenya's office has yet to read this. "
        + "If they accept it, today isn't charged either. "
        + "If they ask again, today and the day that they ask count as yours.",
    ]
    tab.type("What did you do?", "Renewed it.")
    tab.click("Send")
    expect tab.texts(css(".answer")) == ["You answered on Mar 8: Renewed it."]
    expect tab.count(css("main button")) == 0
  })
}

// ## While an answer is unread

// Returns what was paid, and the days that the ledger gives to Kenya's office.
fn lift_and_release(cast: Cast) -> (Money, Int) {
  lift_hold(cast.kenya, 1, 0)
  release_goods(cast.kofi, 1)
  closed = copy cast.kofi.send(Server.ledger.between(none, none)).rows[0]
  (closed.paid.amount, closed.first_office_days)
}

test "an office that leaves an answer unread and then asks again keeps the days between"
    with test_tabs {
  play(() => {
    cast = answered_on_march_5()
    expect cast.owed() == 20.00
    move_clock(10 * 24h)
    expect cast.owed() == 20.00
    expect cast.uma.open_tab("/").is_visible("Held: waiting on Kenya's office")

    pass_hold(cast.kenya, 1, 0, :trader)
    expect cast.owed() == 30.00 and cast.charged_dates() == [4, 5, 15]
    expect lift_and_release(cast) == (30.00, 9)
  })
}

test "an office that lifts an answered hold takes the answer's own day too" {
  play(() => {
    cast = answered_on_march_5()
    move_clock(10 * 24h)
    expect lift_and_release(cast) == (10.00, 11)
  })
}

test "a false answer gains nothing from an office that reads it by the next day" {
  play(() => {
    cast = answered_on_march_5()
    move_clock(24h)
    pass_hold(cast.kenya, 1, 0, :trader)
    answer_hold(cast.uma, 1, 0)
    move_clock(24h)
    expect cast.owed() == 30.00
    pass_hold(cast.kenya, 1, 0, :trader)
    expect cast.owed() == 40.00
  })
}

test "an unread answer frees its days even while the other country waits on the trader" {
  play(() => {
    cast = answered_on_march_5(uganda: [:ask])
    move_clock(4 * 24h)
    pass_hold(cast.kenya, 1, 0, :trader)
    expect cast.owed() == 30.00 and cast.charged_dates() == [4, 5, 9]
  })
}
