import calls { Edit }
import test_tabs { css }
import server/scenarios { becomes_true, move_clock, wait }
import ./account { signed_in }
import ./goods
import ./keeper
import ./main { play }
import ./people { invited }
import ./register
import ./roles { Role }
import ./scenes {
  Move, answer_hold, as_cigarettes, clear_goods, cleared_load, correct_goods, hold_of, lift_hold,
  log_goods, maize, march, officers, open_shed, other_details, pass_hold, place_hold, race,
  release_part, seen_maize, unseen_load, withdraw_hold,
}

with scenarios

test "an officer lifts her own country's hold, even a colleague's, but not the neighbor's" {
  play(() => {
    (number, (kenya, uganda)) = (log_goods(open_shed()), officers())
    place_hold(kenya, number, "Export permit", :trader)
    expect lift_hold(uganda, number, 0) fails e
      and e.message == "Only an officer of Kenya can change or lift that hold."
    expect pass_hold(uganda, number, 0, :office) fails e and e.kind is :forbidden

    lift_hold(invited("colleague", :first_officer).0, number, 0)
    lifted = hold_of(kenya, number, 0)
    expect lifted.state is :lifted and lifted.since == march(1)
    expect pass_hold(kenya, number, 0, :trader) fails e
      and e.message.contains("already been lifted")
  })
}

test "nobody but an officer places or lifts a hold" {
  play(() => {
    (number, (kenya, _)) = (log_goods(open_shed()), officers())
    place_hold(kenya, number, "Export permit", :trader)
    (other, _) = invited("ann", each(Role.trader, :keeper, :supervisor))
    expect place_hold(other, number, "Fee", :trader) fails e and e.kind is :forbidden
    expect other.send(Server.officer.clear(number, Seen.of(maize))) fails e and e.kind is :forbidden
    lifting = Server.officer.lift(Seen.of(hold_of(kenya, number, 0).version), seen_maize())
    expect other.send(lifting) fails e and e.kind is :forbidden
  })
}

test "an office's wait can be dated back as far as the arrival, and a trader's not at all" {
  play(() => {
    (kofi, (kenya, _)) = (open_shed(), officers())
    wait(24h)
    number = log_goods(kofi)
    wait(72h)
    (party, day) = each((Party.trader, 4), (:office, 1), (:office, 6))
    refused = Server.officer.place(number, "Test", Waiting { party, since: march(day) })
    expect kenya.send(refused) fails e and e.field == "since"

    kenya.send(Server.officer.place(number, "Test", Waiting { party: :office, since: march(2) }))
    expect hold_of(kenya, number, 0).since == march(2)
  })
}

test "once parts have left, a wait goes back to the latest one's day, which a refusal gives" {
  play(() => {
    cast = cleared_load()
    cast.release_on(3, 1)
    cast.release_on(5, 8)
    cast.skip_to(7)
    place_hold(cast.kenya, 1, "Scan", :trader)
    seen = Seen.of(hold_of(cast.kenya, 1, 2).version)
    wrong = Waiting { party: :office, since: march(each(1, 3, 4, 8)) }
    refusal = "Choose a day from March 5, 2027, when the latest part left, to today."
    expect cast.kenya.send(Server.officer.pass(seen, wrong)) fails e and e.message == refusal
    expect cast.kenya.send(Server.officer.place(1, "Duty", wrong)) fails e and e.message == refusal

    cast.kenya.send(Server.officer.pass(seen, Waiting { party: :office, since: march(5) }))
    expect hold_of(cast.kenya, 1, 2).since == march(5)
  })
}

test "a clock that's set back to before a part left doesn't stop a hold from today" {
  play(() => {
    cast = cleared_load()
    cast.release_on(5, 8)
    move_clock(-24h)
    cast.kenya.send(Server.officer.place(1, "Scan", Waiting { party: :office, since: march(4) }))
    expect hold_of(cast.kenya, 1, 2).since == march(4)
  })
}

test "a clock that's set back to before the arrival stops a dated wait, part or no part" {
  play(() => {
    (kofi, (kenya, _)) = (open_shed(), officers())
    move_clock(4 * 24h)
    number = log_goods(kofi)
    move_clock(-48h)
    if each(false, true) { release_part(kofi, number, 1) }
    move_clock(24h * each(0, 1))
    dated = Waiting { party: :office, since: march(3) }
    expect kenya.send(Server.officer.place(number, "Scan", dated)) fails e
      and e.message == "Choose a day from the goods' arrival to today."
  })
}

test "a hold that has changed hands and come back can't be lifted from an old screen" {
  play(() => {
    (number, (kenya, _)) = (log_goods(open_shed()), officers())
    place_hold(kenya, number, "Lab test", :office)
    seen = Seen.of(hold_of(kenya, number, 0).version)
    pass_hold(kenya, number, 0, :trader)
    pass_hold(kenya, number, 0, :office)
    expect kenya.send(Server.officer.lift(seen, seen_maize())) fails e
      and e.code == "changed_elsewhere"
  })
}

test "a hold or a number that doesn't exist is refused in plain words" {
  play(() => {
    (_, (kenya, _)) = (log_goods(open_shed()), officers())
    made_up = HoldVersion {
      number: each(1, 2),
      index: each(-1, 0),
      earlier_waits: 0,
      is_answered: false,
    }

    expect kenya.send(Server.officer.lift(Seen.of(made_up), seen_maize())) fails e
      and e.kind is :not_found
  })
}

test "an officer who is moved to the other side can't lift the holds that she placed" {
  play(() => {
    (number, (ann, ann_id)) = (log_goods(open_shed()), invited("ann", :first_officer))
    place_hold(ann, number, "Permit", :trader)
    signed_in("admin").send(Server.people.set_role(ann_id, :second_officer))
    expect lift_hold(ann, number, 0) fails e and e.kind is :forbidden
  })
}

test "holds that both countries place at the same moment are both kept" {
  play(() => {
    (number, (kenya, uganda)) = (log_goods(open_shed()), officers())
    placing = Server.officer.place(number, "Permit", Waiting { party: :trader })
    expect race(kenya.new_call(placing), uganda.new_call(placing)) == (true, true)
    expect hold_of(kenya, number, 0).country != hold_of(kenya, number, 1).country
  })
}

test "only an officer of the hold's own country withdraws it, and then it's over" {
  play(() => {
    cast = unseen_load(spaces: 4)
    place_hold(cast.kenya, 1, "Permit", :trader)
    for other in [cast.uganda, cast.kofi, signed_in("admin"), cast.uma] {
      expect withdraw_hold(other, 1, 0) fails e and e.kind is :forbidden
    }

    for reason in ["", "  ", "x".repeat(201)] {
      var call = cast.kenya.new_call(
        Server.officer.withdraw(Seen.of(hold_of(cast.kenya, 1, 0).version), "REASON")
      )
      call.body = call.body.replace("REASON", reason)
      expect call.send().status() == 400
    }

    withdraw_hold(cast.kenya, 1, 0, reason: "é".repeat(200))
    refusal = "That hold has been withdrawn."
    expect withdraw_hold(cast.kenya, 1, 0) fails e and e.message == refusal
    expect lift_hold(cast.kenya, 1, 0) fails e and e.message == refusal
    expect pass_hold(cast.kenya, 1, 0, each(Party.all)) fails e and e.message == refusal
    expect answer_hold(cast.uma, 1, 0) fails e and e.message == "That hold isn't waiting on you."
  })
}

test "a hold that has been answered or passed on can't be withdrawn from an old screen" {
  play(() => {
    cast = unseen_load()
    place_hold(cast.kenya, 1, "Permit", :trader)
    seen = Seen.of(hold_of(cast.kenya, 1, 0).version)
    cast.make_moves(:first, [each(Move.answer, :take_over)])
    expect cast.kenya.send(Server.officer.withdraw(seen, "Wrong goods")) fails e
      and e.code == "changed_elsewhere"
    expect hold_of(cast.kenya, 1, 0).state is :answered(_) | :with_office
  })
}

test "of a lifting and a withdrawal at the same moment, just one is kept" {
  play(() => {
    (number, (kenya, _)) = (log_goods(open_shed()), officers())
    (colleague, _) = invited("colleague", :first_officer)
    place_hold(kenya, number, "Permit", :trader)
    seen = Seen.of(hold_of(kenya, number, 0).version)
    (is_lifted, is_withdrawn) = race(
      kenya.new_call(Server.officer.lift(seen, seen_maize())),
      colleague.new_call(Server.officer.withdraw(seen, "Wrong goods")),
    )

    standing = kenya.send(Server.goods.sheet(number)).standing
    expect is_lifted != is_withdrawn
    expect (standing.holds[0].state is :lifted) == is_lifted
    expect (standing.holds[0].state is :withdrawn(_)) == is_withdrawn
    expect standing.unseen_by.has(:first) == is_withdrawn
  })
}

test "if a correction races a lifting, the goods that are cleared are those that she saw" {
  play(() => {
    (kofi, (kenya, _)) = (open_shed(), officers())
    place_hold(kenya, log_goods(kofi), "Permit", :trader)
    swapped = Details { ..maize, goods: "Cigarettes" }
    (is_corrected, is_lifted) = race(
      kofi.new_call(Server.keeper.correct(1, Edit.of(maize, swapped))),
      kenya.new_call(Server.officer.lift(Seen.of(hold_of(kenya, 1, 0).version), seen_maize())),
    )

    expect is_corrected != is_lifted
    expect (hold_of(kenya, 1, 0).state is :with_trader) == is_corrected
    expect kofi.send(Server.goods.sheet(1)).details == if is_lifted { maize } else { swapped }
  })
}

// ## Through the page

test "an officer places a hold, takes it over from an earlier day, and lifts it" with test_tabs {
  play(() => {
    (number, (kenya, _)) = (log_goods(open_shed()), officers())
    tab = kenya.open_tab("/goods/{number}")
    tab.click("Place a hold")
    tab.type("What's needed", "Permit")
    tab.click("Place the hold")
    expect tab.count(css(".hold")) == 0 and tab.count(css(".field-error")) == 1
    tab.click("The trader")
    tab.type("What the trader should do", "Bring the original.")
    tab.click("Place the hold")
    expect tab.texts(css(".hold p")) == ["Waiting on the trader since Mar 1", "Bring the original."]
    tab.close()

    wait(6 * 24h)
    later = kenya.open_tab("/goods/{number}")
    expect later.texts(css(".amount")) == ["$40.00"]
    later.click("Now with us: Permit")
    later.type("Waiting on us since", "2027-03-05")
    later.click("Save")
    expect later.texts(css(".amount")) == ["$10.00"]
    expect later.is_visible("Held: waiting on Kenya's office")
    expect later.is_visible("Kenya's hold “Permit” now waiting on the office, counted from Mar 5")

    later.click("Lift Permit")
    later.click("Lift the hold")
    expect later.is_visible("Can leave: every hold is lifted")
      and not later.is_visible("Lift Permit")
  })
}

test "an officer who took a hold over from too late a day can date it back" with test_tabs {
  play(() => {
    (number, (kenya, _)) = (log_goods(open_shed()), officers())
    place_hold(kenya, number, "Permit", :trader)
    wait(6 * 24h)
    taking_over = Waiting { party: :office, note: "It's with the lab." }
    kenya.send(Server.officer.pass(Seen.of(hold_of(kenya, number, 0).version), taking_over))
    wait(24h)

    tab = kenya.open_tab("/goods/{number}")
    expect tab.texts(css(".amount")) == ["$30.00"]
    tab.click("Date back: Permit")
    tab.type("Waiting on us since", "2027-03-08")
    tab.click("Save")
    expect tab.count(css(".field-error")) == 1 and hold_of(kenya, number, 0).since == march(7)
    tab.type("Waiting on us since", "2027-03-05")
    tab.click("Save")
    expect tab.texts(css(".amount")) == ["$10.00"]
    expect tab.texts(css(".hold p"))
      == ["Waiting on Kenya's office since Mar 5", "It's with the lab."]
  })
}

test "wherever an open hold stands, the page lets its office own up to any day" with test_tabs {
  play(() => {
    cast = cleared_load(spaces: 4)
    moves = each<List<Move>>(
      [:ask],
      [:ask, :answer],
      [:ask, :take_over],
      [:examine],
      [:examine, :hand_to_trader],
    )

    cast.skip_to(6)
    cast.make_moves(:first, moves[..1])
    cast.skip_to(7)
    cast.make_moves(:first, moves[1..])

    // March 4 is the first day that isn't free, so it's all that's left to pay for.
    tab = cast.kenya.open_tab(each("/", "/goods/1"))
    tab.click(css(".hold button:first-child"))
    tab.type("Waiting on us since", "2027-03-05")
    tab.click("Save")
    expect cast.days_charged() == 1
  })
}

test "an officer sees the neighbor's hold arrive, with no buttons on it" with test_tabs {
  play(() => {
    (number, (kenya, uganda)) = (log_goods(open_shed()), officers())
    place_hold(kenya, number, "Permit", :trader)
    tab = kenya.open_tab("/goods/{number}")
    place_hold(uganda, number, "Scan", :office)
    expect becomes_true(
      15s,
      () => tab.is_visible("Held: waiting on the trader and Uganda's office"),
    )
    expect tab.texts(css(".hold button")) == ["Now with us", "Lift", "Withdraw"]
  })
}

test "a hold is placed once, whatever the network does" with test_tabs {
  play(() => {
    (number, (kenya, _)) = (log_goods(open_shed()), officers())
    tab = kenya.open_tab("/goods/{number}")
    tab.click("Place a hold")
    tab.type("What's needed", "Scan")
    tab.click("Our own office")
    tab.set_network(each(:lost_request(1), :lost_reply(1), :repeat(5s)))
    tab.click("Place the hold")
    wait(45s)
    expect tab.texts(css(".hold h3")) == ["Scan"]
  })
}

test "goods cost nothing while they wait for the second country to clear them" with test_tabs {
  play(() => {
    (number, (kenya, uganda)) = (log_goods(open_shed()), officers())
    clear_goods(kenya, number)
    expect clear_goods(kenya, number) fails e and e.message.contains("already dealt with")
    wait(5 * 24h)

    tab = uganda.open_tab("/goods/{number}")
    expect tab.is_visible("Not yet seen by Uganda, so today isn't charged.")
    tab.click("Clear with no hold")
    tab.click("Clear the goods")
    expect tab.is_visible("Cleared by Uganda, with nothing needed")
    expect tab.texts(css(".amount")) == ["$0.00"] and not tab.is_visible("Clear with no hold")
  })
}

test "an officer withdraws a hold from her desk or the entry, with a reason" with test_tabs {
  play(() => {
    (number, (kenya, _)) = (log_goods(open_shed()), officers())
    place_hold(kenya, number, "Permit", :trader)
    tab = kenya.open_tab(each("/", "/goods/{number}"))
    tab.click("Withdraw Permit")
    for reason in ["  ", "x".repeat(201)] {
      tab.type("Reason", reason)
      tab.click("Withdraw the hold")
      expect tab.texts(css(".field-error")) == ["Give a reason of up to 200 characters."]
      expect hold_of(kenya, number, 0).state is :with_trader
    }

    tab.type("Reason", "Meant for No. 2")
    tab.set_network(each(:ok, :lost_reply(1), :repeat(5s)))
    tab.click("Withdraw the hold")
    expect becomes_true(45s, () => tab.is_visible("The hold is withdrawn."))
    wait(45s)
    expect tab.count(css("dialog[open], .hold button")) == 0
    expect hold_of(kenya, number, 0).state == :withdrawn("Meant for No. 2")
    expect kenya.send(Server.goods.sheet(number)).history.size == 3
  })
}

test "a withdrawal is refused once a colleague has lifted the hold" with test_tabs {
  play(() => {
    (number, (kenya, _)) = (log_goods(open_shed()), officers())
    (colleague, _) = invited("colleague", :first_officer)
    place_hold(kenya, number, "Permit", :trader)
    tab = kenya.open_tab("/goods/{number}")
    tab.click("Withdraw Permit")
    tab.type("Reason", "Meant for No. 2")
    lift_hold(colleague, number, 0)
    tab.click("Withdraw the hold")
    expect tab.is_visible("That hold has already been lifted.")

    tab.visit("/shed")
    expect tab.texts(css(".stance")) == ["Cleared", "Not seen"]
    expect hold_of(kenya, number, 0).state is :lifted
  })
}

test "an answer that comes while the reason is being typed stops the withdrawal once"
    with test_tabs {
  play(() => {
    cast = unseen_load()
    place_hold(cast.kenya, 1, "Permit", :trader)
    tab = cast.kenya.open_tab("/goods/1")
    tab.click("Withdraw Permit")
    tab.type("Reason", "Meant for No. 2")
    answer_hold(cast.uma, 1, 0)
    wait(each(0s, 1m))
    tab.click("Withdraw the hold")
    expect hold_of(cast.kenya, 1, 0).state is :answered(_)
    wait(5s)
    tab.click("Withdraw the hold")
    expect tab.is_visible("Withdrawn on Mar 1")
  })
}

test "a change to a hold stops one press, and not one of each button" with test_tabs {
  play(() => {
    cast = unseen_load()
    place_hold(cast.kenya, 1, "Permit", :trader)
    tab = cast.kenya.open_tab("/goods/1")
    tab.click("Now with us: Permit")
    answer_hold(cast.uma, 1, 0)
    wait(1m)
    tab.click("Save")
    expect tab.count(css(".form-error")) == 1
    tab.click("Cancel")
    wait(5s)
    tab.click("Lift Permit")
    tab.click("Lift the hold")
    expect tab.is_visible("The hold is lifted.")
  })
}

test "the dialog that passes a hold on stays open while a colleague passes it" with test_tabs {
  play(() => {
    (cast, (colleague, _)) = (unseen_load(), invited("colleague", :first_officer))
    place_hold(cast.kenya, 1, "Permit", :office)
    tab = cast.kenya.open_tab("/goods/1")
    tab.click("Ask the trader: Permit")
    tab.type("What the trader should do", "Bring the original.")
    pass_hold(colleague, 1, 0, :trader)
    wait(1m)
    expect tab.texts(css("dialog h2")) == ["Waiting on the trader"]
    answer_hold(cast.uma, 1, 0)
    wait(1m)
    expect tab.texts(css("dialog h2")) == ["Ask the trader again"]
    expect tab.value("What the trader should do") == "Bring the original."
  })
}

test "a lifting is refused if the goods changed under its confirmation, until she has seen them"
    with test_tabs {
  play(() => {
    cast = unseen_load(spaces: 4)
    place_hold(cast.kenya, 1, "Permit", :trader)
    place_hold(cast.uganda, 1, "Permit", :trader)
    tabs = [cast.kenya.open_tab("/goods/1"), cast.uganda.open_tab("/")]
    for tab in tabs { tab.click("Lift Permit") }
    asked = tabs.flat_map(tab => tab.texts(css("dialog p")))

    _ = correct_goods(cast.kofi, 1, as_cigarettes(cast.umas))
    wait(each(0s, 1m))
    for tab in tabs { tab.click("Lift the hold") }
    sheet = cast.kofi.send(Server.goods.sheet(1))
    expect sheet.standing.holds.map(hold => hold.state) == [:with_trader, :with_trader]
    expect sheet.history[0].what.starts_with("Corrected the goods")
    expect asked.size == 2
      and asked.all(text => text.contains("“Maize”, 4 pallet spaces, bound for Uganda"))

    for tab in tabs {
      expect tab.is_visible(
        "The goods have changed since you saw them. Check them, and press Lift again."
      )
      tab.click("Lift Permit")
      expect tab.has_text(css("dialog p"), "“Cigarettes”, 40 pallet spaces, bound for Uganda")
      tab.click("Lift the hold")
      expect tab.is_visible("The hold is lifted.")
    }

    expect cast.kofi.send(Server.register.in_shed()).map(it => (it.first, it.second))
      == [(:done, :done)]
  })
}

test "a lifting is accepted if the goods changed under its confirmation, and then changed back"
    with test_tabs {
  play(() => {
    cast = unseen_load(spaces: 4)
    place_hold(cast.kenya, 1, "Permit", :trader)
    cast.skip_to(4)
    answer_hold(cast.uma, 1, 0)
    cast.skip_to(6)
    tab = cast.kenya.open_tab("/")
    tab.click("Lift Permit")
    expect tab.texts(css("dialog p")) == [
      "It will no longer keep No. 1 in the shed: “Maize”, 4 pallet spaces, bound for Uganda. "
        + "The trader answered on Mar 4, so the days since count as ours.",
    ]

    _ = correct_goods(cast.kofi, 1, Details { ..cast.umas, spaces: 40 })
    wait(each(0s, 1m))
    _ = correct_goods(cast.kofi, 1, cast.umas)
    tab.click("Lift the hold")
    expect tab.is_visible("The hold is lifted.")
    expect cast.standing().unseen_by == [:second] and cast.owed() == 0
  })
}

// Who decides what, from which screen, and the buttons that begin and confirm it.
table Decision  | by: Str   | address: Str | begin: Str               | confirm: Str {
  lift_on_entry | "wanjiru" | "/goods/1"   | "Lift Permit"            | "Lift the hold"
  lift_on_desk  | "wanjiru" | "/"          | "Lift Permit"            | "Lift the hold"
  clear         | "nakato"  | "/goods/1"   | "Clear with no hold"     | "Clear the goods"
  pass          | "wanjiru" | "/goods/1"   | "Now with us: Permit"    | "Save"
  withdraw      | "wanjiru" | "/goods/1"   | "Withdraw Permit"        | "Withdraw the hold"
  answer        | "uma"     | "/goods/1"   | "I've done this: Permit" | "Send"
}

test "whatever is corrected under a dialog, a country is only done with the goods that it saw"
    with test_tabs {
  set_time_limit(2m)
  play(() => {
    (cast, decision) = (unseen_load(spaces: 4), each(Decision.all))
    place_hold(cast.kenya, 1, "Permit", :trader)
    tab = signed_in(decision.by).open_tab(decision.address)
    tab.click(decision.begin)
    if decision is :withdraw { tab.type("Reason", "Meant for No. 2") }
    if decision is :answer { tab.type("What did you do?", "Handed it in.") }

    // The page may or may not have heard of the correction.
    (other, is_same_goods) = each(other_details(cast.umas))
    if decision is :answer and other.account is none { return }
    _ = correct_goods(cast.kofi, 1, other)
    wait(each(0s, 1m))
    tab.click(decision.confirm)

    listed = copy cast.kofi.send(Server.register.in_shed())[0]
    expect is_same_goods or (listed.first is not :done and listed.second is not :done)
    is_accepted = cast.kofi.send(Server.goods.sheet(1)).history[0].by == decision.by
    expect is_accepted == match decision {
      :lift_on_entry | :lift_on_desk => is_same_goods
      :clear => false
      :pass | :withdraw | :answer => true
    }
  })
}
