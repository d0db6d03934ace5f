import calls { Edit }
import test_tabs { BrowserTab, css }
import server/scenarios { TestClient, becomes_true, kill, move_clock, start, wait }
import ./main { play }
import ./officer { Waiting }
import ./people { invited }
import ./post { Post }
import ./roles { Role }
import ./scenes {
  Cast, busia, change_post, checkout_of, clear_goods, cleared_load, correct_goods, lift_hold,
  log_goods, maize, officers, open_shed, other_goods, place_hold, race, release_goods, release_part,
  unseen_load,
}
import ./goods
import ./keeper
import ./register
import ./tariff { Tariff }

with scenarios

// No. 1 is cleared on March 1, and is still there on the 5th, so it owes for two days. Returns the
// keeper and Kenya's officer.
fn cleared_and_owing() -> (TestClient, TestClient) {
  (kofi, (kenya, uganda)) = (open_shed(), officers())
  clear_goods(kenya, log_goods(kofi))
  clear_goods(uganda, 1)
  move_clock(4 * 24h)
  (kofi, kenya)
}

test "goods leave only when both countries have lifted every hold" {
  play(() => {
    (kofi, (kenya, uganda)) = (open_shed(), officers())
    number = log_goods(kofi)
    releasing = Server.gate.release(checkout_of(kofi, number), 4, "Driver")
    place_hold(kenya, number, "Permit", :trader)
    place_hold(uganda, number, "Scan", :office)
    lift_hold(kenya, number, 0)
    expect kofi.send(releasing) fails e
      and e.message == "These goods can't leave. Uganda still holds them for “Scan”."
    lift_hold(uganda, number, 1)
    kofi.send(releasing)
  })
}

test "only the keeper releases goods or strikes them out" {
  play(() => {
    kofi = open_shed()
    seen = checkout_of(kofi, log_goods(kofi))
    (other, _) = invited("ann", each(Role.trader, :first_officer, :second_officer, :supervisor))
    expect other.send(Server.gate.release(seen, 4, "Ann")) fails e and e.kind is :forbidden
    expect other.send(Server.gate.strike_out(seen, "Mine")) fails e and e.kind is :forbidden
  })
}

test "yesterday's bill can't be paid today" {
  play(() => {
    (kofi, _) = cleared_and_owing()
    yesterdays = checkout_of(kofi, 1)
    wait(13h)
    expect kofi.send(Server.gate.release(yesterdays, 4, "Driver")) fails e
      and e.message.contains("The bill")
  })
}

test "once goods have left, they can't be held or paid for again, and their bill stops" {
  play(() => {
    (kofi, kenya) = cleared_and_owing()
    seen = checkout_of(kofi, 1)
    release_goods(kofi, 1)
    kill()
    start([])
    wait(48h)
    expect kofi.send(Server.gate.release(seen, 4, "Driver")) fails e
      and e.message.contains("already left")
    expect place_hold(kenya, 1, "Too late", :trader) fails e and e.message.contains("already left")
    standing = kofi.send(Server.goods.sheet(1)).standing
    expect (standing.days_charged, standing.paid, standing.owed) == (2, 20.00, 0)
    expect standing.days.size == 5
  })
}

test "if a hold races a release, exactly one of them wins" {
  play(() => {
    (kofi, kenya) = cleared_and_owing()
    releasing = Server.gate.release(checkout_of(kofi, 1), 4, "Driver")
    holding = Server.officer.place(1, "Second look", Waiting { party: :trader })
    (released, held) = race(kofi.new_call(releasing), kenya.new_call(holding))

    // The summary of the tests says so if either of these is never reached.
    standing = kofi.send(Server.goods.sheet(1)).standing
    if released {
      expect not held and standing.status is :left and standing.holds.size == 2
    } else {
      expect held and standing.status is :with_trader and standing.holds.size == 3
    }
  })
}

test "if two keepers release the same goods at once, the trader pays once" {
  play(() => {
    ((kofi, _), (ann, _)) = (cleared_and_owing(), invited("ann", :keeper))
    releasing = Server.gate.release(checkout_of(kofi, 1), 4, "Driver")
    (by_kofi, by_ann) = race(kofi.new_call(releasing), ann.new_call(releasing))
    expect by_kofi != by_ann
    history = kofi.send(Server.goods.sheet(1)).history
    expect history.size == 4 and history[0].by == if by_kofi { "kofi" } else { "ann" }
  })
}

test "if a correction races a release, what's paid fits the details that are saved" {
  play(() => {
    // Only goods that no country is done with can both leave and have their spaces corrected.
    is_cleared = each(true, false)
    kofi = if is_cleared { cleared_and_owing().0 } else { open_shed() }
    if not is_cleared { _ = log_goods(kofi) }
    wanted = if is_cleared {
      Details { ..maize, vehicle: "UBA 1" }
    } else {
      Details { ..maize, spaces: 1 }
    }

    releasing = Server.gate.release(checkout_of(kofi, 1), 4, "Driver")
    correcting = Server.keeper.correct(1, Edit.of(maize, wanted))
    (released, corrected) = race(kofi.new_call(releasing), kofi.new_call(correcting))
    sheet = kofi.send(Server.goods.sheet(1))
    amount = if released { sheet.standing.paid } else { sheet.standing.owed }
    expect amount == if is_cleared { 20.00 } else { 0 }
    if released {
      expect not corrected and sheet.details == maize and sheet.standing.status is :left
    } else {
      expect corrected and sheet.details == wanted and sheet.checkout is not none
    }
  })
}

test "if a hold races a striking out, held goods aren't struck out" {
  play(() => {
    (kofi, (kenya, _)) = (open_shed(), officers())
    striking = Server.gate.strike_out(checkout_of(kofi, log_goods(kofi)), "Logged twice")
    holding = Server.officer.place(1, "Permit", Waiting { party: :trader })
    (struck_out, held) = race(kofi.new_call(striking), kenya.new_call(holding))
    standing = kofi.send(Server.goods.sheet(1)).standing
    if struck_out {
      expect not held and standing.status is :struck_out and standing.holds.is_empty()
    } else {
      expect held and standing.status is :with_trader
    }
  })
}

test "a release is saved once, even if the server crashes or its disk fails" {
  play(() => {
    (kofi, _) = cleared_and_owing()
    releasing = Server.gate.release(checkout_of(kofi, 1), 4, "Driver")
    same_call = kofi.with_header("idempotency-key", "release-1")
    _ = simulate(() => same_call.post_call(releasing))
    same_call.send(releasing)
    expect kofi.send(Server.goods.sheet(1)).history.count(line => line.what == "Released to Driver")
      == 1
  })
}

test "an entry that has been held can't be struck out to escape its bill" {
  play(() => {
    (kofi, _) = cleared_and_owing()
    expect kofi.send(Server.gate.strike_out(checkout_of(kofi, 1), "A favor")) fails e
      and e.message.contains("can't be struck out")
  })
}

// ## In parts

test "each part adds a line to the history, and the last closes the entry" {
  play(() => {
    cast = cleared_load()
    cast.release_on(5, 8, collected_by: "Otieno")
    cast.skip_to(6)
    listed = copy cast.kofi.send(Server.register.in_shed())[0]
    expect listed.spaces == 16 and listed.bill == Bill { days: 3, amount: 120.00 }

    cast.release_on(8, 7)
    cast.release_on(11, 9)
    sheet = cast.uma.send(Server.goods.sheet(1))
    expect sheet.standing.status is :left and cast.kofi.send(Server.register.in_shed()).is_empty()
    expect sheet.history.size == 6
      and sheet.history[..3].map(line => line.what) == [
        "Released the last 9 of 24 pallet spaces to Driver",
        "Released 7 of 24 pallet spaces to Driver",
        "Released 8 of 24 pallet spaces to Otieno",
      ]
  })
}

test "a part is from one space to all that remain" {
  play(() => {
    cast = cleared_load()
    cast.release_on(2, 10)
    expect cast.release_on(5, each(Int.min_value(), -1, 0, 15, 24, Int.max_value())) fails e
      and e.message == "Enter a whole number from 1 to 14."
    release_part(cast.kofi, 1, 14)
    expect cast.payments().last() == Bill { days: 2, amount: 70.00 }
  })
}

test "once a part has left, the entry can't be struck out or made into other goods" {
  play(() => {
    cast = unseen_load()
    cast.release_on(6, 4)
    expect cast.kofi.send(Server.gate.strike_out(checkout_of(cast.kofi, 1), "A favor")) fails e
      and e.message == "Part of these goods has left, so their entry can't be struck out."

    if each(false, true) { place_hold(cast.kenya, 1, "Recount", :office) }
    other = each(other_goods(cast.umas))
    expect correct_goods(cast.kofi, 1, other) fails e
      and e.message.starts_with("Part of these goods has left")
    with_phone = Details { ..cast.umas, phone: "0700 123" }
    expect correct_goods(cast.kofi, 1, with_phone) == with_phone
  })
}

test "if two keepers release a part at once, or one sends it twice, one part leaves" {
  play(() => {
    (cast, (ann, _)) = (cleared_load(), invited("ann", :keeper))
    cast.skip_to(2)
    releasing = Server.gate.release(checkout_of(cast.kofi, 1), 8, "Driver")
    (by_kofi, by_ann) = race(cast.kofi.new_call(releasing), ann.new_call(releasing))
    expect by_kofi != by_ann
    expect cast.kofi.send(releasing) fails e and e.message.contains("Another part has left")
    expect checkout_of(ann, 1).value.remaining == 16
  })
}

test "if a hold races a part, the part leaves first or not at all" {
  play(() => {
    Cast { kofi, kenya, .. } = cleared_load()
    releasing = Server.gate.release(checkout_of(kofi, 1), 8, "Driver")
    holding = Server.officer.place(1, "Second look", Waiting { party: :trader })
    (released, held) = race(kofi.new_call(releasing), kenya.new_call(holding))
    expect held and kofi.send(Server.goods.sheet(1)).history[0].by == "wanjiru"
    expect kofi.send(Server.register.in_shed())[0].spaces == if released { 16 } else { 24 }
  })
}

test "a part is saved once, even if the server crashes or its disk fails" {
  play(() => {
    kofi = cleared_load().kofi
    releasing = Server.gate.release(checkout_of(kofi, 1), 8, "Driver")
    same_call = kofi.with_header("idempotency-key", "release-1")
    _ = simulate(() => same_call.post_call(releasing))
    same_call.send(releasing)
    expect checkout_of(kofi, 1).value.remaining == 16
  })
}

// ## Through the page

test "the keeper takes the money and releases the goods" with test_tabs {
  play(() => {
    tab = cleared_and_owing().0.open_tab("/goods/1")
    expect tab.is_visible("Storage is $10.00 a day until the goods are collected.")
    expect not tab.is_visible("Strike out")
    tab.click("Release goods")
    tab.type("Collected by", "Otieno")
    tab.click("Take $20.00 and release")
    expect tab.texts(css(".verdict strong, .verdict p"))
      == ["Left the shed on Mar 5, 2027", "Collected by Otieno."]
    expect tab.texts(css(".bill h2, .amount")) == ["Storage paid", "$20.00"]
    expect not tab.is_visible("Release goods")
  })
}

test "a new hold takes away the keeper's open dialog" with test_tabs {
  play(() => {
    (kofi, kenya) = cleared_and_owing()
    tab = kofi.open_tab("/goods/1")
    tab.click("Release goods")
    place_hold(kenya, 1, "Second look", :office)
    expect becomes_true(15s, () => tab.is_visible("Held: waiting on Kenya's office"))
    expect not tab.is_visible("Collected by") and not tab.is_visible("Release goods")
  })
}

test "the keeper is warned about goods that were never held, and can strike them out"
    with test_tabs {
  play(() => {
    kofi = open_shed()
    tab = kofi.open_tab("/goods/{log_goods(kofi)}")
    tab.click("Release goods")
    expect tab.has_text(css(".alert"), "No officer of Kenya or Uganda has held or cleared")
    tab.click("Cancel")
    tab.click("Strike out")
    tab.type("Reason", "Logged twice")
    tab.click("Strike it out")
    expect tab.texts(css(".verdict strong, .verdict p"))
      == ["Struck out on Mar 1, 2027", "Logged twice"]
  })
}

// Opens the release of No. 1, and fills it in.
fn begin_release(keeper_client: TestClient, spaces: Str) -> BrowserTab {
  tab = keeper_client.open_tab("/goods/1")
  tab.click("Release goods")
  tab.type("Pallet spaces leaving", spaces)
  tab.type("Collected by", "Otieno")
  tab
}

fn remaining(cast: Cast) -> Int { checkout_of(cast.kofi, 1).value.remaining }

test "the release starts as all that remain, and prices the number that's typed" with test_tabs {
  play(() => {
    cast = cleared_load()
    cast.skip_to(5)
    tab = cast.kofi.open_tab("/goods/1")
    tab.click("Release goods")
    expect tab.value("Pallet spaces leaving") == "24" and tab.is_visible("Take $120.00 and release")
    tab.type("Pallet spaces leaving", "8")
    expect tab.texts(css(".price p")) == ["$40.00", "Storage of 8 pallet spaces for 2 charged days"]
    tab.type("Collected by", "Otieno")
    tab.click("Take $40.00 and release")
    expect remaining(cast) == 16 and not tab.is_visible("Pallet spaces leaving")

    tab.click("Release goods")
    expect tab.value("Pallet spaces leaving") == "16" and tab.value("Collected by") == ""
    tab.type("Collected by", "Achieng")
    tab.click("Take $80.00 and release")
    expect tab.is_visible("Left the shed on Mar 5, 2027")
  })
}

test "the page refuses a part that isn't a whole number from 1 to all that remain" with test_tabs {
  play(() => {
    cast = cleared_load()
    cast.skip_to(2)
    begin_release(cast.kofi, "10").click("Release with no charge")
    cast.skip_to(5)
    tab = begin_release(cast.kofi, each("0", "2.5", "15", ""))
    expect tab.texts(css(".price p")) == ["To see the price, enter a whole number from 1 to 14."]
    tab.click(css("dialog button.primary"))
    expect tab.count(css(".field-error")) == 1 and remaining(cast) == 14
    tab.type("Pallet spaces leaving", "14")
    tab.click("Take $70.00 and release")
    expect tab.texts(css(".bill h2, .amount")) == ["Storage paid", "$70.00"]
  })
}

test "pressing twice lets out one part, whatever the network does" with test_tabs {
  play(() => {
    cast = cleared_load()
    tab = begin_release(cast.kofi, "8")
    tab.set_network(each(:ok, :lost_request(1), :lost_reply(1), :repeat(5s), :late_request(5s)))
    tab.double_click("Release with no charge")
    wait(45s)
    expect remaining(cast) == 16 and not tab.is_visible("Pallet spaces leaving")
  })
}

test "pressing again after the page gave up on a saved release lets out no more" with test_tabs {
  play(() => {
    cast = cleared_load()
    tab = begin_release(cast.kofi, "8")
    tab.set_network(:lost_reply(1000))
    tab.click("Release with no charge")
    wait(2m)
    tab.set_network(:ok)
    wait(each(0s, 10m))
    expect remaining(cast) == 16
    tab.click("Release with no charge")
    wait(45s)
    expect remaining(cast) == 16
  })
}

test "of two keepers who have the release open, the second to press is refused" with test_tabs {
  play(() => {
    (cast, (ann, _)) = (cleared_load(), invited("ann", :keeper))
    cast.skip_to(2)
    (kofis, anns) = (begin_release(cast.kofi, "8"), begin_release(ann, "8"))
    kofis.click("Release with no charge")
    wait(each(0s, 1m))
    anns.click("Release with no charge")
    expect remaining(cast) == 16 and anns.count(css(".form-error")) == 1
    expect anns.is_visible("16 pallet spaces in the shed")
  })
}

test "a keeper who presses after midnight is refused, and shown the new price" with test_tabs {
  play(() => {
    cast = cleared_load()
    cast.skip_to(5)
    wait(11h + 58m)
    tab = begin_release(cast.kofi, "8")
    expect tab.is_visible("Take $40.00 and release")

    // The page catches up by itself within five minutes.
    wait(each(3m, 10m, 2h))
    tab.click(css("dialog button.primary"))
    expect remaining(cast) == 24 and tab.count(css(".form-error")) == 1
    tab.click("Take $60.00 and release")
    expect remaining(cast) == 16
  })
}

test "once a part has left, the correction's screen says what's fixed" with test_tabs {
  play(() => {
    cast = unseen_load()
    cast.release_on(6, 4)
    tab = cast.kofi.open_tab("/goods/1/correct")
    expect tab.has_text(
      css("hgroup p"),
      "their description, pallet spaces and destination are fixed.",
    )
    tab.type("Pallet spaces", "30")
    tab.click("Save")
    expect tab.has_text(css(".form-error"), "Part of these goods has left")
      and remaining(cast) == 20
  })
}

test "each part is warned of the countries that haven't looked" with test_tabs {
  play(() => {
    cast = unseen_load()
    cast.skip_to(6)
    tab = begin_release(cast.kofi, "4")
    warning = "No officer of Kenya or Uganda has held or cleared"
    expect tab.has_text(css("dialog .alert"), warning)
    tab.click("Release with no charge")
    expect remaining(cast) == 20 and not tab.is_visible("Strike out")
    tab.click("Release goods")
    expect tab.has_text(css("dialog .alert"), warning)
  })
}

test "at a rate of nothing, days are charged and the release is free" with test_tabs {
  play(() => {
    (kofi, (kenya, _)) = (open_shed(), officers())
    change_post(Post { ..busia, tariff: Tariff { free_days: 0, rate: 0 } })
    place_hold(kenya, log_goods(kofi), "Permit", :trader)
    move_clock(48h)
    lift_hold(kenya, 1, 0)
    tab = kofi.open_tab("/goods/1/receipt")
    expect tab.has_text(css(".terms"), "0 days free, then $0.00 a day.")

    tab.visit("/goods/1")
    tab.click("Release goods")
    expect tab.has_text(css("dialog .alert"), "No officer of Uganda has held or cleared")
    expect tab.texts(css(".price p")) == ["$0.00", "Storage of 4 pallet spaces for 3 charged days"]
    expect tab.is_visible("Release with no charge")
  })
}
