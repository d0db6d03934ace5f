import calls { Seen }
import test_tabs { BrowserTab, css }
import server/scenarios
import ./account { signed_in }
import ./goods
import ./main { play }
import ./officer
import ./people { invited }
import ./roles { Role }
import ./scenes {
  Cast, Move, busy_shed, clear_goods, correct_goods, lift_hold, log_goods, maize, march, new_cast,
  new_trader, officers, open_shed, other_goods, place_hold, race,
}
import ./screens { figures }

with scenarios

test "the keeper's entries are numbered in order" {
  play(() => {
    keeper = open_shed()
    expect log_goods(keeper) == 1
    expect log_goods(keeper) == 2
  })
}

test "nobody else can log goods" {
  play(() => {
    (other, _) = invited("ann", each(Role.trader, :first_officer, :second_officer, :supervisor))
    expect log_goods(other) fails e and e.kind is :forbidden
  })
}

test "goods can be logged up to two weeks late, but not ahead" {
  play(() => {
    kofi = open_shed()
    scenarios.wait(15 * 24h)
    expect kofi.send(Server.keeper.log(maize, march(1))) fails e and e.field == "arrived"
    expect kofi.send(Server.keeper.log(maize, march(17))) fails e and e.field == "arrived"
    expect kofi.send(Server.keeper.log(maize, march(2))) == 1
  })
}

test "goods are seen by the trader they're linked to, and by no other" {
  play(() => {
    (kofi, (tia, tias), (uma, umas)) = (open_shed(), new_trader("tia"), new_trader("uma"))
    sheet = Server.goods.sheet(log_goods(kofi, tias))
    expect tia.send(sheet).details == tias
    expect uma.send(sheet) fails e and e.kind is :not_found
    expect correct_goods(tia, 1, umas) fails e and e.kind is :forbidden

    _ = correct_goods(kofi, 1, umas)
    expect tia.send(sheet) fails e and e.kind is :not_found
    expect uma.send(sheet).history[0].what == "Corrected the trader's name, the trader's account"
  })
}

test "goods can only be linked to a trader's account" {
  play(() => {
    (kofi, (_, officer_id)) = (open_shed(), invited("ann", :first_officer))
    wrong = Details { ..maize, account: each(officer_id, "", "nobody") }
    expect log_goods(kofi, wrong) fails e and e.field == "account"
    expect correct_goods(kofi, log_goods(kofi), wrong) fails e and e.field == "account"
  })
}

test "the keeper's search finds only traders whose accounts are in use" {
  play(() => {
    (kofi, _, _) = (open_shed(), new_trader("ann"), new_trader("bo"))
    (_, (_, gone_id)) = (invited("anna", :first_officer), invited("annie", :trader))
    signed_in("admin").send(Server.people.set_disabled(gone_id, true))
    expect kofi.send(Server.directory.matching("ANN")).map(it => it.name) == ["ann"]
    for (name, matches) in [("ann", 1), ("anna", 0), ("annie", 0)] {
      expect kofi.send(Server.directory.matching("{name}@example.com")).size == matches
    }
  })
}

test "goods that a country is done with can't become other goods until it holds them again" {
  play(() => {
    Cast { kofi, kenya, uganda, umas, .. } = new_cast()
    place_hold(kenya, log_goods(kofi, umas), "Permit", :trader)
    clear_goods(uganda, 1)
    scenarios.wait(24h)

    moved = Details { ..umas, vehicle: "UBA 1" }
    larger = Details { ..moved, spaces: 6 }
    expect correct_goods(kofi, 1, larger) fails e
      and e.message.contains(
        "Uganda is done with these goods, so its officer must place a hold first."
      )
      and not e.message.contains("Kenya")
    expect kofi.send(Server.goods.sheet(1)).details == umas
    expect correct_goods(kofi, 1, moved) == moved

    place_hold(uganda, 1, "Recount", :office)
    expect correct_goods(kofi, 1, larger) == larger

    lift_hold(kenya, 1, 0)
    lift_hold(uganda, 1, 2)
    swapped = Details { ..larger, goods: "Cigarettes" }
    expect correct_goods(kofi, 1, swapped) fails e
      and e.message.contains("Kenya is done")
      and e.message.contains("Uganda is done")
  })
}

const stages: List<List<Move>> = [[], [:ask], [:clear], [:ask, :lift], [:clear, :ask]]

test "a correction is refused just if it changes goods that a country is done with" {
  play(() => {
    (cast, first, second) = (new_cast(), each(stages), each(stages))
    Cast { kofi, umas, .. } = cast
    _ = log_goods(kofi)
    cast.make_moves(:first, first)
    cast.make_moves(:second, second)
    kenya_is_done = first.last() is some(:clear | :lift)
    uganda_is_done = second.last() is some(:clear | :lift)

    var saved = Details { ..umas, vehicle: "UBA 1", phone: "0700 123" }
    expect correct_goods(kofi, 1, saved) == saved
    with_another_detail = Details { ..saved, spaces: 40, phone: "" }
    for other in other_goods(saved) + [with_another_detail] {
      if kenya_is_done or uganda_is_done {
        expect correct_goods(kofi, 1, other) fails e
          and e.kind is :invalid
          and e.message.contains("Kenya") == kenya_is_done
          and e.message.contains("Uganda") == uganda_is_done
      } else {
        _ = correct_goods(kofi, 1, other)
        saved = other
      }

      expect kofi.send(Server.goods.sheet(1)).details == saved
    }
  })
}

test "if a correction races a clearing, the goods that are cleared are those that she saw" {
  play(() => {
    (kofi, (kenya, _)) = (open_shed(), officers())
    swapped = Details { ..maize, goods: "Cigarettes" }
    (corrected, cleared) = race(
      kofi.new_call(Server.keeper.correct(log_goods(kofi), Edit.of(maize, swapped))),
      kenya.new_call(Server.officer.clear(1, Seen.of(maize))),
    )

    sheet = kofi.send(Server.goods.sheet(1))
    if corrected {
      expect not cleared and sheet.details == swapped and sheet.standing.holds.is_empty()
    } else {
      expect cleared and sheet.details == maize
    }
  })
}

// ## Through the page

test "the keeper logs goods for a trader, once, even if the reply is lost" with test_tabs {
  play(() => {
    (tab, (tia, _)) = (open_shed().open_tab("/"), new_trader("tia"))
    tab.click("Log goods")
    tab.type("Goods", "Maize")
    tab.type("Pallet spaces", "0")
    tab.type("Bound for", "Uganda")
    tab.type("Vehicle", "KDA 123X")
    tab.type("Trader's account", "ti")
    tab.click("tia@example.com (tia)")
    tab.click("Log these goods")
    expect tab.is_visible("Enter from 1 to 999 pallet spaces.")

    tab.type("Pallet spaces", "4")
    tab.set_network(:lost_reply(1))
    tab.click("Log these goods")
    scenarios.wait(45s)
    expect tab.address() == "/goods/1"
    expect figures(tab, ".particulars")
      == ["Arrived: Mar 1, 2027", "Bound for: Uganda", "Vehicle: KDA 123X", "Trader: tia"]
    expect tia.send(Server.goods.sheet(1)).details.spaces == 4
    expect tia.send(Server.goods.sheet(2)) fails _
  })
}

fn pick_account(tab: BrowserTab, name: Str) {
  tab.type("Trader's account", name)
  tab.click("{name}@example.com ({name})")
}

test "goods aren't logged under the name of an account that was picked by mistake" with test_tabs {
  play(() => {
    (tab, _, (uma, _)) = (open_shed().open_tab("/log"), new_trader("tia"), new_trader("uma"))
    pick_account(tab, "tia")
    tab.type("Goods", "Maize")
    tab.type("Bound for", "Uganda")
    pick_account(tab, "uma")
    tab.click("Log these goods")
    expect uma.send(Server.goods.sheet(1)).details.trader_name == "uma"
  })
}

type NameStep = pick_tia | pick_uma | write_name | erase_name

test "the trader's name follows the account, unless the keeper wrote it" with test_tabs {
  set_time_limit(2m)
  steps = [each(NameStep.all), each(NameStep.all), each(NameStep.all)]
  play(() => {
    (kofi, (_, tias), _) = (open_shed(), new_trader("tia"), new_trader("uma"))
    for (address, saved_name) in [("/log", ""), ("/goods/{log_goods(kofi, tias)}/correct", "tia")] {
      tab = kofi.open_tab(address)
      var expected = Text(saved_name)
      for step in steps {
        match step {
          :pick_tia | :pick_uma => {
            name = if step is :pick_tia { "tia" } else { "uma" }
            pick_account(tab, name)
            if expected != "Okello" { expected = name }
          }
          :write_name | :erase_name => {
            expected = if step is :write_name { "Okello" } else { "" }
            tab.type("Trader's name", expected)
          }
        }

        tab.focus("Phone")
        expect tab.value("Trader's name") == expected
      }
    }
  })
}

test "correcting the spaces changes the bill, and says so in the history" with test_tabs {
  play(() => {
    tab = busy_shed().kofi.open_tab("/goods/1")
    tab.click("Correct details")
    tab.type("Pallet spaces", "2")
    tab.click("Save")
    expect tab.texts(css(".amount")) == ["$15.00"]
    expect tab.is_visible("Corrected the pallet spaces from 4 to 2")
    tab.visit("/goods/4/correct")
    expect tab.is_visible("These goods have already left the shed.")
  })
}

test "the keeper is told which countries must look again, and can still save the rest"
    with test_tabs {
  play(() => {
    tab = busy_shed().kofi.open_tab("/goods/3/correct")
    tab.type("Goods", "Cigarettes")
    tab.type("Vehicle", "UBA 1")
    tab.click("Save")
    expect tab.is_visible(
      "The description, pallet spaces and destination can't be changed. "
        + "Kenya is done with these goods, so its officer must place a hold first. "
        + "Uganda is done with these goods, so its officer must place a hold first."
    )

    tab.type("Goods", "Cloth")
    tab.click("Save")
    expect tab.is_visible("Corrected the vehicle")
  })
}

test "a correction from an old screen doesn't undo a newer one" {
  play(() => {
    kofi = open_shed()
    _ = correct_goods(kofi, log_goods(kofi), Details { ..maize, spaces: 2 })
    late = Edit.of(maize, Details { ..maize, vehicle: "UBA 1" })
    expect kofi.send(Server.keeper.correct(1, late)) fails e and e.code == "changed_elsewhere"
  })
}
