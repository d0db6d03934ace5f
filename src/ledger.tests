import test_tabs { css }
import server/scenarios { wait }
import ./gate
import ./main { play }
import ./scenes {
  Cast, busy_shed, checkout_of, clear_goods, cleared_load, lift_hold, log_goods, march, new_trader,
  place_hold, release_goods, unseen_load,
}
import ./screens { column, figures }

with scenarios

test "the ledger adds up what left between two days, including both" with test_tabs {
  play(() => {
    cast = busy_shed()
    lift_hold(cast.kenya, 1, 0)
    release_goods(cast.kofi, 1)
    wait(24h)
    lift_hold(cast.kenya, 2, 0)
    lift_hold(cast.uganda, 2, 1)
    release_goods(cast.kofi, 2)
    wait(24h)
    cast.kofi.send(Server.gate.strike_out(checkout_of(cast.kofi, 5), "Logged twice"))

    tab = cast.kofi.open_tab("/ledger")
    expect tab.texts(css(".row-link")) == ["Tiles", "Fish", "Maize", "Soap"]
    expect column(tab, 3) == [1, 1, 1, 1].map(day => "Mar {day}, 2027")
    expect column(tab, 4) == [8, 7, 6, 5].map(day => "Mar {day}, 2027")
    expect column(tab, 5) == ["0", "0", "0", "0"] and column(tab, 6) == ["0", "4", "0", "0"]
    expect column(tab, 7) == ["–", "2", "4", "2"] and column(tab, 8) == ["0", "0", "3", "2"]
    expect column(tab, 9) == ["Struck out", "$0.00", "$30.00", "$10.00"]
    expect figures(tab, ".stats") == [
      "Released: 3",
      "Days with Kenya's office: 0",
      "Days with Uganda's office: 4",
      "Storage paid: $40.00",
    ]
    expect tab.is_visible("For 5 days")

    tab.type("From", "2027-03-06")
    tab.type("To", "2027-03-07")
    tab.click("Show")
    expect tab.texts(css(".row-link")) == ["Fish", "Maize"]
    tab.type("To", "2027-03-02")
    tab.click("Show")
    expect tab.is_visible("Nothing left the shed between these days.")
  })
}

test "a trader's ledger has only their own goods" {
  play(() => {
    Cast { kofi, uma, umas, .. } = busy_shed()
    release_goods(kofi, log_goods(kofi, umas))
    _ = log_goods(kofi, umas)
    expect uma.send(Server.ledger.between(none, none)).rows.map(it => it.number) == [6]
    expect uma.send(Server.ledger.between(none, march(5))).rows.is_empty()
  })
}

test "each part has a row under its own day, and the entry is counted with the last"
    with test_tabs {
  play(() => {
    cast = cleared_load()
    for day in [5, 8, 11] { cast.release_on(day, 8) }
    reader = each(cast.kofi, cast.uma)

    tab = reader.open_tab("/ledger?from=2027-03-01&to=2027-03-08")
    expect column(tab, 4) == ["Mar 8, 2027", "Mar 5, 2027"]
    expect figures(tab, ".stats")[0] == "Released: 0"
    expect figures(tab, ".stats")[3] == "Storage paid: $140.00"
    expect tab.is_visible("0 days charged on released entries")

    tab.visit("/ledger?from=2027-03-01&to=2027-03-31")
    expect tab.texts(css(".goods-cell small"))
      == ["uma · Part 3, the last", "uma · Part 2", "uma · Part 1"]
    expect column(tab, 7) == ["8", "8", "8"] and column(tab, 8) == ["8", "5", "2"]
    expect column(tab, 9) == ["$160.00", "$100.00", "$40.00"]
    expect figures(tab, ".stats")[0] == "Released: 1"
    expect figures(tab, ".stats")[3] == "Storage paid: $300.00"
    expect tab.is_visible("8 days charged on released entries")

    tab.visit("/ledger?from=2027-03-06&to=2027-03-10")
    expect column(tab, 9) == ["$100.00"]
  })
}

test "an office's days are counted once for a load that leaves in parts" with test_tabs {
  play(() => {
    cast = unseen_load()
    place_hold(cast.kenya, 1, "Lab test", :office)
    clear_goods(cast.uganda, 1)
    cast.skip_to(6)
    lift_hold(cast.kenya, 1, 0)
    cast.release_on(8, 12)
    cast.release_on(10, 12)

    tab = cast.kofi.open_tab("/ledger")
    expect column(tab, 5) == ["3", "–"] and column(tab, 9) == ["$120.00", "$60.00"]
    expect figures(tab, ".stats") == [
      "Released: 1",
      "Days with Kenya's office: 3",
      "Days with Uganda's office: 0",
      "Storage paid: $180.00",
    ]
  })
}

test "parts that leave on one day each have one row, even while goods remain" with test_tabs {
  play(() => {
    cast = cleared_load()
    for spaces in [1, 2] { cast.release_on(5, spaces) }
    reader = each(cast.kofi, cast.uma)
    expect column(reader.open_tab("/ledger"), 9).sorted() == ["$10.00", "$5.00"]
    cast.release_on(5, 21)
    expect reader.send(Server.ledger.between(none, none)).rows.map(it => it.spaces) == [1, 2, 21]
    expect new_trader("tia").0.send(Server.ledger.between(none, none)).rows.is_empty()
  })
}
