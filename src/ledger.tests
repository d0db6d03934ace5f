import test_tabs { css }
import server/scenarios { wait }
import ./gate
import ./main { play }
import ./scenes {
  busy_shed, checkout_of, column, figures, lift_hold, log_goods, march, new_trader, release_goods,
}

with scenarios

test "the ledger adds up what left between two days, including both" with test_tabs {
  play(() => {
    staff = busy_shed()
    lift_hold(staff.kenya, 1, 0)
    release_goods(staff.kofi, 1)
    wait(24h)
    lift_hold(staff.kenya, 2, 0)
    lift_hold(staff.uganda, 2, 1)
    release_goods(staff.kofi, 2)
    wait(24h)
    staff.kofi.send(Server.gate.strike_out(checkout_of(staff.kofi, 5), "Logged twice"))

    tab = staff.kofi.open_tab("/ledger")
    expect tab.texts(css(".row-link")) == ["Tiles", "Fish", "Maize", "Soap"]
    expect column(tab, 3) == [1, 1, 1, 1].map(day => "Mar {day}, 2027")
    expect column(tab, 4) == [8, 7, 6, 5].map(day => "Mar {day}, 2027")
    expect column(tab, 5) == ["0", "0", "0", "0"] and column(tab, 6) == ["0", "4", "0", "0"]
    expect column(tab, 7) == ["0", "0", "3", "2"]
    expect column(tab, 8) == ["Struck out", "$0.00", "$30.00", "$10.00"]
    expect figures(tab, ".stats") == [
      "Released: 3",
      "Days with Kenya's office: 0",
      "Days with Uganda's office: 4",
      "Storage paid: $40.00",
    ]
    expect tab.is_visible("For 5 days")

    tab.type("From", "2027-03-06")
    tab.type("To", "2027-03-07")
    tab.click("Show")
    expect tab.texts(css(".row-link")) == ["Fish", "Maize"]
    tab.type("To", "2027-03-02")
    tab.click("Show")
    expect tab.is_visible("Nothing left the shed between these days.")
  })
}

test "a trader's ledger has only their own goods" {
  play(() => {
    (kofi, (uma, umas)) = (busy_shed().kofi, new_trader("uma"))
    release_goods(kofi, log_goods(kofi, umas))
    _ = log_goods(kofi, umas)
    expect uma.send(Server.ledger.between(none, none)).entries.map(it => it.number) == [6]
    expect uma.send(Server.ledger.between(none, march(5))).entries.is_empty()
  })
}
