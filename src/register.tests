import test_tabs { css }
import server/scenarios { anonymous }
import ./account { joined, signed_in }
import ./main { play }
import ./scenes { busy_shed, open_shed, place_hold }
import ./screens { column, figures }

with scenarios

test "the shed lists what's in it, newest first, and adds it up" with test_tabs {
  play(() => {
    tab = busy_shed().kofi.open_tab("/")
    expect figures(tab, ".stats")
      == ["Consignments: 4", "Can leave: 1", "Waiting on an office: 1", "Storage owed: $37.50"]
    expect tab.is_visible("10 pallet spaces")
    expect tab.texts(css(".row-link")) == ["Tiles", "Cloth", "Fish", "Maize"]
    expect column(tab, 2) == ["5", "3", "2", "1"]
    expect column(tab, 3) == ["No holds yet", "Can leave", "Waiting on both", "Waiting on trader"]
    expect column(tab, 4) == ["Not seen", "Cleared", "Trader", "Trader"]
    expect column(tab, 5) == ["Not seen", "Cleared", "Office", "Not seen"]
    expect column(tab, 6) == ["Mar 1", "Mar 1", "Mar 1", "Mar 1"]
    expect column(tab, 7) == ["0", "3", "0", "3"]
    expect column(tab, 8) == ["$0.00", "$7.50", "$0.00", "$30.00"]

    tab.type(css("input[type=search]"), "okello")
    expect tab.texts(css(".row-link")) == ["Fish"]
    tab.click("Fish")
    expect tab.address() == "/goods/2"
  })
}

test "any office's wait shows in the list, and takes today off the bill" with test_tabs {
  play(() => {
    cast = busy_shed()
    for number in [1, 3] { place_hold(cast.kenya, number, "Weighing", :office) }
    tab = cast.kenya.open_tab("/shed")
    expect column(tab, 4) == ["Not seen", "Office", "Trader", "Office"]
    expect figures(tab, ".stats")
      == ["Consignments: 4", "Can leave: 0", "Waiting on an office: 3", "Storage owed: $25.00"]
  })
}

test "a new shed says what to do first" with test_tabs {
  play(() => {
    expect signed_in("admin").open_tab("/").is_visible("Set up the post")
    expect open_shed().open_tab("/").is_visible("The shed is empty.")
  })
}

test "the register isn't for traders or visitors" {
  play(() => {
    expect joined("tia").send(Server.register.in_shed()) fails e and e.kind is :forbidden
    expect anonymous().send(Server.register.in_shed()) fails e and e.kind is :signed_out
  })
}
