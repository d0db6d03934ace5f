import test_tabs
import server/scenarios { wait }
import ./account { signed_in }
import ./main { play }
import ./people { invited }
import ./roles { Role }
import ./scenes { busia, change_post, log_goods, open_shed }

with scenarios

test "the shed opens once the supervisor has set it up" with test_tabs {
  play(() => {
    (kofi, _) = invited("kofi", :keeper)
    expect log_goods(kofi) fails e and e.message.contains("set up the post")

    tab = signed_in("admin").open_tab("/settings")
    tab.type("Name of the shed", "Busia Joint Shed")
    tab.type("First country", "Kenya")
    tab.type("Second country", "kenya")
    tab.type("Time zone", "Africa/Nairobi")
    tab.type("Rate per pallet space per day", "2.50")
    tab.click("Open the shed")
    expect tab.is_visible("The two countries need different names.")
    tab.type("Second country", "Uganda")
    tab.click("Open the shed")

    expect kofi.send(Server.account.me()).post == busia
    expect log_goods(kofi) == 1
  })
}

test "only a supervisor changes the post" {
  play(() => {
    (other, _) = invited("ann", each(Role.trader, :first_officer, :second_officer, :keeper))
    expect other.send(Server.setup.save(Edit.of(Post {}, busia))) fails e and e.kind is :forbidden
  })
}

test "the date changes at midnight at the post" {
  play(() => {
    kofi = open_shed()
    wait(11h + 50m)
    expect "{kofi.send(Server.account.me()).today}" == "2027-03-01"
    wait(10m)
    expect "{kofi.send(Server.account.me()).today}" == "2027-03-02"
  })
}

test "once goods are logged, the currency stays, and a new zone can't move the date" {
  play(() => {
    _ = log_goods(open_shed())
    expect change_post(Post { ..busia, currency: "KES" }) fails e and e.field == "currency"
    expect change_post(Post { ..busia, zone: "Pacific/Honolulu" }) fails e and e.field == "zone"
    expect change_post(Post { ..busia, zone: "Nowhere" }) fails e and e.field == "zone"
    change_post(Post { ..busia, zone: "Africa/Kigali" })
  })
}
