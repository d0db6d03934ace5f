// Every link that a person is shown opens its screen.
import test_tabs { BrowserTab, css, open_tab }
import server/scenarios
import ./account { signed_in }
import ./main { play }
import ./scenes { open_by_code, unseen_load, varied_shed }
import ./screens { follow_every_link }

with scenarios, test_tabs

type Way = mouse | phone | keyboard

// Presses a link in the top bar, which on a phone is a row of tabs.
fn press_link(tab: BrowserTab, label: Str, way: Way) {
  link = css("nav a", text: label)
  match way {
    :mouse => tab.click(link)
    :phone => tab.tap(link)
    :keyboard => {
      tab.focus(css("a.brand"))
      for _ in 0..tab.count(css("nav a")) {
        if not tab.is_focused(link) { tab.press("tab") }
      }

      expect tab.is_focused(link)
      tab.press("enter")
    }
  }
}

test "each link in the top bar opens its screen, and the first is that person's home" {
  set_time_limit(2m)
  play(() => {
    _ = unseen_load(spaces: 4)
    shed = ("In the shed", "In the shed")
    ledger = ("Ledger", "Ledger")
    (name, links) = each<(Str, List<(Str, Str)>)>(
      ("wanjiru", [("Our desk", "Kenya's desk"), shed, ledger]),
      ("uma", [("Your goods", "Your goods"), ledger]),
      ("kofi", [shed, ledger]),
      ("admin", [shed, ledger, ("People", "People"), ("Settings", "Settings")]),
    )

    (tab, way) = (signed_in(name).open_tab("/ledger"), each(Way.all))
    if way is :phone { tab.resize(390, 800) }
    expect tab.texts(css("nav a")) == links.map(link => Text(link.0))
    for start in ["/ledger", "/goods/1"] {
      for (label, heading) in links {
        tab.visit(start)
        press_link(tab, label, way)
        expect tab.texts(css("h1")) == [heading]
        expect tab.texts(css("nav a[aria-current]")) == [label]
      }
    }
  })
}

test "every link on every screen opens its screen" {
  set_time_limit(2m)
  play(() => {
    _ = varied_shed()
    entries: List<Text> = ["/", "/goods/1", "/goods/2", "/goods/3", "/ledger"]
    slips: List<Text> = [
      "/goods/1/pass/1", "/goods/1/receipt", "/goods/2/pass/1", "/goods/2/receipt",
      "/goods/3/receipt",
    ]
    (name, own_screens) = each<(Str, List<Text>)>(
      ("wanjiru", ["/shed"]),
      ("uma", copy slips),
      ("kofi", slips + ["/goods/1/correct", "/goods/3/correct", "/log"]),
      ("admin", ["/people", "/settings"]),
    )

    expect follow_every_link(signed_in(name).open_tab("/account"))
      == (entries + own_screens).sorted()
  })
}

test "so does every link that a visitor or a new post is shown" {
  play(() => {
    expect follow_every_link(signed_in("admin").open_tab("/"))
      == ["/account", "/ledger", "/people", "/settings"]
    expect follow_every_link(open_by_code(unseen_load())) == ["/", "/forgot-password", "/track"]
    for address in ["/reset#code", "/no-such-screen"] {
      expect follow_every_link(open_tab(address)) == ["/", "/forgot-password"]
    }
  })
}
