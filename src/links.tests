// Every link that a person is shown opens its screen.
import test_tabs { BrowserTab, css, open_tab }
import server/scenarios
import ./account { signed_in }
import ./consignment { Details }
import ./main { play }
import ./scenes {
  Cast, cleared_load, log_goods, open_by_code, place_hold, release_goods, unseen_load,
}

with scenarios, test_tabs

type Way = mouse | phone | keyboard

// Presses a link in the top bar, which on a phone is a row of tabs.
fn press_link(tab: BrowserTab, label: Str, way: Way) {
  link = css("nav a", text: label)
  match way {
    :mouse => tab.click(link)
    :phone => tab.tap(link)
    :keyboard => {
      tab.focus(css("a.brand"))
      for _ in 0..tab.count(css("nav a")) {
        if not tab.is_focused(link) { tab.press("tab") }
      }

      expect tab.is_focused(link)
      tab.press("enter")
    }
  }
}

test "each link in the top bar opens its screen, and the first is that person's home" {
  set_time_limit(2m)
  play(() => {
    _ = unseen_load(spaces: 4)
    shed = ("In the shed", "In the shed")
    ledger = ("Ledger", "Ledger")
    (name, links) = each<(Str, List<(Str, Str)>)>(
      ("wanjiru", [("Our desk", "Kenya's desk"), shed, ledger]),
      ("uma", [("Your goods", "Your goods"), ledger]),
      ("kofi", [shed, ledger]),
      ("admin", [shed, ledger, ("People", "People"), ("Settings", "Settings")]),
    )

    (tab, way) = (signed_in(name).open_tab("/ledger"), each(Way.all))
    if way is :phone { tab.resize(390, 800) }
    expect tab.texts(css("nav a")) == links.map(link => Text(link.0))
    for start in ["/ledger", "/goods/1"] {
      for (label, heading) in links {
        tab.visit(start)
        press_link(tab, label, way)
        expect tab.texts(css("h1")) == [heading]
        expect tab.texts(css("nav a[aria-current]")) == [label]
      }
    }
  })
}

// Presses every link that can be reached from the tab's screen, and returns where they led.
pub fn follow_every_link(tab: BrowserTab) -> List<Text> {
  var screens: List<Text> = [tab.address()], pressed = Set<(Text, Text)>(), done = 0
  while done < screens.size {
    tab.visit(screens[done])
    for label in tab.texts(css("a")) {
      link = css("a", text: label)
      address = tab.attribute(link, "href") else "nowhere"
      if pressed.has((label, address)) { continue }
      pressed.add((label, address))
      tab.click(link)
      expect tab.address() == address

      // A screen that's missing or refused has no title of its own. A visitor's home has none too.
      expect tab.title() != "The Border Holding Shed"
        or (address == "/" and tab.is_visible("Sign in"))
      if not screens.has(address) { screens.push(address) }
      tab.visit(screens[done])
    }

    done += 1
  }

  screens[1..].sorted()
}

// No. 1 is held after a part has left, No. 2 has left, and nobody has looked at No. 3.
pub fn varied_shed() -> Cast {
  cast = cleared_load()
  cast.release_on(5, 8)
  place_hold(cast.kenya, 1, "Permit", :trader)
  release_goods(cast.kofi, log_goods(cast.kofi, Details { ..cast.umas, goods: "Fish" }))
  _ = log_goods(cast.kofi, Details { ..cast.umas, goods: "Cloth" })
  cast
}

test "every link on every screen opens its screen" {
  set_time_limit(2m)
  play(() => {
    _ = varied_shed()
    entries: List<Text> = ["/", "/goods/1", "/goods/2", "/goods/3", "/ledger"]
    slips: List<Text> = [
      "/goods/1/pass/1", "/goods/1/receipt", "/goods/2/pass/1", "/goods/2/receipt",
      "/goods/3/receipt",
    ]
    (name, own_screens) = each<(Str, List<Text>)>(
      ("wanjiru", ["/shed"]),
      ("uma", copy slips),
      ("kofi", slips + ["/goods/1/correct", "/goods/3/correct", "/log"]),
      ("admin", ["/people", "/settings"]),
    )

    expect follow_every_link(signed_in(name).open_tab("/account"))
      == (entries + own_screens).sorted()
  })
}

test "so does every link that a visitor or a new post is shown" {
  play(() => {
    expect follow_every_link(signed_in("admin").open_tab("/"))
      == ["/account", "/ledger", "/people", "/settings"]
    expect follow_every_link(open_by_code(unseen_load())) == ["/", "/forgot-password", "/track"]
    for address in ["/reset#code", "/no-such-screen"] {
      expect follow_every_link(open_tab(address)) == ["/", "/forgot-password"]
    }
  })
}
