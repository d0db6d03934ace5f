// Follows the example in README.md, a step at a time.
import test_tabs { BrowserTab, css, open_tab }
import server/scenarios { checkpoint }
import ./account { mailed_code, signed_in }
import ./main { play }

with scenarios, test_tabs

fn set_up_the_post() {
  tab = signed_in("admin").open_tab("/")
  tab.click("Set up the post")
  tab.type("First country", "Kenya")
  tab.type("Second country", "Uganda")
  tab.type("Free days", "0")
  tab.type("Rate per pallet space per day", "2.50")
  tab.click("Open the shed")
}

fn invite(name: Str, role: Str) {
  (tab, since) = (signed_in("admin").open_tab("/people"), checkpoint())
  tab.click("Invite someone")
  tab.type("Their name", name)
  tab.type("Their email", "{name.lower_ascii()}@example.com")
  tab.type("Their role", role)
  tab.click("Send invitation")

  link = open_tab("/reset#{mailed_code(name, since)}")
  link.type("Password", "a-password")
  link.click("Set password")
}

fn log_maize() {
  tab = signed_in("kofi").open_tab("/")
  tab.click("Log goods")
  tab.type("Goods", "Maize")
  tab.type("Pallet spaces", "4")
  tab.type("Bound for", "Uganda")
  tab.type("Trader's name", "Uma")
  tab.click("Log these goods")
}

fn open_maize(name: Str) -> BrowserTab {
  tab = signed_in(name).open_tab("/")
  tab.click("Maize")
  tab
}

fn hold_and_lift(tab: BrowserTab) {
  tab.click("Place a hold")
  tab.type("What's needed", "Permit")
  tab.click("The trader")
  tab.click("Place the hold")
  expect tab.texts(css(".verdict strong, .amount")) == ["Held: waiting on the trader", "$10.00"]
  tab.click("Lift Permit")
  tab.click("Lift the hold")
}

test "the README's example goes from a new post to a gate pass" {
  set_time_limit(2m)
  play(() => {
    set_up_the_post()
    invite("Kofi", "Shed keeper")
    invite("Wanjiru", "Kenya officer")
    invite("Nakato", "Uganda officer")
    log_maize()
    for officer in ["wanjiru", "nakato"] { hold_and_lift(open_maize(officer)) }

    tab = open_maize("kofi")
    tab.click("Release goods")
    tab.type("Collected by", "Otieno")
    tab.click("Take $10.00 and release")
    tab.click("Gate pass")
    expect tab.texts(css("h1")) == ["Gate pass 1 for No. 1"]
    expect tab.has_text(css(".terms"), "Paid $10.00 for 1 of 1 day.")
  })
}
