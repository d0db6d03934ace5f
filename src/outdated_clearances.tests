// A lifting or a clearing is for the goods as they were then described.
import test_tabs { css }
import server/scenarios
import ./consignment { Details }
import ./gate
import ./inbox { mail_to, ready_mail, retry_time }
import ./main { play }
import ./scenes {
  Cast, as_cigarettes, checkout_of, clear_goods, cleared_load, correct_goods, lift_hold,
  other_details, place_hold, unseen_load, withdraw_hold,
}
import ./screens { column, figures }
import ./tariff { Bill }

with scenarios, test_tabs

// Both countries clear the maize on March 1, and hold it on March 6, when it's corrected. Kenya's
// hold is at index 2, and Uganda's at 3. This ends on March 8.
fn corrected_under_holds(change: fn(Details) -> Details) -> Cast {
  cast = cleared_load(spaces: 4)
  cast.skip_to(6)
  place_hold(cast.kenya, 1, "Permit", :trader)
  place_hold(cast.uganda, 1, "Duty", :trader)
  _ = correct_goods(cast.kofi, 1, change(cast.umas))
  cast.skip_to(8)
  cast
}

fn withdraw_both(cast: Cast) {
  withdraw_hold(cast.kenya, 1, 2)
  withdraw_hold(cast.uganda, 1, 3)
}

// The status, and then where the goods stand with Kenya and with Uganda.
fn listed_as(cast: Cast) -> List<Text> {
  tab = cast.kofi.open_tab("/")
  column(tab, 3) + column(tab, 4) + column(tab, 5)
}

fn warnings(cast: Cast) -> List<Text> {
  tab = cast.kofi.open_tab("/goods/1")
  tab.click("Release goods")
  tab.texts(css("dialog .alert"))
}

fn warning_of(countries: Str) -> Text {
  "No officer of {countries} has held or cleared these goods. Make sure that they've been seen."
}

test "a clearing for maize doesn't cover cigarettes once the holds are withdrawn" {
  set_time_limit(2m)
  play(() => {
    cast = corrected_under_holds(as_cigarettes)
    expect mail_to("uma", () => withdraw_both(cast), within: retry_time) == []
    expect listed_as(cast) == ["No holds yet", "Not seen", "Not seen"]
    for officer in [cast.kenya, cast.uganda] {
      expect officer.open_tab("/").texts(css("#unseen a")) == ["Cigarettes"]
      expect officer.open_tab("/goods/1").is_visible("Clear with no hold")
    }

    expect warnings(cast) == [warning_of("Kenya or Uganda")]
    expect cast.kofi.send(Server.gate.strike_out(checkout_of(cast.kofi, 1), "A slip")) fails e
      and e.message == "An officer has held these goods, so their entry can't be struck out."
    expect cast.owed() == 200.00
    cast.skip_to(10)
    expect cast.owed() == 200.00 and cast.charged_dates() == [4, 5]

    tab = cast.kofi.open_tab("/goods/1")
    expect not tab.is_visible("Strike out")
    expect tab.texts(css(".verdict strong, .verdict p")) == [
      "No holds yet: neither country has seen the goods since they were corrected",
      "Not yet seen by Kenya or Uganda, so today isn't charged.",
    ]
    expect figures(tab, ".bill")[..4] == [
      "Free period: 3",
      "An office had yet to look: 4",
      "Kept in by a withdrawn hold: 1",
      "Waiting to be collected: 2",
    ]

    expect mail_to("uma", () => clear_goods(cast.kenya, 1), within: retry_time) == []
    expect mail_to("uma", () => clear_goods(cast.uganda, 1), within: retry_time) == [ready_mail]
    cast.release_on(12, 40)
    expect cast.payments() == [Bill { days: 4, amount: 400.00 }]
    expect cast.charged_dates() == [4, 5, 11, 12]
  })
}

test "a country that lifts its hold after the correction is done, and the other isn't" {
  play(() => {
    cast = corrected_under_holds(as_cigarettes)
    expect mail_to("uma", () => {
      withdraw_hold(cast.kenya, 1, 2)
      lift_hold(cast.uganda, 1, 3)
    }, within: retry_time) == []

    cast.skip_to(10)
    expect listed_as(cast) == ["Can leave", "Not seen", "Cleared"]
    expect warnings(cast) == [warning_of("Kenya")]
    cast.release_on(10, 40)
    expect cast.payments() == [Bill { days: 5, amount: 500.00 }]
    expect cast.charged_dates() == [4, 5, 6, 7, 8]
  })
}

test "a clearing outlasts a correction of the trader's phone" {
  play(() => {
    cast = corrected_under_holds(was => Details { ..was, phone: "0700 111222" })
    expect mail_to("uma", () => withdraw_both(cast), within: retry_time) == [ready_mail]
    expect listed_as(cast) == ["Can leave", "Cleared", "Cleared"]
    cast.skip_to(10)
    expect warnings(cast) == []
    cast.release_on(10, 4)
    expect cast.payments() == [Bill { days: 4, amount: 40.00 }]
    expect cast.charged_dates() == [4, 5, 9, 10]
  })
}

test "a clearing ends with any correction of what the goods are, even one that's undone" {
  play(() => {
    cast = corrected_under_holds(was => was)
    (other, is_same_goods) = each(other_details(cast.umas))
    _ = correct_goods(cast.kofi, 1, other)
    if each(false, true) { _ = correct_goods(cast.kofi, 1, cast.umas) }
    withdraw_both(cast)
    expect listed_as(cast)
      == if is_same_goods {
        ["Can leave", "Cleared", "Cleared"]
      } else {
        ["No holds yet", "Not seen", "Not seen"]
      }
  })
}

test "goods that lose their last clearing aren't said to cost anything after today" {
  play(() => {
    cast = unseen_load(spaces: 4)
    for subject in ["Permit", "Invoice"] { place_hold(cast.kenya, 1, subject, :trader) }
    cast.skip_to(6)
    lift_hold(cast.kenya, 1, 0)
    _ = correct_goods(cast.kofi, 1, as_cigarettes(cast.umas))
    withdraw_hold(cast.kenya, 1, 1)
    expect cast.uma.open_tab("/").texts(css(".verdict p")) == [
      "Storage is $100.00 for today, and then stops while the goods wait to be seen by Kenya or Uganda.",
    ]

    cast.skip_to(8)
    expect cast.charged_dates() == [4, 5, 6]
  })
}
