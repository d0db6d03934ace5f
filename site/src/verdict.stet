// Says in a sentence whether goods can leave, and whether today is costing anything.
import icons { Icon }
import locale
import ../../src/post { Post }
import ../../src/roles { Country }
import ../../src/standing { Standing }
import ./words

pub view Verdict(post: Post, standing: Standing) {
  <div class="verdict is-{standing.status.name}" role="status">
    <Icon
      name={if standing.status is :ready | :never_held { icons.lock_open } else { icons.lock }}
    />
    <div>
      <strong>{headline(post, standing)}</strong>
      <p>{about_today(post, standing)}</p>
    </div>
  </div>
}

fn headline(post: Post, standing: Standing) -> Text {
  match standing.status {
    :ready => "Can leave: every hold is lifted"
    :never_held => "No officer has placed a hold"
    :with_trader | :with_both | :with_office =>
      "Held: waiting on {locale.list(waited_on(post, standing))}"
  }
}

fn waited_on(post: Post, standing: Standing) -> List<Text> {
  open = standing.holds.filter(hold => hold.lifted_on is none)
  var parties = List<Text>()
  if open.any(hold => hold.waiting_on is :trader) { parties.push("the trader") }
  for country in Country.all {
    if open.any(hold => hold.waiting_on is :office and hold.country == country) {
      parties.push(words.office(post, country))
    }
  }

  parties
}

pub fn about_today(post: Post, standing: Standing) -> Text {
  today = standing.days.last() else return ""
  daily = words.money(post, standing.daily_charge)
  match today.kind {
    :free => about_free_days(standing.tariff.free_days - standing.days.size)
    :office => "Today isn't charged, since an office has been waited on."
    :unexamined => "Nothing is charged until an officer has looked at the goods."
    :trader | :uncollected if standing.status is :ready =>
      "Storage is {daily} a day until the goods are collected."
    :trader | :uncollected => "Storage is {daily} a day while only the trader is waited on."
  }
}

fn about_free_days(after_today: Int) -> Text {
  if after_today == 0 { return "Today is the last free day." }
  "Storage is free today, and for {after_today.with_noun("more day", "more days")}."
}
