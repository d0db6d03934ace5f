// Says in a sentence whether goods can leave, and whether today is costing anything.
import icons { Icon }
import locale
import ../../src/post { Post }
import ../../src/roles { Country }
import ../../src/standing { Standing, Status }
import ./holds { is_withdrawn, needs_answer, needs_office }
import ./words

pub view Verdict(post: Post, standing: Standing, is_own: Bool) {
  <div class="verdict is-{standing.status.name}" role="status">
    <Icon name={icon_for(standing.status)}/>
    <div>
      <strong>{headline(post, standing, is_own)}</strong>
      <p>{detail(post, standing, is_own)}</p>
    </div>
  </div>
}

fn icon_for(status: Status) -> icons.Drawing {
  match status {
    :ready | :unseen(_) => icons.lock_open
    :with_trader | :with_both | :with_office => icons.lock
    :left => icons.truck
    :struck_out => icons.ban
  }
}

fn headline(post: Post, standing: Standing, is_own: Bool) -> Text {
  if standing.exit is some(exit) {
    date = locale.date(exit.date)
    return if exit.way is :collected(_) {
      "Left the shed on {date}"
    } else {
      "Struck out on {date}"
    }
  }

  match standing.status {
    :ready if standing.holds.any(is_withdrawn) => "Can leave: every hold is lifted or withdrawn"
    :ready => "Can leave: every hold is lifted"
    :unseen(:never_held) => "No officer has placed a hold"
    :unseen(:holds_withdrawn) => "No holds yet: any that were placed have been withdrawn"
    :unseen(:liftings_outdated) =>
      "No holds yet: neither country has seen the goods since they were corrected"
    else => "Held: waiting on {locale.list(waited_on(post, standing, is_own))}"
  }
}

fn waited_on(post: Post, standing: Standing, is_own: Bool) -> List<Text> {
  var parties = List<Text>()
  if standing.holds.any(needs_answer) { parties.push(words.trader(is_own)) }
  for country in Country.all {
    if standing.holds.any(hold => needs_office(hold) and hold.country == country) {
      parties.push(words.office(post, country))
    }
  }

  parties
}

fn detail(post: Post, standing: Standing, is_own: Bool) -> Text {
  match standing.exit?.way {
    some(:collected(by)) if standing.parts.size > 1 =>
      "The last of {standing.parts.size} parts was collected by {by}."
    some(:collected(by)) => "Collected by {by}."
    some(:struck_out(reason)) => reason
    none => about_today(post, standing, is_own)
  }
}

fn about_today(post: Post, standing: Standing, is_own: Bool) -> Text {
  today = standing.days.last() else return ""
  daily = words.money(post, standing.daily_charge)
  unseen_by = standing.unseen_by.map(country => words.country(post, country)).join(" or ")
  has_unread = standing.holds.any(hold => hold.state is :answered(_))
  match today.kind {
    :free => about_free_days(standing.tariff.free_days - standing.days.size)
    :office if has_unread => "Today isn't charged while the answer is unread."
    :office => "Today isn't charged, since an office has been waited on."
    :unexamined => "Not yet seen by {unseen_by}, so today isn't charged."
    :withdrawn => "Today isn't charged, since a withdrawn hold kept the goods in."
    :trader if has_unread =>
      "Storage is {daily} for today, and then stops while the answer is unread."
    :trader if standing.status is :ready | :unseen(_) and not standing.unseen_by.is_empty() =>
      "Storage is {daily} for today, and then stops while the goods wait to be seen by {unseen_by}."
    :trader | :uncollected if standing.status is :ready =>
      "Storage is {daily} a day until the goods are collected."
    :trader | :uncollected if is_own => "Storage is {daily} a day while only you are waited on."
    :trader | :uncollected => "Storage is {daily} a day while only the trader is waited on."
  }
}

fn about_free_days(after_today: Int) -> Text {
  if after_today == 0 { return "Today is the last free day." }
  "Storage is free today, and for {after_today.with_noun("more day", "more days")}."
}
