// How the page words things, so that every screen says them the same way.
import locale
import time
import ../../src/account { Me }
import ../../src/charges { DayKind }
import ../../src/post { Post }
import ../../src/roles { Country, Role }
import ../../src/standing { Status }
import ../../src/tariff { Money }

// This repeats `Post.name_of`, since the page gets a server's types without their methods.
pub fn country(post: Post, which: Country) -> Text {
  if which is :first { post.first_country } else { post.second_country }
}

pub fn office(post: Post, which: Country) -> Text { "{country(post, which)}'s office" }

// `is_own` says that the goods are on the reader's account.
pub fn trader(is_own: Bool) -> Text {
  if is_own { "you" } else { "the trader" }
}

pub fn role(post: Post, which: Role) -> Text {
  match which {
    :trader => "Trader"
    :first_officer => "{post.first_country} officer"
    :second_officer => "{post.second_country} officer"
    :keeper => "Shed keeper"
    :supervisor => "Supervisor"
  }
}

// Cents are never rounded away, even in a currency that's usually written without them.
pub fn money(post: Post, amount: Money) -> Text {
  locale.money(amount, post.currency, decimals: if amount.units % 100 == 0 { none } else { 2 })
}

pub fn day(date: time.Date) -> Text { locale.date(date, :month_and_day) }
pub fn days(count: Int) -> Text { count.with_noun("day", "days") }
pub fn spaces(count: Int) -> Text { count.with_noun("pallet space", "pallet spaces") }

pub fn border(post: Post) -> Text { "{post.first_country}–{post.second_country} border" }

pub fn dateline(me: Me) -> Text { "{border(me.post)} · {locale.date(me.today, :full)}" }

pub const own_goods = "These goods are on your own account, so a colleague must deal with them."

pub table status(which: Status) -> Str {
  :ready       => "Can leave"
  :with_trader => "Waiting on trader"
  :with_both   => "Waiting on both"
  :with_office => "Waiting on office"
  :unseen(_)   => "No holds yet"
  :left        => "Left"
  :struck_out  => "Struck out"
}

pub table day_kind(kind: DayKind) -> Str {
  :free        => "Free period"
  :office      => "Waiting on an office"
  :unexamined  => "An office had yet to look"
  :withdrawn   => "Kept in by a withdrawn hold"
  :trader      => "Waiting on the trader"
  :uncollected => "Waiting to be collected"
}

pub table slip(which: Status) -> Str {
  :left       => "Gate pass"
  :struck_out => "Void receipt"
  else        => "Receipt"
}
