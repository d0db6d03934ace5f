import ./clerk { Asked, Clerk }
import ./consignment { Details }
import ./hold { Answer, Party, Wait, Withdrawal }
import ./tariff { Tariff }

// Goods that arrive on day 1, and cost 10 a day.
fn goods_with(free_days: Int, holds: List<Hold>) -> Consignment {
  details = Details { goods: "Maize", spaces: 4, bound_for: :second, trader_name: "Tia" }
  Consignment { details, code: "1", arrived: 1, tariff: Tariff { free_days, rate: 2.50 }, holds }
}

fn held(country: Country, waiting_on: Party, since: Day, lifted_on: Day?) -> Hold {
  Hold { country, subject: "Permit", waiting_on, since, lifted_on }
}

// A letter for each day, which is a capital if the day is charged.
fn strip(goods: Consignment, last: Day) -> Text {
  kinds_through(goods, last).map(kind => Text(letter(kind))).join("")
}

table letter(kind: DayKind) -> Str {
  :free        => "f"
  :office      => "o"
  :unexamined  => "-"
  :withdrawn   => "w"
  :trader      => "T"
  :uncollected => "U"
}

test "the free period begins on the day of arrival" {
  expect strip(goods_with(3, [held(:first, :trader, 1, none)]), 5) == "fffTT"
  expect strip(goods_with(0, [held(:first, :trader, 1, none)]), 2) == "TT"
}

test "holds that overlap count each day once" {
  goods = goods_with(1, [held(:first, :trader, 1, 4), held(:second, :trader, 3, 6)])
  expect strip(goods, 6) == "fTTTTT"
  expect owed(goods, 6) == Bill { days: 5, amount: 50.00 }
}

test "either office's wait frees a day that the trader was also late on" {
  goods = goods_with(1, [
    held(:first, :trader, 1, none),
    held(each(Country.first, :second), :office, 3, 4),
  ])
  expect strip(goods, 6) == "fTooTT"
}

test "the day that a hold changes hands isn't charged, whichever way it goes" {
  var hold = held(:first, :trader, 1, none)
  hold.pass_to(:office, 3, 3)
  hold.pass_to(:trader, 5, 5)
  expect strip(goods_with(0, [hold]), 6) == "TToooT"
}

test "a saved answer frees the days after it, unless an older build had already asked again" {
  unread = Hold { ..held(:first, :trader, 1, none), answer: Answer { text: "Done", day: 2 } }
  expect strip(goods_with(0, [unread]), 6) == "TToooo"

  earlier: List<Wait> = [Wait { party: :trader, first: 1, last: 5 }]
  expect strip(goods_with(0, [Hold { ..held(:first, :trader, 5, none), earlier }]), 6) == "TTTTTT"
}

test "a day with no hold isn't charged while an office has yet to look" {
  expect strip(goods_with(1, []), 4) == "f---"
  expect strip(goods_with(1, [held(each(Country.first, :second), :office, 3, 4)]), 6) == "f-oo--"
}

test "once both offices are done, each day is charged until a new hold" {
  var goods = goods_with(0, [held(:first, :trader, 1, 1), held(:second, :office, 3, 3)])
  expect strip(goods, 7) == "T-oUUUU"
  goods.holds.push(held(:first, :office, 6, none))
  expect strip(goods, 7) == "T-oUUoo"
}

test "a clock that's set back to before the arrival gives an empty bill" {
  expect owed(goods_with(0, [held(:first, :trader, 1, none)]), -3).days == 0
}

fn withdrawn(hold: Hold, day: Day) -> Hold {
  Hold { ..hold, withdrawal: Withdrawal { day, reason: "Meant for No. 2" } }
}

test "a withdrawn hold charges no day, and isn't its country's look at the goods" {
  mistake = withdrawn(held(:first, :trader, 1, none), 4)
  expect strip(goods_with(1, [mistake, held(:second, :office, 1, 1)]), 6) == "f-----"
  expect strip(goods_with(1, [mistake, held(:second, :trader, 3, none)]), 6) == "f-TTTT"
}

test "cleared goods aren't charged from a withdrawn hold's placing through its withdrawal" {
  var mistake = held(:first, :trader, 3, none)
  var goods = goods_with(0, [held(:first, :office, 1, 1), held(:second, :office, 1, 1)])
  goods.holds.push(withdrawn(mistake, 3))
  expect strip(goods, 8) == "oUwUUUUU"

  mistake.pass_to(:office, 5, 5)
  mistake.pass_to(:trader, 5, 5)
  goods.holds[2] = withdrawn(mistake, 7)
  expect strip(goods, 8) == "oUwwowwU"
  goods.holds.push(held(:second, :trader, 6, 6))
  expect strip(goods, 8) == "oUwwoTwU"
}

test "the days that a withdrawn hold waited on its office stay free, and end with it" {
  asking = held(:second, :trader, 1, none)
  expect strip(goods_with(0, [asking, withdrawn(held(:first, :office, 2, none), 4)]), 6) == "ToooTT"

  unread = Hold { ..held(:first, :trader, 1, none), answer: Answer { text: "Done", day: 2 } }
  expect strip(goods_with(0, [asking, withdrawn(unread, 4)]), 6) == "TTooTT"
  expect strip(goods_with(0, [asking, withdrawn(unread, 2)]), 6) == "TTTTTT"
}

type Slot = Int where 0 <= it < 4
type FewDays = Int where 0 <= it <= 3
type Step = sleep | place(Country, Party) | pass(Slot, Party) | lift(Slot)

// tally.tests puts the same clerk through the mutations, which is slow, so its histories are short.
// This changes the holds directly, and its histories have no limit.
test "the bill matches the clerk's daily tally" (free_days: FewDays, steps: List<Step>) {
  var goods = goods_with(free_days, []), clerk = Clerk(free_days, 4), today: Day = 1
  for step in steps {
    match step {
      :sleep => {
        clerk.begin_day()
        today += 1
      }
      :place(country, party) => {
        goods.holds.push(held(country, party, today, none))
        clerk.note(:place(country, Asked { party }))
      }
      :pass(slot, party) if slot < goods.holds.size and goods.holds[slot].is_open() => {
        goods.holds[slot].pass_to(party, today, today)
        clerk.note(:pass(u8(slot), Asked { party }))
      }
      :lift(slot) if slot < goods.holds.size and goods.holds[slot].is_open() => {
        goods.holds[slot].lifted_on = today
        clerk.note(:lift(u8(slot)))
      }
      else => {}
    }
  }

  days = clerk.charged().count(is_charged => is_charged)
  expect owed(goods, today) == Bill { days, amount: Money.units(1000 * days) }
  expect kinds_through(goods, today).map(kind => kind.is_charged) == clerk.charged()
}
