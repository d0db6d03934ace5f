// The keeper logs goods, and corrects their details.
import calls { Edit }
import time
import server/backend { Tx, User }
import ./access
import ./consignment { Consignment, Details }
import ./days { Day }
import ./post { Post }
import ./receipt_code
import ./roles { Country }
import ./state { State }
import ./tariff { Tariff }
import ./directory
import ./trader_mail

// The free period runs from the arrival, so a slip in the month or the year would use it up.
const most_days_late = 14

// The tariff for goods that are logged now.
export query tariff(user: User, db: State) -> Tariff {
  access.reader(user).check_keeper()
  db.post.tariff
}

// Returns the goods' number. No entry is ever deleted, so the register has no gaps.
export mutation log(edit db: State, edit tx: Tx, details: Details, arrived: time.Date) -> Int {
  access.writer(tx).check_keeper()
  if not db.is_open {
    fail calls.invalid("The supervisor has to set up the post first.")
  }

  check_arrival(arrived.day_number(), db.post.day_at(tx.now))
  check_account(tx, details)
  code = receipt_code.new(edit tx)
  goods = Consignment { details, code, arrived: arrived.day_number(), tariff: db.post.tariff }
  number = db.consignments.size() + 1
  if db.consignments.has(number) { panic("the register has a gap") }
  db.record(tx, number, goods, :logged)
  number
}

export mutation correct(
  edit db: State,
  edit tx: Tx,
  number: Int,
  change: Edit<Details>,
) -> Details {
  var goods = access.goods_for_keeper(db, access.writer(tx), number)
  (was, now) = (goods.details, change.over(goods.details))
  if now == was { return now }
  if now.cargo() != was.cargo() {
    check_all_here(goods)
    check_none_is_done(db.post, goods)
    goods.revised_on.push(db.post.day_at(tx.now))
  }

  if now.account != was.account {
    check_account(tx, now)

    // Whoever had the goods on their account by mistake could read the old code.
    if was.account is not none { goods.code = receipt_code.new(edit tx) }
  }

  goods.details = now
  db.record(tx, number, goods, :corrected(was, now))
  if now.account != was.account { trader_mail.catch_up(edit tx, number, goods) }
  now
}

// A part's pass and payment are for the goods as they were described.
fn check_all_here(goods: Consignment) {
  if goods.earlier_parts.is_empty() { return }
  fail calls.invalid(
    "Part of these goods has left, so the description, pallet spaces and destination can't be changed."
  )
}

// A country is done with the goods as they were described, so it has to look again at any others.
fn check_none_is_done(post: Post, goods: Consignment) {
  done = Country.all.filter(country => goods.stance_of(country) is :done)
  if done.is_empty() { return }
  var message = "The description, pallet spaces and destination can't be changed."
  for country in done {
    message += " {post.name_of(country)} is done with these goods, so its officer must place a hold first."
  }

  fail calls.invalid(message)
}

fn check_account(tx: Tx, details: Details) {
  id = details.account else return
  if tx.members.get(id) is some(member) and directory.is_trader(member) { return }
  fail calls.invalid("That isn't a trader's account.", field: "account")
}

fn check_arrival(arrived: Day, today: Day) {
  if arrived > today {
    fail calls.invalid("Goods can't be logged before they arrive.", field: "arrived")
  }

  if arrived < today - most_days_late {
    fail calls.invalid("Choose a day within the last {most_days_late} days.", field: "arrived")
  }
}
