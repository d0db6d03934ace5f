// A consignment's history, put into words.
import time
import ./account
import ./consignment { Consignment, Details, HistoryLine, Event, Part, Turn }
import ./days { date_of }
import ./post { Post }
import ./state { State }

pub data ShownLine {
  at: Moment,
  by: Text,
  what: Text,
  note: Text = "",
  dated_back_to: time.Date? = none,
}

pub fn newest_first(db: State, goods: Consignment) -> List<ShownLine> {
  goods.history.reversed().map(saved => line_for(db, goods, saved))
}

fn line_for(db: State, goods: Consignment, saved: HistoryLine) -> ShownLine {
  var line = ShownLine {
    at: saved.at,
    by: account.name_of(db, saved.by),
    what: describe(db.post, goods, saved.event),
  }

  if saved.event is :placed(turn) | :passed(turn) {
    line.note = turn.note
    if turn.since < db.post.day_at(saved.at) { line.dated_back_to = date_of(turn.since) }
  }

  if saved.event is :answered(_, text) { line.note = text }
  if saved.event is :withdrawn(index) and goods.holds[index].withdrawal is some(withdrawal) {
    line.note = withdrawal.reason
  }

  line
}

fn describe(post: Post, goods: Consignment, event: Event) -> Text {
  match event {
    :logged => "Logged in the register"
    :corrected(was, now) => "Corrected {changes(was, now).join(", ")}"
    :placed(turn) => "{hold_name(post, goods, turn.index)} placed, waiting on {party(turn)}"
    :passed(turn) => "{hold_name(post, goods, turn.index)} now waiting on {party(turn)}"
    :answered(index, _) => "{hold_name(post, goods, index)} answered"
    :lifted(index) => "{hold_name(post, goods, index)} lifted"
    :withdrawn(index) => "{hold_name(post, goods, index)} withdrawn"
    :cleared(country) => "Cleared by {post.name_of(country)}, with nothing needed"
    :part_left(index) => "Released {share(goods, goods.earlier_parts[index])}"
    :closed(:collected(by)) if goods.earlier_parts.is_empty() => "Released to {by}"
    :closed(:collected(_)) => {
      last = goods.last_part() else panic("the line is saved with the exit")
      "Released the last {share(goods, last)}"
    }
    :closed(:struck_out(reason)) => "Struck out: {reason}"
  }
}

fn share(goods: Consignment, part: Part) -> Text {
  "{part.spaces} of {goods.details.spaces} pallet spaces to {part.collected_by}"
}

// The old name and phone aren't shown, since they may have been another trader's.
fn changes(was: Details, now: Details) -> List<Text> {
  Details { goods, spaces, bound_for, vehicle, trader_name, phone, account: linked } = now
  var changed = List<Text>()
  if goods != was.goods { changed.push("the goods from “{was.goods}” to “{goods}”") }
  if spaces != was.spaces {
    changed.push("the pallet spaces from {was.spaces} to {spaces}")
  }

  if bound_for != was.bound_for { changed.push("the destination") }
  if vehicle != was.vehicle { changed.push("the vehicle") }
  if trader_name != was.trader_name { changed.push("the trader's name") }
  if phone != was.phone { changed.push("the phone number") }
  if linked != was.account { changed.push("the trader's account") }
  changed
}

fn hold_name(post: Post, goods: Consignment, index: Int) -> Text {
  hold = goods.holds[index]
  "{post.name_of(hold.country)}'s hold “{hold.subject}”"
}

fn party(turn: Turn) -> Str {
  if turn.party is :trader { "the trader" } else { "the office" }
}
