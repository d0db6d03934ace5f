// An entry's history has to be a true account of it. `State.rules` holds every change to that.
import ./consignment { Consignment, Event, Turn }
import ./hold { Hold }

// A new entry has one line, which says who logged it, and when.
pub fn is_logged(now: Consignment, user_id: Str, at: Moment) -> Bool {
  [line] = now.history else return false
  line.by == user_id and line.at == at and line.event is :logged
}

// A change adds one line, which says who made it, when, and what it was.
pub fn is_recorded(was: Consignment, now: Consignment, user_id: Str, at: Moment) -> Bool {
  if now.history.size != was.history.size + 1 { return false }
  line = now.history[was.history.size]
  line.by == user_id and line.at == at and describes(line.event, was, now)
}

pub fn describes(event: Event, was: Consignment, now: Consignment) -> Bool {
  has_happened(event, was, now) and leaves_out_nothing(event, was, now)
}

fn has_happened(event: Event, was: Consignment, now: Consignment) -> Bool {
  match event {
    :logged => false
    :corrected(from, to) => from == was.details and to == now.details and from != to
    :placed(turn) => turn.index == was.holds.size
      and has_begun(turn, now)
      and now.holds[turn.index].earlier.is_empty()
    :passed(turn) => was.holds.get(turn.index) is some(hold)
      and has_begun(turn, now)
      and now.holds[turn.index].earlier.size > hold.earlier.size
    :answered(index, text) => was.holds.get(index) is some(Hold { answer: none, .. })
      and now.holds.get(index)?.answer?.text == text
    :lifted(index) => was.holds.get(index) is some(open)
      and now.holds.get(index) is some(lifted)
      and is_only_lifted(open, lifted)
    :withdrawn(index) => was.holds.get(index) is some(open)
      and now.holds.get(index) is some(withdrawn)
      and is_only_withdrawn(open, withdrawn)
    :cleared(country) => now.holds.get(was.holds.size) is some(hold)
      and hold.country == country
      and hold.waiting_on is :office
      and hold.lifted_on == hold.since
    :closed(way) => was.exit is none and now.exit?.way == way
    :part_left(index) => index == was.earlier_parts.size and now.earlier_parts.size == index + 1
  }
}

// The line has no date, so the office can take on no days but those since an answer.
fn is_only_lifted(was: Hold, now: Hold) -> Bool {
  if was.lifted_on is not none or now.lifted_on is none { return false }
  if was.answer is some(given) { return now.since == given.day }
  now == Hold { ..was, lifted_on: now.lifted_on, revision: now.revision }
}

fn is_only_withdrawn(was: Hold, now: Hold) -> Bool {
  was.withdrawal is none
    and now.withdrawal is not none
    and now == Hold { ..was, withdrawal: now.withdrawal }
}

fn has_begun(turn: Turn, now: Consignment) -> Bool {
  hold = now.holds.get(turn.index) else return false
  hold.lifted_on is none
    and hold.waiting_on == turn.party
    and hold.since == turn.since
    and hold.note == turn.note
}

// Only the part of the entry that the line is about has changed.
fn leaves_out_nothing(event: Event, was: Consignment, now: Consignment) -> Bool {
  named = hold_named_by(event, was)
  (event is :corrected(_, _) or now.details == was.details)
    and (event is :closed(_) or now.exit == was.exit)
    and (event is :part_left(_) or now.earlier_parts == was.earlier_parts)
    and every i in 0..now.holds.size {
      named == i or (i < was.holds.size and now.holds[i] == was.holds[i])
    }
}

fn hold_named_by(event: Event, was: Consignment) -> Int? {
  match event {
    :placed(turn) | :passed(turn) => turn.index
    :answered(index, _) | :lifted(index) | :withdrawn(index) => index
    :cleared(_) => was.holds.size
    :logged | :corrected(_, _) | :closed(_) | :part_left(_) => none
  }
}
