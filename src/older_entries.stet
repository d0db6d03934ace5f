// Reads entries that were saved before they had revisions.
import time
import server/store
import ./consignment { Consignment, Details, HistoryLine, Exit, Part }
import ./days { Day }
import ./hold { Hold }
import ./tariff { Tariff }

pub data ConsignmentV1 {
  details: Details,
  code: Text,
  arrived: Day,
  tariff: Tariff,
  holds: List<Hold> = [],
  earlier_parts: List<Part> = [],
  exit: Exit? = none,
  history: List<HistoryLine> = [],
}

pub ConsignmentV1 is store.Row

// The history says which holds were lifted before each correction. A closed entry stays as it was,
// so that its days still add up to what was paid.
pub fn with_revisions(take old: ConsignmentV1) -> Consignment {
  ConsignmentV1 { details, code, arrived, tariff, holds, earlier_parts, exit, history } = take old
  var goods = Consignment { details, code, arrived, tariff, holds, earlier_parts, exit, history }
  if goods.exit is not none { return goods }

  var lifted_for = Map<Int, Int>(), holds_so_far = 0, latest_wait = arrived
  for line in goods.history {
    match line.event {
      :placed(turn) => {
        holds_so_far += 1
        latest_wait = max(latest_wait, turn.since)
      }
      :cleared(_) => {
        lifted_for[holds_so_far] = goods.revised_on.size
        holds_so_far += 1
      }
      :lifted(index) => lifted_for[index] = goods.revised_on.size
      :corrected(was, now) if was.cargo() != now.cargo() =>
        goods.revised_on.push(max(latest_wait, earliest_day_at(line.at)))
      else => {}
    }
  }

  for index, revision in lifted_for {
    if edit goods.holds.get(index) is some(hold) { hold.revision = revision }
  }

  goods
}

// An entry doesn't know the post's zone, so a correction may be dated early. That changes no
// charge, since it's never dated before the holds that it was made under.
fn earliest_day_at(at: Moment) -> Day { time.date(at - 12h).day_number() }
