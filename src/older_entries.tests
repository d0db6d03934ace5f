// tally.tests also upgrades each history that it plays, and compares that with the clerk.
import ./consignment { Event, Turn }
import ./scenes { busia, maize }
import ./tariff { Bill }

// The entry as it's read now, if a build from before there were revisions had saved it.
pub fn saved_and_upgraded(goods: Consignment) -> Consignment {
  Consignment { details, code, arrived, tariff, holds, earlier_parts, exit, history, .. } = goods
  with_revisions(ConsignmentV1 {
    details,
    code,
    arrived,
    tariff,
    holds: holds.map(hold => Hold { ..hold, revision: 0 }),
    earlier_parts,
    exit,
    history,
  })
}

fn at_noon(day: Day, event: Event) -> HistoryLine {
  HistoryLine { at: Moment.epoch() + 24h * day + 12h, by: "ann", event }
}

test "an older entry's clearing is outdated just if its goods changed, and are still in the shed" {
  (details, is_same_goods) = each(scenes.other_details(maize))
  paid = Bill { days: 0, amount: 0 }
  exit = each(none, some(Exit { day: 6, paid, way: :collected("Driver") }))
  clearing = Hold { country: :first, subject: "Check", waiting_on: :office, since: 0, lifted_on: 0 }
  goods = Consignment {
    details,
    code: "1",
    arrived: 0,
    tariff: busia.tariff,
    holds: [clearing, Hold { ..clearing, since: 3, lifted_on: 6 }],
    exit,
    history: [
      at_noon(0, :logged),
      at_noon(0, :cleared(:first)),
      at_noon(3, :placed(Turn { index: 1, party: :office, since: 3, note: "" })),
      at_noon(5, :corrected(maize, details)),
      at_noon(6, :lifted(1)),
    ],
  }

  var expected = copy goods
  if exit is none and not is_same_goods {
    expected.revised_on = [5]
    expected.holds[1].revision = 1
  }

  expect saved_and_upgraded(goods) == expected
}
