// Proves that a reply doesn't depend on what's hidden from whoever asked for it. Each function gets
// a reply, changes what's hidden, and gets the reply again. Nothing calls them.
import calls { Seen }
import server/backend { Now, Tx, User }
import server/private_rows { Private }
import ./charges { kind_of, kinds_through, owed }
import ./consignment { Consignment }
import ./days { Day }
import ./goods
import ./hold { AnswerText }
import ./roles
import ./shown_hold { HoldVersion }
import ./standing { Standing }
import ./state { State }
import ./trader

// A refusal could give a secret away too.
type Outcome<T, E> = replied(T) | refused(E)

fn outcome<T, E>(call: fn() -> T fails E) -> Outcome<T, E> {
  :replied(call() catch failure { return :refused(failure) })
}

// The entry that's replaced may be missing, so a trader can't even tell that a number is in use.
pub fn sheet_hides_others_goods(
  edit db: State,
  user: User,
  now: Now,
  asked: Int,
  number: Int,
  other: Private<Consignment>,
) -> ProofOnly<Bool> fails nothing {
  claim result

  is_theirs = db.consignments.get(number)?.owner == user.id or other.owner == user.id
  if roles.with_rank(user.role) is not :trader or is_theirs { return proof_only(true) }

  before = outcome(() => goods.sheet(user, db, now, asked))
  db.consignments.put(number, other)
  after = outcome(() => goods.sheet(user, db, now, asked))
  proof_only(identical(before, after))
}

// If a trader can't answer, the reason that they're given says nothing of another's goods.
pub fn answering_hides_others_goods(
  edit db: State,
  edit tx: Tx,
  seen: Seen<HoldVersion>,
  text: AnswerText,
  other: Private<Consignment>,
) -> ProofOnly<Bool> fails nothing {
  claim result

  number = seen.value.number
  is_theirs = db.consignments.get(number)?.owner == tx.user_id or other.owner == tx.user_id
  if roles.with_rank(tx.role) is not :trader or is_theirs { return proof_only(true) }

  before = outcome(() => trader.answer(edit db, edit tx, seen, text))
  db.consignments.put(number, other)
  after = outcome(() => trader.answer(edit db, edit tx, seen, text))
  proof_only(identical(before, after))
}

// A receipt's code gets a Standing. Of the details, that shows only the goods and their spaces, so
// this also covers any detail that's added later.
pub proof fn standing_hides_the_trader(
  number: Int,
  entry: Consignment,
  other: Consignment,
  today: Day,
) {
  require other.details.goods == entry.details.goods, other.details.spaces == entry.details.spaces
  require identical(other, Consignment {
    ..entry,
    details: other.details,
    code: other.code,
    history: other.history,
  })

  claim Standing(number, entry, today) == Standing(number, other, today)

  prove every day: Day { kind_of(entry, day) == kind_of(other, day) }
  prove kinds_through(entry, today) == kinds_through(other, today)
  prove owed(entry, today) == owed(other, today)
  prove shown_hold.all_of(number, entry) == shown_hold.all_of(number, other)
  prove Standing(number, entry, today).unseen_by == Standing(number, other, today).unseen_by
  prove Standing(number, entry, today).days == Standing(number, other, today).days
}
