// What a trader does.
import calls { Seen }
import server/backend { Tx }
import ./access
import ./hold { Answer, AnswerText }
import ./shown_hold { HoldVersion }
import ./state { State }

// Tells the office that what it asked for has been done. That stops the bill from tomorrow, and
// frees today only if an officer accepts it.
export mutation answer(edit db: State, edit tx: Tx, seen: Seen<HoldVersion>, text: AnswerText) {
  claim if succeeds { db.follows_from(old db, tx, seen.value.number) }

  HoldVersion { number, index, .. } = seen.value
  var goods = access.goods_for_owner(db, access.writer(tx), number)
  hold = goods.holds.get(index) else fail calls.not_found("There's no such hold.")
  if not hold.is_open() or hold.waiting_on is :office {
    fail calls.invalid("That hold isn't waiting on you.")
  }

  if hold.answer is not none {
    fail calls.invalid("You've already answered, and the office has it.")
  }

  // This happens if the server's clock has been set back.
  today = db.post.day_at(tx.now)
  if today < hold.since {
    fail calls.invalid("The post's clock shows a day before you were asked. Tell the office.")
  }

  seen.check_unchanged(HoldVersion(number, goods, index))

  goods.holds[index].answer = Answer { text, day: today }
  db.record(tx, number, goods, :answered(index, text))
}
