// A trader's first screen: each of their consignments, and what's still needed for it.
import ../../src/account { Me }
import ../../src/post { Post }
import ../../src/standing { Standing }
import ./answer_form { AnswerButton }
import ./hold_card { HoldCard }
import ./holds { is_open, needs_answer }
import ./parts { Parts }
import ./verdict { Verdict }
import ./words

pub view OwnGoods(me: Me, all: [Standing]) {
  <title>"Your goods"</title>
  <header>
    <hgroup><h1>"Your goods"</h1><p>{words.dateline(me)}</p></hgroup>
  </header>
  if all.is_empty() {
    <p class="empty">
      "You have nothing in the shed. Give the keeper your email address, and your goods will show here."
    </p>
  } else {
    <dl class="stats wide-only">
      <div class="is-with_trader">
        <dt>"Needed from you"</dt><dd>"{all.sum(it => it.holds.count(needs_answer))}"</dd>
      </div>
      <div class="is-ready">
        <dt>"Ready to collect"</dt><dd>"{all.count(it => it.status is :ready)}"</dd>
      </div>
      <div>
        <dt>"Storage owed"</dt><dd>{words.money(me.post, all.sum(it => it.owed))}</dd>
      </div>
    </dl>
  }
  for standing in all.sorted_by(urgency) key standing.number {
    <GoodsCard post={me.post} standing={standing}/>
  }
}

// Goods that the trader can do something about come first.
fn urgency(standing: Standing) -> Int {
  if standing.holds.any(needs_answer) { 0 } else if standing.status is :ready { 1 } else { 2 }
}

view GoodsCard(post: Post, standing: Standing) {
  <article class="card stack own-goods">
    <div class="row">
      <hgroup>
        <h2><a href="/goods/{standing.number}">{standing.goods}</a></h2>
        <p>"No. {standing.number} · arrived {words.day(standing.arrived)}"</p>
      </hgroup>
      <p class="end owed">
        <b>{words.money(post, standing.owed)}</b>
        <small class="muted">
          "{standing.days_charged} of {words.days(standing.days.size)} charged"
        </small>
      </p>
    </div>
    <Verdict post={post} standing={standing} is_own={true}/>
    for hold in standing.holds.filter(is_open) key hold.index {
      <HoldCard post={post} hold={hold} is_own={true}>
        if needs_answer(hold) { <AnswerButton post={post} hold={hold}/> }
      </HoldCard>
    }
    <Parts post={post} standing={standing} can_print={true}/>
  </article>
}
