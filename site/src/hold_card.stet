// One hold, with any buttons that the screen gives it.
import ../../src/post { Post }
import ../../src/roles { Country }
import ../../src/shown_hold { ShownHold }
import ./words

pub view HoldCard(post: Post, hold: ShownHold, is_own: Bool, about: view(), children: view()) {
  <article
    class="hold on-{hold.waiting_on.name}"
    class.lifted={hold.lifted_on is not none}
    class.withdrawn={hold.withdrawal is not none}
  >
    <div class="hold-text">
      <div class="row">
        <h3>{hold.subject}</h3>
        <Stamp post={post} country={hold.country}/>
      </div>
      about()
      <p class="hold-state">{state_of(post, hold, is_own)}</p>
      if hold.is_open and not hold.note.is_blank() { <p class="note">{hold.note}</p> }
      if hold.withdrawal is some(withdrawal) { <p class="note">{withdrawal.reason}</p> }
      if hold.answer is some(answer) {
        who = if is_own { "You" } else { "The trader" }
        <p class="note answer">
          <b>"{who} answered on {words.day(answer.date)}: "</b> {answer.text}
        </p>
      }
    </div>
    children()
  </article>
}

fn state_of(post: Post, hold: ShownHold, is_own: Bool) -> Text {
  if hold.lifted_on is some(day) { return "Lifted on {words.day(day)}" }
  if hold.withdrawal is some(withdrawal) { return "Withdrawn on {words.day(withdrawal.date)}" }
  party = if hold.waiting_on is :trader {
    words.trader(is_own)
  } else {
    words.office(post, hold.country)
  }

  if hold.answer is not none { return "Waiting on {party} to read the answer" }
  "Waiting on {party} since {words.day(hold.since)}"
}

pub view Stamp(post: Post, country: Country) {
  <span class="stamp of-{country.name}">{words.country(post, country)}</span>
}

// A consignment's holds, with the open ones first.
pub view HoldList(post: Post, holds: [ShownHold], is_own: Bool, buttons: view(ShownHold)) {
  <section id="holds" class="stack">
    <h2>"Holds"</h2>
    if holds.is_empty() { <p class="muted">"No holds have been placed."</p> }
    for hold in holds.sorted_by(it => not it.is_open) key hold.index {
      <HoldCard post={post} hold={hold} is_own={is_own}>buttons(hold)</HoldCard>
    }
  </section>
}
