// One hold, with any buttons that the screen gives it.
import ../../src/post { Post }
import ../../src/roles { Country }
import ../../src/shown_hold { HoldState, ShownHold }
import ./holds { is_open }
import ./words

pub view HoldCard(post: Post, hold: ShownHold, is_own: Bool, about: view(), children: view()) {
  <article class="hold {tone_of(hold.state)}">
    <div class="hold-text">
      <div class="row">
        <h3>{hold.subject}</h3>
        <Stamp post={post} country={hold.country}/>
      </div>
      about()
      <p class="hold-state">{state_of(post, hold, is_own)}</p>
      if is_open(hold) and not hold.note.is_blank() { <p class="note">{hold.note}</p> }
      if hold.state is :withdrawn(reason) { <p class="note">{reason}</p> }
      if hold.state is :answered(text) {
        who = if is_own { "You" } else { "The trader" }
        <p class="note answer">
          <b>"{who} answered on {words.day(hold.since)}: "</b> {text}
        </p>
      }
    </div>
    children()
  </article>
}

table tone_of(state: HoldState) -> Literal {
  :with_trader                 => "on-trader"
  :with_office or :answered(_) => "on-office"
  :lifted                      => "lifted"
  :withdrawn(_)                => "withdrawn"
}

fn state_of(post: Post, hold: ShownHold, is_own: Bool) -> Text {
  match hold.state {
    :with_trader => "Waiting on {words.trader(is_own)} since {words.day(hold.since)}"
    :with_office => "Waiting on {words.office(post, hold.country)} since {words.day(hold.since)}"
    :answered(_) => "Waiting on {words.office(post, hold.country)} to read the answer"
    :lifted => "Lifted on {words.day(hold.since)}"
    :withdrawn(_) => "Withdrawn on {words.day(hold.since)}"
  }
}

pub view Stamp(post: Post, country: Country) {
  <span class="stamp of-{country.name}">{words.country(post, country)}</span>
}

// A consignment's holds, with the open ones first.
pub view HoldList(post: Post, holds: [ShownHold], is_own: Bool, buttons: view(ShownHold)) {
  <section id="holds" class="stack">
    <h2>"Holds"</h2>
    if holds.is_empty() { <p class="muted">"No holds have been placed."</p> }
    for hold in holds.sorted_by(it => not is_open(it)) key hold.index {
      <HoldCard post={post} hold={hold} is_own={is_own}>buttons(hold)</HoldCard>
    }
  </section>
}
