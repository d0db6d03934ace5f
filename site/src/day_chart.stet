// A column for each day in the shed. Each hold has a lane, and the last lane is how the day counts.
import icons { Icon }
import locale
import time
import ../../src/charges { DayKind }
import ../../src/hold { Party }
import ../../src/post { Post }
import ../../src/shown_hold { ShownHold }
import ../../src/standing { ShownDay, Standing }
import ./holds { is_withdrawn }
import ./words

pub view DayChart(post: Post, standing: Standing) {
  <section class="stack">
    <h2>"Day by day"</h2>
    <div class="card stack">
      <div class="scroller" tabindex="0" role="group" aria-label="Day by day">
        <div class="lanes">
          <div class="lane" aria-hidden="true">
            <span class="lane-name"></span>
            for i, day in standing.days key i { <DateCell date={day.date} is_first={i == 0}/> }
          </div>
          for hold in standing.holds key hold.index {
            <HoldLane post={post} hold={hold} days={standing.days}/>
          }
          <ChargedLane days={standing.days}/>
        </div>
      </div>
      <p class="legend">
        <span><span class="swatch day-free"></span>"Free period"</span>
        <span><span class="swatch day-office"></span>"An office's delay, never charged"</span>
        <span><span class="swatch day-trader"></span>"The trader's delay"</span>
        for kind in [DayKind.unexamined, :withdrawn] if standing.days.any(day => day.kind == kind) {
          <span><span class="swatch day-{kind.name}"></span>{words.day_kind(kind)}</span>
        }
      </p>
    </div>
  </section>
}

view DateCell(date: time.Date, is_first: Bool) {
  <span class="cell date">
    if is_first or date.day == 1 {
      <b>{locale.date(date, :short_month)}</b>
    } else {
      <span>{locale.date(date, :short_weekday)}</span>
    }
    "{date.day}"
  </span>
}

view HoldLane(post: Post, hold: ShownHold, days: [ShownDay]) {
  <div class="lane hold-lane">
    <span class="lane-name">
      {hold.subject}
      <small>
        {words.country(post, hold.country)}
        if is_withdrawn(hold) { ", withdrawn" }
      </small>
    </span>
    for i, day in days key i {
      if day.waits[hold.index] is some(party) {
        is_mistake = is_withdrawn(hold) and party is :trader
        what = if is_mistake { "was in place by mistake" } else { "waited on {name_of(party)}" }
        label = "{words.day(day.date)}: {hold.subject} {what}"
        <span
          class="cell bar day-{if is_mistake { "withdrawn" } else { party.name }}"
          role="img"
          aria-label={label}
          data-tip={label}
        ></span>
      } else {
        <span class="cell"></span>
      }
    }
  </div>
}

table name_of(party: Party) -> Str {
  :trader => "the trader"
  :office => "the office"
}

view ChargedLane(days: [ShownDay]) {
  <div class="lane charged-lane">
    <b class="lane-name">"Charged"</b>
    for i, day in days key i {
      label = "{words.day(day.date)}: {words.day_kind(day.kind)}"
      <span class="cell tile day-{day.kind.name}" class.charged={day.is_charged} data-tip={label}>
        if day.is_charged { <Icon name={icons.coins}/> }
        <span class="sr-only">{label}</span>
      </span>
    }
  </div>
}
