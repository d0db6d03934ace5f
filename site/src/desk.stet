// An officer's first screen: everything that's waiting on her office, and then the rest of its
// holds.
import time
import ../../src/account { Me }
import ../../src/home { Arrival, Desk, Job }
import ./hold_card { HoldCard }
import ./hold_forms { OfficerButtons }
import ./words

pub view OfficeDesk(me: Me, work: Desk) {
  <title>"Our desk"</title>
  <header>
    <hgroup>
      <h1>"{words.country(me.post, work.country)}'s desk"</h1><p>{words.dateline(me)}</p>
    </hgroup>
  </header>
  <div class="sheet">
    <div class="stack">
      if not work.answered.is_empty() {
        <Jobs id="answered" me={me} heading="The trader has answered" jobs={work.answered}/>
      }
      <Jobs id="with-us" me={me} heading="Waiting on us" jobs={work.with_us}/>
      <Jobs id="with-traders" me={me} heading="Waiting on traders" jobs={work.with_traders}/>
    </div>
    <Arrivals today={me.today} unseen={work.unseen}/>
  </div>
}

view Jobs(me: Me, heading: Str, jobs: [Job], ...section) {
  <section class="stack" ...>
    <h2>{heading} <span class="count">"{jobs.size}"</span></h2>
    if jobs.is_empty() { <p class="muted">"Nothing just now."</p> }
    for job in jobs key (job.hold.number, job.hold.index) {
      <HoldCard post={me.post} hold={job.hold} is_own={job.is_own}>
        view about() {
          <p class="about">
            <a href="/goods/{job.hold.number}">"No. {job.hold.number}: {job.cargo.goods}"</a>
            <span class="muted">" · {job.trader_name}"</span>
          </p>
        }
        if job.is_own {
          <p class="muted">{words.own_goods}</p>
        } else {
          <OfficerButtons me={me} hold={job.hold} cargo={job.cargo}/>
        }
      </HoldCard>
    }
  </section>
}

view Arrivals(today: time.Date, unseen: [Arrival]) {
  <section id="unseen" class="card stack">
    <h2>"Not yet seen by us" <span class="count">"{unseen.size}"</span></h2>
    if unseen.is_empty() {
      <p class="muted">"We've looked at everything in the shed."</p>
    } else {
      <ul class="list">
        for arrival in unseen {
          waited = time.days_between(arrival.arrived, today)
          <li>
            <div>
              <a href="/goods/{arrival.number}">{arrival.goods}</a>
              <small>"No. {arrival.number} · {arrival.trader_name}"</small>
            </div>
            <span class="badge">
              if waited == 0 { "Today" } else { {words.days(waited)} }
            </span>
          </li>
        }
      </ul>
    }
  </section>
}
