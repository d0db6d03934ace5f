// What's owed, with every day in the shed accounted for.
import ../../src/charges { DayKind }
import ../../src/post { Post }
import ../../src/standing { Standing }
import ../../src/tariff { Money }
import ./words

pub view BillCard(post: Post, standing: Standing) {
  live sum = if standing.exit is none { sum_owed(post, standing) } else { sum_paid(post, standing) }

  <section class="card stack bill">
    <h2>{@sum.heading}</h2>
    <div>
      <p class="amount">{words.money(post, @sum.amount)}</p>
      <p class="muted sum">{@sum.working}</p>
    </div>
    <dl class="figures">
      for kind in DayKind.all {
        count = standing.days.count(day => day.kind == kind)
        if count > 0 {
          <div>
            <dt><span class="swatch day-{kind.name}"></span>{words.day_kind(kind)}</dt>
            <dd>"{count}"</dd>
          </div>
        }
      }
      <div class="total"><dt>"Days in the shed"</dt><dd>"{standing.days.size}"</dd></div>
      <div><dt><b>"Days charged"</b></dt><dd><b>"{standing.days_charged}"</b></dd></div>
    </dl>
  </section>
}

// `working` says how the amount comes about.
data Sum { heading: Text, amount: Money, working: Text }

fn sum_owed(post: Post, standing: Standing) -> Sum {
  working = product(post, standing, standing.remaining)
  Sum { heading: "Storage owed", amount: standing.owed, working }
}

fn sum_paid(post: Post, standing: Standing) -> Sum {
  // Parts pay for different days, so no one product gives their total.
  working = if standing.parts.size > 1 {
    "For {words.spaces(standing.spaces)}, in {standing.parts.size} parts"
  } else {
    product(post, standing, standing.spaces)
  }

  Sum { heading: "Storage paid", amount: standing.paid, working }
}

fn product(post: Post, standing: Standing, spaces: Int) -> Text {
  rate = words.money(post, standing.tariff.rate)
  "{words.days(standing.days_charged)} × {words.spaces(spaces)} × {rate}"
}
