// What's owed, with every day in the shed accounted for.
import ../../src/charges { DayKind }
import ../../src/post { Post }
import ../../src/standing { Standing }
import ./words

pub view BillCard(post: Post, standing: Standing) {
  live amount = if standing.exit is none { standing.bill.amount } else { standing.total_paid }

  <section class="card stack bill">
    <h2>
      if standing.exit is none { "Storage owed" } else { "Storage paid" }
    </h2>
    <div>
      <p class="amount">{words.money(post, @amount)}</p>
      <p class="muted sum">{working(post, standing)}</p>
    </div>
    <dl class="figures">
      for kind in DayKind.all {
        count = standing.days.count(day => day.kind == kind)
        if count > 0 {
          <div>
            <dt><span class="swatch day-{kind.name}"></span>{words.day_kind(kind)}</dt>
            <dd>"{count}"</dd>
          </div>
        }
      }
      <div class="total"><dt>"Days in the shed"</dt><dd>"{standing.days.size}"</dd></div>
      <div><dt><b>"Days charged"</b></dt><dd><b>"{standing.bill.days}"</b></dd></div>
    </dl>
  </section>
}

// How the amount comes about. Parts pay for different days, so no one product gives their total.
fn working(post: Post, standing: Standing) -> Text {
  if standing.exit is not none and standing.parts.size > 1 {
    return "For {words.spaces(standing.spaces)}, in {standing.parts.size} parts"
  }

  spaces = if standing.exit is none { standing.remaining } else { standing.spaces }
  "{words.days(standing.bill.days)} × {words.spaces(spaces)} × {words.money(post, standing.tariff.rate)}"
}
