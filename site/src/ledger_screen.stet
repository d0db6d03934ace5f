// The goods that have left, and what was paid for them.
import fields
import locale
import time
import extra/data_table { DataTable }
import ../../src/account
import ../../src/ledger { Departure }
import ../../src/post { Post }
import ./layout { Shell }
import ./shed_screen { GoodsCell }
import ./words

view LedgerScreen(edit from: time.Date? = none, edit to: time.Date? = none) at "/ledger" in Shell {
  live me = await Server.account.me()
  live book = await Server.ledger.between(@from, @to)

  fn show(first: time.Date, last: time.Date) { (@from, @to) = (first, last) }

  <title>"Ledger"</title>
  <header>
    <hgroup><h1>"Ledger"</h1><p>"Goods that have left the shed, and what was paid."</p></hgroup>
    <form class="row period" on.submit={show(form)}>
      <label>"From" <input type="date" name="first" value="{@book.first}" required/></label>
      <label>"To" <input type="date" name="last" value="{@book.last}" required/></label>
      <button>"Show"</button>
    </form>
  </header>
  <Totals post={@me.post} departures={@book.rows}/>
  <LedgerTable post={@me.post} departures={@book.rows}/>
}

view Totals(post: Post, departures: [Departure]) {
  live closing = departures.filter(it => it.kind is not :earlier_part)
  live charged = words.days(@closing.sum(it => it.paid.days))

  <dl class="stats">
    <div><dt>"Released"</dt><dd>"{departures.count(it => it.kind is :last_part)}"</dd></div>
    <div class="is-with_office">
      <dt>"Days with {words.office(post, :first)}"</dt>
      <dd>"{departures.sum(it => it.first_office_days)}"</dd>
      <dd>"After the free period"</dd>
    </div>
    <div class="is-with_office">
      <dt>"Days with {words.office(post, :second)}"</dt>
      <dd>"{departures.sum(it => it.second_office_days)}"</dd>
      <dd>"After the free period"</dd>
    </div>
    <div class="is-with_trader">
      <dt>"Storage paid"</dt>
      <dd>{words.money(post, departures.sum(it => it.paid.amount))}</dd>
      <dd>
        if @closing.size == departures.size {
          "For {@charged}"
        } else {
          "{@charged} charged on released entries"
        }
      </dd>
    </div>
  </dl>
}

data Row { departure: Departure }

Row is fields.Fields

view LedgerTable(post: Post, departures: [Departure]) {
  live rows = departures.map(departure => Row { departure })
  live columns = [
    data_table.column("departure.goods", "Goods", cell_class: "wrap", also_shows: [
      "departure.trader_name",
    ]),
    data_table.column("departure.number", "No."),
    data_table.column("departure.arrived", "Arrived", searchable: false),
    data_table.column("departure.left", "Left", searchable: false),
    data_table.column(
      "departure.first_office_days",
      "{post.first_country}'s days",
      cell_class: "wide-only",
      searchable: false,
    ),
    data_table.column(
      "departure.second_office_days",
      "{post.second_country}'s days",
      cell_class: "wide-only",
      searchable: false,
    ),
    data_table.column("departure.spaces", "Spaces", searchable: false),
    data_table.column("departure.paid.days", "Days charged", searchable: false),
    data_table.column("departure.paid.amount", "Paid", searchable: false),
  ]
  live table = data_table.table(
    @rows,
    row => "{row.departure.number}-{row.departure.part}",
    @columns,
    default_sort: "-departure.left",
  )

  <DataTable table={@table} label="Ledger" empty="Nothing left the shed between these days.">
    view cell(row, field) {
      departure = row.departure
      match field {
        "departure.goods" => <GoodsCell
          number={departure.number}
          goods={departure.goods}
          facts={[departure.trader_name, part_label(departure)]}
        />
        "departure.number" => "{departure.number}"
        "departure.arrived" => "{locale.date(departure.arrived)}"
        "departure.left" => "{locale.date(departure.left)}"
        "departure.first_office_days" | "departure.second_office_days"
          if departure.kind is :earlier_part => "–"
        "departure.spaces" if departure.kind is :struck_out => "–"
        "departure.paid.amount" if departure.kind is :struck_out => <span class="badge">
          "Struck out"
        </span>
        "departure.paid.amount" => "{words.money(post, departure.paid.amount)}"
        else => "{@table.cell_text(row, field)}"
      }
    }
  </DataTable>
}

// Goods that left all at once have no label.
fn part_label(departure: Departure) -> Text {
  if departure.kind is :earlier_part { return "Part {departure.part}" }
  if departure.part > 1 { "Part {departure.part}, the last" } else { "" }
}
