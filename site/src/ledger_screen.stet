// The goods that have left, and what was paid for them.
import fields
import locale
import time
import extra/data_table { DataTable }
import ../../src/account
import ../../src/ledger { Departure }
import ../../src/post { Post }
import ./layout { Shell }
import ./shed_screen { GoodsCell }
import ./words

view LedgerScreen(edit from: time.Date? = none, edit to: time.Date? = none) at "/ledger" in Shell {
  live me = await Server.account.me()
  live book = await Server.ledger.between(@from, @to)

  fn show(first: time.Date, last: time.Date) { (@from, @to) = (first, last) }

  <title>"Ledger"</title>
  <header>
    <hgroup><h1>"Ledger"</h1><p>"Goods that have left the shed, and what was paid."</p></hgroup>
    <form class="row period" on.submit={show(form)}>
      <label>"From" <input type="date" name="first" value="{@book.first}" required/></label>
      <label>"To" <input type="date" name="last" value="{@book.last}" required/></label>
      <button>"Show"</button>
    </form>
  </header>
  <Totals post={@me.post} entries={@book.entries}/>
  <LedgerTable post={@me.post} entries={@book.entries}/>
}

view Totals(post: Post, entries: [Departure]) {
  live closing = entries.filter(it => it.kind is not :earlier_part)
  live charged = words.days(@closing.sum(it => it.paid.days))

  <dl class="stats">
    <div><dt>"Released"</dt><dd>"{entries.count(it => it.kind is :last_part)}"</dd></div>
    <div class="is-with_office">
      <dt>"Days with {words.office(post, :first)}"</dt>
      <dd>"{entries.sum(it => it.first_office_days)}"</dd>
      <dd>"After the free period"</dd>
    </div>
    <div class="is-with_office">
      <dt>"Days with {words.office(post, :second)}"</dt>
      <dd>"{entries.sum(it => it.second_office_days)}"</dd>
      <dd>"After the free period"</dd>
    </div>
    <div class="is-with_trader">
      <dt>"Storage paid"</dt>
      <dd>{words.money(post, entries.sum(it => it.paid.amount))}</dd>
      <dd>
        if @closing.size == entries.size {
          "For {@charged}"
        } else {
          "{@charged} charged on released entries"
        }
      </dd>
    </div>
  </dl>
}

data Row { entry: Departure }

Row is fields.Fields

view LedgerTable(post: Post, entries: [Departure]) {
  live rows = entries.map(entry => Row { entry })
  live columns = [
    data_table.column("entry.goods", "Goods", cell_class: "wrap", also_shows: [
      "entry.trader_name",
    ]),
    data_table.column("entry.number", "No."),
    data_table.column("entry.arrived", "Arrived", searchable: false),
    data_table.column("entry.left", "Left", searchable: false),
    data_table.column(
      "entry.first_office_days",
      "{post.first_country}'s days",
      cell_class: "wide-only",
      searchable: false,
    ),
    data_table.column(
      "entry.second_office_days",
      "{post.second_country}'s days",
      cell_class: "wide-only",
      searchable: false,
    ),
    data_table.column("entry.spaces", "Spaces", searchable: false),
    data_table.column("entry.paid.days", "Days charged", searchable: false),
    data_table.column("entry.paid.amount", "Paid", searchable: false),
  ]
  live table = data_table.table(
    @rows,
    row => "{row.entry.number}-{row.entry.part}",
    @columns,
    default_sort: "-entry.left",
  )

  <DataTable table={@table} label="Ledger" empty="Nothing left the shed between these days.">
    view cell(row, field) {
      entry = row.entry
      match field {
        "entry.goods" => <GoodsCell
          number={entry.number}
          goods={entry.goods}
          facts={[entry.trader_name, part_label(entry)]}
        />
        "entry.number" => "{entry.number}"
        "entry.arrived" => "{locale.date(entry.arrived)}"
        "entry.left" => "{locale.date(entry.left)}"
        "entry.first_office_days" | "entry.second_office_days" if entry.kind is :earlier_part => "–"
        "entry.spaces" if entry.kind is :struck_out => "–"
        "entry.paid.amount" if entry.kind is :struck_out => <span class="badge">"Struck out"</span>
        "entry.paid.amount" => "{words.money(post, entry.paid.amount)}"
        else => "{@table.cell_text(row, field)}"
      }
    }
  </DataTable>
}

// Goods that left all at once have no label.
fn part_label(entry: Departure) -> Text {
  if entry.kind is :earlier_part { return "Part {entry.part}" }
  if entry.part > 1 { "Part {entry.part}, the last" } else { "" }
}
