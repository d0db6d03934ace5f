// How much of a load remains, and the parts that have left.
import fields
import locale
import extra/data_table
import ../../src/post { Post }
import ../../src/standing { ShownPart, Standing }
import ./words

pub view PartsSection(post: Post, standing: Standing, can_print: Bool) {
  if standing.status is not :struck_out {
    <section class="stack">
      <h2>"Spaces and payments"</h2>
      <Parts post={post} standing={standing} can_print={can_print}/>
    </section>
  }
}

// `can_print` offers each part's gate pass.
pub view Parts(post: Post, standing: Standing, can_print: Bool) {
  <dl class="balance">
    <div><dt>"Spaces remaining"</dt><dd>"{standing.remaining} of {standing.spaces}"</dd></div>
    if standing.exit is none {
      <div><dt>"Paid so far"</dt><dd>{words.money(post, standing.paid)}</dd></div>
      <div><dt>"Owed now"</dt><dd>{words.money(post, standing.owed)}</dd></div>
      <div><dt>"Each charged day"</dt><dd>{words.money(post, standing.daily_charge)}</dd></div>
    } else {
      <div><dt>"Paid in all"</dt><dd>{words.money(post, standing.paid)}</dd></div>
    }
  </dl>
  if not standing.parts.is_empty() {
    <PartsTable post={post} standing={standing} can_print={can_print}/>
  }
}

data Row { label: Text, part: ShownPart }

Row is fields.Fields

view PartsTable(post: Post, standing: Standing, can_print: Bool) {
  live rows = standing.parts.map(part => Row { label: "Part {part.number}", part })
  live columns = [
    data_table.column("label", "Part", sortable: false),
    data_table.column("part.date", "Left on", sortable: false),
    data_table.column("part.spaces", "Spaces", sortable: false),
    data_table.column("part.collected_by", "Collected by", sortable: false, cell_class: "wrap"),
    data_table.column("part.paid.days", "Days charged", sortable: false),
    data_table.column("part.paid.amount", "Paid", sortable: false),
  ]
  live table = data_table.table(@rows, row => "{row.part.number}", @columns)

  <data_table.Table
    table={@table}
    label="Parts of No. {standing.number} that have left"
    class="parts"
  >
    view cell(row, field) {
      part = row.part
      match field {
        "label" if can_print => <a href="/goods/{standing.number}/pass/{part.number}">
          "Gate pass {part.number}"
        </a>
        "part.date" => "{locale.date(part.date)}"
        "part.paid.amount" => "{words.money(post, part.paid.amount)}"
        else => "{@table.cell_text(row, field)}"
      }
    }
  </data_table.Table>
  if standing.parts.size > data_table.Query {}.page_size { <data_table.Footer table={@table}/> }
}
