// Everything that's in the shed now.
import fields
import icons { Icon }
import extra/data_table { DataTable }
import ../../src/account { Me }
import ../../src/consignment { Stance }
import ../../src/post { Post }
import ../../src/register { Listed }
import ./layout { Shell }
import ./words

view ShedScreen() at "/shed" in Shell {
  live me = await Server.account.me()
  live all = await Server.register.in_shed()

  <Shed me={@me} all={@all}/>
}

pub view Shed(me: Me, all: [Listed]) {
  <title>"In the shed"</title>
  <header>
    <hgroup><h1>"In the shed"</h1><p>{words.dateline(me)}</p></hgroup>
    if me.role is :keeper and me.is_open {
      <a class="button primary" href="/log"><Icon name={icons.plus}/>"Log goods"</a>
    }
  </header>
  if me.is_open {
    <Totals post={me.post} all={all}/>
    <ShedTable post={me.post} all={all}/>
  } else {
    <div class="empty">
      <p>"The shed opens once the supervisor has named the two countries and set the tariff."</p>
      if me.role is :supervisor {
        <a class="button primary" href="/settings">"Set up the post"</a>
      }
    </div>
  }
}

view Totals(post: Post, all: [Listed]) {
  <dl class="stats">
    <div>
      <dt>"Consignments"</dt>
      <dd>"{all.size}"</dd>
      <dd>{words.spaces(all.sum(it => it.spaces))}</dd>
    </div>
    <div class="is-ready">
      <dt>"Can leave"</dt>
      <dd>"{all.count(it => it.status is :ready)}"</dd>
      <dd>"Every hold is lifted"</dd>
    </div>
    <div class="is-with_office">
      <dt>"Waiting on an office"</dt>
      <dd>"{all.count(it => it.status is :with_office | :with_both)}"</dd>
      <dd>"Their bills have stopped"</dd>
    </div>
    <div class="is-with_trader">
      <dt>"Storage owed"</dt>
      <dd>{words.money(post, all.sum(it => it.bill.amount))}</dd>
      <dd>"Including today"</dd>
    </div>
  </dl>
}

data Row { listed: Listed, status: Text }

Row is fields.Fields

view ShedTable(post: Post, all: [Listed]) {
  live rows = all.map(listed => Row { listed, status: words.status(listed.status) })
  live columns = [
    data_table.column("listed.goods", "Goods", cell_class: "wrap", also_shows: [
      "listed.trader_name", "listed.vehicle",
    ]),
    data_table.column("listed.number", "No."),
    data_table.column("status", "Status", filter: true),
    data_table.column(
      "listed.first",
      post.first_country,
      cell_class: "wide-only",
      searchable: false,
    ),
    data_table.column(
      "listed.second",
      post.second_country,
      cell_class: "wide-only",
      searchable: false,
    ),
    data_table.column("listed.arrived", "Arrived", cell_class: "wide-only", searchable: false),
    data_table.column(
      "listed.bill.days",
      "Days charged",
      cell_class: "wide-only",
      searchable: false,
    ),
    data_table.column("listed.bill.amount", "Owed", searchable: false),
  ]
  live table =
    data_table.table(@rows, row => "{row.listed.number}", @columns, default_sort: "-listed.number")

  <DataTable table={@table} label="Goods" empty="The shed is empty.">
    view cell(row, field) {
      listed = row.listed
      match field {
        "listed.goods" => <GoodsCell
          number={listed.number}
          goods={listed.goods}
          facts={[listed.trader_name, listed.vehicle]}
        />
        "listed.number" => "{listed.number}"
        "status" => <span class="badge toned is-{listed.status.name}">{row.status}</span>
        "listed.first" => <StanceCell stance={listed.first}/>
        "listed.second" => <StanceCell stance={listed.second}/>
        "listed.arrived" => "{words.day(listed.arrived)}"
        "listed.bill.amount" => "{words.money(post, listed.bill.amount)}"
        else => "{@table.cell_text(row, field)}"
      }
    }
  </DataTable>
}

// A table's first cell, whose link covers its whole row.
pub view GoodsCell(number: Int, goods: Str, facts: [Text]) {
  <div class="goods-cell">
    <a class="row-link" href="/goods/{number}">{goods}</a>
    <small class="muted">{facts.filter(fact => not fact.is_blank()).join(" · ")}</small>
  </div>
}

view StanceCell(stance: Stance) {
  match stance {
    :not_seen => <span class="stance muted"><Icon name={icons.minus}/>"Not seen"</span>
    :with_office => <span class="stance on-office"><Icon name={icons.landmark}/>"Office"</span>
    :with_trader => <span class="stance on-trader"><Icon name={icons.user}/>"Trader"</span>
    :done => <span class="stance lifted"><Icon name={icons.check}/>"Cleared"</span>
  }
}
