// The slips to print: a receipt while any goods are in the shed, and a gate pass for each part that
// has left.
import browser { window }
import icons { Icon }
import locale
import time
import ../../src/account
import ../../src/goods { Sheet }
import ../../src/post { Post }
import ../../src/standing { ShownPart }
import ./goods_screen { Particulars }
import ./layout { Shell }
import ./words

// Once everything has left, this is the last part's pass.
view ReceiptScreen(number: Int) at "/goods/{number}/receipt" in Shell {
  live me = await Server.account.me()
  live sheet = await Server.goods.sheet(number)

  if @sheet.standing.status is :left and @sheet.standing.parts.last() is some(last) {
    <GatePass post={@me.post} sheet={@sheet} part={last}/>
  } else {
    <Receipt post={@me.post} sheet={@sheet}/>
  }
}

view PassScreen(number: Int, part: Int) at "/goods/{number}/pass/{part}" in Shell {
  live me = await Server.account.me()
  live sheet = await Server.goods.sheet(number)

  if @sheet.standing.parts.first_where(it => it.number == part) is some(found) {
    <GatePass post={@me.post} sheet={@sheet} part={found}/>
  } else {
    <h1>"No. {number} has no gate pass {part}."</h1>
    <a href="/goods/{number}">"Back to the goods"</a>
  }
}

view Receipt(post: Post, sheet: Sheet) {
  live standing = sheet.standing
  var origin = ""

  task read_origin { @origin = window.origin }

  <Slip
    post={post}
    sheet={sheet}
    title="{words.slip(@standing.status)} No. {@standing.number}"
    load={words.spaces(@standing.spaces)}
  >
    <p class="terms">
      if @standing.exit is some(exit) and exit.way is :struck_out(reason) {
        "Struck out on {locale.date(exit.date)}: {reason}"
      } else {
        daily = words.money(post, @standing.daily_charge)
        <b>
          "{words.days(@standing.tariff.free_days)} free, then {daily} a day"
          if not @standing.parts.is_empty() {
            " for the {words.spaces(@standing.remaining)} still in the shed"
          }
          ". "
        </b>
        "A day spent waiting on either office is never charged."
      }
    </p>
    if sheet.code is some(code) {
      <div class="stub">
        <p>"To see what's needed and what's owed, enter this code at {@origin}/track"</p>
        <b class="code">{code}</b>
      </div>
    }
  </Slip>
}

// Whoever collects a part keeps its pass, so that never has the receipt's code.
view GatePass(post: Post, sheet: Sheet, part: ShownPart) {
  live stay = max(0, time.days_between(sheet.standing.arrived, part.date) + 1)

  <Slip
    post={post}
    sheet={sheet}
    title="Gate pass {part.number} for No. {sheet.standing.number}"
    load="{part.spaces} of {words.spaces(sheet.standing.spaces)}"
  >
    <dl class="figures leaving">
      <div class="total">
        <dt><b>"Pallet spaces on this pass"</b></dt><dd><b>"{part.spaces}"</b></dd>
      </div>
      <div><dt>"Left behind in the shed"</dt><dd>"{part.left_behind}"</dd></div>
    </dl>
    <p class="terms">
      <b>
        "Paid {words.money(post, part.paid.amount)} for {part.paid.days} of {words.days(@stay)}. "
      </b>
      "Released to {part.collected_by} on {locale.date(part.date)}, with no hold open."
    </p>
  </Slip>
}

view Slip(post: Post, sheet: Sheet, title: Str, load: Str, children: view()) {
  live standing = sheet.standing

  <title>{title}</title>
  <div class="row controls">
    <a href="/goods/{@standing.number}">"Back to the goods"</a>
    <button class="primary end" on.click={Window.print()}>
      <Icon name={icons.printer}/>"Print"
    </button>
  </div>
  <article class="slip card stack">
    <hgroup><h1>{title}</h1><p>"{post.name}, {words.border(post)}"</p></hgroup>
    <h2>"{@standing.goods} ({load})"</h2>
    <Particulars post={post} sheet={sheet}/>
    children()
  </article>
}
