// A slip to print. It's a receipt while the goods are in the shed, and a gate pass once they've
// left.
import browser { window }
import icons { Icon }
import locale
import ../../src/account
import ../../src/goods
import ../../src/post { Post }
import ../../src/standing { Standing }
import ./goods_screen { Particulars }
import ./layout { Shell }
import ./words

view ReceiptScreen(number: Int) at "/goods/{number}/receipt" in Shell {
  live me = await Server.account.me()
  live sheet = await Server.goods.sheet(number)
  live standing = @sheet.standing
  var origin = ""

  task read_origin { @origin = window.origin }

  <title>"{words.slip(@standing.status)} No. {number}"</title>
  <div class="row controls">
    <a href="/goods/{number}">"Back to the goods"</a>
    <button class="primary end" on.click={Window.print()}>
      <Icon name={icons.printer}/>"Print"
    </button>
  </div>
  <article class="slip card stack">
    <hgroup>
      <h1>"{words.slip(@standing.status)} No. {number}"</h1>
      <p>"{@me.post.name}, {words.border(@me.post)}"</p>
    </hgroup>
    <h2>"{@standing.goods} ({words.spaces(@standing.spaces)})"</h2>
    <Particulars post={@me.post} sheet={@sheet}/>
    <Terms post={@me.post} standing={@standing}/>
    if @sheet.code is some(code) {
      <div class="stub">
        <p>"To see what's needed and what's owed, enter this code at {@origin}/track"</p>
        <b class="code">{code}</b>
      </div>
    }
  </article>
}

view Terms(post: Post, standing: Standing) {
  <p class="terms">
    if standing.exit is some(exit) {
      match exit.way {
        :collected(by) => {
          <b>
            "Paid {words.money(post, standing.bill.amount)} for {standing.bill.days} of {words.days(standing.days.size)}. "
          </b>
          "Released to {by} on {locale.date(exit.date)}, with no hold open."
        }
        :struck_out(reason) => "Struck out on {locale.date(exit.date)}: {reason}"
      }
    } else {
      <b>
        "{words.days(standing.tariff.free_days)} free, then {words.money(post, standing.daily_charge)} a day. "
      </b>
      "A day spent waiting on either office is never charged."
    }
  </p>
}
