// One consignment: what's holding it, what it owes and why, and all that has happened to it.
import icons { Icon }
import locale
import ../../src/account { Me }
import ../../src/consignment { Cargo }
import ../../src/goods { Sheet }
import ../../src/history { ShownLine }
import ../../src/post { Post }
import ../../src/shown_hold { ShownHold }
import ./answer_form { AnswerButton }
import ./bill { BillCard }
import ./day_chart { DayChart }
import ./gate_forms { GateButtons }
import ./hold_card { HoldList }
import ./hold_forms { ClearButton, OfficerButtons, PlaceHoldButton }
import ./holds { is_open, needs_answer }
import ./layout { Shell }
import ./parts { PartsSection }
import ./verdict { Verdict }
import ./words

view GoodsScreen(number: Int) at "/goods/{number}" in Shell {
  live me = await Server.account.me()
  live sheet = await Server.goods.sheet(number)
  live standing = @sheet.standing

  <title>"No. {number}: {@standing.goods}"</title>
  <header>
    <hgroup>
      <h1>{@standing.goods}</h1>
      <p>"No. {number} · {@sheet.details.trader_name}"</p>
    </hgroup>
    <div class="row">
      if @sheet.code is not none {
        <a class="button ghost" href="/goods/{number}/receipt">
          <Icon name={icons.printer}/>{words.slip(@standing.status)}
        </a>
      }
      if @standing.exit is none and not @sheet.is_own { <Actions me={@me} sheet={@sheet}/> }
    </div>
  </header>
  if @standing.exit is none and @sheet.is_own and @me.role is not :trader | :supervisor {
    <p class="alert">{words.own_goods}</p>
  }
  <Verdict post={@me.post} standing={@standing} is_own={@sheet.is_own}/>
  <div class="sheet">
    <div class="stack">
      <Holds me={@me} holds={@standing.holds} cargo={@sheet.cargo} is_own={@sheet.is_own}/>
      <PartsSection post={@me.post} standing={@standing} can_print={@sheet.code is not none}/>
      <DayChart post={@me.post} standing={@standing}/>
    </div>
    <div class="stack side-cards">
      <BillCard post={@me.post} standing={@standing}/>
      <section class="card stack">
        <h2>"Details"</h2>
        <Particulars post={@me.post} sheet={@sheet}/>
      </section>
    </div>
    <History post={@me.post} lines={@sheet.history}/>
  </div>
}

view Actions(me: Me, sheet: Sheet) {
  live number = sheet.standing.number

  if me.role is :keeper {
    <a class="button ghost" href="/goods/{@number}/correct">"Correct details"</a>
    if sheet.checkout is some(checkout) {
      <GateButtons
        post={me.post}
        checkout={checkout}
        unseen_by={sheet.standing.unseen_by}
        has_holds={not sheet.standing.holds.is_empty()}
      />
    }
  }
  if me.officer_of is some(country) {
    if sheet.standing.unseen_by.has(country) {
      <ClearButton number={@number} details={sheet.details}/>
    }
    <PlaceHoldButton me={me} country={country} number={@number}/>
  }
}

view Holds(me: Me, holds: [ShownHold], cargo: Cargo, is_own: Bool) {
  <HoldList post={me.post} holds={holds} is_own={is_own}>
    view buttons(hold) {
      if is_open(hold) and me.officer_of == hold.country and not is_own {
        <OfficerButtons me={me} hold={hold} cargo={cargo}/>
      }
      if is_own and needs_answer(hold) { <AnswerButton post={me.post} hold={hold}/> }
    }
  </HoldList>
}

pub view Particulars(post: Post, sheet: Sheet) {
  live details = sheet.details

  <dl class="figures particulars">
    <div><dt>"Arrived"</dt><dd>{locale.date(sheet.standing.arrived)}</dd></div>
    <div><dt>"Bound for"</dt><dd>{words.country(post, @details.bound_for)}</dd></div>
    if not @details.vehicle.is_blank() {
      <div><dt>"Vehicle"</dt><dd>{@details.vehicle}</dd></div>
    }
    <div><dt>"Trader"</dt><dd>{@details.trader_name}</dd></div>
    if not @details.phone.is_blank() { <div><dt>"Phone"</dt><dd>{@details.phone}</dd></div> }
  </dl>
}

view History(post: Post, lines: [ShownLine]) {
  <section class="stack">
    <h2>"History"</h2>
    <ol class="history">
      for i, line in lines key lines.size - i {
        <li>
          <p>
            {line.what}
            if line.dated_back_to is some(day) { ", counted from {words.day(day)}" }
          </p>
          if not line.note.is_blank() { <blockquote>{line.note}</blockquote> }
          <small class="muted">"{line.by} · {locale.date_time(line.at, zone: post.zone)}"</small>
        </li>
      }
    </ol>
  </section>
}
