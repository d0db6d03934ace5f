// An officer's buttons and dialogs, for placing a hold, passing it on, lifting it and withdrawing
// it.
import calls
import time
import widgets/dialog
import widgets/toasts
import ../../src/account { Me }
import ../../src/consignment { Cargo, Details, Reason }
import ../../src/hold { Party }
import ../../src/officer { Waiting }
import ../../src/post { Post }
import ../../src/roles { Country }
import ../../src/shown_hold { HoldState, ShownHold }
import ./layout { DialogButtons, Field }
import ./words

pub view ClearButton(number: Int, details: Details) {
  live decision = calls.deciding_on(details)

  fn clear() {
    detail = "This says that your office needs nothing for “{details.goods}”."
    if await dialog.confirm("Clear No. {number}?", detail: detail, accept: "Clear the goods") {
      await Server.officer.clear(number, @decision.seen)
    }
  }

  <button on.click={await clear()}>"Clear with no hold"</button>
}

pub view PlaceHoldButton(me: Me, country: Country, number: Int) {
  var is_open = false

  <button class="primary" on.click={@is_open = true}>"Place a hold"</button>
  if @is_open {
    <PlaceDialog me={me} country={country} number={number} on.close={@is_open = false}/>
  }
}

view PlaceDialog(me: Me, country: Country, number: Int, on.close) {
  // Neither is chosen at first, since the choice decides who pays.
  var party: Party? = none

  <dialog.Dialog aria-label="New hold" on.close={on.close()}>
    <form
      on.submit={
        // allow(unchecked-edit): the date is only a suggestion, and replaces nothing.
        await Server.officer.place(number, form)
        await on.close()
      }
    >
      <h2>"Hold No. {number} for {words.country(me.post, country)}"</h2>
      <Field
        label="What's needed"
        name="subject"
        placeholder="Certificate of origin"
        required
        autofocus
      />
      <fieldset name="party">
        <legend>"Who are you waiting on?"</legend>
        <label>
          <input
            type="radio"
            name="party"
            value="trader"
            required
            on.change={@party = Party.trader}
          />
          "The trader"
        </label>
        <label>
          <input
            type="radio"
            name="party"
            value="office"
            required
            on.change={@party = Party.office}
          />
          "Our own office"
        </label>
      </fieldset>
      <WaitingFields party={@party} since={me.today}/>
      <DialogButtons accept="Place the hold" on.cancel={on.close()}/>
    </form>
  </dialog.Dialog>
}

// `since` and `note` are what the fields begin with.
view WaitingFields(party: Party?, since: time.Date, latest: time.Date? = none, note: Str = "") {
  if party is some(:office) {
    <Field
      label="Waiting on us since"
      hint="No day is charged from this one on, for as long as we have it."
      name="since"
      type="date"
      value="{since}"
      max={latest.map(day => "{day}")}
      required
    />
  }
  <label>
    if party is some(:trader) { "What the trader should do" } else { "Note for the trader" }
    <textarea name="note" rows="2" value={note}></textarea>
  </label>
}

pub view OfficerButtons(me: Me, hold: ShownHold, cargo: Cargo) {
  // The buttons share this, so that someone else's change stops one press, and not one of each.
  live decision = calls.deciding_on(hold.version)

  <div class="row">
    <PassButtons
      hold={hold}
      today={me.today}
      on.pass={await Server.officer.pass(@decision.seen, value)}
    />
    <LiftButton
      post={me.post}
      hold={hold}
      cargo={cargo}
      on.lift={
        await Server.officer.lift(@decision.seen, value)
        toasts.show("The hold is lifted.", kind: :success)
      }
    />
    <WithdrawButton
      hold={hold}
      on.withdraw={
        await Server.officer.withdraw(@decision.seen, value)
        toasts.show("The hold is withdrawn.", kind: :success)
      }
    />
  </div>
}

// ## Passing a hold on

// Each way to pass a hold on, with its button's label and its dialog's heading.
table Passing   | party: Party | label: Str       | heading: Str {
  take_over     | :office      | "Now with us"    | "Waiting on our office"
  accept_answer | :office      | "Now with us"    | "Waiting on our office"
  date_back     | :office      | "Date back"      | "Waiting on our office"
  ask           | :trader      | "Ask the trader" | "Waiting on the trader"
  ask_again     | :trader      | "Ask again"      | "Ask the trader again"
}

table passing_of(from: HoldState, to: Party) -> Passing {
  :answered(_) | :office => :accept_answer
  :answered(_) | :trader => :ask_again
  :with_office | :office => :date_back
  _            | :office => :take_over
  _            | :trader => :ask
}

view PassButtons(hold: ShownHold, today: time.Date, on.pass: Waiting) {
  var passing_to: Party? = none

  for party in [Party.office, :trader] {
    // There's no point in asking a trader who has yet to answer.
    if party is :trader and hold.state is :with_trader { continue }
    label = passing_of(hold.state, party).label
    <button aria-label="{label}: {hold.subject}" on.click={@passing_to = party}>{label}</button>
  }
  if @passing_to is some(party) {
    <PassDialog
      hold={hold}
      passing={passing_of(hold.state, party)}
      today={today}
      on.pass={await on.pass(value)}
      on.close={@passing_to = none}
    />
  }
}

view PassDialog(hold: ShownHold, passing: Passing, today: time.Date, on.pass: Waiting, on.close) {
  <dialog.Dialog aria-label="Change who is waited on" on.close={on.close()}>
    <form
      on.submit={
        // allow(unchecked-edit): the caller sends the hold as it was seen.
        await on.pass(form)
        await on.close()
      }
    >
      <hgroup>
        <h2>{passing.heading}</h2>
        <p>"{hold.subject}, on No. {hold.number}"</p>
      </hgroup>
      <input type="hidden" name="party" value={passing.party.name}/>
      if passing is :date_back {
        <WaitingFields
          party={passing.party}
          since={hold.since}
          latest={hold.since}
          note={hold.note}
        />
      } else {
        <WaitingFields
          party={passing.party}
          since={if passing is :accept_answer { hold.since } else { today }}
        />
      }
      <DialogButtons accept="Save" on.cancel={on.close()}/>
    </form>
  </dialog.Dialog>
}

// ## Ending a hold

view LiftButton(post: Post, hold: ShownHold, cargo: Cargo, on.lift: calls.Seen<Cargo>) {
  fn lift() {
    // allow(unchecked-edit): this is what the confirmation names, and no refresh changes that.
    named = calls.Seen.of(cargo)
    var detail = "It will no longer keep No. {hold.number} in the shed: “{cargo.goods}”, "
      + "{words.spaces(cargo.spaces)}, bound for {words.country(post, cargo.bound_for)}."
    if hold.state is :answered(_) {
      detail += " The trader answered on {words.day(hold.since)}, so the days since count as ours."
    }

    if await dialog.confirm("Lift “{hold.subject}”?", detail: detail, accept: "Lift the hold") {
      await on.lift(named)
    }
  }

  <button aria-label="Lift {hold.subject}" on.click={await lift()}>"Lift"</button>
}

view WithdrawButton(hold: ShownHold, on.withdraw: Reason) {
  var is_open = false

  <button aria-label="Withdraw {hold.subject}" on.click={@is_open = true}>"Withdraw"</button>
  if @is_open {
    <WithdrawDialog hold={hold} on.withdraw={await on.withdraw(value)} on.close={@is_open = false}/>
  }
}

view WithdrawDialog(hold: ShownHold, on.withdraw: Reason, on.close) {
  fn withdraw(reason: Reason) { await on.withdraw(reason) }

  <dialog.Dialog aria-label="Withdraw this hold?" on.close={on.close()}>
    <form on.submit={await withdraw(form)}>
      <hgroup>
        <h2>"Withdraw “{hold.subject}”?"</h2>
        <p>
          "This is for a hold that was placed on No. {hold.number} by mistake, and can't be undone. "
          "It will charge no day, and won't count as our having seen the goods."
        </p>
      </hgroup>
      <Field
        label="Reason"
        hint="The trader sees this, and so does anyone with the receipt's code."
        name="reason"
        placeholder="Meant for other goods"
        required
        autofocus
      />
      <DialogButtons accept="Withdraw the hold" on.cancel={on.close()}/>
    </form>
  </dialog.Dialog>
}
