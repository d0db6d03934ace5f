// The keeper's buttons and dialogs, for releasing goods and striking out an entry.
import calls
import widgets/dialog
import ../../src/consignment { Name, Reason }
import ../../src/gate { Checkout }
import ../../src/post { Post }
import ../../src/roles { Country }
import ./layout { DialogButtons, Field }
import ./words

type Closing = release | strike_out

pub view GateButtons(post: Post, checkout: Checkout, unseen_by: [Country], has_holds: Bool) {
  live decision = calls.deciding_on(checkout)
  var closing: Closing? = none

  if not has_holds and checkout.remaining == checkout.details.spaces {
    <button class="ghost" on.click={@closing = Closing.strike_out}>"Strike out"</button>
  }
  <button class.primary={unseen_by.is_empty()} on.click={@closing = Closing.release}>
    "Release goods"
  </button>
  if @closing is some(:release) {
    <ReleaseDialog
      post={post}
      checkout={checkout}
      unseen_by={unseen_by}
      on.release={await Server.gate.release(@decision.seen, value.spaces, value.collected_by)}
      on.close={@closing = none}
    />
  } else if @closing is some(:strike_out) {
    <StrikeOutDialog
      on.strike={await Server.gate.strike_out(@decision.seen, value)}
      on.close={@closing = none}
    />
  }
}

data Trip { spaces: Int, collected_by: Name }

view ReleaseDialog(
  post: Post,
  checkout: Checkout,
  unseen_by: [Country],
  on.release: Trip,
  on.close,
) {
  var typed: Int? = checkout.remaining
  live leaving = if @typed is some(count) and 1 <= count <= checkout.remaining {
    count
  } else {
    none
  }

  // The dialog closes even if some spaces remain, so that a second press has nothing to land on.
  fn release(collected_by: Name) {
    spaces = @leaving else return
    await on.release(Trip { spaces, collected_by })
    await on.close()
  }

  <dialog.Dialog aria-label="Release" on.close={on.close()}>
    <form on.submit={await release(form)}>
      <hgroup>
        <h2>"Release No. {checkout.number}"</h2>
        <p>"{checkout.details.goods}, for {checkout.details.trader_name}"</p>
      </hgroup>
      if not unseen_by.is_empty() {
        countries = unseen_by.map(country => words.country(post, country)).join(" or ")
        <p class="alert warning">
          "No officer of {countries} has held or cleared these goods. Make sure that they've been seen."
        </p>
      }
      <Field
        label="Pallet spaces leaving"
        hint="{words.spaces(checkout.remaining)} in the shed"
        type="number"
        min="1"
        max="{checkout.remaining}"
        value={edit @typed}
        required
      />
      <div class="price" aria-live="polite">
        if @leaving is some(spaces) {
          <p class="amount">{words.money(post, checkout.per_space.amount * spaces)}</p>
          <p class="muted">
            "Storage of {words.spaces(spaces)} for {checkout.per_space.days.with_noun("charged day", "charged days")}"
          </p>
        } else {
          <p class="muted">
            "To see the price, enter a whole number from 1 to {checkout.remaining}."
          </p>
        }
      </div>
      <Field label="Collected by" name="collected_by" required autofocus autocomplete="off"/>
      <DialogButtons accept={release_label(post, checkout, @leaving)} on.cancel={on.close()}/>
    </form>
  </dialog.Dialog>
}

fn release_label(post: Post, checkout: Checkout, leaving: Int?) -> Text {
  price = checkout.per_space.amount * (leaving else return "Release")
  if price > 0 { "Take {words.money(post, price)} and release" } else { "Release with no charge" }
}

view StrikeOutDialog(on.strike: Reason, on.close) {
  fn strike(reason: Reason) { await on.strike(reason) }

  <dialog.Dialog aria-label="Strike out this entry?" on.close={on.close()}>
    <form on.submit={await strike(form)}>
      <hgroup>
        <h2>"Strike out this entry?"</h2>
        <p>
          "This is for one that was logged by mistake. It stays in the register, and can't be reopened."
        </p>
      </hgroup>
      <Field label="Reason" name="reason" placeholder="Logged twice" required autofocus/>
      <DialogButtons accept="Strike it out" on.cancel={on.close()}/>
    </form>
  </dialog.Dialog>
}
