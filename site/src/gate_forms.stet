// The keeper's buttons and dialogs, for releasing goods and striking out an entry.
import calls
import widgets/dialog
import ../../src/consignment { Name, Reason }
import ../../src/gate { Checkout }
import ../../src/post { Post }
import ../../src/roles { Country }
import ./layout { DialogButtons, Field }
import ./words

type Closing = release | strike_out

pub view GateButtons(post: Post, checkout: Checkout, unseen_by: [Country]) {
  live decision = calls.deciding_on(checkout)
  var closing: Closing? = none

  if unseen_by.size == Country.all.size {
    <button class="ghost" on.click={@closing = Closing.strike_out}>"Strike out"</button>
  }
  <button class.primary={unseen_by.is_empty()} on.click={@closing = Closing.release}>
    "Release goods"
  </button>
  if @closing is some(:release) {
    <ReleaseDialog
      post={post}
      checkout={checkout}
      unseen_by={unseen_by}
      on.release={await Server.gate.release(@decision.seen, checkout.remaining, value)}
      on.close={@closing = none}
    />
  } else if @closing is some(:strike_out) {
    <StrikeOutDialog
      on.strike={await Server.gate.strike_out(@decision.seen, value)}
      on.close={@closing = none}
    />
  }
}

view ReleaseDialog(
  post: Post,
  checkout: Checkout,
  unseen_by: [Country],
  on.release: Name,
  on.close,
) {
  live amount = words.money(post, checkout.per_space.amount * checkout.remaining)

  fn release(collected_by: Name) { await on.release(collected_by) }

  <dialog.Dialog aria-label="Release" on.close={on.close()}>
    <form on.submit={await release(form)}>
      <hgroup>
        <h2>"Release No. {checkout.number}"</h2>
        <p>"{checkout.details.goods}, for {checkout.details.trader_name}"</p>
      </hgroup>
      if not unseen_by.is_empty() {
        countries = unseen_by.map(country => words.country(post, country)).join(" or ")
        <p class="alert warning">
          "No officer of {countries} has held or cleared these goods. Make sure that they've been seen."
        </p>
      }
      <div>
        <p class="amount">{@amount}</p>
        <p class="muted">
          "Storage for {checkout.per_space.days.with_noun("charged day", "charged days")}"
        </p>
      </div>
      <Field label="Collected by" name="collected_by" required autofocus autocomplete="off"/>
      <DialogButtons
        accept={
          if checkout.per_space.amount > 0 {
            "Take {@amount} and release"
          } else {
            "Release with no charge"
          }
        }
        on.cancel={on.close()}
      />
    </form>
  </dialog.Dialog>
}

view StrikeOutDialog(on.strike: Reason, on.close) {
  fn strike(reason: Reason) { await on.strike(reason) }

  <dialog.Dialog aria-label="Strike out this entry?" on.close={on.close()}>
    <form on.submit={await strike(form)}>
      <hgroup>
        <h2>"Strike out this entry?"</h2>
        <p>
          "This is for one that was logged by mistake. It stays in the register, and can't be reopened."
        </p>
      </hgroup>
      <Field label="Reason" name="reason" placeholder="Logged twice" required autofocus/>
      <DialogButtons accept="Strike it out" on.cancel={on.close()}/>
    </form>
  </dialog.Dialog>
}
