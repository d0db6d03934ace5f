// A trader tells an office that they've done what it asked.
import calls
import widgets/dialog
import ../../src/post { Post }
import ../../src/shown_hold { ShownHold }
import ../../src/trader
import ./layout { DialogButtons }
import ./words

pub view AnswerButton(post: Post, hold: ShownHold) {
  live decision = calls.deciding_on(hold.version)
  var is_open = false

  <div class="row">
    <button aria-label="I've done this: {hold.subject}" on.click={@is_open = true}>
      "I've done this"
    </button>
  </div>
  if @is_open {
    <dialog.Dialog aria-label="Tell the office" on.close={@is_open = false}>
      <form on.submit={await Server.trader.answer(@decision.seen, form)}>
        <hgroup>
          <h2>{hold.subject}</h2>
          <p>
            "From tomorrow, you pay nothing while {words.office(post, hold.country)} has yet to read this. "
            "If they accept it, today isn't charged either. "
            "If they ask again, today and the day that they ask count as yours."
          </p>
        </hgroup>
        <label>
          "What did you do?"
          <textarea
            name="text"
            rows="2"
            placeholder="Handed it in at the counter"
            required
            autofocus
          ></textarea>
        </label>
        <DialogButtons accept="Send" on.cancel={@is_open = false}/>
      </form>
    </dialog.Dialog>
  }
}
