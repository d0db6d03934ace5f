// What someone sees with the code from a receipt.
import icons { Icon }
import router
import ../../src/tracking { Tracked }
import ./bill { BillCard }
import ./day_chart { DayChart }
import ./hold_card { HoldList }
import ./layout { Field, Layout }
import ./parts { PartsSection }
import ./verdict { Verdict }

// The code follows the #, which keeps it out of access logs.
view TrackScreen() at "/track" in Layout {
  live reply = Server.tracking.find(router.fragment())

  <title>"Check on your goods"</title>
  if @reply is some(some(tracked)) {
    <TrackedGoods tracked={tracked}/>
  } else if @reply is some(none) {
    <main class="flow narrow">
      if not router.fragment().is_empty() {
        <p class="alert warning" role="alert">
          "No goods have that code. Check it against the receipt, or ask the keeper."
        </p>
      }
      <CodeForm/>
      <a href="/">"Back to the shed"</a>
    </main>
  }
}

pub view CodeForm() {
  fn look_up(code: Text) { router.push("/track#{code.trim().replace(" ", "-")}") }

  <form class="card" data-never-store="" on.submit={look_up(form)}>
    <h2>"Check on your goods"</h2>
    <Field
      label="Code on your receipt"
      hint="You don't need an account."
      name="code"
      required
      autocomplete="off"
    />
    <button>"Look up"</button>
  </form>
}

view TrackedGoods(tracked: Tracked) {
  live post = tracked.post
  live standing = tracked.standing

  <main class="flow">
    <header>
      <hgroup>
        <h1>{@standing.goods}</h1>
        <p>"No. {@standing.number} at {@post.name}"</p>
      </hgroup>
      <a class="button ghost" href="/track"><Icon name={icons.search}/>"Another code"</a>
    </header>
    <Verdict post={@post} standing={@standing} is_own={false}/>
    <div class="sheet">
      <div class="stack">
        <HoldList post={@post} holds={@standing.holds} is_own={false}/>
        <PartsSection post={@post} standing={@standing} can_print={false}/>
        <DayChart post={@post} standing={@standing}/>
      </div>
      <BillCard post={@post} standing={@standing}/>
    </div>
  </main>
}
