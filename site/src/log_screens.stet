// Where the keeper logs goods as they come in, and corrects their details.
import calls
import editing { Draft }
import router
import widgets/combobox
import widgets/toasts
import ../../src/account
import ../../src/consignment { Details, Name }
import ../../src/goods
import ../../src/keeper
import ../../src/post { Post }
import ../../src/roles { Country }
import ../../src/directory { Trader }
import ./layout { Field, Shell }
import ./words

view LogScreen() at "/log" in Shell {
  live me = await Server.account.me()
  live tariff = await Server.keeper.tariff()
  var draft = Draft<Details>.blank()

  <title>"Log goods"</title>
  <header>
    <hgroup>
      <h1>"Log goods"</h1>
      <p>
        "{words.days(@tariff.free_days)} free, then {words.money(@me.post, @tariff.rate)} per pallet space for each day that's charged."
      </p>
    </hgroup>
  </header>
  <form
    class="card form-card"
    edits={edit @draft}
    key={1}
    on.submit={
      number = await Server.keeper.log(form)
      form.reset()
      toasts.show("Logged as No. {number}.", kind: :success)
      router.push("/goods/{number}")
    }
  >
    <DetailFields post={@me.post} draft={edit @draft}>
      <Field label="Arrived" name="arrived" type="date" value="{@me.today}" required/>
    </DetailFields>
    <footer><button class="primary">"Log these goods"</button></footer>
  </form>
}

view CorrectScreen(number: Int) at "/goods/{number}/correct" in Shell {
  live me = await Server.account.me()
  live sheet = await Server.goods.sheet(number)
  live linked = await Server.directory.linked_to(number)
  var draft = Draft.of(@sheet.details)

  <title>"Correct No. {number}"</title>
  <header>
    <hgroup>
      <h1>"Correct No. {number}"</h1>
      <p>
        if @sheet.standing.parts.is_empty() {
          "A change of pallet spaces applies to the whole stay. "
        } else {
          "Part of these goods has left, so their description, pallet spaces and destination are fixed. "
        }
        "Every correction shows in the history."
      </p>
    </hgroup>
  </header>
  <form
    class="card form-card"
    edits={edit @draft}
    key={number}
    on.submit={
      await Server.keeper.correct(number, form)
      router.push("/goods/{number}")
    }
  >
    <DetailFields post={@me.post} draft={edit @draft} linked={@linked}/>
    <footer>
      <button type="button" on.click={router.push("/goods/{number}")}>"Cancel"</button>
      <button class="primary">"Save"</button>
    </footer>
  </form>
}

// `children` go at the end of the fields about the goods.
view DetailFields(
  post: Post,
  edit draft: Draft<Details>,
  linked: Trader? = none,
  children: view(),
) {
  <h2>"The goods"</h2>
  <Field
    label="Goods"
    placeholder="120 sacks of maize"
    value={edit @draft.goods}
    required
    autofocus
  />
  <div class="field-grid">
    <Field label="Pallet spaces" type="number" value={edit @draft.spaces} required/>
    <div>
      <label>
        "Bound for"
        <select value={edit @draft.bound_for} required>
          <option value="">"Choose a country"</option>
          for country in Country.all {
            <option value={country.name}>{words.country(post, country)}</option>
          }
        </select>
      </label>
    </div>
    <Field label="Vehicle" placeholder="Optional" value={edit @draft.vehicle}/>
    children()
  </div>
  <h2>"The trader"</h2>
  <AccountField draft={edit @draft} linked={linked}/>
  <div class="field-grid">
    <Field label="Trader's name" value={edit @draft.trader_name} required/>
    <Field label="Phone" placeholder="Optional" type="tel" value={edit @draft.phone}/>
  </div>
}

view AccountField(edit draft: Draft<Details>, linked: Trader?) {
  var search = ""
  var picked_name = linked?.name else ""
  live matches = Server.directory.matching(@search)

  // A pick begins a new search, so `matches` may be none by the time that it's heard.
  live offered = calls.keep_previous(@matches)

  // The name follows the account, unless the keeper has written another.
  fn fill_in_name() {
    id = @draft.account.value() else return
    picked = (@offered.value else return).first_where(trader => trader.id == id) else return
    written = @draft.trader_name.text()
    if (written.is_blank() or written == @picked_name) and Name.of(picked.name) is some(name) {
      @draft.trader_name.set(name)
    }

    @picked_name = picked.name
  }

  <div on.change={fill_in_name()}>
    <label>
      "Trader's account"
      <combobox.SelectField
        value={edit @draft.account}
        options={@matches.map(found => found.map(option_for))}
        saved={linked.map(option_for)}
        placeholder="Search by name or email"
        no_options="No trader has joined under that name."
        on.search={@search = value}
      />
    </label>
    <small class="hint">"Optional. Whoever has this account will see these goods."</small>
  </div>
}

fn option_for(trader: Trader) -> combobox.Option {
  combobox.Option { value: trader.id, label: trader.label }
}
