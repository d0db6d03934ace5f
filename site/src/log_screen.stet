// Where the keeper logs goods as they come in.
import editing { Draft }
import widgets/toasts
import ../../src/account
import ../../src/consignment { Details }
import ../../src/keeper
import ../../src/roles { Country }
import ./layout { Field, Shell }
import ./words

view LogScreen() at "/" in Shell {
  live me = await Server.account.me()
  var draft = Draft<Details>.blank()

  <title>"Log goods"</title>
  <h1>"Log goods"</h1>
  <form
    class="card form-card"
    edits={edit @draft}
    key={1}
    on.submit={
      number = await Server.keeper.log(form)
      form.reset()
      toasts.show("Logged as No. {number}.", kind: :success)
    }
  >
    <Field label="Goods" value={edit @draft.goods} required/>
    <Field label="Pallet spaces" type="number" value={edit @draft.spaces} required/>
    <label>
      "Bound for"
      <select value={edit @draft.bound_for} required>
        <option value="">"Choose a country"</option>
        for country in Country.all {
          <option value={country.name}>{words.country(@me.post, country)}</option>
        }
      </select>
    </label>
    <Field label="Arrived" name="arrived" type="date" value="{@me.today}" required/>
    <Field label="Vehicle" value={edit @draft.vehicle}/>
    <Field label="Trader's name" value={edit @draft.trader_name} required/>
    <Field label="Phone" type="tel" value={edit @draft.phone}/>
    <footer><button class="primary">"Log these goods"</button></footer>
  </form>
}
