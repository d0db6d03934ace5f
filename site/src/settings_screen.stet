// Where the supervisor sets up the post and its tariff.
import editing { Draft }
import text_search
import widgets/combobox
import widgets/toasts
import ../../src/account
import ../../src/post { Post }
import ../../src/setup
import ./layout { Field, Shell }

view SettingsScreen() at "/settings" in Shell {
  live me = await Server.account.me()
  live zones = await Server.setup.zones()
  var draft = Draft.of(@me.post)

  <title>"Settings"</title>
  <h1>
    if @me.is_open { "Settings" } else { "Set up the post" }
  </h1>
  <form
    class="card form-card"
    edits={edit @draft}
    key={1}
    on.submit={
      await Server.setup.save(form)
      toasts.show("The settings are saved.", kind: :success)
    }
  >
    <h2>"The post"</h2>
    <div class="field-grid">
      <Field label="Name of the shed" value={edit @draft.name} required/>
      <ZoneField zone={edit @draft.zone} zones={@zones}/>
      <Field label="First country" value={edit @draft.first_country} required/>
      <Field label="Second country" value={edit @draft.second_country} required/>
    </div>
    <TariffFields draft={edit @draft}/>
    <footer>
      <button class="primary">
        if @me.is_open { "Save" } else { "Open the shed" }
      </button>
    </footer>
  </form>
}

view TariffFields(edit draft: Draft<Post>) {
  <hgroup>
    <h2>"The tariff"</h2>
    <p>"Goods that are already in the shed keep the tariff that they came in under."</p>
  </hgroup>
  <div class="field-grid">
    <Field
      label="Free days"
      hint="The day of arrival is the first."
      type="number"
      value={edit @draft.tariff.free_days}
      required
    />
    <Field
      label="Rate per pallet space per day"
      inputmode="decimal"
      value={edit @draft.tariff.rate}
      required
    />
    <Field
      label="Currency"
      hint="This can't change once goods are logged."
      value={edit @draft.currency}
      required
    />
  </div>
}

view ZoneField(edit zone: Draft<Text>, zones: [Text]) {
  live matches = zones.filter(name => text_search.contains(name, @zone.text().replace(" ", "_")))

  <div>
    <label>
      "Time zone"
      <combobox.Combobox
        form-part={edit @zone}
        text={@zone.text()}
        options={@matches[..min(8, @matches.size)]}
        on.input={@zone.set(value)}
        on.pick={@zone.set(value)}
      >
        view row(name) { {name} }
      </combobox.Combobox>
    </label>
    <small class="hint">"Type a nearby capital. Days end at midnight there."</small>
  </div>
}
