// Where an accountant sets up the production.
import editing { Draft }
import text_search
import widgets/combobox { Combobox }
import widgets/toasts
import ../../src/production
import ./forms { Field }
import ./layout { Shell }

view ProductionScreen() at "/production" in Shell {
  live saved = await Server.production.settings()
  live zones = await Server.production.time_zones()
  var draft = Draft.of(@saved)

  <title>"Production"</title>
  <h1>"Production"</h1>
  <form
    class="card settings"
    edits={edit @draft}
    key="production"
    on.submit={
      await Server.production.update(form)
      toasts.show("The settings have been saved.", kind: :success)
    }
  >
    <Field
      label="Title"
      hint="It's printed on each release form."
      value={edit @draft.title}
      required
    />
    <Field
      label="Currency"
      hint="It's fixed while any settlement, deposit, payment or refund stands."
      value={edit @draft.currency}
      required
    />
    <TimeZoneField zone={edit @draft.time_zone} zones={@zones}/>
    <footer><button class="primary">"Save"</button></footer>
  </form>
}

view TimeZoneField(edit zone: Draft<Text>, zones: List<Text>) {
  live matches = zones.filter(name => text_search.contains(name, @zone.text().replace(" ", "_")))

  <div class="field" form-part={edit @zone}>
    <label for="time-zone">"Time zone"</label>
    <Combobox
      id="time-zone"
      text={@zone.text()}
      options={@matches}
      on.input={@zone.set(value)}
      on.pick={@zone.set(value)}
    >
      view row(name) { {name} }
    </Combobox>
    <small class="muted">"Type the nearest large city. It decides what today's date is."</small>
  </div>
}
