// The depot's time zone, and how long a stop takes.
import editing { Draft }
import text_search
import widgets/combobox { Combobox }
import widgets/toasts
import ../../src/depot
import ../../src/town { Settings }
import ./layout { Field }

pub view DepotForm(settings: Settings) {
  var draft = Draft.of(settings)
  live zones = Server.depot.zone_names()
  live matches = matching(@zones else [], @draft.zone.text())

  <form
    class="short-form"
    edits={edit @draft}
    key={1}
    on.submit={
      await Server.depot.save_settings(form)
      toasts.show("The depot's settings are saved.", kind: :success)
    }
  >
    <div class="fields">
      <div>
        <label>
          "Time zone"
          <Combobox
            aria-label="Time zone"
            form-part={edit @draft.zone}
            text={@draft.zone.text()}
            options={@matches}
            on.input={@draft.zone.set(value)}
            on.pick={@draft.zone.set(value)}
          >
            view row(zone) { {zone} }
          </Combobox>
        </label>
      </div>
      <Field
        label="Minutes to load a drum"
        inputmode="numeric"
        value={edit @draft.loading_minutes}
        required
      />
      <Field
        label="Minutes to unload"
        inputmode="numeric"
        value={edit @draft.unloading_minutes}
        required
      />
    </div>
    <div><button>"Save settings"</button></div>
  </form>
}

fn matching(zones: [Text], typed: Str) -> List<Text> {
  var found = zones.filter(zone => text_search.contains(zone, typed.replace(" ", "_")))
  found.truncate(20)
  found
}
