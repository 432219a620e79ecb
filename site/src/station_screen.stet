// The station's settings, for managers.
import editing { Draft }
import text_search
import widgets/combobox
import widgets/toasts
import ../../src/station
import ./layout { Field, Shell }

view StationScreen() at "/station" in Shell {
  live saved = await Server.station.settings()
  live zones = await Server.station.zones()
  var draft = Draft.of(@saved)
  var search = ""
  live matches = @zones.map(zone_option).filter(it => text_search.contains(it.label, @search))

  <title>"Station"</title>
  <h1>"Station"</h1>
  <form
    class="card settings"
    edits={edit @draft}
    key={1}
    on.submit={
      await Server.station.update(form)
      toasts.show("The station's settings are saved.", kind: :success)
    }
  >
    <Field label="Name" value={edit @draft.name} required/>
    <label>
      "Time zone"
      <combobox.SelectField
        value={edit @draft.zone}
        options={@matches}
        saved={@saved.zone.map(zone_option)}
        on.search={@search = value}
      />
    </label>
    <p class="muted">
      "Everyone sees times in this zone. Set it before you schedule shows, since changing it shifts their clock times."
    </p>
    <footer><button class="primary">"Save"</button></footer>
  </form>
}

fn zone_option(zone: Text) -> combobox.Option {
  combobox.Option { value: zone, label: zone.replace("_", " ") }
}
