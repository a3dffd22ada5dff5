// Where a supervisor sets the station's time zone and shifts.
import editing { Draft }
import router
import widgets/combobox { Option }
import widgets/toasts
import ../../src/account
import ../../src/station { Pattern, Search, Station }
import ./layout { Field, OnlyIfAllowed, Shell }

view StationScreen() at "/station" in Shell {
  live me = await Server.account.me()
  live settings = await Server.station.settings()

  <title>"Station and shifts"</title>
  <header>
    <hgroup>
      <h1>"Station and shifts"</h1>
      <p>"These decide how checks are totaled. They never change when one is due."</p>
    </hgroup>
  </header>
  <OnlyIfAllowed me={@me} action={:set_up}><StationForm settings={@settings}/></OnlyIfAllowed>
}

view StationForm(settings: Station) {
  var draft = Draft.of(settings)

  <form
    class="card sheet"
    edits={edit @draft}
    key={1}
    on.submit={
      await Server.station.change(form)
      toasts.show("The station's settings are saved.", kind: :success)
      router.push("/")
    }
  >
    <Field label="Station or unit" value={edit @draft.name}/>
    <ZoneField zone={edit @draft.zone} saved={settings.zone}/>
    <div class="fields">
      <div>
        <label>
          "Each day has"
          <select value={edit @draft.pattern}>
            for pattern in Pattern.all { <option value={pattern.name}>{pattern.title}</option> }
          </select>
        </label>
      </div>
      <Field label="The first starts at" type="time" value={edit @draft.first_start}/>
      <Field label="Operators on a shift" inputmode="numeric" value={edit @draft.crew}/>
    </div>
    <footer><button class="primary">"Save"</button></footer>
  </form>
}

fn zone_option(name: Text) -> Option { Option { value: name, label: name.replace("_", " ") } }

view ZoneField(edit zone: Draft<Text?>, saved: Text?) {
  var words: Search = ""
  live found = Server.station.find_zones(@words)

  <div>
    <label>
      "Time zone"
      <combobox.SelectField
        value={edit @zone}
        options={@found.map(names => names.map(zone_option))}
        saved={saved.map(zone_option)}
        placeholder="Type a large city nearby"
        on.search={@words = value.first_bytes(80)}
      />
    </label>
  </div>
}
