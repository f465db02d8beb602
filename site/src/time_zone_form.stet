import calls
import text_search
import widgets/combobox { Option }
import widgets/toasts
import ../../src/team

pub view TimeZoneForm(zone: Text) {
  live zones = Server.team.time_zones()
  var search = ""
  live matches =
    @zones.map(names => names.map(option).filter(it => text_search.contains(it.label, @search)))

  fn save(chosen: Text) {
    _ = await Server.team.set_time_zone(calls.Edit.of(zone, chosen))
    toasts.show("The time zone has been saved.", kind: :success)
  }

  <form class="row" style.max-width="22rem" key={zone} on.submit={await save(form)}>
    <div>
      <combobox.SearchableSelect
        name="chosen"
        aria-label="Time zone"
        options={@matches}
        initial={option(zone)}
        required
        on.search={@search = value}
      />
    </div>
    <button>"Save time zone"</button>
  </form>
}

fn option(zone: Text) -> Option { Option { value: zone, label: zone.replace("_", " ") } }
