import editing { Draft }
import text_search
import widgets/combobox { Option }
import widgets/toasts
import ../../src/team

pub view TimeZoneForm(zone: Text) {
  live zones = Server.team.time_zones()
  var draft = Draft.of(some(zone))
  var search = ""
  live matches =
    @zones.map(names => names.map(option).filter(it => text_search.contains(it.label, @search)))

  <form
    class="row"
    style.max-width="22rem"
    edits={edit @draft}
    key={1}
    on.submit={
      await Server.team.set_time_zone(form)
      toasts.show("The time zone has been saved.", kind: :success)
    }
  >
    <div>
      <combobox.SelectField
        aria-label="Time zone"
        value={edit @draft}
        options={@matches}
        saved={option(zone)}
        required
        on.search={@search = value}
      />
    </div>
    <button>"Save time zone"</button>
  </form>
}

fn option(zone: Text) -> Option { Option { value: zone, label: zone.replace("_", " ") } }
