import locale
import ../../share/roster { Colleague, Roster }

// Everyone who is on the team, in order of name.
pub fn active_colleagues(roster: Roster) -> List<Colleague> {
  var active = roster.colleagues.values().filter(it => it.is_active)
  locale.sort_by(edit active, it => it.name)
  active
}

pub view ColleagueOptions(roster: Roster, except: Str = "") {
  for colleague in active_colleagues(roster) if colleague.id != except {
    <option value={colleague.id}>{colleague.name}</option>
  }
}
