// Draws the way that someone's work goes.
import ../../share/roster { Chain, Roster }
import ../../share/stretches { Stretch }
import ../../src/team { Team }
import ./dates

// Names the holder, or says why there isn't one.
pub fn outcome(chain: Chain, roster: Roster) -> Text {
  if chain.holder is some(id) { return roster.name_of(id) }
  if chain.ending is :looped { "Uncovered: loop" } else { "Uncovered: dead end" }
}

pub view ChainLine(chain: Chain, roster: Roster) {
  <span class="chain">
    for id in chain.absent {
      <span class="muted">
        "{roster.name_of(id)}{if roster.is_active(id) { "" } else { " (has left)" }} → "
      </span>
    }
    <span
      class="badge"
      class.primary={chain.ending is :held}
      class.danger={chain.ending is not :held}
    >
      {outcome(chain, roster)}
    </span>
  </span>
}

pub view StretchList(stretches: List<Stretch>, team: Team) {
  <ul class="stretches">
    for stretch in stretches key "{stretch.owner_id} {stretch.first_day}" {
      <li>
        <span>"{dates.span(stretch.first_day, stretch.last_day, team.today)} "</span>
        <ChainLine chain={stretch.chain} roster={team.roster}/>
      </li>
    }
  </ul>
}
