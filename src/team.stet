// What the whole team shares: today's date, and who is away when.
import calls { Edit }
import time { Date }
import tzdata
import server/backend { Now, Staff, User }
import ../share/roster { Roster }
import ./access
import ./state { State }

// The roster has only the absences that aren't over. `me` is the user's id.
pub data Team { me: Text, is_manager: Bool, today: Date, roster: Roster }

export query current(user: User, db: State, now: Now) -> Team {
  viewer = access.viewer(db, user, now)
  Team { me: viewer.id, is_manager: viewer.is_manager, today: viewer.today, roster: viewer.roster }
}

export query time_zone(_: Staff, db: State) -> Text { db.time_zone }

export query time_zones(_: Staff) -> List<Text> { tzdata.names() }

export mutation set_time_zone(_: Staff, edit db: State, zone: Edit<Text?>) -> Text? {
  name = zone.over(db.time_zone) else ""
  if tzdata.load(name) is none { fail calls.invalid("Choose a time zone from the list.") }
  db.time_zone = name
  name
}
