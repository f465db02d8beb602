// What the scenes share. Each starts on Monday, March 1, 2027, just after 09:00 UTC.
import calls { CallError, ExportCall }
import server/scenarios { TestClient }
import ../share/roster { Absence, Leave, march }
import ./absences
import ./people { invited }
import ./roles { Role }
import ./team

pub data Worker { client: TestClient, id: Text }

pub fn hire(name: Str, role: Role = :colleague) -> Worker {
  (client, id) = invited(name, role)
  Worker { client, id }
}

// The days are in March.
pub fn days(first: Int, last: Int, deputy: Worker?) -> Leave {
  Leave { first_day: march(first), last_day: march(last), deputy_id: deputy?.id }
}

pub fn Worker.goes_away(self, first: Int, last: Int, deputy: Worker?) {
  @client.send(Server.absences.add(@id, days(first, last, deputy)))
}

pub fn Worker.absences(self) -> List<Absence> {
  @client.send(Server.team.current()).roster.absences.filter(it => it.person_id == @id)
}

// Returns what the person is told, or "" if the call is accepted.
pub fn Worker.refusal<T: Owned>(self, call: ExportCall<T>) -> Text {
  _ = @client.send(call) catch error { return copy error.message }
  ""
}
