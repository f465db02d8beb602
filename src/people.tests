import test_tabs
import server/scenarios { TestClient, anonymous, checkpoint, wait }
import ./account { mailed_code, signed_in }
import ./main { play }
import ./people
import ./reset
import ./roles { Role }
import ./team

// Returns someone whom the admin has invited, and their account's id.
pub fn invited(name: Str, role: Role = :colleague) -> (TestClient, Text) {
  (admin, since) = (signed_in("admin"), checkpoint())
  admin.send(Server.people.invite(name, "{name.lower_ascii()}@example.com", role))
  anonymous().send(Server.reset.set_password(mailed_code(name, since), "a-password"))
  (signed_in(name), id_of(admin, name))
}

pub fn id_of(staff: TestClient, name: Str) -> Text {
  everyone = staff.send(Server.people.list())
  copy (everyone.first_where(it => it.email == "{name.lower_ascii()}@example.com")
    else panic("not listed")).id
}

test "an admin invites someone as a manager, demotes them, and disables them"
    with scenarios, test_tabs {
  play(() => {
    (office, since) = (signed_in("admin").open_tab("/"), checkpoint())
    office.click("People")
    office.click("Invite someone")
    office.type("Their name", "ann")
    office.type("Their email", "ann@example.com")
    office.type("Their role", "manager")
    office.click("Invite")
    anonymous().send(Server.reset.set_password(mailed_code("ann", since), "a-password"))

    ann = signed_in("ann")
    expect ann.send(Server.people.list()).size == 2
    office.click("Change ann@example.com")
    office.click("Make colleague")
    expect ann.send(Server.people.list()) fails e and e.kind is :forbidden
    office.click("Change ann@example.com")
    office.click("Disable")
    expect ann.send(Server.people.list()) fails e and e.kind is :signed_out
  })
}

test "a manager can't give a role, or change their equals or an admin" with scenarios {
  play(() => {
    ((ann, _), _) = (invited("ann", :manager), invited("bo", :manager))
    inviting = Server.people.invite("cy", "cy@example.com", :manager)
    expect ann.send(inviting) fails e and e.kind is :forbidden
    for person in ann.send(Server.people.list()) {
      expect ann.send(Server.people.set_disabled(person.id, true)) fails e and e.kind is :forbidden
    }
  })
}

test "an admin can disable another, even the first, but not themselves" with scenarios {
  play(() => {
    ((ann, ann_id), first) = (invited("ann", :admin), signed_in("admin"))
    ann.send(Server.people.set_disabled(id_of(ann, "admin"), true))
    expect first.send(Server.people.list()) fails e and e.kind is :signed_out
    expect ann.send(Server.people.set_disabled(ann_id, true)) fails e and e.kind is :forbidden
  })
}

fn is_active(admin: TestClient, id: Str) -> Bool {
  admin.send(Server.team.current()).roster.is_active(id)
}

type AccountStep = invite | accept | disable | enable | withdraw
type AccountSteps = List<AccountStep> where it.size <= 10

// The proofs go by a person's row, and signing in goes by their account, so the two have to agree.
test "someone is active just when they've accepted and aren't disabled" (steps: AccountSteps)
    with scenarios {
  play(() => {
    (admin, since) = (signed_in("admin"), checkpoint())
    inviting = Server.people.invite("ann", "ann@example.com", :colleague)
    admin.send(inviting)
    var id = id_of(admin, "ann")
    for step in steps {
      wait(10m)  // so that the limit on mail doesn't hold a new link back
      _ = match step {
        :invite => admin.post_call(inviting)
        :accept =>
          anonymous().post_call(Server.reset.set_password(mailed_code("ann", since), "a-password"))
        :disable => admin.post_call(Server.people.set_disabled(id, true))
        :enable => admin.post_call(Server.people.set_disabled(id, false))
        :withdraw => admin.post_call(Server.people.withdraw(id))
      }

      listed = admin.send(Server.people.list()).first_where(it => it.email == "ann@example.com")
      if listed is some(ann) { id = ann.id }
      expect is_active(admin, id)
        == (listed is some(ann) and not ann.is_invited and not ann.is_disabled)
    }
  })
}
