import calls { Edit, Seen }
import tasks
import test_tabs { open_tab }
import server/saved_state
import server/scenarios { TestClient, anonymous, checkpoint, kill, run_command, start, wait }
import ./account { mailed_code, signed_in }
import ./main { play }
import ./news
import ./office { Worker, hire }
import ./people
import ./reset
import ./roles { Role }
import ./team

// Returns someone whom the admin has invited, and their account's id.
pub fn invited(name: Str, role: Role = :colleague) -> (TestClient, Text) {
  (admin, since) = (signed_in("admin"), checkpoint())
  admin.send(Server.people.invite(name, "{name.lower_ascii()}@example.com", role))
  anonymous().send(Server.reset.set_password(mailed_code(name, since), "a-password"))
  (signed_in(name), id_of(admin, name))
}

fn id_of(staff: TestClient, name: Str) -> Text {
  everyone = staff.send(Server.people.list())
  copy (everyone.first_where(it => it.email == "{name.lower_ascii()}@example.com")
    else panic("not listed")).id
}

test "an admin invites someone as a manager, demotes them, and disables them"
    with scenarios, test_tabs {
  play(() => {
    (office, since) = (signed_in("admin").open_tab("/"), checkpoint())
    office.click("People")
    office.click("Invite someone")
    office.type("Their name", "ann")
    office.type("Their email", "ann@example.com")
    office.type("Their role", "manager")
    office.click("Invite")
    anonymous().send(Server.reset.set_password(mailed_code("ann", since), "a-password"))

    ann = signed_in("ann")
    expect ann.send(Server.people.list()).size == 2
    office.click("Change ann@example.com")
    office.click("Make colleague")
    expect ann.send(Server.people.list()) fails e and e.kind is :forbidden
    office.click("Change ann@example.com")
    office.click("Disable")
    expect ann.send(Server.people.list()) fails e and e.kind is :signed_out
  })
}

test "a manager can't give a role, or change their equals or an admin" with scenarios {
  play(() => {
    ((ann, _), _) = (invited("ann", :manager), invited("bo", :manager))
    inviting = Server.people.invite("cy", "cy@example.com", :manager)
    expect ann.send(inviting) fails e and e.kind is :forbidden
    for person in ann.send(Server.people.list()) {
      expect ann.send(Server.people.set_disabled(person.id, true)) fails e and e.kind is :forbidden
    }
  })
}

test "an admin can disable another, even the first, but not themselves" with scenarios {
  play(() => {
    ((ann, ann_id), first) = (invited("ann", :admin), signed_in("admin"))
    ann.send(Server.people.set_disabled(id_of(ann, "admin"), true))
    expect first.send(Server.people.list()) fails e and e.kind is :signed_out
    expect ann.send(Server.people.set_disabled(ann_id, true)) fails e and e.kind is :forbidden
  })
}

fn is_active(admin: TestClient, id: Str) -> Bool {
  admin.send(Server.team.current()).roster.is_active(id)
}

type AccountStep = invite | accept | disable | enable | withdraw
type AccountSteps = List<AccountStep> where it.size <= 10

// The proofs go by a person's row, and signing in goes by their account, so the two have to agree.
test "someone is active just when they've accepted and aren't disabled" (steps: AccountSteps)
    with scenarios {
  play(() => {
    (admin, since) = (signed_in("admin"), checkpoint())
    inviting = Server.people.invite("ann", "ann@example.com", :colleague)
    admin.send(inviting)
    var id = id_of(admin, "ann")
    for step in steps {
      wait(10m)  // so that the limit on mail doesn't hold a new link back
      _ = match step {
        :invite => admin.post_call(inviting)
        :accept =>
          anonymous().post_call(Server.reset.set_password(mailed_code("ann", since), "a-password"))
        :disable => admin.post_call(Server.people.set_disabled(id, true))
        :enable => admin.post_call(Server.people.set_disabled(id, false))
        :withdraw => admin.post_call(Server.people.withdraw(id))
      }

      listed = admin.send(Server.people.list()).first_where(it => it.email == "ann@example.com")
      if listed is some(ann) { id = ann.id }
      expect is_active(admin, id)
        == (listed is some(ann) and not ann.is_invited and not ann.is_disabled)
    }
  })
}

// ## Names

const taken = "Someone already has that name."

// Returns what they're told, or "" if it's accepted.
fn renames(worker: Worker, name: Str) -> Text {
  old_name = worker.client.send(Server.account.me()).name
  worker.refusal(Server.account.rename(Edit.of(old_name, name)))
}

test "nobody can take a name that someone else has, or be invited by it" with scenarios {
  play(() => {
    (bo, cy, maya) = (hire("Bo"), hire("Cy"), hire("Maya", :manager))
    expect renames(bo, "Maya") == taken and renames(bo, " maya ") == taken
    expect renames(bo, "BO") == ""

    maya.disables(cy)
    (since, accounts) = (checkpoint(), maya.client.send(Server.people.list()))
    expect maya.refusal(Server.people.invite("cy", "new@example.com", :colleague)) == taken
    wait(10m)
    expect since.outgoing_calls("MAIL").is_empty()
    expect maya.client.send(Server.people.list()) == accounts

    for _ in 0..2 {
      maya.client.send(Server.people.invite("Di Park", "di@example.com", :colleague))
      wait(10m)
    }

    expect since.outgoing_calls("MAIL").size == 2 and renames(bo, "di  park") == taken
    maya.client.send(Server.people.withdraw(id_of(maya.client, "di")))
    expect renames(bo, "di  park") == ""
  })
}

test "a Turkish name that's taken is refused in other capitals" with scenarios {
  play(() => {
    (ann, bo, cy, maya) = (hire("Ann"), hire("Bo"), hire("Cy"), hire("Maya", :manager))
    expect renames(ann, "Ayşe Yıldız") == "" and renames(cy, "İpek") == ""
    for name in ["AYŞE YILDIZ", "Ayşe Yildiz", "ipek", "IPEK"] {
      expect renames(bo, name) == taken
      expect maya.refusal(Server.people.invite(name, "new@example.com", :colleague)) == taken
    }

    expect renames(bo, "Ayse Yıldız") == "" and renames(ann, "AYŞE YILDIZ") == ""
  })
}

test "an invitation can't be sent again under a taken name, and its first link still works"
    with scenarios {
  play(() => {
    maya = hire("Maya", :manager)
    since = checkpoint()
    maya.client.send(Server.people.invite("Di", "di@example.com", :colleague))
    code = mailed_code("di", since)
    expect maya.refusal(Server.people.invite("MAYA", "di@example.com", :colleague)) == taken
    anonymous().send(Server.reset.set_password(code, "a-password"))
    expect signed_in("di").send(Server.account.me()).name == "Di"
  })
}

test "of several people who ask for one name at once, one gets it" with scenarios {
  play(() => {
    workers = [hire("Maya", :manager), hire("Ann"), hire("Bo")]
    inviting = Server.people.invite("di", "di@example.com", :colleague)
    simulate(only: [], () => {
      told = tasks.map_index(3, i => if i == 0 {
        workers[i].refusal(inviting)
      } else {
        renames(workers[i], "Di")
      })

      expect told.sorted() == ["", taken, taken]
    })
  })
}

test "both forms say that a name is taken" with scenarios, test_tabs {
  play(() => {
    _ = hire("Ann")
    tab = hire("Maya", :manager).client.open_tab("/account")
    tab.type("Your name", "ann")
    tab.click("Save name")
    expect tab.is_visible(taken)
    tab.type("Your name", "Maya O")
    tab.click("Save name")
    expect tab.is_visible("Your name has been saved.") and not tab.is_visible(taken)

    tab.click("People")
    tab.click("Invite someone")
    tab.type("Their name", "Ann")
    tab.type("Their email", "other@example.com")
    tab.click("Invite")
    expect tab.is_visible(taken)
  })
}

test "an admin from the server's settings is never refused for their name" with scenarios {
  play(() => {
    start(["ADMIN_EMAIL=second@example.com"])
    expect signed_in("second").send(Server.people.list()).map(it => it.name) == ["Admin", "Admin"]
  })
}

// Saves someone whose name may be taken, as an earlier release could. The rules now allow that only
// for a new admin.
fn add_namesake(name: Str) {
  with saved_state.Store = database.open(state.store_options) {
    members.add_admin_from_env_with(
      "ADMIN_EMAIL",
      "ADMIN_PASSWORD",
      database,
      Role.admin.rank(),
      (draft, added) => {
        draft.state.people.insert(added.id, Person { name, has_joined: true })
      },
    )
  }
}

test "people who already share a name keep it, and can do all that they could" with scenarios {
  (one, other, capitals) = each(("Ann", "Ann", "ANN"), ("İpek", "ipek", "IPEK"))
  settings: [Str] = ["ADMIN_EMAIL=admin@example.com", "ADMIN_PASSWORD=a-password"]
  scenarios.run(
    main.main,
    settings: settings,
    other_programs: program => {
      add_namesake(if program == "add-first" { one } else { other })
      0
    },
    () => {
      kill()
      for name in ["first", "second"] {
        variables: Text = "ADMIN_EMAIL={name}@example.com ADMIN_PASSWORD=a-password"
        expect run_command(variables, program: "add-{name}").exit_code == 0
      }

      start([])
      admin = signed_in("admin")
      namesakes = ["first", "second"].map(name => {
        id = id_of(admin, name)
        admin.send(Server.people.set_role(id, :colleague))
        for is_disabled in [true, false] { admin.send(Server.people.set_disabled(id, is_disabled)) }
        Worker { client: signed_in(name), id }
      })

      for worker in namesakes {
        worker.client.send(Server.news.catch_up(Seen.of(news.Contents {})))
      }

      expect renames(namesakes[0], other) == "" and renames(namesakes[0], capitals) == ""
      expect renames(namesakes[0], "{one} B") == "" and renames(namesakes[0], one) == taken
    },
  )
}
