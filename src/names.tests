// state.tests has the tests that break the rule on names.
import calls { Edit, Seen }
import tasks
import test_tabs
import server/members
import server/saved_state
import server/scenarios { anonymous, checkpoint, kill, run_command, start, wait }
import ./account { mailed_code, signed_in }
import ./main { play }
import ./news
import ./office { Worker, hire }
import ./people { id_of }
import ./reset
import ./state { database, Person }

// ## Which spellings are the same name

test "names are compared without regard to case or extra spaces, but letter for letter" {
  same = each("ZOË PARK", " zoë   park ", "Zoë\u{a0}Park\t", "Zoe\u{308} Park")
  expect name_key(same) == name_key("Zoë Park")
  different = each("Zoe Park", "ZoëPark", "Zoë P\u{430}rk")
  expect name_key(different) != name_key("Zoë Park")
}

// The text in capitals and in small letters, by Unicode's default rules and by Turkish ones.
fn other_cases(text: Str) -> List<Text> {
  [
    unicode.upper(text),
    unicode.lower(text),
    unicode.upper(text.replace("i", "İ")),
    unicode.lower(text.replace("İ", "i").replace("I", "ı")),
  ]
}

test "any letter that has a case makes the same name in every case, with or without an accent" {
  accent = each("", "\u{301}", "\u{307}", "\u{323}")
  for code in 0..0x20000 {
    letter = Char.of(code) else continue
    if not unicode.is_upper(letter) and not unicode.is_lower(letter) { continue }
    name = "{letter}{accent}"
    parts = unicode.nfd(name)

    // The capital of Greek's iota below is a letter of its own, which would take a later accent.
    whole = if parts.contains("\u{345}") { parts } else { name }
    for other in other_cases(whole) + other_cases(parts) {
      expect (name, name_key(other)) == (name, name_key(name))
    }
  }
}

test "i, I, ı and İ are one letter, and other accents still count" {
  expect Set.of(["i", "I", "ı", "İ", "I\u{307}"].map(it => name_key("L{it}v"))).size == 1
  apart = ["Liv", "Lív", "Lïv", "Lîv", "Lịv", "Llv", "Liz", "Liż", "L\u{307}iv", "Liiv"]
  expect Set.of(apart.map(it => name_key(it))).size == apart.size
}

// ## Renaming and inviting

const taken = "Someone already has that name."

// Returns what they're told, or "" if it's accepted.
fn renames(worker: Worker, name: Str) -> Text {
  old_name = worker.client.send(Server.account.me()).name
  worker.refusal(Server.account.rename(Edit.of(old_name, name)))
}

test "nobody can take a name that someone else has, or be invited by it" with scenarios {
  play(() => {
    (bo, cy, maya) = (hire("Bo"), hire("Cy"), hire("Maya", :manager))
    expect renames(bo, "Maya") == taken and renames(bo, " maya ") == taken
    expect renames(bo, "BO") == ""

    maya.disables(cy)
    (since, accounts) = (checkpoint(), maya.client.send(Server.people.list()))
    expect maya.refusal(Server.people.invite("cy", "new@example.com", :colleague)) == taken
    wait(10m)
    expect since.outgoing_calls("MAIL").is_empty()
    expect maya.client.send(Server.people.list()) == accounts

    for _ in 0..2 {
      maya.client.send(Server.people.invite("Di Park", "di@example.com", :colleague))
      wait(10m)
    }

    expect since.outgoing_calls("MAIL").size == 2 and renames(bo, "di  park") == taken
    maya.client.send(Server.people.withdraw(id_of(maya.client, "di")))
    expect renames(bo, "di  park") == ""
  })
}

test "a Turkish name that's taken is refused in other capitals" with scenarios {
  play(() => {
    (ann, bo, cy, maya) = (hire("Ann"), hire("Bo"), hire("Cy"), hire("Maya", :manager))
    expect renames(ann, "Ayşe Yıldız") == "" and renames(cy, "İpek") == ""
    for name in ["AYŞE YILDIZ", "Ayşe Yildiz", "ipek", "IPEK"] {
      expect renames(bo, name) == taken
      expect maya.refusal(Server.people.invite(name, "new@example.com", :colleague)) == taken
    }

    expect renames(bo, "Ayse Yıldız") == "" and renames(ann, "AYŞE YILDIZ") == ""
  })
}

test "an invitation can't be sent again under a taken name, and its first link still works"
    with scenarios {
  play(() => {
    maya = hire("Maya", :manager)
    since = checkpoint()
    maya.client.send(Server.people.invite("Di", "di@example.com", :colleague))
    code = mailed_code("di", since)
    expect maya.refusal(Server.people.invite("MAYA", "di@example.com", :colleague)) == taken
    anonymous().send(Server.reset.set_password(code, "a-password"))
    expect signed_in("di").send(Server.account.me()).name == "Di"
  })
}

test "of several people who ask for one name at once, one gets it" with scenarios {
  play(() => {
    workers = [hire("Maya", :manager), hire("Ann"), hire("Bo")]
    inviting = Server.people.invite("di", "di@example.com", :colleague)
    simulate(only: [], () => {
      told = tasks.map_index(3, i => if i == 0 {
        workers[i].refusal(inviting)
      } else {
        renames(workers[i], "Di")
      })

      expect told.sorted() == ["", taken, taken]
    })
  })
}

test "both forms say that a name is taken" with scenarios, test_tabs {
  play(() => {
    _ = hire("Ann")
    tab = hire("Maya", :manager).client.open_tab("/account")
    tab.type("Your name", "ann")
    tab.click("Save name")
    expect tab.is_visible(taken)
    tab.type("Your name", "Maya O")
    tab.click("Save name")
    expect tab.is_visible("Your name has been saved.") and not tab.is_visible(taken)

    tab.click("People")
    tab.click("Invite someone")
    tab.type("Their name", "Ann")
    tab.type("Their email", "other@example.com")
    tab.click("Invite")
    expect tab.is_visible(taken)
  })
}

test "an admin from the server's settings is never refused for their name" with scenarios {
  play(() => {
    start(["ADMIN_EMAIL=second@example.com"])
    expect signed_in("second").send(Server.people.list()).map(it => it.name) == ["Admin", "Admin"]
  })
}

// Saves someone whose name may be taken, as an earlier release could. The rules now allow that only
// for a new admin.
fn add_namesake(name: Str) {
  with saved_state.Store = database.open(state.store_options) {
    members.add_admin_from_env_with(
      "ADMIN_EMAIL",
      "ADMIN_PASSWORD",
      database,
      Role.admin.rank(),
      (draft, added) => {
        draft.state.people.insert(added.id, Person { name, has_joined: true })
      },
    )
  }
}

test "people who already share a name keep it, and can do all that they could" with scenarios {
  (one, other, capitals) = each(("Ann", "Ann", "ANN"), ("İpek", "ipek", "IPEK"))
  settings: [Str] = ["ADMIN_EMAIL=admin@example.com", "ADMIN_PASSWORD=a-password"]
  scenarios.run(
    main.main,
    settings: settings,
    other_programs: program => {
      add_namesake(if program == "add-first" { one } else { other })
      0
    },
    () => {
      kill()
      for name in ["first", "second"] {
        variables: Text = "ADMIN_EMAIL={name}@example.com ADMIN_PASSWORD=a-password"
        expect run_command(variables, program: "add-{name}").exit_code == 0
      }

      start([])
      admin = signed_in("admin")
      namesakes = ["first", "second"].map(name => {
        id = id_of(admin, name)
        admin.send(Server.people.set_role(id, :colleague))
        for is_disabled in [true, false] { admin.send(Server.people.set_disabled(id, is_disabled)) }
        Worker { client: signed_in(name), id }
      })

      for worker in namesakes {
        worker.client.send(Server.news.catch_up(Seen.of(news.Contents {})))
      }

      expect renames(namesakes[0], other) == "" and renames(namesakes[0], capitals) == ""
      expect renames(namesakes[0], "{one} B") == "" and renames(namesakes[0], one) == taken
    },
  )
}
