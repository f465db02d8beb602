import tasks
import server/scenarios { wait }
import ../share/roster { march }
import ./account { signed_in }
import ./main { play }
import ./office { days, hire }
import ./people

with scenarios

test "absences may touch, but can't share a day" {
  play(() => {
    (ann, bo) = (hire("Ann"), hire("Bo"))
    ann.goes_away(5, 9, bo)
    for (first, last) in [(3, 5), (9, 12), (6, 7), (2, 20)] {
      expect ann.refusal(Server.absences.add(ann.id, days(first, last, none)))
        == "That overlaps the absence from 2027-03-05 to 2027-03-09."
    }

    bo.goes_away(5, 9, none)
    ann.goes_away(10, 12, none)
    id = ann.absences()[0].id
    expect ann.refusal(Server.absences.change(id, Edit.of(days(5, 9, bo), days(5, 10, bo))))
      == "That overlaps the absence from 2027-03-10 to 2027-03-12."
    expect ann.refusal(Server.absences.change(id, Edit.of(days(5, 9, bo), days(4, 9, bo)))) == ""
  })
}

test "of several overlapping absences that are sent at once, one is saved" {
  play(() => {
    (ann, maya) = (hire("Ann"), hire("Maya", :manager))
    simulate(only: [], () => {
      _ = tasks.map_index(4, i => {
        sender = if i % 2 == 0 { ann } else { maya }
        sender.refusal(Server.absences.add(ann.id, days(2 + i, 9, none)))
      })

      expect ann.absences().size == 1
    })
  })
}

test "a deputy has to be someone else who is on the team" {
  play(() => {
    (ann, bo, admin) = (hire("Ann"), hire("Bo"), signed_in("admin"))
    admin.send(Server.people.set_disabled(bo.id, true))
    admin.send(Server.people.invite("Cy", "cy@example.com", :colleague))
    invitee = admin.send(Server.people.list()).first_where(it => it.is_invited) else never
    expect ann.refusal(Server.absences.add(ann.id, days(2, 3, ann)))
      == "Nobody can be their own deputy."
    for deputy_id in [bo.id, invitee.id, Text("nobody")] {
      expect ann.refusal(Server.absences.add(ann.id, Leave { ..days(2, 3, none), deputy_id }))
        == "That deputy isn't on the team. Choose someone else."
    }
  })
}

test "only a manager can enter, change or end someone else's absence" {
  play(() => {
    (ann, bo, maya) = (hire("Ann"), hire("Bo"), hire("Maya", :manager))
    refused = "Only a manager can do that for someone else."
    expect bo.refusal(Server.absences.add(ann.id, days(1, 3, none))) == refused
    maya.client.send(Server.absences.add(ann.id, days(1, 3, none)))
    sick = ann.absences()[0]
    expect sick.entered_by == maya.id
    expect bo.refusal(Server.absences.change(sick.id, Edit.of(sick.leave, days(1, 3, bo))))
      == refused
    expect bo.refusal(Server.absences.end(Seen.of(sick))) == refused
    maya.client.send(Server.absences.end(Seen.of(sick)))
    expect ann.absences().is_empty()
  })
}

test "an absence can't be changed from a screen that's behind, or once it's over" {
  play(() => {
    ann = hire("Ann")
    ann.goes_away(1, 1, none)
    stale = ann.absences()[0]
    _ = ann.client.send(Server.absences.change(stale.id, Edit.of(stale.leave, days(1, 2, none))))
    expect ann.refusal(Server.absences.end(Seen.of(stale))).contains("changed")
    expect ann.refusal(Server.absences.change(stale.id, Edit.of(stale.leave, days(1, 9, none))))
      .contains("changed")

    latest = ann.absences()[0]
    wait(48h)
    expect ann.refusal(Server.absences.end(Seen.of(latest))) == "That absence is already over."
    expect ann.refusal(Server.absences.add(ann.id, days(2, 2, none)))
      == "Those days have already passed."
  })
}
