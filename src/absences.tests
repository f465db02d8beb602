import json { Json }
import tasks
import test_tabs { css, in_row }
import server/scenarios { stored_rows, wait }
import ../share/roster { march }
import ./desk
import ./gaps
import ./main { play }
import ./office { Worker, changing_absence, days, first_admin, hire }
import ./people
import ./team

with scenarios

test "absences may touch, but can't share a day" {
  play(() => {
    (ann, bo) = (hire("Ann"), hire("Bo"))
    ann.goes_away(5, 9, bo)
    for (first, last) in [(3, 5), (9, 12), (6, 7), (2, 20)] {
      expect ann.refusal(Server.absences.add(ann.id, days(first, last, none)))
        == "That overlaps the absence from 2027-03-05 to 2027-03-09."
    }

    bo.goes_away(5, 9, none)
    ann.goes_away(10, 12, none)
    first = ann.absences()[0]
    expect first.leave == days(5, 9, bo)
    expect ann.refusal(changing_absence(first, days(5, 10, bo)))
      == "That overlaps the absence from 2027-03-10 to 2027-03-12."
    expect ann.refusal(changing_absence(first, days(4, 9, bo))) == ""
  })
}

test "of several overlapping absences that are sent at once, one is saved" {
  play(() => {
    (ann, maya) = (hire("Ann"), hire("Maya", :manager))
    simulate(only: [], () => {
      _ = tasks.map_index(4, i => {
        sender = if i % 2 == 0 { ann } else { maya }
        sender.refusal(Server.absences.add(ann.id, days(2 + i, 9, none)))
      })

      expect ann.absences().size == 1
    })
  })
}

test "a deputy has to be someone else who is on the team" {
  play(() => {
    (ann, bo, admin) = (hire("Ann"), hire("Bo"), first_admin())
    admin.disables(bo)
    admin.client.send(Server.people.invite("Cy", "cy@example.com", :colleague))
    invitee = admin.client.send(Server.people.list()).first_where(it => it.is_invited) else never
    expect ann.refusal(Server.absences.add(ann.id, days(2, 3, ann)))
      == "Nobody can be their own deputy."
    for deputy_id in [bo.id, invitee.id, Text("nobody")] {
      expect ann.refusal(Server.absences.add(ann.id, Leave { ..days(2, 3, none), deputy_id }))
        == "That deputy isn't on the team. Choose someone else."
    }
  })
}

test "only a manager can enter, change or end someone else's absence" {
  play(() => {
    (ann, bo, maya) = (hire("Ann"), hire("Bo"), hire("Maya", :manager))
    refused = "Only a manager can do that for someone else."
    expect bo.refusal(Server.absences.add(ann.id, days(1, 3, none))) == refused
    maya.client.send(Server.absences.add(ann.id, days(1, 3, none)))
    sick = ann.absences()[0]
    expect sick.entered_by == maya.id
    expect bo.refusal(changing_absence(sick, days(1, 3, bo))) == refused
    expect bo.refusal(Server.absences.end(Seen.of(sick))) == refused
    maya.removes_absence(sick)
    expect ann.absences().is_empty()
  })
}

test "an absence says who last changed it" {
  play(() => {
    (ann, maya) = (hire("Ann"), hire("Maya", :manager))
    ann.goes_away(1, 3, none)
    for (editor, leave) in [(maya, days(1, 3, maya)), (ann, days(1, 4, maya))] {
      saved = ann.absences()[0]
      editor.changes_absence(saved, leave)
      expect ann.absences().map(it => (it.leave, it.entered_by)) == [(leave, editor.id)]
    }
  })
}

test "an invitee can't be away, and leaves the roster if their invitation is withdrawn" {
  play(() => {
    maya = hire("Maya", :manager)
    maya.client.send(Server.people.invite("Cy", "cy@example.com", :colleague))
    invitee = maya.client.send(Server.people.list()).first_where(it => it.is_invited) else never
    expect maya.refusal(Server.absences.add(invitee.id, days(2, 3, none)))
      == "That person isn't on the team."
    maya.client.send(Server.people.withdraw(invitee.id))
    expect not maya.client.send(Server.team.current()).roster.ids().has(invitee.id)
  })
}

test "an absence can't be changed from a screen that's behind, or once it's over" {
  play(() => {
    ann = hire("Ann")
    ann.goes_away(1, 1, none)
    stale = ann.absences()[0]
    ann.changes_absence(stale, days(1, 2, none))
    expect ann.refusal(Server.absences.end(Seen.of(stale))).contains("changed")
    expect ann.refusal(changing_absence(stale, days(1, 9, none))).contains("changed")

    latest = ann.absences()[0]
    wait(48h)
    expect ann.refusal(Server.absences.end(Seen.of(latest))) == "That absence is already over."
    expect ann.refusal(Server.absences.add(ann.id, days(2, 2, none)))
      == "Those days have already passed."
  })
}

fn one_day_after(day_count: Int) -> Leave {
  day = march(1).plus_days(day_count) else panic("that's within the calendar")
  Leave { first_day: day, last_day: day, deputy_id: none }
}

test "someone can plan an absence for each day of a year, but no more" {
  set_time_limit(5m)
  play(() => {
    (ann, bo) = (hire("Ann"), hire("Bo"))
    for day in 0..366 {
      ann.client.send(Server.absences.add(ann.id, one_day_after(day)))
    }

    one_more = Server.absences.add(ann.id, one_day_after(366))
    expect ann.refusal(one_more) == "Nobody can have more than 366 absences planned."
    bo.goes_away(1, 1, none)

    // Those that she has can still be changed, and one that's over no longer counts.
    first = ann.absences()[0]
    expect ann.refusal(changing_absence(first, days(1, 1, bo))) == ""
    wait(24h)
    expect ann.refusal(one_more) == ""
  })
}

// ## Through the page

test "the form shows where everyone's work would go, before it's saved" with test_tabs {
  play(() => {
    (ann, bo, cy) = (hire("Ann"), hire("Bo"), hire("Cy"))
    bo.goes_away(5, 6, cy)
    cy.goes_away(6, 7, ann)
    tab = ann.client.open_tab("/away")
    expect tab.is_visible("You have no time away planned.")
    tab.click("Plan time away")
    tab.type("First day", "2027-03-03")
    tab.type("Last day", "2027-03-08")
    tab.type("Deputy", "Bo")
    own: List<Text> = [
      "Mar 3 – Mar 4 Ann → Bo",
      "Mar 5 Ann → Bo → Cy",
      "Mar 6 Ann → Bo → Cy → Uncovered: loop",
      "Mar 7 – Mar 8 Ann → Bo",
    ]
    others: List<Text> = [
      "Mar 6 Bo → Cy → Ann → Uncovered: loop",
      "Mar 6 Cy → Ann → Bo → Uncovered: loop",
      "Mar 7 Cy → Ann → Bo",
    ]
    expect tab.texts(css(".preview li")) == own + others
    tab.click("Save")
    expect tab.texts(css("#own-absences li")) == own
    expect tab.texts(css("#other-absences h3")) == ["Bo, Mar 5 – Mar 6", "Cy, Mar 6 – Mar 7"]
    expect tab.count(css("#other-absences button")) == 0
  })
}

test "an absence that ends before it starts is explained" with test_tabs {
  play(() => {
    tab = hire("Ann").client.open_tab("/away")
    tab.click("Plan time away")
    tab.type("First day", "2027-03-08")
    tab.type("Last day", "2027-03-03")
    tab.click("Save")
    expect tab.is_visible("The last day can't be before the first.")
  })
}

test "someone changes their deputy, and later comes back early" with test_tabs {
  play(() => {
    (ann, bo) = (hire("Ann"), hire("Bo"))
    ann.goes_away(2, 9, bo)
    wait(48h)
    tab = ann.client.open_tab("/away")
    tab.click("Change Mar 2 – Mar 9")
    tab.type("Deputy", "Nobody")
    expect tab.texts(css(".preview li")) == ["Mar 3 – Mar 9 Ann → Uncovered: dead end"]
    tab.click("Save")
    expect tab.texts(css("#own-absences li")) == ["Mar 3 – Mar 9 Ann → Uncovered: dead end"]
    tab.click("I'm back")
    tab.click("End it")
    expect ann.client.send(Server.team.current()).roster.holder(ann.id, march(3)) == ann.id
  })
}

test "a manager enters a sick day, and the absence says so" with test_tabs {
  play(() => {
    ann = hire("Ann")
    tab = hire("Maya", :manager).client.open_tab("/away")
    tab.click("Plan time away")
    tab.type("Who is away", "Ann")
    tab.type("First day", "2027-03-01")
    tab.type("Last day", "2027-03-01")
    tab.type("Deputy", "Maya")
    tab.click("Save")
    expect tab.texts(css("#other-absences li")) == ["Mar 1 Ann → Maya"]
    expect ann.client.open_tab("/away").is_visible("Last changed by Maya")
  })
}

test "a deputy is dropped if the manager then picks them as the one who is away" with test_tabs {
  play(() => {
    _ = hire("Bo")
    tab = hire("Maya", :manager).client.open_tab("/away")
    tab.click("Plan time away")
    for field in ["First day", "Last day"] { tab.type(field, "2027-03-02") }
    tab.type("Deputy", "Bo")
    tab.type("Who is away", "Bo")
    expect tab.texts(css(".preview li")) == ["Mar 2 Bo → Uncovered: dead end"]
  })
}

test "the form saves just what it shows, however the manager changes their mind" with test_tabs {
  (first, deputy, person) = (each("Ann", "Maya"), each("Nobody", "Bo"), each("Ann", "Bo", "Maya"))
  play(() => {
    (_, _, maya) = (hire("Ann"), hire("Bo"), hire("Maya", :manager))
    tab = maya.client.open_tab("/away")
    tab.click("Plan time away")
    for field in ["First day", "Last day"] { tab.type(field, "2027-03-02") }
    tab.type("Who is away", first)
    tab.type("Deputy", deputy)
    tab.type("Who is away", person)
    shown = (tab.value("Who is away"), tab.value("Deputy"))
    preview = tab.texts(css(".preview li"))
    expect shown.1.is_empty() == (deputy == "Nobody" or deputy == person)

    tab.click("Save")
    saved = maya.client.send(Server.team.current()).roster.absences()
    expect saved.map(it => (it.person_id, Text(it.leave.deputy_id else ""))) == [shown]
    expect tab.texts(css(".absence li")) == preview
  })
}

test "someone whose deputy has left is asked to choose another" with test_tabs {
  play(() => {
    (ann, bo) = (hire("Ann"), hire("Bo"))
    ann.goes_away(2, 2, bo)
    first_admin().disables(bo)
    tab = ann.client.open_tab("/away")
    tab.click("Change Mar 2")
    tab.click("Save")
    expect tab.is_visible("That deputy isn't on the team. Choose someone else.")
    tab.type("Deputy", "Admin")
    tab.click("Save")
    expect tab.texts(css("#own-absences li")) == ["Mar 2 Ann → Admin"]
  })
}

// ## Coming back

// Three absences in a row, and another after one free day.
fn plan_split_vacation(ann: Worker, bo: Worker, cy: Worker) {
  ann.goes_away(2, 5, bo)
  ann.goes_away(6, 9, cy)
  ann.goes_away(10, 12, none)
  ann.goes_away(14, 16, bo)
}

data StoredDays { first_day: Int, last_day: Int }
data StoredAbsence { person_id: Text, leave: StoredDays }

StoredDays is Json
StoredAbsence is Json

// No query shows an absence that's over, so this reads their days in March from the disk.
fn recorded(worker: Worker) -> List<(Int, Int)> {
  end_of_february = 20_877  // in days since 1970
  stored_rows("absences")
    .map(row => json.decode<StoredAbsence>(row.value))
    .filter(it => it.person_id == worker.id)
    .map(it => (it.leave.first_day - end_of_february, it.leave.last_day - end_of_february))
    .sorted()
}

test "coming back ends every absence that follows without a free day" with test_tabs {
  play(() => {
    (ann, bo, cy, maya) = (hire("Ann"), hire("Bo"), hire("Cy"), hire("Maya", :manager))
    plan_split_vacation(ann, bo, cy)
    _ = ann.adds("Payroll", 11)
    wait(72h)
    expect maya.client.send(Server.gaps.count()) == 1
    tab = ann.client.open_tab(each("/", "/away"))
    tab.click("I'm back")
    expect tab.has_text(css("dialog"), "every day through Fri, Mar 12.")
    tab.click("End it")
    expect recorded(ann) == [(2, 3), (14, 16)]
    expect ann.absences().map(it => it.leave) == [days(14, 16, bo)]
    expect maya.client.send(Server.gaps.list()).when_due.is_empty()
    expect cy.client.send(Server.desk.today()).coming.is_empty()
  })
}

// Each absence begins after a free day, or straight after the one before.
data Part { is_after_free_day: Bool, extra_days: ExtraDays }
type ExtraDays = Int where 0 <= it <= 2
type Parts = List<Part> where it.size <= 5

test "coming back frees just the days from today until the first free one" (parts: Parts) {
  today = each(1, 2, 4)
  play(() => {
    var planned: List<(Int, Int)> = [(1, 2)], last = 2
    for part in parts {
      first = last + if part.is_after_free_day { 2 } else { 1 }
      last = first + part.extra_days
      planned.push((first, last))
    }

    // They're entered last first, so that their order on the server is no help.
    ann = hire("Ann")
    for span in reverse planned { ann.goes_away(span.0, span.1, none) }
    wait(24h * (today - 1))
    var free_day = today
    while planned.any(it => it.0 <= free_day <= it.1) { free_day += 1 }
    expect (ann.refusal(ann.coming_back()) == "") == (free_day > today)
    past = planned.filter(it => it.0 < today).map(it => (it.0, min(it.1, today - 1)))
    expect recorded(ann) == past + planned.filter(it => it.0 > free_day)
  })
}

test "Remove takes one absence alone, and a manager can bring someone back" with test_tabs {
  play(() => {
    (ann, maya) = (hire("Ann"), hire("Maya", :manager))
    plan_split_vacation(ann, hire("Bo"), hire("Cy"))
    wait(72h)
    own = ann.client.open_tab("/away")
    own.click(css("#own-absences article:nth-of-type(2) button", text: "Remove"))
    own.click("Remove it")
    expect recorded(ann) == [(2, 5), (10, 12), (14, 16)]

    office = maya.client.open_tab("/away")
    office.click("They're back")
    expect office.has_text(css("dialog"), "every day through Fri, Mar 5.")
    office.click("End it")
    expect recorded(ann) == [(2, 3), (10, 12), (14, 16)]
  })
}

test "coming back is refused if an absence joins the rest while it's being confirmed"
    with test_tabs {
  play(() => {
    (ann, maya) = (hire("Ann"), hire("Maya", :manager))
    ann.goes_away(2, 5, none)
    wait(72h)
    tab = ann.client.open_tab(each("/", "/away"))
    tab.click("I'm back")
    maya.client.send(Server.absences.add(ann.id, days(6, 9, none)))
    wait(each(0s, 5s, 15m))
    expect tab.has_text(css("dialog"), "every day through Fri, Mar 5.")
    tab.click("End it")
    expect tab.has_text(css("body"), "changed") and recorded(ann) == [(2, 5), (6, 9)]

    tab.click("I'm back")
    expect tab.has_text(css("dialog"), "every day through Tue, Mar 9.")
    tab.click("End it")
    expect recorded(ann) == [(2, 3)]
  })
}

test "Remove's question goes if the absence begins, and doesn't turn into coming back"
    with test_tabs {
  play(() => {
    ann = hire("Ann")
    ann.goes_away(2, 5, none)
    ann.goes_away(6, 9, none)
    wait(14h + 59m)
    tab = ann.client.open_tab("/away")
    tab.click(css("#own-absences article:nth-of-type(1) button", text: "Remove"))
    wait(3m)
    expect not tab.is_visible("Remove it") and tab.is_visible("I'm back")
    expect recorded(ann) == [(2, 5), (6, 9)]
  })
}

type Meanwhile = new_deputy | shorten | remove | fill_free_day | change_later | colleague_leaves

test "coming back is refused just if that time away has changed since it was shown" {
  meanwhile = each(Meanwhile.all)
  play(() => {
    (ann, bo, cy) = (hire("Ann"), hire("Bo"), hire("Cy"))
    plan_split_vacation(ann, bo, cy)
    wait(72h)
    (stale, shown) = (ann.coming_back(), ann.absences())
    match meanwhile {
      :new_deputy => ann.changes_absence(shown[1], days(6, 9, bo))
      :shorten => ann.changes_absence(shown[2], days(10, 11, none))
      :remove => ann.removes_absence(shown[1])
      :fill_free_day => ann.goes_away(13, 13, none)
      :change_later => ann.changes_absence(shown[3], days(14, 20, bo))
      :colleague_leaves => bo.goes_away(13, 13, none)
    }

    before = recorded(ann)
    if meanwhile is :change_later | :colleague_leaves {
      expect ann.refusal(stale) == "" and recorded(ann) == [(2, 3), before[3]]
    } else {
      expect ann.refusal(stale).contains("changed since you saw it") and recorded(ann) == before
    }
  })
}

test "only a manager can bring someone else back, and only if they're away" {
  play(() => {
    (ann, bo, maya) = (hire("Ann"), hire("Bo"), hire("Maya", :manager))
    ann.goes_away(2, 3, bo)
    expect maya.refusal(ann.coming_back()) == "That person isn't away today."
    ann.goes_away(1, 1, bo)
    expect bo.refusal(ann.coming_back()) == "Only a manager can do that for someone else."
    expect maya.refusal(ann.coming_back()) == "" and recorded(ann).is_empty()
  })
}

test "an absence that's entered just as someone comes back is never given up unseen" {
  play(() => {
    (ann, maya) = (hire("Ann"), hire("Maya", :manager))
    ann.goes_away(1, 2, none)
    ann.goes_away(3, 5, none)
    sent = [(ann, ann.coming_back()), (maya, Server.absences.add(ann.id, days(6, 9, none)))]
    simulate(only: [], () => {
      told = tasks.map_index(2, i => sent[i].0.refusal(sent[i].1))
      expect recorded(ann) == if told[0] == "" { [(6, 9)] } else { [(1, 2), (3, 5), (6, 9)] }
    })
  })
}

// ## Someone who has left

const goes_back = "The work that's lent goes back to its owner today."
const goes_uncovered = "Ann has left, so the work that this passes on will be uncovered."

test "ending the time away of someone who has left says that their work will be uncovered"
    with test_tabs {
  play(() => {
    (ann, bo, cy, maya) = (hire("Ann"), hire("Bo"), hire("Cy"), hire("Maya", :manager))
    _ = ann.adds_payroll()
    for worker in [ann, cy] { worker.goes_away(1, 9, bo) }
    maya.disables(ann)
    tab = maya.client.open_tab("/away")
    expect tab.texts(in_row("Ann, Mar 1 – Mar 9", css("button"))) == ["Change", "End time away"]
    expect tab.texts(in_row("Cy, Mar 1 – Mar 9", css("button"))) == ["Change", "They're back"]

    expect bo.client.open_tab("/").texts(css(".task-title")) == ["Payroll"]
    tab.click("End time away")
    expect tab.is_visible("This gives up every day through Tue, Mar 9. {goes_uncovered}")
    tab.click("End it")
    expect recorded(ann).is_empty() and bo.client.open_tab("/").count(css(".task-title")) == 0

    wait(1s)
    tab.click("They're back")
    expect tab.is_visible("This gives up every day through Tue, Mar 9. {goes_back}")
    tab.visit("/uncovered")
    expect tab.texts(css("#when-due .task-title")) == ["Payroll"]
  })
}

type Timing = before_opening | behind_the_screen | while_asked | long_before_the_answer

test "time away is ended only under a confirmation that's true of who then holds the work"
    with test_tabs {
  (has_left, timing) = (each(true, false), each(Timing.all))
  play(() => {
    (ann, bo, maya, admin) = (hire("Ann"), hire("Bo"), hire("Maya", :manager), first_admin())
    payroll = ann.adds_payroll()
    ann.goes_away(1, 9, bo)
    if not has_left { admin.disables(ann) }
    changing = Server.people.set_disabled(ann.id, has_left)
    ending = css(".absence button:last-child")

    if timing is :before_opening { admin.client.send(changing) }
    tab = maya.client.open_tab("/away")
    if timing is :behind_the_screen { admin.client.send(changing) }
    tab.click(ending)
    if timing is :while_asked | :long_before_the_answer { admin.client.send(changing) }
    if timing is :long_before_the_answer { wait(15m) }

    // A press that's refused works the second time.
    var told = tab.texts(css("dialog p")).join(" ")
    tab.click("End it")
    if timing is not :before_opening and not recorded(ann).is_empty() {
      tab.click(ending)
      told = tab.texts(css("dialog p")).join(" ")
      tab.click("End it")
    }

    holder = maya.card(payroll).today.holder
    expect recorded(ann).is_empty()
    expect told.ends_with(goes_back) == (holder == ann.id)
    expect told.ends_with(goes_uncovered) == (holder is none)
  })
}
