import calls { Edit }
import test_tabs { css }
import server/scenarios { kill, move_clock, start, wait }
import ../share/roster { march }
import ./main { play }
import ./office { hire }
import ./team

with scenarios, test_tabs

test "an owner returns to their unfinished work, with notes from each holder" {
  play(() => {
    (ann, bo, cy) = (hire("Ann"), hire("Bo"), hire("Cy"))
    (payroll, audit, _) = (ann.adds("Payroll", 2), ann.adds("Audit", 9), ann.adds("Untouched", 10))
    ann.finishes(ann.adds("Her own doing", 1))
    ann.goes_away(1, 2, bo)
    bo.goes_away(2, 2, cy)
    ann.adds_note(audit, "Her own note")
    bo.adds_note(audit, "I've asked for the files")
    wait(24h)
    cy.adds_note(audit, "They've come")
    cy.finishes(payroll)
    expect ann.client.send(Server.news.unread()) is none

    wait(24h)
    tab = ann.client.open_tab("/")
    expect tab.is_visible("Welcome back")
      and tab.is_visible("You have 2 unfinished tasks back on your list.")
    expect tab.texts(css("#own .task-title")) == ["Audit", "Untouched"]
    expect tab.texts(css(".news .task-title")) == ["Audit", "Payroll"]
    expect tab.texts(css(".news .badge")) == ["Due Tue, Mar 9", "Finished by Cy on Mar 2"]
    expect tab.texts(css(".note small")) == ["Bo · Mon, Mar 1", "Cy · Tue, Mar 2"]
    expect tab.texts(css(".note p")) == ["I've asked for the files", "They've come"]

    tab.click("I've caught up")
    tab.reload()
    expect tab.count(css(".news")) == 0
    expect tab.texts(css(".latest-note")) == ["Cy: They've come"]
  })
}

test "someone who comes back early finds the notes too, even on their first day" {
  play(() => {
    (ann, bo) = (hire("Ann"), hire("Bo"))
    ann.goes_away(1, 9, bo)
    bo.adds_note(ann.adds("Payroll", 5), "Half done")
    (later, heading) = each((1h, "News about your tasks"), (24h, "Welcome back"))
    wait(later)
    tab = ann.client.open_tab("/")
    tab.click("I'm back")
    tab.click("End it")
    expect tab.is_visible(heading) and tab.texts(css(".note p")) == ["Half done"]
    expect tab.is_visible("Finish Payroll")
  })
}

test "catching up doesn't hide a note that wasn't on the screen, or repeat one that was" {
  play(() => {
    (ann, maya) = (hire("Ann"), hire("Maya", :manager))
    payroll = ann.adds("Payroll", 5)
    maya.adds_note(payroll, "First")
    stale = ann.client.send(Server.news.unread()) else never
    wait(1s)
    maya.adds_note(payroll, "Second")
    expect ann.refusal(Server.news.catch_up(Seen.of(stale.contents))).contains("changed")

    wait(1s)
    tab = ann.client.open_tab("/")
    tab.click("I've caught up")
    maya.adds_note(payroll, "Third")
    tab.reload()
    expect tab.texts(css(".note p")) == ["Third"]
  })
}

test "catching up doesn't hide an older note on a task that has only just become theirs" {
  play(() => {
    (ann, maya) = (hire("Ann"), hire("Maya", :manager))
    audit = maya.adds("Audit", 9)
    maya.adds_note(audit, "Older")
    wait(1s)
    maya.adds_note(ann.adds("Payroll", 5), "Newer")
    tab = ann.client.open_tab("/")
    expect tab.texts(css(".note p")) == ["Newer"]
    tab.set_network(:late_request(2s))
    tab.click("I've caught up")
    maya.reassigns(audit, to: ann)
    wait(5s)
    tab.set_network(:ok)
    tab.reload()
    expect tab.texts(css(".note p")) == ["Newer", "Older"]
  })
}

test "a reassigned task's notes are news only if they're from after the last catch-up" {
  play(() => {
    (ann, bo, maya) = (hire("Ann"), hire("Bo"), hire("Maya", :manager))
    payroll = ann.adds_payroll()
    bo.goes_away(1, 1, none)
    wait(24h)
    ann.adds_note(payroll, "Ask Finance")
    tab = bo.client.open_tab("/")
    tab.click("I've caught up")
    maya.reassigns(payroll, to: bo)
    tab.reload()
    expect tab.count(css(".news")) == 0 and tab.texts(css(".latest-note")) == ["Ann: Ask Finance"]

    maya.adds_note(payroll, "Yours now")
    tab.reload()
    expect tab.texts(css(".news h2")) == ["News about your tasks"]
    expect tab.texts(css(".news .note p")) == ["Yours now"]
  })
}

test "the news isn't lost or stuck when the server's clock is set back" {
  play(() => {
    (ann, bo) = (hire("Ann"), hire("Bo"))
    (payroll, audit) = (ann.adds("Payroll", 5), ann.adds("Audit", 9))
    move_clock(72h)
    ann.client.send(Server.news.catch_up(Seen.of(Contents {})))
    kill()
    move_clock(-72h)
    start([])
    ann.goes_away(1, 1, bo)
    bo.adds_note(payroll, "Half done")
    bo.finishes(audit)
    wait(24h)
    move_clock(1h)
    hire("Maya", :manager).adds_note(payroll, "Thanks")
    move_clock(-1h)

    tab = ann.client.open_tab("/")
    expect tab.texts(css(".news .task-title")) == ["Payroll", "Audit"]
    expect tab.texts(css(".note p")) == ["Half done", "Thanks"]
    tab.click("I've caught up")
    expect tab.count(css(".news")) == 0
  })
}

test "an owner is welcomed after each absence, even if nobody left a note" {
  play(() => {
    ann = hire("Ann")
    for day in [1, 2] {
      ann.goes_away(day, day, none)
      wait(24h)
      tab = ann.client.open_tab("/")
      expect tab.is_visible("Welcome back")
      tab.click("I've caught up")
      tab.close()
    }
  })
}

test "nobody is welcomed back from an absence that's still to come" {
  play(() => {
    ann = hire("Ann")
    ann.goes_away(2, 3, none)
    expect ann.client.send(Server.news.unread()) is none
  })
}

test "the welcome and the days in it go by the team's time zone" {
  play(() => {
    (ann, maya) = (hire("Ann"), hire("Maya", :manager))
    _ = maya.client.send(Server.team.set_time_zone(Edit.of("UTC", "Asia/Tokyo")))
    payroll = ann.adds("Payroll", 5)
    ann.goes_away(2, 2, maya)
    wait(7h)  // It's March 2 in Tokyo, and still March 1 in UTC.
    maya.adds_note(payroll, "Sent")
    maya.finishes(payroll)

    wait(24h)
    tab = ann.client.open_tab("/")
    expect tab.is_visible("Welcome back") and tab.is_visible("Finished by Maya on Mar 2")
    expect tab.texts(css(".note small")) == ["Maya · Tue, Mar 2"]
    tab.click("I've caught up")
    expect tab.count(css(".news")) == 0
  })
}

test "someone who last caught up under an earlier release goes by the time" {
  noon = march(3).start_of_day() + 12h
  ann = Person { name: "Ann", has_joined: true, caught_up_at: noon }
  expect ann.caught_up_before("", noon) and not ann.caught_up_before("9", noon - 1s)
}
