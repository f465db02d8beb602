import test_tabs { BrowserTab, css }
import server/scenarios { becomes_true, kill, start, wait }
import ../share/roster { march }
import ./main { play }
import ./office { hire, repeating }

with scenarios, test_tabs

fn titles(tab: BrowserTab, part: Str) -> List<Text> { tab.texts(css("{part} .task-title")) }

test "a new colleague has nothing yet" {
  play(() => {
    tab = hire("Ann").client.open_tab("/")
    expect tab.is_visible("Monday, March 1, 2027 · You hold 0 tasks")
    expect tab.is_visible("You have no open tasks.") and tab.is_visible("Everyone is here.")
  })
}

test "work moves along the chain day by day, even across a restart" {
  play(() => {
    (ann, bo, cy) = (hire("Ann"), hire("Bo"), hire("Cy"))
    _ = (ann.adds("Audit", 9), ann.adds("Payroll", 2), bo.adds("Backups", 1))
    ann.finishes(ann.adds("Already done", 2))
    ann.goes_away(1, 3, bo)
    bo.goes_away(2, 2, cy)

    monday = bo.client.open_tab("/")
    expect monday.is_visible("Monday, March 1, 2027 · You hold 3 tasks, and are covering for Ann")
    expect titles(monday, "#own") == ["Backups"]
      and titles(monday, ".covering") == ["Payroll", "Audit"]
    expect monday.texts(css(".due")) == ["Due today", "Due tomorrow", "Due Tue, Mar 9"]
    expect monday.texts(css("#coming h3")) == ["Ann Mar 3"] and titles(monday, "#coming").is_empty()
    expect monday.texts(css("#away-today h3")) == ["Ann through Mar 3"]
    monday.close()
    expect cy.client.send(Server.desk.today()).coming
        .map(it => it.tasks.map(task => task.title).join(" "))
      == ["Payroll", ""]

    kill()
    wait(24h)
    start([])
    tuesday = cy.client.open_tab("/")
    expect tuesday.texts(css(".covering h2")) == ["Covering for Ann", "Covering for Bo"]
    expect titles(tuesday, ".covering") == ["Payroll", "Audit", "Backups"]
    owner = ann.client.open_tab("/")
    expect owner.is_visible("Tuesday, March 2, 2027 · You're away through Wed, Mar 3")
    expect owner.texts(css("#own hgroup .chain")) == ["Ann → Bo → Cy"]
    expect not owner.is_visible("Finish Payroll")
  })
}

test "a loan lasts for as long as the holder stays the same" {
  play(() => {
    (ann, bo, cy) = (hire("Ann"), hire("Bo"), hire("Cy"))
    ann.goes_away(1, 2, bo)
    bo.goes_away(1, 2, cy)
    ann.goes_away(3, 5, cy)
    tab = cy.client.open_tab("/")
    expect tab.texts(css(".covering header small")) == ["Through Fri, Mar 5", "Through Tue, Mar 2"]
    expect tab.is_visible("Nobody's work is on its way to you.")
  })
}

test "a coming loan has each task that has a later date in it, with those dates" {
  play(() => {
    (ann, bo, cy) = (hire("Ann"), hire("Bo"), hire("Cy"))
    _ = ann.adds_payroll()
    ann.goes_away(8, 26, bo)
    bo.goes_away(15, 28, cy)
    first = bo.client.open_tab("/")
    expect first.texts(css("#coming h3")) == ["Ann Mar 8 – Mar 14"]
    expect first.texts(css("#coming .entry > small")) == ["Payroll · due Mar 12"]

    second = cy.client.open_tab("/")
    expect second.texts(css("#coming h3")) == ["Ann Mar 15 – Mar 26", "Bo Mar 15 – Mar 28"]
    expect second.texts(css("#coming .entry > small"))
      == ["Payroll · due Mar 19 and Mar 26", "Nothing falls due then."]
  })
}

test "a task that falls due in a coming loan, and again in it, is listed once" {
  play(() => {
    (ann, bo) = (hire("Ann"), hire("Bo"))
    ann.edits(ann.adds_payroll(), it => { it.due = march(15) })
    _ = (ann.adds("Audit", 13), ann.adds_task(repeating("Rent", march(1), :months(1))))
    ann.goes_away(8, 19, bo)
    expect bo.client.open_tab("/").texts(css("#coming .entry > small"))
      == ["Payroll · due Mar 12, Mar 15, and Mar 19", "Audit · due Mar 13"]
  })
}

test "a screen that's left open gives the work back at midnight" {
  play(() => {
    (ann, bo) = (hire("Ann"), hire("Bo"))
    _ = ann.adds("Payroll", 2)
    ann.goes_away(1, 1, bo)
    wait(14h + 59m)
    tab = bo.client.open_tab("/")
    expect titles(tab, ".covering") == ["Payroll"]
    expect becomes_true(70s, () => titles(tab, "main").is_empty())
  })
}

test "an owner is warned of a task that nobody will hold when it's due" {
  play(() => {
    ann = hire("Ann")
    _ = (ann.adds("Payroll", 4), ann.adds("Audit", 5))
    ann.goes_away(3, 4, none)
    expect ann.client.open_tab("/").texts(css(".when-due"))
      == ["When due: Ann → Uncovered: dead end"]
  })
}

test "a deputy ticks off a task, and can undo that" {
  play(() => {
    (ann, bo) = (hire("Ann"), hire("Bo"))
    payroll = ann.adds("Payroll", 2)
    ann.goes_away(1, 3, bo)
    tab = bo.client.open_tab("/")
    tab.click("Finish Payroll")
    expect titles(tab, ".covering").is_empty() and ann.card(payroll).finished?.name == "Bo"
    tab.click("Undo")
    expect titles(tab, ".covering") == ["Payroll"]
  })
}

test "a tick that arrives after the owner has come back is refused, and says why" {
  play(() => {
    (ann, bo) = (hire("Ann"), hire("Bo"))
    payroll = ann.adds("Payroll", 2)
    ann.goes_away(1, 3, bo)
    tab = bo.client.open_tab("/")
    tab.set_network(:late_request(2s))
    tab.click("Finish Payroll")
    ann.comes_back()
    expect becomes_true(5s, () => tab.has_text(css("body"), "isn't with you now"))
    expect ann.card(payroll).finished is none
  })
}
