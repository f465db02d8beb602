import test_tabs { BrowserTab, css }
import server/scenarios { becomes_true, wait }
import ./main { play }
import ./office { hire }

with scenarios

test "a later deputy can read a task's notes, but can't write one until they hold it" {
  play(() => {
    (ann, bo, cy, di) = (hire("Ann"), hire("Bo"), hire("Cy"), hire("Di"))
    payroll = ann.adds("Payroll", 9)
    ann.goes_away(1, 2, bo)
    ann.goes_away(3, 9, cy)
    ann.adds_note(payroll, "Ask Finance")
    bo.adds_note(payroll, "I've asked")
    ann.adds_note(ann.adds("Audit", 9), "This is on another task")
    expect cy.notes_on(payroll) == ["Ann: Ask Finance", "Bo: I've asked"]
    expect cy.refusal(Server.notes.add(payroll, "Hello"))
      == "Only its owner, today's holder or a manager can do that."
    expect di.notes_on(payroll) fails e and e.kind is :not_found
  })
}

test "notes go with a task to its new owner, and are deleted with it" {
  play(() => {
    (ann, bo, maya) = (hire("Ann"), hire("Bo"), hire("Maya", :manager))
    payroll = ann.adds("Payroll", 9)
    ann.adds_note(payroll, "Ask Finance")
    maya.reassigns(payroll, to: bo)
    expect bo.notes_on(payroll) == ["Ann: Ask Finance"]
    expect ann.notes_on(payroll) fails e and e.kind is :not_found
    bo.deletes(payroll)
    expect bo.notes_on(payroll) fails e and e.kind is :not_found
  })
}

test "a note that's written while Delete is being confirmed isn't lost" with test_tabs {
  play(() => {
    (ann, bo) = (hire("Ann"), hire("Bo"))
    payroll = ann.adds("Payroll", 9)
    ann.goes_away(1, 2, bo)
    tab = ann.client.open_tab("/tasks/{payroll}")
    tab.click("Delete")
    bo.adds_note(payroll, "Keep this, the bank needs it")
    wait(each(0s, 5s))
    tab.click("Delete it")
    expect tab.texts(css(".note p")) == ["Keep this, the bank needs it"]

    tab.click("Delete")
    tab.click("Delete it")
    expect ann.card(payroll) fails e and e.kind is :not_found
  })
}

// ## Finishing with a note in the box

test "Mark finished adds the deputy's note, and the owner comes back to it" with test_tabs {
  play(() => {
    (ann, bo) = (hire("Ann"), hire("Bo"))
    payroll = ann.adds_payroll()
    ann.goes_away(1, 2, bo)
    tab = bo.client.open_tab("/tasks/{payroll}")
    tab.type("Your note", "Bank file sent")
    tab.click("Mark finished")
    expect tab.is_visible("Finished by Bo on Mar 1")
    expect ann.notes_on(payroll) == ["Bo: Bank file sent"] and tab.value("Your note") == ""
    tab.reload()
    expect tab.texts(css(".note p")) == ["Bank file sent"] and tab.value("Your note") == ""
    tab.close()
    expect ann.notes_on(ann.only_task()).is_empty()

    wait(48h)
    back = ann.client.open_tab("/")
    expect back.texts(css(".news .badge")) == ["Finished by Bo on Mar 1"]
    expect back.texts(css(".news .note p")) == ["Bank file sent"]
    expect back.texts(css("#own .due")) == ["Due Fri, Mar 12"]
    expect back.texts(css("#own .latest-note")) == ["Last time · Bo: Bank file sent"]
  })
}

test "Add note asks for a note if the box is empty, and doesn't finish the task" with test_tabs {
  play(() => {
    ann = hire("Ann")
    payroll = ann.adds_payroll()
    tab = ann.client.open_tab("/tasks/{payroll}")
    tab.click("Add note")
    expect tab.is_visible("Write a note of up to 2,000 characters.")
    expect ann.open_tasks() == ["Payroll 2027-03-05"] and ann.notes_on(payroll).is_empty()
  })
}

test "what's typed stays with its own task, through a visit to the one before" with test_tabs {
  play(() => {
    ann = hire("Ann")
    first = ann.adds_payroll()
    ann.finishes(first)
    second = ann.only_task()
    tab = ann.client.open_tab("/tasks/{second}")
    tab.type("Your note", "For the 12th")
    tab.click("Due Mar 5")
    expect tab.address() == "/tasks/{first}" and tab.value("Your note") == ""
    tab.back()
    expect tab.value("Your note") == "For the 12th"
    tab.click("Mark finished")
    expect ann.open_tasks() == ["Payroll 2027-03-19"]
    expect ann.notes_on(second) == ["Ann: For the 12th"] and ann.notes_on(first).is_empty()
  })
}

test "a note that's too long stops the finish, and a blank one adds nothing" with test_tabs {
  play(() => {
    ann = hire("Ann")
    payroll = ann.adds_payroll()
    tab = ann.client.open_tab("/tasks/{payroll}")
    tab.paste("Your note", "a".repeat(2_001))
    tab.click("Mark finished")
    expect tab.is_visible("Write a note of up to 2,000 characters.")
    expect ann.open_tasks() == ["Payroll 2027-03-05"] and ann.notes_on(payroll).is_empty()
    expect tab.value("Your note") == "a".repeat(2_001)

    tab.type("Your note", "   ")
    tab.click("Mark finished")
    expect ann.open_tasks() == ["Payroll 2027-03-12"] and ann.notes_on(payroll).is_empty()
    expect tab.value("Your note") == ""
  })
}

test "a finish that's refused keeps the text, and pressing again adds it once" with test_tabs {
  play(() => {
    (ann, bo, maya) = (hire("Ann"), hire("Bo"), hire("Maya", :manager))
    payroll = ann.adds_payroll()
    ann.goes_away(1, 2, bo)
    tab = bo.client.open_tab("/tasks/{payroll}")
    tab.type("Your note", "Bank file sent")
    maya.edits(payroll, it => { it.title = "Wages" })
    expect tab.texts(css("h1")) == ["Payroll"]
    tab.click("Mark finished")
    expect tab.has_text(css("body"), "changed since you saw it")
    expect ann.open_tasks() == ["Wages 2027-03-05"] and tab.value("Your note") == "Bank file sent"

    expect becomes_true(5s, () => tab.texts(css("h1")) == ["Wages"])
    tab.click("Mark finished")
    expect ann.open_tasks() == ["Wages 2027-03-12"]
    expect ann.notes_on(payroll) == ["Bo: Bank file sent"]
  })
}

test "Mark finished waits for a note that's on its way, and doesn't add it again" with test_tabs {
  play(() => {
    ann = hire("Ann")
    payroll = ann.adds_payroll()
    tab = ann.client.open_tab("/tasks/{payroll}")
    tab.type("Your note", "Bank file sent")
    tab.set_network(:late_request(1s))
    tab.click("Add note")
    expect tab.is_disabled("Mark finished")
    expect becomes_true(5s, () => tab.is_enabled("Mark finished"))
    tab.click("Mark finished")
    expect ann.open_tasks() == ["Payroll 2027-03-12"]
    expect ann.notes_on(payroll) == ["Ann: Bank file sent"]
  })
}

test "a note that Add note never heard back about is on the finished task once" with test_tabs {
  play(() => {
    ann = hire("Ann")
    payroll = ann.adds_payroll()
    tab = ann.client.open_tab("/tasks/{payroll}")
    tab.type("Your note", "Bank file sent")
    tab.set_network(each(:lost_request(99), :lost_reply(99)))
    tab.click("Add note")
    wait(2m)
    tab.set_network(:ok)
    expect tab.value("Your note") == "Bank file sent"

    // If the note was saved, the page stops the first press to say so.
    tab.click("Mark finished")
    if tab.screen().contains("Your earlier try was saved") { tab.click("Mark finished") }
    expect ann.open_tasks() == ["Payroll 2027-03-12"] and tab.value("Your note") == ""
    expect ann.notes_on(payroll) == ["Ann: Bank file sent"]
  })
}

// README.md gives the first of these as a limit.
test "a finish repeats an older note's text, unless Add note has just failed with it"
    with test_tabs {
  (has_failed, copies) = each((true, 1), (false, 2))
  play(() => {
    ann = hire("Ann")
    payroll = ann.adds_payroll()
    tab = ann.client.open_tab("/tasks/{payroll}")
    tab.type("Your note", "Sent")
    tab.click("Add note")
    tab.type("Your note", "Sent")
    if has_failed {
      tab.set_network(:lost_request(99))
      tab.click("Add note")
      wait(2m)
      tab.set_network(:ok)
    }

    tab.click("Mark finished")
    expect ann.open_tasks() == ["Payroll 2027-03-12"] and ann.notes_on(payroll).size == copies
  })
}

test "a change that has stopped a finish doesn't stop Reopen too" with test_tabs {
  play(() => {
    ann = hire("Ann")
    payroll = ann.adds("Payroll", 5)
    tab = ann.client.open_tab("/tasks/{payroll}")
    ann.edits(payroll, it => { it.title = "Wages" })
    press_through(tab, "Mark finished", :no_fault)
    press_through(tab, "Mark finished", :lost_reply)
    tab.click("Reopen")
    expect ann.open_tasks() == ["Wages 2027-03-05"]
  })
}

type Entry = nothing | words | spaces | longest | too_long
type Press = add_note | finish_or_reopen | finish_while_behind | reload
type Fault = no_fault | lost_request | lost_reply | repeat
data Turn { entry: Entry, press: Press, fault: Fault }
type Turns = List<Turn> where 1 <= it.size <= 6

fn Entry.text(self, number: Int) -> Text {
  match self {
    :nothing => ""
    :words => "Note {number}"
    :spaces => "   "
    :longest => "{number}".repeat(2_000)
    :too_long => "{number}".repeat(2_001)
  }
}

fn press_through(tab: BrowserTab, button: Str, fault: Fault) {
  match fault {
    :no_fault => {}
    :lost_request => tab.set_network(:lost_request(1), optional: true)
    :lost_reply => tab.set_network(:lost_reply(1), optional: true)
    :repeat => tab.set_network(:repeat(5s), optional: true)
  }

  tab.click(button)
  wait(11s)
  tab.set_network(:ok)
}

test "what's typed on a task's screen is in the box or saved once, and a finish saves it" (
  turns: Turns,
) with test_tabs {
  set_time_limit(2m)
  play(() => {
    (ann, bo) = (hire("Ann"), hire("Bo"))
    payroll = ann.adds_payroll()
    ann.goes_away(1, 2, bo)
    tab = bo.client.open_tab("/tasks/{payroll}")
    var typed = "", saved = List<Text>(), is_finished = false
    for number, turn in turns {
      if turn.entry is not :nothing {
        typed = turn.entry.text(number)
        tab.press_in("Your note", "ctrl+a")
        tab.paste("Your note", typed)
      }

      var is_sent = false
      match turn.press {
        :add_note => {
          press_through(tab, "Add note", turn.fault)
          is_sent = not typed.is_blank() and typed.size <= 2_000
        }
        :finish_or_reopen | :finish_while_behind if is_finished => {
          press_through(tab, "Reopen", turn.fault)
          is_finished = false
        }
        :finish_or_reopen => {
          press_through(tab, "Mark finished", turn.fault)
          is_sent = typed.size <= 2_000
          is_finished = is_sent
        }
        :finish_while_behind if typed.size <= 2_000 => {
          ann.edits(payroll, it => { it.title = "Payroll {number}" })
          press_through(tab, "Mark finished", turn.fault)
        }
        :finish_while_behind => {}
        :reload => tab.reload()
      }

      if is_sent {
        if not typed.is_blank() { saved.push("Bo: {typed}") }
        typed = ""
      }

      expect ann.notes_on(payroll) == saved and tab.value("Your note") == typed
      expect (ann.card(payroll).finished is not none) == is_finished
    }
  })
}

type Mishap = owner_returns | manager_finishes | manager_reassigns | manager_deletes | outage

// Most of these take the task's screen away, and the page then quotes the text.
test "whatever stops a finish, its note isn't saved and can still be read" with test_tabs {
  (mishap, delay) = (each(Mishap.all), each(0s, 1s))
  play(() => {
    (ann, bo, maya) = (hire("Ann"), hire("Bo"), hire("Maya", :manager))
    payroll = ann.adds_payroll()
    ann.goes_away(1, 2, bo)
    tab = bo.client.open_tab("/tasks/{payroll}")
    tab.type("Your note", "Bank file sent")
    if delay > 0s {
      tab.set_network(if mishap is :outage { :lost_request(99) } else { :late_request(delay) })
      tab.click("Mark finished")
    }

    match mishap {
      :owner_returns => ann.comes_back()
      :manager_finishes => maya.finishes(payroll)
      :manager_reassigns => maya.reassigns(payroll, to: maya)
      :manager_deletes => maya.deletes(payroll)
      :outage => tab.set_network(:offline)
    }

    if delay == 0s { tab.click("Mark finished") }
    wait(1m)
    tab.set_network(:ok)
    wait(1m)
    expect tab.screen().contains("Bank file sent")
    expect mishap is :manager_deletes or maya.notes_on(payroll).is_empty()
  })
}
