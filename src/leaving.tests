// The page warns of a change that it hasn't seen saved, and of no other.
import test_server { NetworkMode }
import test_tabs { BrowserTab, css }
import server/scenarios { wait }
import ./main { play }
import ./office { Worker, first_admin, hire }

with scenarios, test_tabs

fn is_in_doubt(tab: BrowserTab) -> Bool {
  tab.screen().contains("Your last change may not have been saved before you left. Please check.")
}

test "leaving just after a tick brings no question, warning or wait" {
  play(() => {
    ann = hire("Ann")
    _ = ann.adds_payroll()
    tab = ann.client.open_tab("/")
    tab.click("Finish Payroll")
    expect tab.is_visible("Finished “Payroll”. The next is due Fri, Mar 12.")
    wait(2s)
    tab.reload()
    expect tab.browser_messages().is_empty() and not is_in_doubt(tab)
    expect tab.texts(css(".due")) == ["Due Fri, Mar 12"]

    tab.click("Finish Payroll")
    wait(2s)
    tab.close()
    wait(24h)
    next = ann.client.open_tab("/")
    expect next.browser_messages().is_empty() and not is_in_doubt(next)
    expect next.texts(css(".due")) == ["Due Fri, Mar 19"]

    next.click("Finish Payroll")
    wait(2s)
    next.click("Sign out")
    expect next.is_visible("Sign in")
  })
}

test "Undo works after five seconds, and a tick that got no reply still warns" {
  play(() => {
    ann = hire("Ann")
    payroll = ann.adds_payroll()
    tab = ann.client.open_tab("/")
    tab.click("Finish Payroll")
    wait(5s)
    tab.click("Undo")
    expect ann.card(payroll).finished is none

    wait(1s)
    tab.set_network(:offline)
    tab.click(css("li:first-child .tick"))
    tab.close()
    next = ann.client.open_tab("/")
    next.set_network(:ok)
    expect is_in_doubt(next)
    wait(15s)
    expect next.screen().contains("Your last change wasn't saved before you left.")
  })
}

// A step is a control's label, or a field's label and what to type in it.
table Change     | steps: [Str] {
  tick           | ["Finish Payroll"]
  two_ticks      | ["Finish Payroll", "Finish Audit"]
  undo           | ["Finish Payroll", "Undo"]
  catch_up       | ["I've caught up"]
  add_task       | ["New task", "Title=Rent", "Due=2027-03-05", "Add task"]
  edit_task      | ["Payroll", "Edit", "Title=Wages", "Save"]
  reassign       | ["Payroll", "Reassign", "New owner=Ann", "Give it to them"]
  delete         | ["Payroll", "Delete", "Delete it"]
  note           | ["Payroll", "Your note=Sent", "Add note"]
  finish         | ["Payroll", "Your note=Sent", "Mark finished"]
  reopen         | ["Payroll", "Mark finished", "Reopen"]
  plan_absence   | ["Time away", "Plan time away", "First day=2027-03-15", "Last day=2027-03-16", "Save"]
  change_absence | ["Time away", "Change Mar 8 – Mar 9", "Last day=2027-03-10", "Save"]
  remove_absence | ["Time away", "Remove", "Remove it"]
  come_back      | ["Time away", "They're back", "End it"]
  invite         | ["People", "Invite someone", "Their name=Di", "Their email=di@example.com", "Invite"]
  disable        | ["People", "Change ann@example.com", "Disable"]
  rename         | ["Your account", "Your name=Maya O", "Save name"]
}

// Returns a manager and their tab, in which the last press of `change` has just been made.
fn make(change: Change, last_network: NetworkMode) -> (Worker, BrowserTab) {
  (ann, maya) = (hire("Ann"), hire("Maya", :manager))
  (_, audit) = (maya.adds_payroll(), maya.adds("Audit", 9))
  first_admin().adds_note(audit, "This is news")
  ann.goes_away(1, 2, none)
  maya.goes_away(8, 9, none)
  tab = maya.client.open_tab("/")
  for i, step in change.steps {
    wait(1s)
    if i == change.steps.size - 1 { tab.set_network(last_network) }
    (label, entry) = step.cut('=')
    if entry is some(text) { tab.type(label, text) } else { tab.click(label) }
  }

  (maya, tab)
}

type Exit = reload | close | sign_out

test "once any change has been saved, leaving brings no question, warning or wait" {
  (change, exit) = (each(Change.all), each(Exit.all))
  play(() => {
    (maya, tab) = make(change, :ok)
    match exit {
      :reload => {
        tab.reload()
        expect tab.browser_messages().is_empty() and not is_in_doubt(tab)
      }
      :close => {
        tab.close()
        next = maya.client.open_tab("/")
        expect next.browser_messages().is_empty() and not is_in_doubt(next)
      }
      :sign_out => {
        tab.click("Sign out")
        expect tab.is_visible("Sign in")
      }
    }
  })
}

test "leaving while any change has had no reply brings a question and a warning" {
  change = each(Change.all)
  play(() => {
    (_, tab) = make(change, :late_reply(1s))
    tab.reload()
    expect tab.browser_messages() == ["Leave site?"] and is_in_doubt(tab)
  })
}

test "each tick's Undo is offered for ten seconds, on any screen" {
  play(() => {
    ann = hire("Ann")
    (payroll, audit) = (ann.adds("Payroll", 5), ann.adds("Audit", 9))
    tab = ann.client.open_tab("/")
    tab.click("Finish Payroll")
    wait(3s)
    tab.click("Finish Audit")
    tab.click("Time away")
    wait(6s)
    expect tab.count("Undo") == 2
    wait(2s)
    tab.click("Undo")
    expect ann.card(payroll).finished is not none and ann.card(audit).finished is none
    expect tab.count("Undo") == 0
  })
}
