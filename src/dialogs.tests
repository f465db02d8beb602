// What the forms' dialogs have in common.
import test_tabs { BrowserTab, css, role }
import server/scenarios { stored_rows }
import ./main { play }
import ./office { hire }

with scenarios, test_tabs

fn click_beside_dialog(tab: BrowserTab) {
  tab.point_at(css("dialog"), -20.0, 20.0)
  tab.pointer_down()
  tab.pointer_up()
}

test "a click beside the Edit dialog keeps what was typed, and Escape drops it" {
  play(() => {
    ann = hire("Ann")
    payroll = ann.adds_payroll()
    tab = ann.client.open_tab("/tasks/{payroll}")
    tab.click("Edit")
    tab.type(css("dialog textarea"), "Upload by noon")
    click_beside_dialog(tab)
    expect tab.is_visible("Edit this task")
      and tab.value(css("dialog textarea")) == "Upload by noon"
    tab.click("Save")
    expect ann.card(payroll).details.instructions == "Upload by noon"

    tab.click("Edit")
    tab.type(css("dialog textarea"), "Never mind")
    tab.press("escape")
    expect not tab.is_visible("Edit this task")
    expect ann.card(payroll).details.instructions == "Upload by noon"
  })
}

table Form     | screen: Str | opener: Str            | field: Str   | entry: Str {
  new_task     | "Today"     | "New task"             | "Title"      | "Audit"
  edit_task    | "Payroll"   | "Edit"                 | "Title"      | "Wages"
  reassign     | "Payroll"   | "Reassign"             | "New owner"  | "Ann"
  new_absence  | "Time away" | "Plan time away"       | "Last day"   | "2027-03-19"
  edit_absence | "Time away" | "Change Mar 8 – Mar 9" | "Last day"   | "2027-03-19"
  invite       | "People"    | "Invite someone"       | "Their name" | "Di"
}

test "every form's dialog stays through a click beside it, and Cancel or Escape saves nothing" {
  (form, uses_escape) = (each(Form.all), each(false, true))
  play(() => {
    (_, maya) = (hire("Ann"), hire("Maya", :manager))
    _ = maya.adds_payroll()
    maya.goes_away(8, 9, none)
    tab = maya.client.open_tab("/")
    tab.click(form.screen)
    tab.click(form.opener)
    tab.type(form.field, form.entry)
    (typed, saved) = (tab.value(form.field), stored_rows())
    click_beside_dialog(tab)
    expect tab.count(role(:dialog)) == 1 and tab.value(form.field) == typed

    if uses_escape { tab.press("escape") } else { tab.click("Cancel") }
    expect tab.count(role(:dialog)) == 0 and stored_rows() == saved
  })
}
