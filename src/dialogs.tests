// What the forms' dialogs have in common.
import test_tabs { BrowserTab, css }
import server/scenarios
import ./main { play }
import ./office { hire }

with scenarios, test_tabs

fn click_beside_dialog(tab: BrowserTab) {
  tab.point_at(css("dialog"), -20.0, 20.0)
  tab.pointer_down()
  tab.pointer_up()
}

test "a click beside the Edit dialog keeps what was typed, and Escape drops it" {
  play(() => {
    ann = hire("Ann")
    payroll = ann.adds_payroll()
    tab = ann.client.open_tab("/tasks/{payroll}")
    tab.click("Edit")
    tab.type(css("dialog textarea"), "Upload by noon")
    click_beside_dialog(tab)
    expect tab.is_visible("Edit this task")
      and tab.value(css("dialog textarea")) == "Upload by noon"
    tab.click("Save")
    expect ann.card(payroll).details.instructions == "Upload by noon"

    tab.click("Edit")
    tab.type(css("dialog textarea"), "Never mind")
    tab.press("escape")
    expect not tab.is_visible("Edit this task")
    expect ann.card(payroll).details.instructions == "Upload by noon"
  })
}
