import test_tabs { css }
import server/scenarios
import ./account { joined }
import ./main { play }

test "a new task is on its owner's list, and nobody else's" with scenarios, test_tabs {
  play(() => {
    tab = joined("ann").open_tab("/")
    tab.type("Title", "Run payroll")
    tab.type("Due", "2027-03-05")
    tab.click("Add task")
    expect tab.texts(css("li")) == ["Run payroll"]
    expect joined("bo").send(Server.work.mine()).is_empty()
  })
}
