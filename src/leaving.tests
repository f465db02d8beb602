// The page warns of a change that it hasn't seen saved, and of no other.
import test_tabs { BrowserTab, css }
import server/scenarios { wait }
import ./main { play }
import ./office { hire }

with scenarios, test_tabs

fn is_in_doubt(tab: BrowserTab) -> Bool {
  tab.screen().contains("Your last change may not have been saved before you left. Please check.")
}

test "leaving just after a tick brings no question, warning or wait" {
  play(() => {
    ann = hire("Ann")
    _ = ann.adds_payroll()
    tab = ann.client.open_tab("/")
    tab.click("Finish Payroll")
    expect tab.is_visible("Finished “Payroll”. The next is due Fri, Mar 12.")
    wait(2s)
    tab.reload()
    expect tab.browser_messages().is_empty() and not is_in_doubt(tab)
    expect tab.texts(css(".due")) == ["Due Fri, Mar 12"]

    tab.click("Finish Payroll")
    wait(2s)
    tab.close()
    wait(24h)
    next = ann.client.open_tab("/")
    expect next.browser_messages().is_empty() and not is_in_doubt(next)
    expect next.texts(css(".due")) == ["Due Fri, Mar 19"]

    next.click("Finish Payroll")
    wait(2s)
    next.click("Sign out")
    expect next.is_visible("Sign in")
  })
}

test "Undo works after five seconds, and a tick that got no reply still warns" {
  play(() => {
    ann = hire("Ann")
    payroll = ann.adds_payroll()
    tab = ann.client.open_tab("/")
    tab.click("Finish Payroll")
    wait(5s)
    tab.click("Undo")
    expect ann.card(payroll).finished is none

    wait(1s)
    tab.set_network(:offline)
    tab.click(css("li:first-child .tick"))
    tab.close()
    next = ann.client.open_tab("/")
    next.set_network(:ok)
    expect is_in_doubt(next)
  })
}
