import test_tabs { css }
import server/scenarios { wait }
import ./main { play }
import ./office { hire }

with scenarios, test_tabs

test "a manager can sort and search everyone's tasks, and a colleague only their share" {
  play(() => {
    (ann, bo, cy) = (hire("Ann"), hire("Bo"), hire("Cy"))
    _ = (ann.adds("Audit", 9), bo.adds("Backups", 2), cy.adds("Contracts", 5))
    ann.goes_away(1, 3, bo)
    cy.goes_away(1, 1, none)
    expect bo.client.open_tab("/tasks").texts(css(".task-title")) == ["Backups", "Audit"]

    tab = hire("Maya", :manager).client.open_tab("/tasks")
    expect tab.texts(css("tbody td")).join("|")
      == "Backups|Bo|Bo|Due tomorrow|Contracts|Cy|Uncovered|Due Fri, Mar 5|Audit|Ann|Bo|Due Tue, Mar 9"
    tab.click("Owner")
    expect tab.texts(css(".task-title")) == ["Audit", "Backups", "Contracts"]
    tab.type("Search", "bo")
    wait(1s)
    expect tab.texts(css(".task-title")) == ["Audit", "Backups"]
  })
}

test "finished tasks are listed by themselves, latest first" {
  play(() => {
    (ann, maya) = (hire("Ann"), hire("Maya", :manager))
    (audit, payroll, _) = (ann.adds("Audit", 5), ann.adds("Payroll", 9), ann.adds("Open", 9))
    ann.finishes(payroll)
    wait(24h)
    maya.finishes(audit)
    tab = ann.client.open_tab("/tasks")
    tab.click("Finished")
    expect tab.texts(css("tbody td")).join("|")
      == "Audit|Ann|Maya|Tue, Mar 2|Payroll|Ann|Ann|Mon, Mar 1"
  })
}

test "a search goes by the title, owner and holder, and not by instructions or notes" {
  play(() => {
    (ann, bo, maya) = (hire("Ann"), hire("Bo"), hire("Maya", :manager))
    (payroll, _) = (ann.adds_payroll(), bo.adds("Backups", 9))
    ann.edits(payroll, it => { it.instructions = "Use the blue file" })
    ann.adds_note(payroll, "Ask Finance")
    ann.goes_away(1, 2, none)
    for search in ["blue", "finance", "maya"] {
      expect maya.search_results(:open, search: search).is_empty()
    }

    for search in ["uncovered", "ann pay"] {
      expect maya.search_results(:open, search: search) == ["Payroll"]
    }

    maya.finishes(payroll)
    expect maya.search_results(:finished, search: "maya") == ["Payroll"]
    expect maya.search_results(:finished, search: "uncovered").is_empty()
  })
}

test "a search needs each of its words, whatever their case and accents" {
  play(() => {
    ann = hire("Ann")
    _ = (ann.adds("Café audit", 2), ann.adds("CAFE rota", 3), ann.adds("Tax audit", 4))
    found = ["cafe", "AUDIT café", "ann róta", "tax rota"].map(
      search => ann.search_results(:open, search: search).join(", ")
    )
    expect found == ["Café audit, CAFE rota", "Café audit", "CAFE rota", ""]
  })
}
