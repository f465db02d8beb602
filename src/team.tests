import test_tabs { css }
import server/scenarios { anonymous, wait }
import ../share/roster { march }
import ./main { play }
import ./office { hire }
import ./account

with scenarios

test "today changes at midnight in the zone that a manager has set" {
  play(() => {
    (ann, maya) = (hire("Ann"), hire("Maya", :manager))
    tokyo = Server.team.set_time_zone(Edit.of("UTC", "Asia/Tokyo"))
    expect ann.client.send(tokyo) fails e and e.kind is :forbidden
    expect maya.refusal(Server.team.set_time_zone(Edit.of("UTC", "Mars")))
      == "Choose a time zone from the list."
    _ = maya.client.send(tokyo)
    wait(5h + 50m)
    expect ann.client.send(Server.team.current()).today == march(1)
    wait(10m)
    expect ann.client.send(Server.team.current()).today == march(2)
  })
}

test "a visitor can't see who is away" {
  play(() => {
    expect anonymous().send(Server.team.current()) fails e and e.kind is :signed_out
  })
}

test "a manager picks the time zone by typing its name" with test_tabs {
  play(() => {
    maya = hire("Maya", :manager)
    tab = maya.client.open_tab("/people")
    tab.type("Time zone", "new york")
    tab.click("America/New York")
    tab.click("Save time zone")
    expect maya.client.send(Server.team.time_zone()) == "America/New_York"
  })
}

test "the timeline draws each stretch under its days, and counts who is covered" with test_tabs {
  play(() => {
    (ann, bo) = (hire("Ann"), hire("Bo"))
    ann.goes_away(26, 30, bo)
    bo.goes_away(27, 28, none)
    tab = ann.client.open_tab("/away")
    expect tab.texts(css(".bar")) == ["Bo", "Gap", "Gap"]
    expect tab.count(css(".bar.uncovered")) == 2

    // The names are in the first column, so March 27 is in the 28th.
    gap = tab.attribute("Mar 27 – Mar 28: Ann → Bo → Uncovered: dead end", "style")
    expect gap == "grid-column: 28 / 30;"
    expect tab.texts(css(".day b")) == ["+1"]
    expect tab.attribute(css(".day b"), "data-tip") == "Covering Ann"

    tab.click("Later")
    expect tab.texts(css(".timeline h2")) == ["Mar 29 – Apr 25"]
    expect tab.attribute("Mar 29 – Mar 30: Ann → Bo", "style") == "grid-column: 2 / 4;"
    expect tab.texts(css(".day b")) == ["+1", "+1"]
  })
}

test "the timeline counts everyone whose work reaches a holder" with test_tabs {
  play(() => {
    (ann, bo, cy) = (hire("Ann"), hire("Bo"), hire("Cy"))
    ann.goes_away(3, 3, bo)
    bo.goes_away(2, 4, cy)
    expect cy.client.open_tab("/away").texts(css(".day b")) == ["+1", "+2", "+1"]
  })
}

test "a bar on the timeline says as much as it has room for" with test_tabs {
  play(() => {
    (ann, bo) = (hire("Ann"), hire("Bo"))
    _ = bo.client.send(Server.account.rename(Edit.of("Bo", "Boris Lind")))
    for (first, last) in [(2, 2), (4, 6), (8, 11)] { ann.goes_away(first, last, bo) }
    for (first, last) in [(15, 15), (17, 19)] { ann.goes_away(first, last, none) }
    expect ann.client.open_tab("/away").texts(css(".bar"))
      == ["Bo", "Boris", "Boris Lind", "!", "Uncovered"]
  })
}
