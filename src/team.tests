import test_tabs
import server/scenarios { anonymous, wait }
import ../share/roster { march }
import ./main { play }
import ./office { hire }

with scenarios

test "today changes at midnight in the zone that a manager has set" {
  play(() => {
    (ann, maya) = (hire("Ann"), hire("Maya", :manager))
    tokyo = Server.team.set_time_zone(Edit.of("UTC", "Asia/Tokyo"))
    expect ann.client.send(tokyo) fails e and e.kind is :forbidden
    expect maya.refusal(Server.team.set_time_zone(Edit.of("UTC", "Mars")))
      == "Choose a time zone from the list."
    _ = maya.client.send(tokyo)
    wait(5h + 50m)
    expect ann.client.send(Server.team.current()).today == march(1)
    wait(10m)
    expect ann.client.send(Server.team.current()).today == march(2)
  })
}

test "a visitor can't see who is away" {
  play(() => {
    expect anonymous().send(Server.team.current()) fails e and e.kind is :signed_out
  })
}

test "a manager picks the time zone by typing its name" with test_tabs {
  play(() => {
    maya = hire("Maya", :manager)
    tab = maya.client.open_tab("/people")
    tab.type("Time zone", "new york")
    tab.click("America/New York")
    tab.click("Save time zone")
    expect maya.client.send(Server.team.time_zone()) == "America/New_York"
  })
}
