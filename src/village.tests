import test_tabs { css }
import server/scenarios
import ./account { signed_in }
import ./main { play }
import ./people { invited }

with scenarios

test "the village's time zone decides what day it is" with test_tabs {
  play(() => {
    tab = signed_in("admin").open_tab("/village")
    expect tab.is_visible("Today is Monday, March 1, 2027 in the village.")
    tab.type("Village name", "Kona Gardens")
    tab.type("Time zone, in which each last day ends at midnight", "honol")
    tab.press("enter")
    expect tab.has_text(css("form"), "Choose a time zone from the list.")
    tab.type("Time zone, in which each last day ends at midnight", "honolu")
    tab.click("Pacific/Honolulu")
    tab.click("Save settings")
    expect tab.is_visible("Today is Sunday, February 28, 2027 in the village.")
    expect tab.is_visible("Kona Gardens")
  })
}

test "only an admin changes the settings, and only to a real time zone" {
  play(() => {
    renaming = Server.village.update(Edit.of(Village {}, Village { name: "Mine" }))
    expect invited("cora", :counselor).0.send(renaming) fails e and e.kind is :forbidden
    moving = Server.village.update(Edit.of(Village {}, Village { time_zone: "Mars/Olympus" }))
    expect signed_in("admin").send(moving) fails e
      and e.message == "Choose a time zone from the list."
  })
}
