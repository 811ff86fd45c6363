import test_tabs { css }
import server/scenarios
import ./account { joined, signed_in }
import ./main { play }

with scenarios

test "a counselor adds an apartment, which a stranger doesn't see" with test_tabs {
  play(() => {
    tab = signed_in("admin").open_tab("/")
    tab.click("Add an apartment")
    tab.type("Apartment name", "Willow 12")
    tab.type("Who is moving in", "Ruth Okafor")
    tab.type("Moving date", "2027-04-30")
    tab.click("Add apartment")
    expect tab.texts(css("main li")) == ["Willow 12: Apr 30, 2027"]
    expect joined("mal").send(Server.apartments.list()).is_empty()
  })
}
