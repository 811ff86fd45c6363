import test_tabs { css, open_tab }
import server/scenarios { checkpoint }
import ./account { mailed_code, sign_in_by_form }
import ./helpers { click_each }
import ./main { play }

test "the example in README.md works as it's shown" with scenarios, test_tabs {
  play(() => {
    (office, since) = (open_tab("/"), checkpoint())
    sign_in_by_form(office, "admin", "a-password")
    office.click("Village")
    office.type("Time zone, in which each last day ends at midnight", "chicago")
    click_each(office, ["America/Chicago", "Save settings", "Apartments", "Add an apartment"])
    office.type("Apartment name", "Willow 12")
    office.type("Who is moving in", "Ruth Okafor")
    office.type("Moving date", "2027-04-30")
    office.click("Add apartment")
    office.type("Their name", "Ruth")
    office.type("Their email", "ruth@example.com")
    office.click("Add to the household")

    ruths = open_tab("/reset#{mailed_code("ruth", since)}", browser: "private")
    ruths.type("Password", "another-password")
    click_each(ruths, ["Set password", "Sign in with it"])
    sign_in_by_form(ruths, "ruth", "another-password")
    ruths.click("Choose Sage wool")
    expect ruths.is_visible("$900.00")

    click_each(office, ["Orders", "Mark ordered: Sage wool for Willow 12", "Mark as ordered"])
    ruths.reload()
    expect ruths.is_visible("Sage wool has been ordered, to be ready by Apr 19.")
    expect not ruths.is_visible("Choose Harbor twist")

    click_each(office, ["Apartments", "Willow 12", "Moving date"])
    office.type("New moving date", "2027-04-10")
    expect office.texts(css(".impacts")) == [
      "Ordered, and would be late Sage wool Bedroom carpet 9 days late",
      "Ruled out River granite Kitchen countertops Carrara quartz Kitchen countertops Sea glass Shower tile",
    ]
  })
}
