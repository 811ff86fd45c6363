import test_tabs { BrowserTab, css }
import server/scenarios { wait }
import ./account { signed_in }
import ./helpers { Home, click_each, day, furnished_home }
import ./main { play }
import ./option { Option }

with scenarios, test_tabs

fn fill_in_apartment(tab: BrowserTab, moving_day: Str) {
  tab.click("Add an apartment")
  tab.type("Apartment name", "Birch 3")
  tab.type("Who is moving in", "Sam Lee")
  tab.type("Moving date", moving_day)
}

test "a counselor adds an apartment with the typical list, but not for a date that has passed" {
  play(() => {
    tab = signed_in("admin").open_tab("/")
    fill_in_apartment(tab, "2027-02-28")
    tab.click("Add apartment")
    expect tab.is_visible("That date has already passed.")
    tab.type("Moving date", "2027-06-01")
    tab.click("Add apartment")
    expect tab.is_visible("June 1, 2027") and tab.is_visible("6 of 6")
  })
}

test "a copy has its own deadlines, and none of the other household's choices or orders" {
  play(() => {
    home = furnished_home()
    home.choose("Carpet", "Sage wool")
    home.order("Carpet")
    tab = home.cora.open_tab("/")
    fill_in_apartment(tab, "2027-05-10")
    tab.type("Options to start with", "A copy of another apartment's")
    tab.click("Add apartment")
    tab.click("Choices")
    expect tab.texts(css(".explanation")) == [
      "If nothing is chosen, the standard, Oatmeal loop, applies on Mar 15. Once that's ordered, the other options close too.",
      "If nothing is chosen, the standard, Warm white, applies on May 3.",
    ]
  })
}

test "a copy and its original don't follow each other's edits" {
  play(() => {
    willow = furnished_home()
    details = Details { name: "Birch 3", residents: "Sam Lee" }
    adding = Server.apartments.add(details, day("2027-05-10"), :copy_of(willow.id))
    birch = Home { ..willow, id: willow.cora.send(adding) }
    birch.add_person("ruth")

    willow.set_lead_time("Carpet", "Sage wool", 70)
    birch.edit_option("Paint", "Sky blue", it => Option { ..it, extra_cost: 200 })
    wool = birch.offer("Carpet", "Sage wool")
    expect wool.option.lead_days == 58 and wool.last_day == day("2027-03-13")
    expect willow.offer("Paint", "Sky blue").option.extra_cost == 180
  })
}

test "a counselor corrects an apartment's details" {
  play(() => {
    home = furnished_home()
    tab = home.counselors_tab("choices")
    tab.click("Edit apartment")
    tab.type("Who is moving in", "Ruth and Sam")
    tab.click("Save")
    expect home.plan().details == Details { name: "Willow 12", residents: "Ruth and Sam" }
  })
}

test "an apartment can be removed only when no order is on its way" {
  play(() => {
    home = furnished_home()
    home.choose("Paint", "Warm white")
    home.order("Paint")
    wait(24h * each(7, 8))  // It's ready today, or past due.
    expect home.cora.send(home.removing()) fails e and e.message.contains("has orders on their way")

    if each(true, false) { home.install("Paint", "2027-03-08") } else { home.cancel("Paint") }
    tab = home.counselors_tab("choices")
    click_each(tab, ["Edit apartment", "Remove this apartment", "Remove"])
    expect tab.address() == "/"
    expect home.plan() fails e and e.kind is :not_found
  })
}
