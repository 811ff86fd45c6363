import test_tabs { BrowserTab, css }
import server/scenarios { wait }
import ./helpers { click_each, empty_home, furnished_home }
import ./main { play }

with scenarios, test_tabs

fn fill_in_option(tab: BrowserTab, name: Str, lead_days: Str) {
  tab.type("Option name", name)
  tab.type("Days to obtain and install", lead_days)
}

test "a counselor lists options, and marks one as the standard" {
  play(() => {
    tab = empty_home().counselors_tab("options")
    tab.click("Add a category")
    tab.type("Category name", "Blinds")
    fill_in_option(tab, "Linen", "-1")
    tab.click("Add category")
    expect tab.is_visible("Enter a number of days from 0 to 730.")
    fill_in_option(tab, "Linen", "14")
    click_each(tab, ["Add category", "Add an option to Blinds"])

    fill_in_option(tab, "Motorized", "40")
    tab.type("Extra cost", "649.99")
    click_each(tab, ["Add option", "More for Motorized", "Make it the standard"])
    expect tab.has_text(css("body"), "A standard is included in the price of the apartment")
    expect tab.texts(css(".options li")) == [
      "Linen Included · takes 14 days · last day Apr 16 Standard",
      "Motorized $649.99 extra · takes 40 days · last day Mar 21",
    ]

    click_each(tab, ["More for Motorized", "Edit"])
    tab.type("Extra cost", "0")
    click_each(tab, ["Save", "More for Motorized", "Make it the standard"])
    expect tab.texts(css(".options li")) == [
      "Motorized Included · takes 40 days · last day Mar 21 Standard",
      "Linen Included · takes 14 days · last day Apr 16",
    ]
  })
}

test "a counselor edits and removes options and categories" {
  play(() => {
    tab = furnished_home().counselors_tab("options")
    click_each(tab, ["More for Carpet", "Remove", "Remove it"])
    click_each(tab, ["More for Sky blue", "Remove", "Remove it"])
    click_each(tab, ["More for Paint", "Rename"])
    tab.type("Category name", "Walls")
    click_each(tab, ["Save", "More for Warm white", "Edit"])
    fill_in_option(tab, "Ivory", "1")
    tab.click("Save")
    expect tab.texts(css("main h2")) == ["Walls"]
    expect tab.texts(css(".options li"))
      == ["Ivory Included · takes 1 day · last day Apr 29 Standard"]
  })
}

test "neither the standard nor what's chosen can be removed, and a chosen price is fixed" {
  play(() => {
    home = furnished_home()
    home.choose("Paint", "Sky blue")
    (seen, white, blue) =
      (home.seen("Paint"), home.offer("Paint", "Warm white"), home.offer("Paint", "Sky blue"))
    expect home.cora.send(Server.catalog.remove_option(seen, white.id)) fails e
      and e.message == "Make another option the standard first."
    for removal in [
      Server.catalog.remove_option(seen, blue.id),
      Server.catalog.remove_category(seen),
    ] {
      expect home.cora.send(removal) fails e
        and e.message == "Sky blue has been chosen or ordered, so it can't be removed."
    }

    expect home.edit_option("Paint", "Sky blue", it => Option { ..it, extra_cost: 181 }) fails e
      and e.message.ends_with("only its lead time can change.")
  })
}

test "a chosen carpet keeps its description and swatch, before it's ordered and after" {
  play(() => {
    home = furnished_home()
    home.choose("Carpet", "Sage wool")
    if each(false, true) { home.order("Carpet") }
    wool = home.offer("Carpet", "Sage wool").option
    for other in [
      Option { ..wool, description: "Nylon" },
      Option { ..wool, color: "#ff0000" },
      Option { ..wool, texture: :tile },
    ] {
      expect home.edit_option("Carpet", "Sage wool", _ => other) fails e
        and e.message == "Sage wool has been chosen or ordered, so only its lead time can change."
    }

    home.set_lead_time("Carpet", "Sage wool", 59)
    home.edit_option("Carpet", "Quick vinyl", it => Option { ..it, color: "#ff0000" })
    expect home.decision("Carpet").selected.option == Option { ..wool, lead_days: 59 }
  })
}

test "a new standard can't replace one that was ordered, and a supplier's delay is flagged" {
  play(() => {
    home = furnished_home()
    home.cora.send(home.moving_to("2027-04-26"))
    home.order("Carpet")
    replacing =
      Server.catalog.make_standard(home.seen("Carpet"), home.offer("Carpet", "Quick vinyl").id)
    expect home.cora.send(replacing) fails e and e.message.contains("already been ordered")

    home.set_lead_time("Carpet", "Oatmeal loop", 59)
    expect home.outcome("Carpet") == "Oatmeal loop: ordered, 3 late"
  })
}

test "an option that's out of reach can't be had by making it the standard" {
  play(() => {
    home = furnished_home()
    tab = home.counselors_tab("options")
    click_each(tab, ["More for Hand-tufted", "Make it the standard"])
    expect home.outcome("Carpet") == "Oatmeal loop: open"
    expect tab.has_text(css("body"), "Hand-tufted can't be ready by moving day.")
  })
}

test "a standard can't be given a price, even on the day that it's ordered" {
  play(() => {
    home = furnished_home()
    wait(24h * 4)
    standard = "Oatmeal loop"
    expect home.edit_option("Carpet", standard, it => Option { ..it, extra_cost: 5000 }) fails e
      and e.message
        == "A standard is included in the price of the apartment, so it can't cost extra."
    home.order("Carpet")
    expect home.outcome("Carpet") == "Oatmeal loop: ordered" and home.plan().extra_cost == 0
  })
}

test "a new category's standard can't cost extra" {
  play(() => {
    home = empty_home()
    tab = home.counselors_tab("options")
    tab.click("Add a category")
    tab.type("Category name", "Blinds")
    fill_in_option(tab, "Linen", "14")
    tab.type("Extra cost", "0.01")
    tab.click("Add category")
    expect home.plan().decisions.is_empty()
    expect tab.has_text(css("dialog"), "A standard is included in the price of the apartment")
  })
}

test "an option can be made the standard only once it costs nothing" {
  play(() => {
    home = furnished_home()
    expect home.make_standard("Carpet", "Quick vinyl") fails e
      and e.message.starts_with("A standard is included in the price of the apartment")
    home.make_free("Carpet", "Quick vinyl")
    home.make_standard("Carpet", "Quick vinyl")
    expect home.outcome("Carpet") == "Quick vinyl: open" and home.plan().extra_cost == 0
  })
}

test "a resident isn't offered the counselor's tabs, even by their address" {
  play(() => {
    tab = furnished_home().residents_tab(each("options", "moving_date"))
    expect tab.is_visible("Choose Sky blue")
    expect not ["Options", "Moving date", "Edit apartment"].any(label => tab.is_visible(label))
  })
}
