// The resident's screen of choices.
import test_tabs { css }
import server/scenarios { becomes_true, wait }
import ./helpers { empty_home, furnished_home }
import ./main { play }

with scenarios, test_tabs

test "a resident sees each option's price and last day, and when the standard applies" {
  play(() => {
    tab = furnished_home().residents_tab()
    expect tab.texts(css(".offer")) == [
      "Standard Oatmeal loop Included · takes 56 days Last day Mar 5, in 4 days Choose",
      "Sage wool $900.00 extra · takes 58 days Last day Mar 3, in 2 days Choose",
      "Quick vinyl $120.50 extra · takes 10 days Last day Apr 20, in 50 days Choose",
      "Hand-tufted $2,500.00 extra · takes 61 days Out of reach after Feb 28",
      "Standard Warm white Included · takes 7 days Last day Apr 23, in 53 days Choose",
      "Sky blue $180.00 extra · takes 21 days Last day Apr 9, in 39 days Choose",
    ]
    expect tab.texts(css(".offer .soon"))
      == ["Last day Mar 5, in 4 days", "Last day Mar 3, in 2 days"]
    expect tab.texts(css(".explanation")) == [
      "If nothing is chosen, the standard, Oatmeal loop, applies on Mar 5. Once that's ordered, the other options close too.",
      "If nothing is chosen, the standard, Warm white, applies on Apr 23.",
    ]
  })
}

test "the banner follows as a resident chooses, switches and undoes a choice" {
  play(() => {
    tab = furnished_home().residents_tab()
    for option in ["Sage wool", "Sky blue", "Quick vinyl"] { tab.click("Choose {option}") }
    expect tab.texts(css(".banner dd")) == [
      "April 30, 2027", "Friday, in 60 days", "0 of 2", "0 ordered", "$300.50", "as things stand",
    ]
    expect tab.is_visible(
      "ruth chose Quick vinyl on Mar 1. You can change your mind until it's ordered."
    )

    tab.click("Undo this choice of Carpet")
    expect tab.is_visible("1 of 2") and tab.is_visible("$180.00")
  })
}

test "an option slips away, and a screen that's left open sees the standard apply" {
  play(() => {
    home = furnished_home()
    wait(24h * 3 + 14h + 50m)
    tab = home.residents_tab()
    expect tab.is_visible("Out of reach after Mar 3") and not tab.is_visible("Choose Sage wool")
    expect tab.texts(css(".category .badge")) == ["Still to choose", "Still to choose"]

    wait(15m)  // This passes midnight.
    expect tab.texts(css(".category .badge")) == ["Standard applies", "Still to choose"]
    expect tab.is_visible("Choose Quick vinyl") and tab.is_visible("1 of 2")
    expect tab.texts(css(".coming-up li"))[0]
      == "Mar 5 Oatmeal loop Carpet Applies by default today"
  })
}

test "a resident whose press is overtaken by the order is told so" {
  play(() => {
    home = furnished_home()
    home.choose("Carpet", "Sage wool")
    tab = home.residents_tab()
    tab.set_network(:late_request(2s))
    tab.click("Choose Quick vinyl")
    home.order("Carpet")
    expect becomes_true(15s, () => tab.has_text(css("body"), "Sage wool has already been ordered."))
    expect becomes_true(
      15s,
      () => tab.is_visible("Sage wool has been ordered, to be ready by Apr 28."),
    )
    expect not (tab.is_visible("Choose Quick vinyl")
      or tab.is_visible("Undo this choice of Carpet"))
    expect tab.is_visible("1 ordered")
  })
}

test "an apartment with no options says so" {
  play(() => {
    expect empty_home().residents_tab().is_visible("The counselor hasn't listed any options yet.")
  })
}

test "after moving day, nothing can be chosen, and what wasn't ordered is overdue" {
  play(() => {
    home = furnished_home()
    home.cora.send(home.moving_to("2027-03-01"))
    wait(48h)
    tab = home.residents_tab()
    expect tab.is_visible("Monday, 2 days ago") and tab.is_visible("There are no more deadlines.")
    expect tab.count(css(".offer button")) == 0
    expect tab.is_visible(
      "The standard, Warm white, applies. If it's ordered today, it will be ready 9 days after moving day."
    )
    tab.click("Timeline")
    expect tab.is_visible("Moving day has passed.")
  })
}
