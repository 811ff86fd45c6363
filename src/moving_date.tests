import tasks
import test_tabs { css }
import server/scenarios { becomes_true }
import ./account { signed_in }
import ./helpers { Home, day, furnished_home }
import ./main { play }

with scenarios, test_tabs

// The wool will be ready on April 28, and the paint needs 21 days.
fn home_with_an_order() -> Home {
  home = furnished_home()
  home.choose("Carpet", "Sage wool")
  home.order("Carpet")
  home.choose("Paint", "Sky blue")
  home
}

test "a preview shows what each earlier date would rule out, and changes nothing" {
  play(() => {
    home = furnished_home()
    (before, tab) = (home.plan(), home.counselors_tab("moving_date"))
    tab.type("New moving date", "2027-04-28")
    expect tab.is_visible("Moving 2 days earlier")
      and tab.is_visible("Nothing would be ruled out or late.")

    tab.type("Days from today", "56")
    expect tab.texts(css(".impacts"))
      == ["The standard would apply today Oatmeal loop Carpet", "Ruled out Sage wool Carpet"]

    tab.type("New moving date", "2027-03-21")
    expect tab.texts(css(".impacts")) == [
      "The standard would apply, and be late Oatmeal loop Carpet 36 days late",
      "Ruled out Sage wool Carpet Sky blue Paint",
    ]

    tab.type("New moving date", "2027-02-28")
    expect tab.is_visible("That date has already passed.") and tab.count(css(".impacts")) == 0
    expect home.plan() == before
  })
}

test "an earlier date flags an order and a choice as late, and removes neither" {
  play(() => {
    home = home_with_an_order()
    (office, ruths) = (home.counselors_tab("moving_date"), home.residents_tab())
    expect office.texts(css(".picker strong")) == ["April 28, 2027"]
    office.type("New moving date", "2027-03-09")
    expect office.texts(css(".impacts")) == [
      "Ordered, and would be late Sage wool Carpet 50 days late",
      "Chosen, and would no longer fit Sky blue Paint 13 days late",
    ]

    office.click("Change to March 9, 2027")
    expect becomes_true(
      15s,
      () => ruths.is_visible("Late for moving day: Sage wool (Carpet) and Sky blue (Paint)."),
    )
    expect ruths.texts(css(".category .badge")) == ["Ordered, late", "No longer fits"]
    expect ruths.has_text(
      css("main"),
      "That's 50 days after moving day, and the order still stands.",
    )

    ruths.click("Choose Warm white")
    expect ruths.has_text(css("body"), "has changed since")
    ruths.click("Choose Warm white")
    expect ruths.is_visible("Late for moving day: Sage wool (Carpet).")
  })
}

test "a later date clears the flags, and brings options back" {
  play(() => {
    home = home_with_an_order()
    home.cora.send(home.moving_to("2027-03-05"))
    tab = home.counselors_tab("moving_date")
    tab.type("New moving date", "2027-04-28")
    expect tab.texts(css(".impacts"))
      == ["No longer late Sage wool Carpet Sky blue Paint", "Back in reach Warm white Paint"]
    tab.click("Change to April 28, 2027")
    expect home.outcome("Carpet") == "Sage wool: ordered"
      and home.outcome("Paint") == "Sky blue: chosen"
  })
}

test "a resident can't preview or change the date" {
  play(() => {
    home = furnished_home()
    expect home.ruth.send(Server.moving_date.preview(home.id, day("2027-06-01"))) fails e
      and e.kind is :forbidden
    expect home.ruth.send(home.moving_to("2027-06-01")) fails e and e.kind is :forbidden
  })
}

test "of a choice and two new dates that would rule it out, exactly one succeeds" {
  play(() => {
    home = furnished_home()
    racers = [
      (copy home.ruth, home.choosing("Carpet", "Sage wool")),
      (copy home.cora, home.moving_to("2027-04-27")),
      (signed_in("admin"), home.moving_to("2027-03-20")),
    ]
    won = simulate(
      only: [],
      () => tasks.map_index(3, i => racers[i].0.post_call(racers[i].1).status() == 200),
    )
    expect won.count(it => it) == 1
    outcomes = ["Sage wool: chosen", "Oatmeal loop: open", "Oatmeal loop: defaulted, 37 late"]
    expect outcomes.find(home.outcome("Carpet")) == won.find(true)
    expect home.actions().size == 1
  })
}
