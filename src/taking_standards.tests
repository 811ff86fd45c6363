// These call the server directly. choices_tab.tests has the button and its confirmation.
import tasks
import server/scenarios { kill, start }
import ./account { joined }
import ./catalog
import ./choices
import ./helpers { furnished_home }
import ./main { play }
import ./option { Option }

with scenarios

test "only the listed standards are taken, each once, and one that has gone doesn't stop the others" {
  play(() => {
    home = furnished_home()
    for name in ["Taps", "Blinds"] {
      home.add_category(name, [Option { name: "Plain", lead_days: 5 }])
    }

    taking = home.taking_standards(["Taps", "Paint", "Carpet", "Paint"])
    home.cora.send(Server.catalog.remove_category(home.seen("Taps")))
    expect home.ruth.send(taking) == home.ids_of(["Carpet", "Paint"])
    expect home.actions() == ["chose Oatmeal loop for Carpet", "chose Warm white for Paint"]
    expect home.outcome("Blinds") == "Plain: open"
  })
}

// Each of these keeps the standard carpet from being taken.
type Obstacle = upgrade_chosen | standard_chosen | standard_ordered | standard_too_late

test "a category that's chosen, ordered or too late is left alone, even if it's listed as it is" {
  play(() => {
    var home = furnished_home()
    match each(Obstacle.all) {
      :upgrade_chosen => home.cora.send(home.choosing("Carpet", "Sage wool"))
      :standard_chosen => home.cora.send(home.choosing("Carpet", "Oatmeal loop"))
      :standard_ordered => {
        home.wait_until("2027-03-05")
        home.order("Carpet")
      }
      :standard_too_late => home.wait_until("2027-03-06")
    }

    carpet = home.decision("Carpet")
    expect home.ruth.send(home.taking_standards(["Carpet", "Paint"])) == home.ids_of(["Paint"])
    expect home.decision("Carpet") == carpet and home.outcome("Paint") == "Warm white: chosen"
  })
}

test "standards aren't taken by a stranger, or for an apartment other than the one that's named" {
  play(() => {
    (home, mal) = (furnished_home(), joined("mal"))
    expect mal.send(home.taking_standards(["Paint"])) fails e and e.kind is :not_found

    next_door = home.another("Willow 13", "Mal", "2027-04-30")
    next_door.add_person("mal")
    expect mal.send(Server.choices.take_standards(next_door.id, [home.decision("Paint").standing]))
      .is_empty()
    expect home.outcome("Paint") == "Warm white: open"
  })
}

test "if two people take the standards as a third chooses, each category is chosen just once" {
  play(() => {
    home = furnished_home()
    (dana, blue) = (home.add_new_user("dana"), home.choosing("Paint", "Sky blue"))
    (takers, taking) =
      ([copy home.ruth, copy home.cora], home.taking_standards(["Carpet", "Paint"]))
    made = simulate(only: [], () => tasks.map_index(3, i => {
      if i < 2 {
        takers[i].send(taking).size
      } else if dana.post_call(blue).status() == 200 {
        1
      } else {
        0
      }
    }))

    expect made.sum() == 2 and home.actions().size == 2
    expect home.outcome("Carpet") == "Oatmeal loop: chosen"
    expect home.outcome("Paint")
      == if made[2] == 1 { "Sky blue: chosen" } else { "Warm white: chosen" }
  })
}

test "the standards are taken once and last, even if the server crashes or its disk fails" {
  play(() => {
    home = furnished_home()
    (same_call, taking) =
      (home.ruth.with_header("idempotency-key", "k1"), home.taking_standards(["Carpet", "Paint"]))
    _ = simulate(() => same_call.post_call(taking))
    expect same_call.send(taking) == home.ids_of(["Carpet", "Paint"])
    kill()
    start([])
    expect home.actions() == ["chose Warm white for Paint", "chose Oatmeal loop for Carpet"]
  })
}
