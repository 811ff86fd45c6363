// These call the server directly, as anyone could.
import calls { ExportCall }
import tasks
import server/scenarios { TestClient, anonymous, kill, start, stored_rows, wait }
import ./account { joined }
import ./catalog
import ./helpers { furnished_home, set_time_zone }
import ./households
import ./main { play }
import ./option { Option }
import ./people
import ./plans

with scenarios

test "an option is refused once its last day has passed, even for a counselor" {
  play(() => {
    home = furnished_home()
    for person in [copy home.ruth, copy home.cora] {
      expect person.send(home.choosing("Carpet", "Hand-tufted")) fails e
        and e.message.ends_with("The last day for it was February 28, 2027.")
    }
  })
}

test "a last day ends at the village's midnight" {
  play(() => {
    home = furnished_home()
    set_time_zone("America/Chicago")

    wait(68h + 30m)  // It's now 23:30 on March 3 in Chicago, and March 4 in UTC.
    home.choose("Carpet", "Sage wool")
    home.choose("Carpet", "Quick vinyl")
    from_last_night = home.choosing("Carpet", "Sage wool")
    wait(1h)
    expect home.ruth.send(from_last_night) fails e
      and e.message.contains("can't be ready by moving day")
  })
}

test "only a counselor can fall back to a standard that no longer fits" {
  play(() => {
    home = furnished_home()
    home.choose("Carpet", "Quick vinyl")
    wait(24h * 5)
    withdrawing = Server.choices.withdraw(home.seen("Carpet"))
    expect home.ruth.send(withdrawing) fails e and e.message.starts_with("It's too late to go back")
    home.cora.send(withdrawing)
    expect home.outcome("Carpet") == "Oatmeal loop: defaulted, 1 late"
  })
}

test "a stranger can't see a plan or choose for it" {
  play(() => {
    (home, mal) = (furnished_home(), joined("mal"))
    expect mal.send(Server.plans.get(home.id)) fails e and e.kind is :not_found
    expect mal.send(home.choosing("Paint", "Sky blue")) fails e and e.kind is :not_found
    expect anonymous().send(home.choosing("Paint", "Sky blue")) fails e and e.kind is :signed_out
  })
}

// ## Taking the standard for the rest

test "only the listed standards are taken, each once, and one that has gone doesn't stop the others" {
  play(() => {
    home = furnished_home()
    for name in ["Taps", "Blinds"] {
      home.add_category(name, [Option { name: "Plain", lead_days: 5 }])
    }

    taking = home.taking_standards(["Taps", "Paint", "Carpet", "Paint"])
    home.cora.send(Server.catalog.remove_category(home.seen("Taps")))
    expect home.ruth.send(taking) == home.ids_of(["Carpet", "Paint"])
    expect home.actions() == ["chose Oatmeal loop for Carpet", "chose Warm white for Paint"]
    expect home.outcome("Blinds") == "Plain: open"
  })
}

// Each of these keeps the standard carpet from being taken.
type Obstacle = upgrade_chosen | standard_chosen | standard_ordered | standard_too_late

test "a category that's chosen, ordered or too late is left alone, even if it's listed as it is" {
  play(() => {
    var home = furnished_home()
    match each(Obstacle.all) {
      :upgrade_chosen => home.cora.send(home.choosing("Carpet", "Sage wool"))
      :standard_chosen => home.cora.send(home.choosing("Carpet", "Oatmeal loop"))
      :standard_ordered => {
        home.wait_until("2027-03-05")
        home.order("Carpet")
      }
      :standard_too_late => home.wait_until("2027-03-06")
    }

    carpet = home.decision("Carpet")
    expect home.ruth.send(home.taking_standards(["Carpet", "Paint"])) == home.ids_of(["Paint"])
    expect home.decision("Carpet") == carpet and home.outcome("Paint") == "Warm white: chosen"
  })
}

test "standards aren't taken by a stranger, or for an apartment other than the one that's named" {
  play(() => {
    (home, mal) = (furnished_home(), joined("mal"))
    expect mal.send(home.taking_standards(["Paint"])) fails e and e.kind is :not_found

    next_door = home.another("Willow 13", "Mal", "2027-04-30")
    next_door.add_person("mal")
    expect mal.send(Server.choices.take_standards(next_door.id, [home.decision("Paint").standing]))
      .is_empty()
    expect home.outcome("Paint") == "Warm white: open"
  })
}

test "if two people take the standards as a third chooses, each category is chosen just once" {
  play(() => {
    home = furnished_home()
    (dana, blue) = (home.add_new_user("dana"), home.choosing("Paint", "Sky blue"))
    (takers, taking) =
      ([copy home.ruth, copy home.cora], home.taking_standards(["Carpet", "Paint"]))
    made = simulate(only: [], () => tasks.map_index(3, i => {
      if i < 2 {
        takers[i].send(taking).size
      } else if dana.post_call(blue).status() == 200 {
        1
      } else {
        0
      }
    }))

    expect made.sum() == 2 and home.actions().size == 2
    expect home.outcome("Carpet") == "Oatmeal loop: chosen"
    expect home.outcome("Paint")
      == if made[2] == 1 { "Sky blue: chosen" } else { "Warm white: chosen" }
  })
}

test "the standards are taken once and last, even if the server crashes or its disk fails" {
  play(() => {
    home = furnished_home()
    (same_call, taking) =
      (home.ruth.with_header("idempotency-key", "k1"), home.taking_standards(["Carpet", "Paint"]))
    _ = simulate(() => same_call.post_call(taking))
    expect same_call.send(taking) == home.ids_of(["Carpet", "Paint"])
    kill()
    start([])
    expect home.actions() == ["chose Warm white for Paint", "chose Oatmeal loop for Carpet"]
  })
}

// ## What a call leaves on the disk

// This counts the store's own tables too, which keep each mutation's reply or refusal for a while.
fn bytes_saved_by<T: Owned>(caller: TestClient, call: ExportCall<T>) -> Int {
  before = stored_rows().sum(row => row.key.size + row.value.size)
  _ = caller.post_call(call)
  stored_rows().sum(row => row.key.size + row.value.size) - before
}

type Copies = Int where 0 <= it <= 400

test "a resident's call that chooses nothing saves under 1 KB, whatever it sends" (
  drawn: Standing,
  copies: Copies,
) {
  set_time_limit(3m)
  play(() => {
    home = furnished_home()
    wait(5s)
    (paint, long) = (home.decision("Paint"), "x".repeat(1000))
    for shown in [
      Standing { ..drawn, apartment_id: home.id },
      Standing { ..drawn, apartment_id: home.id, category_id: paint.id, selected_id: long },
      Standing { ..paint.standing, category_name: long },
      Standing { ..paint.standing, category_id: long },
      Standing { ..paint.standing, apartment_id: long },
    ] {
      taking = Server.choices.take_standards(shown.apartment_id, List.filled(copies, shown))
      expect bytes_saved_by(home.ruth, taking) < 1000
      for option_id in [copy long, copy paint.standard.id] {
        expect bytes_saved_by(home.ruth, Server.choices.choose(Seen.of(shown), option_id)) < 1000
      }

      expect bytes_saved_by(home.ruth, Server.choices.withdraw(Seen.of(shown))) < 1000
    }

    expect home.actions() == []
  })
}
