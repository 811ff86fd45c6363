import tasks
import server/scenarios { kill, start, wait }
import ./choices
import ./helpers { Home, furnished_home, set_time_zone }
import ./households
import ./main { play }
import ./option { Option }
import ./people { id_of }

with scenarios

// Ruth switches between the two paints, and ends on Warm white if the count is even.
fn switch_paint(home: Home, count: Int) {
  for made in 0..count {
    home.choose("Paint", if made % 2 == 0 { "Sky blue" } else { "Warm white" })
  }
}

const over_the_limit =
  "You've made 100 changes today, which is the most for one day. Please call your counselor."

test "a resident's 101st choice or undo of the day is refused, and nobody else's is" {
  play(() => {
    home = furnished_home()
    dana = home.add_new_user("dana")
    switch_paint(home, 100)
    (plan, actions) = (home.plan(), home.actions())
    for call in [home.choosing("Paint", "Sky blue"), Server.choices.withdraw(home.seen("Paint"))] {
      expect home.ruth.send(call) fails e and e.message == over_the_limit
    }

    home.choose("Paint", "Warm white")  // A repeat is still accepted.
    expect home.plan() == plan and home.actions() == actions

    dana.send(home.choosing("Paint", "Sky blue"))
    home.cora.send(home.choosing("Paint", "Warm white"))
    wait(24h)
    expect home.choose("Paint", "Sky blue") succeeds
  })
}

// None of these uses up one of Ruth's choices for the day, or gives one back.
type Interlude =
  | refusal
  | old_screen
  | repeat
  | daughters_choice
  | counselors_choice
  | choice_next_door
  | rejoining
  | restart
  | last_hour

fn pass_the_time(home: Home, interlude: Interlude) {
  match interlude {
    :refusal => expect home.choose("Carpet", "Hand-tufted") fails _
    :old_screen => {
      choosing = home.choosing("Carpet", "Sage wool")
      home.rename("Carpet", "Floors")
      expect home.ruth.send(choosing) fails _
    }
    :repeat => home.choose("Paint", "Warm white")
    :daughters_choice => home.add_new_user("dana").send(home.choosing("Carpet", "Sage wool"))
    :counselors_choice => home.cora.send(home.choosing("Carpet", "Sage wool"))
    :choice_next_door => {
      next_door = home.next_door()
      next_door.add_person("ruth")
      next_door.add_category("Taps", [Option { name: "Chrome", lead_days: 5 }])
      next_door.choose("Taps", "Chrome")
    }
    :rejoining => {
      home.cora.send(Server.households.remove(home.id, id_of(home.cora, "ruth")))
      home.add_person("ruth")
    }
    :restart => {
      kill()
      start([])
    }
    :last_hour => wait(14h)
  }
}

test "a resident has exactly 100 choices and undos in a day, whatever else happens in it" {
  set_time_limit(2m)
  play(() => {
    home = furnished_home()
    switch_paint(home, 98)
    pass_the_time(home, each(Interlude.all))
    home.ruth.send(Server.choices.withdraw(home.seen("Paint")))
    home.choose("Paint", "Warm white")
    expect home.choose("Paint", "Sky blue") fails e and e.message == over_the_limit
  })
}

test "a resident's count starts again at the village's midnight" {
  play(() => {
    home = furnished_home()
    wait(16h)  // It's now March 2 in UTC, and 19:00 on March 1 in Chicago.
    switch_paint(home, 100)
    set_time_zone("America/Chicago")
    wait(4h + 30m)
    expect home.choose("Paint", "Sky blue") fails e and e.message == over_the_limit

    wait(1h)
    switch_paint(home, 100)
    expect home.choose("Paint", "Sky blue") fails e and e.message == over_the_limit
  })
}

test "of two choices that race for a resident's last of the day, exactly one succeeds" {
  set_time_limit(2m)
  play(() => {
    home = furnished_home()
    switch_paint(home, 99)
    racers = [home.choosing("Carpet", "Sage wool"), Server.choices.withdraw(home.seen("Paint"))]
    won = simulate(
      only: [],
      () => tasks.map_index(2, i => home.ruth.post_call(racers[i]).status() == 200),
    )
    expect won[0] != won[1] and home.actions().size == 100
  })
}

test "each standard counts toward a resident's limit, and none is taken unless they all fit in it" {
  play(() => {
    home = furnished_home()
    for name in ["Taps", "Blinds"] {
      home.add_category(name, [Option { name: "Plain", lead_days: 5 }])
    }

    switch_paint(home, 98)
    (plan, actions) = (home.plan(), home.actions())
    expect home.ruth.send(home.taking_standards(["Carpet", "Taps", "Blinds"])) fails e
      and e.message
        == "That would be over 100 changes today, which is the most for one day. Please call your counselor."
    expect home.plan() == plan and home.actions() == actions

    // What's left alone doesn't count.
    expect home.ruth.send(home.taking_standards(["Carpet", "Paint", "Taps"])).size == 2
    expect home.ruth.send(home.taking_standards(["Carpet"])).size == 0
    expect home.choose("Paint", "Sky blue") fails e and e.message == over_the_limit
    expect home.ruth.send(home.taking_standards(["Blinds"])) fails e and e.message == over_the_limit
    expect home.cora.send(home.taking_standards(["Blinds"])).size == 1
  })
}
