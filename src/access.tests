import calls { Edit }
import server/access_test { Customer }
import server/scenarios { anonymous }
import server/two_worlds
import ./account { joined, signed_in }
import ./catalog
import ./helpers { Home, add_apartment, furnished_home }
import ./households
import ./main { play }
import ./option { Option }
import ./orders
import ./people { id_of, invited }
import ./village { Village }
import ./choices

// This fails if a user can see or change what's another's, or use what's only for counselors. It
// finds each export by itself.
test "each route keeps users apart" with scenarios {
  set_time_limit(5m)
  access_test.run(play, set_up_users, [
    :shared("/_calls/account/join"),
    :shared("/_calls/reset/*"),
  ])
}

// This plays a scene twice, changing only a secret, and fails if any route then sends an outsider
// something different.
test "only a counselor can tell what a resident's email address is" with scenarios {
  set_time_limit(5m)
  two_worlds.run(play, worlds => {
    (admin, home) = (signed_in("admin"), furnished_home())
    _ = worlds.secretly_either(
      owner: admin,
      outsiders: [copy home.ruth, anonymous()],
      () => admin.post_call(Server.people.invite("Ann", "ann@example.com", :resident)),
      () => admin.post_call(Server.people.invite("Ann", "amy@example.com", :resident)),
    )

    // The test can't make up arguments for these.
    home.choose("Paint", "Sky blue")
    home.ruth.send(Server.choices.withdraw(home.seen("Paint")))
    posing = Home { ..home, cora: home.ruth }
    expect posing.set_lead_time("Paint", "Sky blue", 1) fails e and e.kind is :forbidden
    expect posing.make_standard("Paint", "Warm white") fails e and e.kind is :forbidden
    expect posing.order("Paint") fails e and e.kind is :forbidden
    expect posing.promise("Paint", "2027-04-01") fails e and e.kind is :forbidden
    expect posing.install("Paint", "2027-03-01") fails e and e.kind is :forbidden
    expect posing.undo_installation("Paint") fails e and e.kind is :forbidden
    expect posing.moving_to("2027-06-01") fails e and e.kind is :forbidden
  })
}

test "a neighbor can't tell what a resident has chosen" with scenarios {
  set_time_limit(5m)
  two_worlds.run(play, worlds => {
    home = furnished_home()
    sam = home.next_door().add_new_user("sam")
    (wool, vinyl) = (home.choosing("Carpet", "Sage wool"), home.choosing("Carpet", "Quick vinyl"))
    _ = worlds.secretly_either(
      owner: home.ruth,
      outsiders: [copy sam],
      () => home.ruth.post_call(wool),
      () => home.ruth.post_call(vinyl),
    )
    expect sam.send(wool) fails e and e.kind is :not_found
  })
}

test "someone who has left a household can't tell when it moves, or that its order is late"
    with scenarios {
  set_time_limit(5m)
  two_worlds.run(play, worlds => {
    home = furnished_home()
    sam = home.next_door().add_new_user("sam")
    home.add_person("sam")
    home.choose("Carpet", "Sage wool")
    home.order("Carpet")
    kept_screen = home.choosing("Paint", "Sky blue")
    home.cora.send(Server.households.remove(home.id, id_of(home.cora, "sam")))

    (sooner, later) = (home.moving_to("2027-03-20"), home.moving_to("2027-06-01"))
    _ = worlds.secretly_either(
      owner: home.ruth,
      outsiders: [copy sam],
      () => home.cora.post_call(sooner),
      () => home.cora.post_call(later),
    )
    expect sam.send(kept_screen) fails e and e.kind is :not_found
    expect Home { ..home, cora: sam }.moving_to("2027-04-30") fails e and e.kind is :forbidden
  })
}

// List what a lower role may use after `except`, so that a route that's added later is refused too.
const only_for_counselors = """
  /_calls/* except /_calls/account/* /_calls/reset/* /_calls/session /_calls/sign_out
  /_calls/village/get /_calls/village/today /_calls/households/list
  /_calls/board/list /_calls/board/unreached /_calls/plans/get
  /_calls/choices/* /_calls/history/list
  """

const only_for_admins = """
  /_calls/village/update /_calls/people/* except /_calls/people/list /_calls/people/invite
  /_calls/people/withdraw /_calls/people/set_disabled
  """

// This is called for each of two users, on one server. If the test can't make an export work, it
// prints a line to add here, and a release waits for that.
fn set_up_users(name: Str) -> Customer {
  (user, signed_out, admin) = (joined(name), joined("old-{name}"), signed_in("admin"))
  expect signed_out.post("/_calls/sign_out", "").status() == 204
  ((clerk, _), (leaver, leaver_id)) =
    (invited("clerk-{name}", :counselor), invited("left-{name}", :counselor))
  village = admin.send(Server.village.get())
  _ = admin.send(Server.village.update(Edit.of(village, Village { ..village, phone: "555 0100" })))
  clerk.send(Server.people.invite("typo-{name}", "typo-{name}@example.com", :resident))
  clerk.send(Server.people.withdraw(id_of(clerk, "typo-{name}")))

  home = Home { id: add_apartment(leaver, "{name} 1", name, "2027-04-30"), cora: clerk, ruth: user }
  home.add_person(name)
  list_options(home, name)
  decide(home, name)

  spare = add_apartment(clerk, "{name} 2", name, "2027-04-30")
  clerk.send(Home { id: spare, cora: clerk, ruth: clerk }.removing())

  Customer {
    people: [user],
    staff: [copy admin, copy clerk],  // They may see every user's data.
    staff_only: [only_for_counselors],
    refused: [(signed_out, "/_calls/account/my_name"), (clerk, only_for_admins)],
    leavers: [(leaver, admin.new_call(Server.people.set_disabled(leaver_id, true)))],
  }
}

fn list_options(home: Home, name: Str) {
  options = ["loop", "wool", "sisal"].map(kind => Option { name: "{name} {kind}", lead_days: 30 })
  for room in ["hall", "den", "porch"] { home.add_category("{name} {room}", options) }

  den = "{name} den"
  home.edit_option(den, "{name} wool", it => Option { ..it, texture: :fabric })
  home.cora.send(Server.catalog.make_standard(home.seen(den), home.offer(den, "{name} wool").id))
  home.cora.send(Server.catalog.remove_option(home.seen(den), home.offer(den, "{name} loop").id))
  home.cora.send(Server.catalog.remove_category(home.seen("{name} porch")))
}

fn decide(home: Home, name: Str) {
  hall = "{name} hall"
  home.choose(hall, "{name} wool")
  home.order(hall)
  home.promise(hall, "2027-04-20")
  home.install(hall, "2027-03-01")
  home.undo_installation(hall)
  home.cora.send(Server.orders.cancel(home.seen(hall)))
  home.cora.send(home.moving_to("2027-05-14"))
  _ = home.ruth.send(home.taking_standards(["{name} den"]))
}
