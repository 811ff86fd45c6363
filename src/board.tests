import test_tabs { css }
import server/scenarios { TestClient, anonymous, checkpoint, wait }
import ./account { joined, mailed_code }
import ./helpers {
  Home, add_apartment, click_each, empty_home, furnished_home, home_awaiting_paint,
}
import ./households
import ./main { play }
import ./option { Option }
import ./people { id_of }
import ./reset

with scenarios, test_tabs

test "the board counts what each apartment needs, and hides past moves until they're asked for" {
  play(() => {
    home = furnished_home()
    home.add_category("Taps", [Option { name: "Chrome", lead_days: 5 }])
    home.add_category("Blinds", [Option { name: "Linen", lead_days: 3 }])
    home.choose("Paint", "Warm white")
    home.choose("Taps", "Chrome")
    home.order("Taps")
    _ = add_apartment(home.cora, "Birch 3", "Sam Lee", "2027-03-06")
    _ = add_apartment(home.cora, "Cedar 7", "Ida Marsh", "2027-03-05")
    wait(24h * 5)  // The standard carpet is now a day overdue.

    tab = home.cora.open_tab("/")
    expect tab.texts(css("tbody tr")) == [
      "Birch 3 Sam Lee Not invited yet Mar 6 today None 0 0 0 0 0",
      "Willow 12 Ruth Okafor Apr 30 in 55 days Apr 20 in 45 days 1 2 1 0 1 late",
    ]
    tab.click("Include past moves")
    expect tab.texts(css(".row-link")) == ["Cedar 7", "Birch 3", "Willow 12"]
  })
}

test "a past move stays on the board, and can't be removed, until its order is installed" {
  play(() => {
    var home = home_awaiting_paint()
    home.wait_until("2027-05-02")
    expect home.cora.open_tab("/").texts(css("tbody tr"))
      == ["Willow 12 Ruth Okafor Apr 30 2 days ago None 0 1 1 0 2 late"]
    expect home.cora.send(home.removing()) fails e and e.message.contains("has orders on their way")

    home.install("Paint", "2027-05-01")
    tab = home.cora.open_tab("/")
    expect tab.count(css(".row-link")) == 0
    tab.click("Include past moves")  // The carpet was never ordered, so that's still late.
    expect tab.texts(css("tbody tr"))
      == ["Willow 12 Ruth Okafor Apr 30 2 days ago None 0 1 0 1 1 late"]

    timeline = home.residents_tab("timeline")
    expect timeline.texts(css(".line")) == ["Sky blue Installed May 1"]
    expect timeline.is_visible("Late for moving day: Oatmeal loop (Carpet).")
    expect home.cora.send(home.removing()) succeeds
  })
}

fn next_deadline_shown(home: Home) -> Text { home.cora.open_tab("/").texts(css("tbody tr > *"))[2] }

test "the next deadline counts the last day to order each choice" {
  play(() => {
    home = furnished_home()
    home.choose("Carpet", "Sage wool")
    home.choose("Paint", "Sky blue")
    expect next_deadline_shown(home) == "Mar 3 in 2 days"
    home.order("Carpet")
    expect next_deadline_shown(home) == "Apr 9 in 39 days"
    home.order("Paint")
    expect next_deadline_shown(home) == "None"
  })
}

test "a last day to order counts until it's over, and then gives way to the household's" {
  play(() => {
    home = furnished_home()
    home.choose("Carpet", "Sage wool")
    wait(24h * 2)
    expect next_deadline_shown(home) == "Mar 3 today"
    wait(24h)
    expect next_deadline_shown(home) == "Apr 9 in 36 days"
  })
}

test "a resident lands on their apartment, and a newcomer is told to wait" {
  play(() => {
    home = empty_home()
    expect home.ruth.open_tab("/").address() == "/apartments/{home.id}"
    expect joined("mal").open_tab("/").has_text(css("main"), "Your apartment will appear here")
  })
}

test "someone in two households picks between them, and her choice stays when she leaves one" {
  play(() => {
    willow = furnished_home()
    birch = willow.another("Birch 3", "Sam Lee", "2027-03-31")
    birch.add_person("ruth")
    birch.add_category("Taps", [Option { name: "Chrome", lead_days: 5 }])
    tab = willow.ruth.open_tab("/")
    expect tab.texts(css("main li"))
      == ["Birch 3 Sam Lee March 31, 2027", "Willow 12 Ruth Okafor April 30, 2027"]

    click_each(tab, ["Birch 3", "Choose Chrome"])
    birch.cora.send(Server.households.remove(birch.id, id_of(birch.cora, "ruth")))
    expect willow.ruth.open_tab("/").address() == "/apartments/{willow.id}"
    expect birch.counselors_tab("choices").texts(css(".explanation"))
      == ["ruth chose Chrome on Mar 1. You can change your mind until it's ordered."]
  })
}

// ## Households that get no emails

// Each apartment's name and residents, and any flag under them.
fn name_cells(counselor: TestClient) -> List<Text> {
  tab = counselor.open_tab("/")
  cells = tab.texts(css("tbody tr > :first-child"))
  tab.close()
  cells
}

const how_to_invite_again =
  "An invitation lasts a week. To send a new one, add the person again with the same email address."

test "the board flags a household for as long as nobody in it gets emails" {
  play(() => {
    willow = empty_home()
    willow.add_person("dana")
    elm = willow.another("Elm 3", "Dee", "2027-05-14")
    expect name_cells(elm.cora) == ["Willow 12 Ruth Okafor", "Elm 3 Dee Not invited yet"]

    flagged: List<Text> = ["Willow 12 Ruth Okafor", "Elm 3 Dee Nobody gets emails"]
    unflagged: List<Text> = ["Willow 12 Ruth Okafor", "Elm 3 Dee"]
    elm.add_person("dee")
    wait(24h * 9)  // It's now March 10.
    expect name_cells(elm.cora) == flagged
    office = elm.counselors_tab("household")
    expect office.is_visible(how_to_invite_again)

    since = checkpoint()
    elm.add_person("dee")
    board = elm.cora.open_tab("/")
    expect board.is_visible("Nobody gets emails")
    anonymous().send(Server.reset.set_password(mailed_code("dee", since), "a-password"))
    expect name_cells(elm.cora) == unflagged
    wait(30s)
    expect not office.is_visible(how_to_invite_again) and not board.is_visible("Nobody gets emails")

    elm.cora.send(Server.people.set_disabled(id_of(elm.cora, "dee"), true))
    expect name_cells(elm.cora) == flagged
    elm.add_person("ruth")
    expect name_cells(elm.cora) == unflagged
  })
}

test "a resident can't ask which of their neighbors get no emails" {
  play(() => {
    willow = empty_home()
    elm = willow.another("Elm 3", "Dee", "2027-05-14")
    elm.add_person("dee")
    expect willow.cora.send(Server.board.unreached()) == [copy elm.id]
    expect willow.ruth.send(Server.board.unreached()).is_empty()
  })
}

test "only a counselor is told how to invite someone again, and only in that person's household" {
  play(() => {
    willow = empty_home()
    elm = willow.another("Elm 3", "Dee", "2027-05-14")
    willow.add_person("dana")
    expect willow.counselors_tab("household").is_visible(how_to_invite_again)
    expect not willow.residents_tab("household").is_visible(how_to_invite_again)
    expect not elm.counselors_tab("household").is_visible(how_to_invite_again)
  })
}

type Housemate = absent | accepted | invited | disabled | invited_and_disabled | withdrawn | removed

fn set_up(home: Home, name: Str, housemate: Housemate) {
  if housemate is :absent { return }
  if housemate is :accepted | :disabled | :removed { _ = joined(name) }
  home.add_person(name)
  id = id_of(home.cora, name)
  match housemate {
    :disabled | :invited_and_disabled => home.cora.send(Server.people.set_disabled(id, true))
    :withdrawn => home.cora.send(Server.people.withdraw(id))
    :removed => home.cora.send(Server.households.remove(home.id, id))
    else => {}
  }
}

// This goes by whether an email really arrives, so it holds whatever else may come to stop one.
test "a household is flagged just when an email to it would reach nobody" {
  set_time_limit(3m)
  play(() => {
    willow = empty_home()
    elm = willow.another("Elm 3", "Dee", "2027-05-14")
    for name in ["dee", "dana"] { set_up(elm, name, each(Housemate.all)) }
    wait(10s)

    since = checkpoint()
    elm.cora.send(elm.moving_to("2027-05-15"))
    wait(10s)
    flag = if not since.outgoing_calls("MAIL").is_empty() {
      ""
    } else if elm.cora.send(Server.households.list(elm.id)).is_empty() {
      " Not invited yet"
    } else {
      " Nobody gets emails"
    }

    expect name_cells(elm.cora) == ["Willow 12 Ruth Okafor", "Elm 3 Dee{flag}"]
  })
}
