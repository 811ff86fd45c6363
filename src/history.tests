import calls { Edit }
import test_tabs { BrowserTab, css }
import server/scenarios { checkpoint, wait }
import ./choices
import ./helpers { Home, furnished_home, quiet_home }
import ./main { play }
import ./option { Option }
import ./orders
import ./catalog

with scenarios, test_tabs

test "the history says who did what, and leaves out what was refused" {
  play(() => {
    home = furnished_home()
    home.choose("Paint", "Sky blue")
    expect home.choose("Carpet", "Hand-tufted") fails _
    wait(24h)
    home.order("Paint")
    home.set_lead_time("Paint", "Sky blue", 25)
    home.cora.send(home.moving_to("2027-05-07"))
    home.cora.send(Server.orders.cancel(home.seen("Paint")))
    home.ruth.send(Server.choices.withdraw(home.seen("Paint")))
    home.make_free("Paint", "Sky blue")
    home.make_standard("Paint", "Sky blue")

    expect home.residents_tab("history").texts(css(".history li")) == [
      "cora made Sky blue the standard for Paint. Mar 2, 2027",
      "ruth undid the choice for Paint. Mar 2, 2027",
      "cora canceled the order of Sky blue for Paint. Mar 2, 2027",
      "cora changed moving day from April 30, 2027 to May 7, 2027. Mar 2, 2027",
      "cora changed the days that Sky blue takes from 21 to 25. Mar 2, 2027",
      "cora ordered Sky blue for Paint on March 2, 2027. Mar 2, 2027",
      "ruth chose Sky blue for Paint. Mar 1, 2027",
    ]
  })
}

test "the history gives both names of a category that's renamed after a choice or an order" {
  play(() => {
    home = furnished_home()
    wait(24h * 4)
    if each(false, true) { home.order("Carpet") } else { home.choose("Carpet", "Quick vinyl") }
    home.rename("Carpet", "Bedroom carpet")
    home.rename("Bedroom carpet", "Bedroom carpet")
    home.rename("Paint", "Walls")

    lines = home.residents_tab("history").texts(css(".history li"))
    expect lines.size == 2 and lines[0] == "cora renamed Carpet to Bedroom carpet. Mar 5, 2027"
  })
}

test "choosing what's already chosen changes nothing, and adds no entry" {
  play(() => {
    home = furnished_home()
    home.choose("Carpet", "Sage wool")
    home.order("Carpet")
    for _ in 0..200 { home.choose("Paint", "Sky blue") }
    expect home.actions().size == 3

    wait(24h)
    paint = home.decision("Paint")
    home.cora.send(home.choosing("Paint", "Sky blue"))
    expect home.decision("Paint") == paint and home.actions().size == 3
  })
}

test "marking the standard that's already marked adds no entry" {
  play(() => {
    home = furnished_home()
    home.make_free("Carpet", "Quick vinyl")
    for _ in 0..2 { home.make_standard("Carpet", "Quick vinyl") }
    expect home.actions() == ["made Quick vinyl the standard for Carpet"]
  })
}

test "a change with nothing to change is refused, and adds no entry and sends no email" {
  play(() => {
    (home, since) = (quiet_home(), checkpoint())
    expect home.cora.send(home.moving_to("2027-04-30")) fails e
      and e.message == "That's already the moving date."
    expect home.cancel("Paint") fails e and e.message == "There's no order to cancel."
    for person in [copy home.ruth, copy home.cora] {
      expect person.send(Server.choices.withdraw(home.seen("Paint"))) fails e
        and e.message == "Nothing has been chosen."
    }

    wait(2h)
    expect home.actions() == [] and since.outgoing_calls("MAIL").is_empty()
  })
}

test "a repeat is still refused from an old screen, once it's too late, and after an order" {
  play(() => {
    home = furnished_home()
    from_before = home.choosing("Carpet", "Sage wool")
    home.ruth.send(from_before)
    expect home.ruth.send(from_before) fails e and e.code == "changed_elsewhere"
    wait(24h * 3)
    expect home.choose("Carpet", "Sage wool") fails e and e.message.contains("can't be ready")
    home.order("Carpet")
    expect home.choose("Carpet", "Sage wool") fails e and e.message.contains("already been ordered")
    expect home.make_standard("Carpet", "Oatmeal loop") fails e
      and e.message.contains("already been ordered")
  })
}

// Asks for older entries for as long as there are any, and returns all that are then listed.
fn whole_history(tab: BrowserTab) -> List<Text> {
  while tab.is_visible("Show older entries") { tab.click("Show older entries") }
  tab.texts(css(".history li p"))
}

test "a household can reach its first choice behind 250 later ones" {
  set_time_limit(2m)
  play(() => {
    home = furnished_home()
    home.choose("Carpet", "Sage wool")
    home.order("Carpet")
    home.choose("Paint", "Sky blue")
    for _ in 0..125 {
      for paint in ["Warm white", "Sky blue"] { home.cora.send(home.choosing("Paint", paint)) }
    }

    lines = whole_history(home.residents_tab("history"))
    expect lines.size == 253
    expect lines[251..]
      == ["cora ordered Sage wool for Carpet on March 1, 2027.", "ruth chose Sage wool for Carpet."]
  })
}

// Adds entries that all differ, and returns what they say, with the newest first.
fn add_entries(home: Home, count: Int) -> List<Text> {
  (paint, blue) = (home.decision("Paint"), home.offer("Paint", "Sky blue"))
  var lines = List<Text>()
  for days in blue.option.lead_days..blue.option.lead_days + count {
    change = Edit.of(
      Option { ..blue.option, lead_days: days },
      Option { ..blue.option, lead_days: days + 1 },
    )
    _ = home.cora.send(Server.catalog.edit_option(home.id, paint.id, blue.id, change))
    lines.push("cora changed the days that Sky blue takes from {days} to {days + 1}.")
  }

  lines.reversed()
}

test "a household can read each entry once, with the newest first, however many there are" {
  set_time_limit(2m)
  play(() => {
    home = furnished_home()
    lines = add_entries(home, each(0, 1, 200, 201, 400, 401))
    expect whole_history(home.residents_tab("history")) == lines
  })
}

test "no entry is skipped or repeated when more are added while the history is open" {
  set_time_limit(2m)
  play(() => {
    home = furnished_home()
    earlier = add_entries(home, 201)
    tab = home.residents_tab("history")
    expect whole_history(tab) == earlier

    tab.set_network(:offline)  // So that they all arrive at once.
    later = add_entries(home, each(1, 199, 200, 201))
    tab.set_network(:ok)
    wait(3m)
    expect whole_history(tab) == later + earlier
  })
}

test "the history begins with the latest 200 entries" {
  play(() => {
    home = furnished_home()
    for days in 22..=222 { home.set_lead_time("Paint", "Sky blue", days) }

    Page { entries, has_older } = home.ruth.send(Server.history.list(home.id, none))
    expect entries.size == 200 and has_older
    expect entries[0].action.ends_with("from 221 to 222")
      and entries[199].action.ends_with("from 22 to 23")
  })
}
