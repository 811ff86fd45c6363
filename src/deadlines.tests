import test_tabs { css }
import server/scenarios
import ./helpers { furnished_home, home_awaiting_paint }
import ./main { play }

with scenarios

test "each option's deadline is counted back from the apartment's moving day" {
  play(() => {
    plan = furnished_home().plan()
    expect plan.deadlines.map(it => "{it.day} {it.option}: {it.kind.name}") == [
      "2027-03-03 Sage wool: last_day_to_choose",
      "2027-03-05 Oatmeal loop: standard_applies",
      "2027-04-09 Sky blue: last_day_to_choose",
      "2027-04-20 Quick vinyl: last_day_to_choose",
      "2027-04-23 Warm white: standard_applies",
    ]
  })
}

test "what's coming up follows the choices and the orders" with test_tabs {
  play(() => {
    home = furnished_home()
    tab = home.residents_tab()
    expect tab.count(css(".coming-up li")) == 4
    tab.click("Show all 5")
    expect tab.texts(css(".coming-up li")) == [
      "Mar 3 Sage wool Carpet 2 days left to choose",
      "Mar 5 Oatmeal loop Carpet Applies by default in 4 days",
      "Apr 9 Sky blue Paint 39 days left to choose",
      "Apr 20 Quick vinyl Carpet 50 days left, unless the standard is ordered first",
      "Apr 23 Warm white Paint Applies by default in 53 days",
    ]

    home.choose("Carpet", "Sage wool")
    home.order("Carpet")
    tab.click("Choose Sky blue")
    expect tab.texts(css(".coming-up li"))
      == ["Apr 23 Warm white Paint 53 days left to switch, unless your choice is ordered first"]
  })
}

test "the page warns of each option that an order could close before its last day is over"
    with test_tabs {
  play(() => {
    home = furnished_home()
    home.choose("Carpet", "Sage wool")
    home.set_lead_time("Paint", "Sky blue", 7)
    tab = home.residents_tab()
    expect tab.texts(css(".coming-up li")) == [
      "Mar 5 Oatmeal loop Carpet 4 days left to switch, unless your choice is ordered first",
      "Apr 20 Quick vinyl Carpet 50 days left to switch, unless your choice is ordered first",
      "Apr 23 Warm white Paint Applies by default in 53 days",
      "Apr 23 Sky blue Paint 53 days left, unless the standard is ordered first",
    ]
    expect tab.texts(css(".explanation"))[1]
      .ends_with("Once that's ordered, the other options close too.")
  })
}

test "each bar of the timeline ends on its option's last day" with test_tabs {
  play(() => {
    home = furnished_home()
    home.choose("Paint", "Sky blue")
    home.order("Paint")
    tab = home.residents_tab("timeline")
    expect tab.texts(css(".line")) == [
      "Today, Mar 1 Moving day, Apr 30",
      "Oatmeal loop Standard applies Mar 5",
      "Sage wool Last day Mar 3",
      "Quick vinyl Last day Apr 20",
      "Hand-tufted Out of reach",
      "Sky blue Ready Mar 22",
    ]

    // These are 5, 3, 51, 0 and 22 of the 61 days.
    for (option, percent) in [
      ("Oatmeal loop", 8), ("Sage wool", 4), ("Quick vinyl", 83), ("Hand-tufted", 0),
      ("Sky blue", 36),
    ] {
      expect tab.attribute(css(".track[title='{option}'] .bar"), "style") == "width: {percent}%;"
    }
  })
}

test "the timeline says when a choice has to be ordered, and then when it was due" with test_tabs {
  play(() => {
    var home = furnished_home()
    home.choose("Carpet", "Sage wool")
    for (today, line) in [
      ("2027-03-02", "Sage wool Chosen, to order by Mar 3"),
      ("2027-03-04", "Sage wool Chosen, was due Mar 3"),
    ] {
      home.wait_until(today)
      expect home.residents_tab("timeline").texts(css(".line.selected"))[0] == line
    }
  })
}

test "the timeline's key says what a red bar means" with test_tabs {
  play(() => {
    home = home_awaiting_paint()
    home.promise("Paint", "2027-05-03")
    tab = home.residents_tab("timeline")
    expect tab.count(css(".track[title='Sky blue'] .late")) == 1
    expect tab.texts(css(".legend span:has(.late)")) == ["On order, late for moving day"]
  })
}
