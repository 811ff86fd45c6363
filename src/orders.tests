import calls { ExportCall }
import tasks
import test_tabs { css }
import server/scenarios { kill, start, wait, write_file }
import ./account { signed_in }
import ./helpers { Home, click_each, day, empty_home, furnished_home, home_awaiting_paint }
import ./main { play }
import ./moving_date
import ./option { Option }

with scenarios, test_tabs

test "a counselor works through the orders, the most urgent first" {
  play(() => {
    home = furnished_home()
    home.choose("Paint", "Sky blue")
    tab = home.cora.open_tab("/orders")
    expect tab.texts(css("[aria-label='To order'] tbody tr")) == [
      "Oatmeal loop Carpet Willow 12 Still to choose Mar 5 in 4 days Not ordered",
      "Sky blue Paint Willow 12 Chosen Apr 9 in 39 days Not ordered Mark ordered",
    ]

    tab.click("Mark ordered: Sky blue for Willow 12")
    tab.click("Mark as ordered")
    expect tab.texts(css("[aria-label='On its way'] tbody tr"))
      == ["Sky blue Paint Willow 12 Ordered Mar 1 Mar 22 Mark installed"]

    click_each(tab, ["More for Sky blue for Willow 12", "Cancel order", "Cancel the order"])

    expect home.outcome("Paint") == "Sky blue: chosen"
  })
}

test "an empty list of orders is one line, with no way to sort it" {
  play(() => {
    home = furnished_home()
    tab = home.cora.open_tab("/orders")
    expect tab.texts(css("h2 + p")) == ["Nothing is on its way."]

    home.choose("Paint", "Sky blue")
    home.order("Paint")
    home.promise("Paint", "2027-05-03")
    wait(30s)
    expect tab.texts(css("[aria-label='To order'] tbody tr"))
      == ["Oatmeal loop Carpet Willow 12 Still to choose Mar 5 in 4 days Not ordered"]
    expect tab.count(css("main table")) == 2

    _ = home.ruth.send(home.taking_standards(["Carpet"]))
    tab.reload()
    click_each(tab, ["Mark ordered: Oatmeal loop for Willow 12", "Mark as ordered"])

    expect tab.is_visible("Oatmeal loop for Willow 12 is marked as ordered.")
    expect tab.texts(css("h2, h2 + p, h2 + p + :not(h2)"))
      == ["To order", "There's nothing to order.", "On its way"]
    expect tab.count(css("main table")) == 1
  })
}

test "an overdue standard is ordered only after a warning" {
  play(() => {
    home = furnished_home()
    wait(24h * 6)
    tab = home.counselors_tab("summary")
    tab.click("Mark ordered: Oatmeal loop for Willow 12")
    expect tab.is_visible("It will be ready 2 days after moving day.")
    tab.click("Order it anyway")
    expect home.residents_tab("summary").texts(css("tbody tr")) == [
      "Oatmeal loop Carpet Included Ordered, late Mar 7 May 2 2 days late",
      "Warm white Paint Included Still to choose Apr 23 in 47 days Not ordered",
    ]
  })
}

test "the day that an order was placed has a heading of its own" {
  play(() => {
    home = furnished_home()
    home.choose("Paint", "Sky blue")
    home.order("Paint")
    summary = home.residents_tab("summary")
    expect summary.texts(css("thead th"))[3..] == ["Order by", "Placed", "Ready"]
    expect summary.texts(css("tbody tr:last-child > *"))[3..] == ["", "Mar 1", "Mar 22"]

    book = home.cora.open_tab("/orders")
    expect book.texts(css("[aria-label='To order'] thead th"))[3..5] == ["Order by", "Ready"]
    expect book.texts(css("[aria-label='On its way'] thead th"))[3..5] == ["Placed", "Ready"]
  })
}

test "the summary keeps its rows when the column that it's sorted by goes" {
  play(() => {
    home = home_awaiting_paint()
    tab = home.counselors_tab("summary")
    tab.click("Placed")
    click_each(tab, ["More for Sky blue for Willow 12", "Cancel order", "Cancel the order"])

    expect tab.texts(css("tbody .badge")) == ["Still to choose", "Chosen"]
  })
}

test "the summary to print has every category, however many there are" {
  play(() => {
    (home, count) = (empty_home(), each(26, 120))
    for number in 1..=count {
      home.add_category("Room {number}", [Option { name: "White", lead_days: 7 }])
    }

    expect home.residents_tab("summary").texts(css("tbody .with-swatch small"))
      == List.filled_by(count, i => "Room {i + 1}")
  })
}

test "an order goes through without a complaint, whatever the network does" {
  play(() => {
    home = furnished_home()
    home.choose("Paint", "Sky blue")
    tab = home.counselors_tab("summary")
    tab.click("Mark ordered: Sky blue for Willow 12")
    tab.set_network(each(:lost_request(1), :lost_reply(1), :repeat(5s)))
    tab.click("Mark as ordered")
    wait(45s)
    expect home.outcome("Paint") == "Sky blue: ordered"
    expect not tab.has_text(css("body"), "already been ordered")
  })
}

test "the book leaves out a distant standard, and an order that's installed" {
  play(() => {
    home = furnished_home()
    home.choose("Carpet", "Quick vinyl")
    home.order("Carpet")
    wait(24h * 11)
    expect home.cora.send(Server.orders.book()).on_its_way.size == 1
    home.install("Carpet", "2027-03-11")
    expect home.cora.send(Server.orders.book()) == Book { to_order: [], on_its_way: [] }
  })
}

test "orders are sorted by their dates, with late ones ahead of the rest" {
  play(() => {
    home = furnished_home()
    other = home.another("Birch 3", "Sam Lee", "2027-03-31")
    other.add_person("ruth")
    other.add_category("Taps", [Option { name: "Brass", lead_days: 40 }])
    home.choose("Carpet", "Sage wool")
    home.choose("Paint", "Sky blue")
    to_order = home.cora.send(Server.orders.book()).to_order
    expect to_order.map(line => line.decision.name) == ["Taps", "Carpet", "Paint"]

    home.order("Carpet")
    home.order("Paint")
    other.order("Taps")
    on_its_way = home.cora.send(Server.orders.book()).on_its_way
    expect on_its_way.map(line => line.decision.name) == ["Taps", "Paint", "Carpet"]
  })
}

test "a long list of orders comes in pages" {
  play(() => {
    home = empty_home()
    for number in 1..=26 {
      home.add_category("Room {number}", [Option { name: "White", lead_days: 60 }])
    }

    tab = home.cora.open_tab("/orders")
    expect tab.count(css("[aria-label='To order'] tbody tr")) == 25
    tab.click("Next page")
    expect tab.texts(css("[aria-label='To order'] .with-swatch small")) == ["Room 26"]
  })
}

test "only a counselor places or cancels an order, and not before there's something to order" {
  play(() => {
    home = furnished_home()
    expect home.order("Paint") fails e
      and e.message.ends_with("doesn't apply until April 23, 2027.")
    home.choose("Paint", "Sky blue")
    expect home.ruth.send(home.ordering("Paint")) fails e and e.kind is :forbidden
    home.order("Paint")
    expect home.ruth.send(Server.orders.cancel(home.seen("Paint"))) fails e and e.kind is :forbidden
    home.cora.send(Server.orders.cancel(home.seen("Paint")))
    expect home.outcome("Paint") == "Sky blue: chosen"
  })
}

test "if a resident switches just as the counselor orders, exactly one of them succeeds" {
  play(() => {
    home = furnished_home()
    home.choose("Carpet", "Sage wool")
    racers = [
      (copy home.ruth, home.choosing("Carpet", "Quick vinyl")),
      (copy home.cora, home.ordering("Carpet")),
    ]
    won = simulate(
      only: [],
      () => tasks.map_index(2, i => racers[i].0.post_call(racers[i].1).status() == 200),
    )
    expect won[0] != won[1]
    expect home.outcome("Carpet")
      == if won[0] { "Quick vinyl: chosen" } else { "Sage wool: ordered" }
  })
}

test "an order is saved once and lasts, even if the server crashes or its disk fails" {
  play(() => {
    home = furnished_home()
    home.choose("Carpet", "Sage wool")
    (same_call, ordering) =
      (home.cora.with_header("idempotency-key", "k1"), home.ordering("Carpet"))
    _ = simulate(() => same_call.post_call(ordering))
    same_call.send(ordering)
    kill()
    start([])
    expect home.outcome("Carpet") == "Sage wool: ordered"
    expect home.actions()
      == ["ordered Sage wool for Carpet on March 1, 2027", "chose Sage wool for Carpet"]
  })
}

// ## The day it was placed

test "an order that's marked the morning after its last day can be dated that day" {
  play(() => {
    home = furnished_home()
    home.choose("Carpet", "Sage wool")
    wait(24h * 3)
    tab = home.cora.open_tab("/orders")
    tab.click("Mark ordered: Sage wool for Willow 12")
    expect tab.value("Placed on") == "2027-03-04"
    expect tab.is_visible("It will be ready 1 day after moving day.")

    tab.type("Placed on", "2027-02-28")
    tab.click("Mark as ordered")
    expect tab.is_visible("The order can't be dated before the choice was made, on March 1, 2027.")
    tab.type("Placed on", "2027-03-05")
    tab.click("Order it anyway")
    expect tab.is_visible("Date the order today, or up to 7 days back.")

    tab.type("Placed on", "2027-03-03")
    expect not tab.has_text(css("dialog"), "after moving day")
    tab.click("Mark as ordered")
    expect home.outcome("Carpet") == "Sage wool: ordered"
    expect home.decision("Carpet").ready_day == day("2027-04-30")
    expect home.residents_tab("history").texts(css(".history li")) == [
      "cora ordered Sage wool for Carpet on March 3, 2027. Mar 4, 2027",
      "ruth chose Sage wool for Carpet. Mar 1, 2027",
    ]
  })
}

test "a standard's order can be dated back to its own day, and by no more than a week" {
  play(() => {
    home = furnished_home()
    wait(24h * 7)
    expect home.order("Carpet", on: "2027-03-04") fails e
      and e.message == "The order can't be dated before the standard applied, on March 5, 2027."
    home.order("Carpet", on: "2027-03-05")
    expect home.outcome("Carpet") == "Oatmeal loop: ordered"

    wait(24h * 5)
    home.cancel("Carpet")
    expect home.order("Carpet", on: "2027-03-05") fails e and e.message.contains("7 days back")
    home.order("Carpet", on: "2027-03-06")
    expect home.outcome("Carpet") == "Oatmeal loop: ordered, 1 late"
  })
}

// ## The supplier's promise

test "a counselor sets, changes and clears a promise, which outranks the lead time" {
  play(() => {
    home = home_awaiting_paint()
    tab = home.cora.open_tab(each("/orders", "/apartments/{home.id}?tab=summary"))
    click_each(tab, ["More for Sky blue for Willow 12", "Supplier's promise"])
    tab.type("Promised for", "2027-02-28")
    tab.click("Save")
    expect tab.is_visible("Choose a day from today to 730 days ahead.")
    tab.type("Promised for", "2027-04-30")
    tab.click("Save")
    expect tab.texts(css("tbody tr"))
        .last()
        ?.ends_with("Ordered Mar 1 Apr 30 as promised Mark installed")
      == true

    click_each(tab, ["More for Sky blue for Willow 12", "Supplier's promise"])
    expect tab.value("Promised for") == "2027-04-30"
    tab.type("Promised for", "2027-05-03")
    tab.click("Save")
    home.promise("Paint", "2027-05-03")
    home.set_lead_time("Paint", "Sky blue", 30)
    expect home.residents_tab().texts(css(".explanation"))[1]
      == "Sky blue has been ordered, to be ready by May 3. That's 3 days after moving day, and the order still stands."

    tab.reload()
    click_each(tab, ["More for Sky blue for Willow 12", "Supplier's promise", "Clear the promise"])

    home.promise("Paint", none)
    expect tab.texts(css("tbody tr")).last()?.ends_with("Ordered Mar 1 Mar 31 Mark installed")
      == true
    expect home.actions()[..5] == [
      "cleared the promise of May 3, 2027 for Sky blue for Paint",
      "changed the days that Sky blue takes from 21 to 30",
      "noted that Sky blue for Paint is promised for May 3, 2027",
      "noted that Sky blue for Paint is promised for April 30, 2027",
      "ordered Sky blue for Paint on March 1, 2027",
    ]
  })
}

test "only an order has a promise, which is from today to 730 days ahead" {
  play(() => {
    home = home_awaiting_paint()
    expect home.promise("Carpet", "2027-04-01") fails e and e.message == "Nothing has been ordered."
    expect home.promise("Paint", "2029-03-01") fails e and e.kind is :invalid
    for promised in ["2027-03-01", "2029-02-28"] {
      home.promise("Paint", promised)
      expect home.decision("Paint").ready_day == day(promised)
    }
  })
}

test "a promise outlasts a change of date, and goes when its order is canceled" {
  play(() => {
    home = home_awaiting_paint()
    home.promise("Paint", "2027-04-20")
    preview = home.cora.send(Server.moving_date.preview(home.id, day("2027-04-15")))
    expect preview.impacts
        .filter(it => it.category == "Paint")
        .map(it => (it.effect.name, it.days_late))
      == [("order_late", 5)]

    home.cora.send(home.moving_to("2027-04-15"))
    expect home.outcome("Paint") == "Sky blue: ordered, 5 late"
    expect home.decision("Paint").standing.promised_for == day("2027-04-20")

    home.cancel("Paint")
    home.order("Paint")
    expect home.decision("Paint").standing.promised_for is none
    expect home.decision("Paint").ready_day == day("2027-03-22")
  })
}

// ## Installed

test "an order is marked as installed, and the household's screens give the day" {
  play(() => {
    home = home_awaiting_paint()
    wait(24h * 9)
    tab = home.cora.open_tab("/orders")
    tab.click("Mark installed: Sky blue for Willow 12")
    expect tab.value("Installed on") == "2027-03-10"
    tab.type("Installed on", each("2027-02-28", "2027-03-11"))
    tab.click("Mark as installed")
    expect tab.is_visible("Choose a day from the order's own, March 1, 2027, to today.")
    tab.type("Installed on", "2027-03-09")
    tab.click("Mark as installed")
    expect tab.is_visible("Nothing is on its way.")
    tab.visit("/")
    expect tab.texts(css("thead th"))[5..7] == ["Ordered", "Installed"]
    expect tab.texts(css("tbody tr > *"))[5..7] == ["0", "1"]

    ruths = home.residents_tab()
    expect ruths.texts(css("[aria-label=Paint] .badge")) == ["Installed"]
    expect ruths.texts(css("[aria-label=Paint] .verdict")) == ["Not ordered", "Installed Mar 9"]
    expect ruths.is_visible("Sky blue was installed on Mar 9.")
    expect ruths.is_visible("0 ordered, 1 installed")
    ruths.click("Timeline")
    expect ruths.texts(css(".line")).last() == "Sky blue Installed Mar 9"
    ruths.click("Summary")
    expect ruths.texts(css("tbody tr"))[1]
      == "Sky blue Paint $180.00 extra Installed Mar 1 Installed Mar 9"
    ruths.click("History")
    expect ruths.texts(css(".history li"))[0]
      == "cora marked Sky blue for Paint as installed on March 9, 2027. Mar 10, 2027"
  })
}

test "an installed order is settled and never late, until the mark is undone" {
  play(() => {
    home = home_awaiting_paint()
    wait(24h * 9)
    home.install("Paint", "2027-03-09")
    for step in [
      Server.orders.cancel(home.seen("Paint")),
      home.promising("Paint", "2027-04-01"),
      home.promising("Paint", none),
      home.choosing("Paint", "Warm white"),
      home.ordering("Paint"),
      home.installing("Paint", "2027-03-10"),
    ] {
      expect home.cora.send(step) fails e and e.message == "Sky blue has already been installed."
    }

    preview = home.cora.send(Server.moving_date.preview(home.id, day("2027-03-15")))
    expect preview.impacts.all(it => it.category == "Carpet")
    home.set_lead_time("Paint", "Sky blue", 90)
    expect home.outcome("Paint") == "Sky blue: installed"

    home.counselors_tab("summary").click("Undo installed: Sky blue for Willow 12")
    expect home.outcome("Paint") == "Sky blue: ordered, 30 late"
    expect home.decision("Paint").ready_day == day("2027-05-30")
    expect home.actions()[0]
      == "undid the mark that Sky blue for Paint was installed on March 9, 2027"
  })
}

test "only an order is installed, and undoing that brings back its promise" {
  play(() => {
    home = home_awaiting_paint()
    expect home.install("Carpet", "2027-03-01") fails e and e.message == "Nothing has been ordered."
    expect home.undo_installation("Paint") fails e and e.kind is :invalid
    home.promise("Paint", "2027-05-03")
    before = home.plan()
    home.install("Paint", "2027-03-01")
    expect home.outcome("Paint") == "Sky blue: installed"
    home.undo_installation("Paint")
    expect home.plan() == before
  })
}

pub fn steps_with_paint(home: Home) -> List<ExportCall<()>> {
  [
    Server.orders.cancel(home.seen("Paint")),
    home.promising("Paint", "2027-04-25"),
    home.installing("Paint", "2027-03-01"),
  ]
}

test "of a cancellation, a promise and an installation at once, exactly one succeeds" {
  play(() => {
    home = home_awaiting_paint()
    (counselors, steps) =
      ([copy home.cora, signed_in("admin"), copy home.cora], steps_with_paint(home))
    won = simulate(
      only: [],
      () => tasks.map_index(3, i => counselors[i].post_call(steps[i]).status() == 200),
    )
    expect won.count(it => it) == 1
    outcomes = ["Sky blue: chosen", "Sky blue: ordered", "Sky blue: installed"]
    expect outcomes.find(home.outcome("Paint")) == won.find(true)
    expect (home.decision("Paint").standing.promised_for is not none) == won[1]
    expect home.actions().size == 3
  })
}

// ## Past due

fn on_its_way(home: Home) -> List<Text> {
  tab = home.cora.open_tab("/orders")
  rows = tab.texts(css("[aria-label='On its way'] tbody tr"))
  tab.close()  // It would go on refreshing through the weeks that follow.
  rows
}

test "an order is past due after its ready day, and late after moving day" {
  play(() => {
    var home = home_awaiting_paint()
    home.choose("Carpet", "Sage wool")
    home.order("Carpet")
    home.promise("Carpet", "2027-05-05")
    wool =
      "Sage wool Carpet Willow 12 Ordered, late Mar 1 May 5 as promised 5 days late Mark installed"
    home.wait_until("2027-03-22")
    expect on_its_way(home)
      == [wool, "Sky blue Paint Willow 12 Ordered Mar 1 Mar 22 Mark installed"]
    for today in ["2027-03-23", "2027-04-30"] {
      home.wait_until(today)
      expect on_its_way(home)
        == ["Sky blue Paint Willow 12 Past due Mar 1 Was due Mar 22 Mark installed", wool]
    }

    home.wait_until("2027-05-02")
    expect on_its_way(home) == [
      "Sky blue Paint Willow 12 Past due, late Mar 1 Was due Mar 22 2 days late Mark installed",
      wool,
    ]
  })
}

test "the household is told that an order is past due, and never that it will be ready on a past day" {
  play(() => {
    var home = home_awaiting_paint()
    (today, status, sentence, lateness) = each(
      ("2027-03-23", "Past due", "It isn't installed yet.", ""),
      (
        "2027-05-01",
        "Past due, late",
        "It isn't installed yet, 1 day after moving day.",
        ", 1 day late",
      ),
    )
    home.wait_until(today)
    tab = home.residents_tab()
    expect tab.texts(css("[aria-label=Paint] .badge")) == [status]
    expect tab.is_visible("Sky blue has been ordered, and was due on Mar 22. {sentence}")
    tab.click("Timeline")
    expect tab.texts(css(".line")).last() == "Sky blue Past due, was due Mar 22{lateness}"
    tab.click("Summary")
    expect tab.texts(css("tbody tr"))[1].contains("{status} Mar 1 Was due Mar 22")
  })
}

test "of the orders that are past due, the one that was due first comes first" {
  play(() => {
    var home = furnished_home()
    home.choose("Carpet", "Sage wool")
    home.order("Carpet")
    home.promise("Carpet", "2027-03-10")
    wait(24h)
    home.choose("Paint", "Warm white")
    home.order("Paint")
    home.wait_until("2027-03-11")
    book = home.cora.send(Server.orders.book())
    expect book.on_its_way.map(line => (line.decision.name, line.decision.is_past_due))
      == [("Paint", true), ("Carpet", true)]
  })
}

test "the warning counts an order that's past due as soon as it's placed as ready today" {
  play(() => {
    var home = empty_home()
    home.add_category("Taps", [Option { name: "Chrome", lead_days: 1 }])
    home.cora.send(home.moving_to("2027-03-02"))
    home.wait_until("2027-03-05")
    tab = home.cora.open_tab("/orders")
    tab.click("Mark ordered: Chrome for Willow 12")
    tab.type("Placed on", "2027-03-01")
    expect tab.is_visible("It will be ready 3 days after moving day.")
    tab.click("Order it anyway")
    expect home.outcome("Taps") == "Chrome: ordered, 3 late"
  })
}

// ## Data from before promises and installations

// That release saved these files, after `home_awaiting_paint`. The first has lost some padding.
const saved_log: [u8] = embed "../test/before_installing/state.0"
const spare_log: [u8] = embed "../test/before_installing/state.1"
const saved_repeats: [u8] = embed "../test/before_installing/state.repeats"

test "an order from an earlier release is past due, and can be marked as installed" {
  play(() => {
    kill()
    write_file("data/state.0", saved_log)
    write_file("data/state.1", spare_log)
    write_file("data/state.repeats", saved_repeats)
    wait(24h * 24)
    start([])

    tab = signed_in("cora").open_tab("/orders")
    expect tab.texts(css("[aria-label='On its way'] tbody tr"))
      == ["Sky blue Paint Willow 12 Past due Mar 1 Was due Mar 22 Mark installed"]
    tab.click("Mark installed: Sky blue for Willow 12")
    expect tab.value("Installed on") == "2027-03-25"
    tab.type("Installed on", "2027-03-22")
    tab.click("Mark as installed")
    expect signed_in("ruth").open_tab("/").is_visible("Sky blue was installed on Mar 22.")
  })
}
