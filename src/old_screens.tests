// What happens when someone decides from a screen that's out of date. The claims prove that what a
// screen sends back is still true. These tests also check that it sends back enough.
import calls { Edit }
import test_tabs { css }
import server/scenarios { becomes_true, wait }
import ./account { signed_in }
import ./apartments { Details }
import ./catalog
import ./choices
import ./helpers { Home, click_each, day, furnished_home, home_awaiting_paint }
import ./main { play }
import ./option { Option }
import ./orders { steps_with_paint }

with scenarios, test_tabs

// ## Choosing

// Each of these shows in the Paint category.
type Update =
  | chosen
  | renamed
  | option_added
  | option_removed
  | option_renamed
  | new_price
  | new_lead_time
  | new_description
  | new_color
  | new_texture
  | new_standard
  | new_date

fn update_paint(home: Home, update: Update) {
  (paint, blue) = (home.decision("Paint"), home.offer("Paint", "Sky blue"))
  match update {
    :chosen => home.choose("Paint", "Sky blue")
    :renamed => home.rename("Paint", "Trim")
    :option_added => _ = home.cora.send(Server.catalog.add_option(home.id, paint.id, Option {
      name: "Moss",
      lead_days: 7,
    }))
    :option_removed => home.cora.send(Server.catalog.remove_option(home.seen("Paint"), blue.id))
    :option_renamed => home.edit_option("Paint", "Sky blue", it => Option { ..it, name: "Navy" })
    :new_price => home.edit_option("Paint", "Sky blue", it => Option { ..it, extra_cost: 181 })
    :new_lead_time => home.set_lead_time("Paint", "Sky blue", 22)
    :new_description =>
      home.edit_option("Paint", "Sky blue", it => Option { ..it, description: "Gloss" })
    :new_color => home.edit_option("Paint", "Sky blue", it => Option { ..it, color: "#ff0000" })
    :new_texture => home.edit_option("Paint", "Sky blue", it => Option { ..it, texture: :tile })
    :new_standard => home.make_standard("Paint", "Sky blue")
    :new_date => home.cora.send(home.moving_to("2027-05-01"))
  }
}

test "nothing is chosen from a screen on which the category has changed in any way that counts" {
  set_time_limit(2m)
  play(() => {
    home = furnished_home()
    home.make_free("Paint", "Sky blue")
    choosing = home.choosing("Paint", "Warm white")
    update_paint(home, each(Update.all))
    expect home.ruth.send(choosing) fails e and e.code == "changed_elsewhere"
  })
}

test "a standard isn't taken with the rest if its category has changed in any way that counts" {
  set_time_limit(2m)
  play(() => {
    home = furnished_home()
    home.make_free("Paint", "Sky blue")
    taking = home.taking_standards(["Paint"])
    update_paint(home, each(Update.all))
    (plan, actions) = (home.plan(), home.actions())
    expect home.ruth.send(taking).is_empty()
    expect home.plan() == plan and home.actions() == actions
  })
}

test "an old screen can't replace or withdraw what has been ordered" {
  play(() => {
    home = furnished_home()
    home.choose("Carpet", "Sage wool")
    old_calls = [
      home.choosing("Carpet", "Quick vinyl"),
      Server.choices.withdraw(home.seen("Carpet")),
    ]
    home.order("Carpet")
    for call in old_calls {
      expect home.ruth.send(call) fails e
        and e.message.starts_with("Sage wool has already been ordered.")
    }

    expect home.ruth.send(home.choosing("Carpet", "Quick vinyl")) fails e and e.kind is :invalid
    expect home.outcome("Carpet") == "Sage wool: ordered"
  })
}

test "an old screen can't undo someone else's choice, or agree to a price that it didn't show" {
  play(() => {
    home = furnished_home()
    (old_carpet, old_paint) =
      (home.choosing("Carpet", "Sage wool"), home.choosing("Paint", "Sky blue"))
    home.cora.send(home.choosing("Carpet", "Quick vinyl"))
    home.edit_option("Paint", "Sky blue", it => Option { ..it, extra_cost: 1800 })
    expect home.ruth.send(old_carpet) fails e and e.code == "changed_elsewhere"
    expect home.ruth.send(old_paint) fails e and e.code == "changed_elsewhere"
  })
}

test "an old screen can't choose a carpet whose color has changed" {
  play(() => {
    home = furnished_home()
    choosing = home.choosing("Carpet", "Sage wool")
    home.edit_option("Carpet", "Sage wool", it => Option { ..it, color: "#ff0000" })
    expect home.ruth.send(choosing) fails e and e.code == "changed_elsewhere"
    home.choose("Carpet", "Sage wool")
    expect home.outcome("Carpet") == "Sage wool: chosen"
  })
}

test "an old screen can't choose for a category that has become another" {
  play(() => {
    home = furnished_home()
    choosing = home.choosing("Carpet", "Sage wool")
    renaming = Server.catalog.rename_category(
      home.id,
      home.decision("Carpet").id,
      Edit.of("Carpet", "Porch"),
    )
    _ = home.cora.send(renaming)
    expect home.ruth.send(choosing) fails e and e.code == "changed_elsewhere"
  })
}

test "an old screen is told that its option, or its category, has been removed" {
  play(() => {
    home = furnished_home()
    (wool, blue) = (home.choosing("Carpet", "Sage wool"), home.choosing("Paint", "Sky blue"))
    wool_id = home.offer("Carpet", "Sage wool").id
    home.cora.send(Server.catalog.remove_option(home.seen("Carpet"), wool_id))
    home.cora.send(Server.catalog.remove_category(home.seen("Paint")))
    expect home.ruth.send(wool) fails e and e.message == "That option is no longer offered."
    expect home.ruth.send(blue) fails e and e.message == "That category has been removed."
    expect home.residents_tab().texts(css(".category .badge")) == ["Still to choose"]
  })
}

// The ways in which an option can run out of time.
type Setback = earlier_move | slower_supplier | time_passing

test "an old screen can't fall back to a standard, or set one, that has slipped out of reach" {
  play(() => {
    home = furnished_home()
    home.choose("Carpet", "Quick vinyl")
    home.make_free("Carpet", "Sage wool")
    home.make_standard("Carpet", "Sage wool")
    (seen, quicker) = (home.seen("Carpet"), home.offer("Carpet", "Oatmeal loop"))

    match each(Setback.all) {
      :earlier_move => home.cora.send(home.moving_to("2027-03-20"))
      :slower_supplier => for name in ["Oatmeal loop", "Sage wool"] {
        home.set_lead_time("Carpet", name, 96)
      }
      :time_passing => wait(24h * 5)
    }

    for call in [Server.choices.withdraw(seen), Server.catalog.make_standard(seen, quicker.id)] {
      expect home.cora.send(call) fails e and e.code == "changed_elsewhere"
    }
  })
}

test "a screen still works after a change that makes no difference to the decision" {
  play(() => {
    home = furnished_home()
    choosing = home.choosing("Carpet", "Sage wool")
    home.edit_option("Paint", "Sky blue", it => Option { ..it, texture: :fabric })
    home.choose("Paint", "Sky blue")
    wait(24h)
    expect home.ruth.send(choosing) succeeds
  })
}

// ## Ordering

test "an old screen can't order something that has become later than it showed" {
  play(() => {
    home = furnished_home()
    home.choose("Carpet", "Sage wool")
    home.cora.send(home.moving_to("2027-04-27"))
    expect home.outcome("Carpet") == "Sage wool: chosen, 1 late"
    ordering = home.ordering("Carpet")

    match each(Setback.all) {
      :earlier_move => home.cora.send(home.moving_to("2027-03-20"))
      :slower_supplier => home.set_lead_time("Carpet", "Sage wool", 96)
      :time_passing => wait(24h)
    }

    expect home.cora.send(ordering) fails e and e.code == "changed_elsewhere"
    expect home.order("Carpet") succeeds
  })
}

test "a warning that was left open doesn't cover an order that has become later" {
  play(() => {
    home = furnished_home()
    home.choose("Carpet", "Sage wool")
    home.cora.send(home.moving_to("2027-04-27"))
    tab = home.cora.open_tab("/orders")
    tab.click("Mark ordered: Sage wool for Willow 12")
    expect tab.is_visible("It will be ready 1 day after moving day.")

    home.cora.send(home.moving_to("2027-03-20"))
    wait(each(0s, 30s))  // The page behind the warning may or may not have caught up.
    tab.click("Order it anyway")
    expect tab.has_text(css("body"), "has changed since")
    expect home.outcome("Carpet") == "Sage wool: chosen, 39 late"
  })
}

test "a counselor is stopped once if the resident has just switched" {
  play(() => {
    home = furnished_home()
    home.choose("Carpet", "Sage wool")
    tab = home.cora.open_tab("/orders")
    home.choose("Carpet", "Quick vinyl")
    expect becomes_true(15s, () => tab.is_visible("Mark ordered: Quick vinyl for Willow 12"))
    tab.click("Mark ordered: Quick vinyl for Willow 12")
    tab.click("Mark as ordered")
    expect tab.has_text(css("body"), "has changed since")
    expect home.outcome("Carpet") == "Quick vinyl: chosen"
  })
}

test "no step is taken from a screen with another promise, or by a resident" {
  play(() => {
    (home, other) = (home_awaiting_paint(), signed_in("admin"))
    earlier = steps_with_paint(home)
    home.promise("Paint", "2027-04-20")
    for step in earlier {
      expect other.send(step) fails e and e.code == "changed_elsewhere"
    }

    for step in steps_with_paint(home) {
      expect home.ruth.send(step) fails e and e.kind is :forbidden
    }

    expect home.decision("Paint").ready_day == day("2027-04-20")
  })
}

test "a mark isn't undone from a screen with another installation" {
  play(() => {
    home = home_awaiting_paint()
    wait(24h)
    home.install("Paint", "2027-03-01")
    undoing = Server.orders.undo_installation(home.seen("Paint"))
    home.cora.send(undoing)
    home.install("Paint", "2027-03-02")
    expect home.cora.send(undoing) fails e and e.code == "changed_elsewhere"
  })
}

test "a form that was left open doesn't overwrite another counselor's promise" {
  play(() => {
    home = home_awaiting_paint()
    tab = home.cora.open_tab("/orders")
    click_each(tab, ["More for Sky blue for Willow 12", "Supplier's promise"])
    tab.type("Promised for", "2027-04-25")
    signed_in("admin").send(home.promising("Paint", "2027-04-20"))
    wait(each(0s, 30s))  // The page behind the form may or may not have caught up.
    tab.click("Save")
    expect tab.has_text(css("body"), "has changed since")
    expect home.decision("Paint").ready_day == day("2027-04-20")
  })
}

// ## Changing or removing an apartment

test "a date isn't changed on the strength of a preview that's out of date" {
  play(() => {
    home = furnished_home()
    previewed = home.moving_to("2027-04-27")
    if each(true, false) {
      home.choose("Carpet", "Sage wool")
    } else {
      home.cora.send(home.moving_to("2027-04-29"))
    }

    expect home.cora.send(previewed) fails e and e.code == "changed_elsewhere"
  })
}

test "an old screen can't rename or remove an apartment that's now someone else's" {
  play(() => {
    home = furnished_home()
    (shown, removing) = (home.plan().details, home.removing())
    relet = Details { ..shown, residents: "Sam Lee" }
    _ = home.cora.send(Server.apartments.rename(home.id, Edit.of(shown, relet)))

    renaming = Server.apartments.rename(home.id, Edit.of(shown, Details { ..shown, name: "12A" }))
    expect home.cora.send(renaming) fails e and e.code == "changed_elsewhere"
    expect home.cora.send(removing) fails e and e.code == "changed_elsewhere"
    expect home.plan().details == relet
  })
}

test "a question that was left open doesn't remove an apartment in which someone has since chosen" {
  play(() => {
    home = furnished_home()
    tab = home.counselors_tab("choices")
    click_each(tab, ["Edit apartment", "Remove this apartment"])
    home.choose("Paint", "Sky blue")
    tab.click("Remove")
    expect tab.has_text(css("body"), "has changed since")
    expect home.outcome("Paint") == "Sky blue: chosen"
  })
}

// Checks that an apartment's removal is stopped by a change that's made while it's being confirmed.
fn expect_one_stop(change: fn(Home)) {
  home = furnished_home()
  home.make_free("Paint", "Sky blue")
  tab = home.counselors_tab("choices")
  click_each(tab, ["Edit apartment", "Remove this apartment"])
  change(home)
  wait(each(0s, 30s))  // The page behind the question may or may not have caught up.
  tab.click("Remove")
  expect home.plan() succeeds
  expect tab.has_text(css("body"), "has changed since")

  wait(5s)
  click_each(tab, ["Remove this apartment", "Remove"])
  expect home.plan() fails e and e.kind is :not_found
}

test "removing an apartment is stopped once if any of its categories has changed" {
  set_time_limit(2m)
  play(() => expect_one_stop(home => update_paint(home, each(Update.all))))
}

test "removing an apartment is stopped once if it has other residents or other categories" {
  set_time_limit(2m)
  play(() => expect_one_stop(home => {
    shown = home.plan().details
    match each("relet", "add", "remove") {
      "relet" => _ = home.cora.send(Server.apartments.rename(home.id, Edit.of(shown, Details {
        ..shown,
        residents: "Sam Lee",
      })))
      "add" => home.add_category("Taps", [Option { name: "Chrome", lead_days: 5 }])
      else => home.cora.send(Server.catalog.remove_category(home.seen("Paint")))
    }
  }))
}

test "a counselor's own change doesn't stop them from removing an apartment" {
  play(() => {
    home = furnished_home()
    tab = home.counselors_tab("choices")
    click_each(tab, ["Choose Sky blue", "Edit apartment", "Remove this apartment", "Remove"])

    expect home.plan() fails e and e.kind is :not_found
  })
}
