// The claims prove that what a screen sends back is still true. These tests check that it sends
// back enough, by changing each thing that it showed.
import calls { Edit }
import test_tabs { css }
import server/scenarios { wait }
import ./apartments { Details }
import ./catalog
import ./helpers { Home, click_each, furnished_home }
import ./main { play }
import ./option { Option }

with scenarios, test_tabs

// Each of these shows in the Paint category.
type Update =
  | chosen
  | renamed
  | option_added
  | option_removed
  | option_renamed
  | new_price
  | new_lead_time
  | new_description
  | new_color
  | new_texture
  | new_standard
  | new_date

fn update_paint(home: Home, update: Update) {
  (paint, blue) = (home.decision("Paint"), home.offer("Paint", "Sky blue"))
  match update {
    :chosen => home.choose("Paint", "Sky blue")
    :renamed => home.rename("Paint", "Trim")
    :option_added => _ = home.cora.send(Server.catalog.add_option(home.id, paint.id, Option {
      name: "Moss",
      lead_days: 7,
    }))
    :option_removed => home.cora.send(Server.catalog.remove_option(home.seen("Paint"), blue.id))
    :option_renamed => home.edit_option("Paint", "Sky blue", it => Option { ..it, name: "Navy" })
    :new_price => home.edit_option("Paint", "Sky blue", it => Option { ..it, extra_cost: 181 })
    :new_lead_time => home.set_lead_time("Paint", "Sky blue", 22)
    :new_description =>
      home.edit_option("Paint", "Sky blue", it => Option { ..it, description: "Gloss" })
    :new_color => home.edit_option("Paint", "Sky blue", it => Option { ..it, color: "#ff0000" })
    :new_texture => home.edit_option("Paint", "Sky blue", it => Option { ..it, texture: :tile })
    :new_standard => home.make_standard("Paint", "Sky blue")
    :new_date => home.cora.send(home.moving_to("2027-05-01"))
  }
}

test "nothing is chosen from a screen on which the category has changed in any way that counts" {
  set_time_limit(2m)
  play(() => {
    home = furnished_home()
    home.make_free("Paint", "Sky blue")
    choosing = home.choosing("Paint", "Warm white")
    update_paint(home, each(Update.all))
    expect home.ruth.send(choosing) fails e and e.code == "changed_elsewhere"
  })
}

test "a standard isn't taken with the rest if its category has changed in any way that counts" {
  set_time_limit(2m)
  play(() => {
    home = furnished_home()
    home.make_free("Paint", "Sky blue")
    taking = home.taking_standards(["Paint"])
    update_paint(home, each(Update.all))
    (plan, actions) = (home.plan(), home.actions())
    expect home.ruth.send(taking).is_empty()
    expect home.plan() == plan and home.actions() == actions
  })
}

// Checks that an apartment's removal is stopped by a change that's made while it's being confirmed.
fn expect_one_stop(change: fn(Home)) {
  home = furnished_home()
  home.make_free("Paint", "Sky blue")
  tab = home.counselors_tab("choices")
  click_each(tab, ["Edit apartment", "Remove this apartment"])
  change(home)
  wait(each(0s, 30s))  // The page behind the question may or may not have caught up.
  tab.click("Remove")
  expect home.plan() succeeds
  expect tab.has_text(css("body"), "has changed since")

  wait(5s)
  click_each(tab, ["Remove this apartment", "Remove"])
  expect home.plan() fails e and e.kind is :not_found
}

test "removing an apartment is stopped once if any of its categories has changed" {
  set_time_limit(2m)
  play(() => expect_one_stop(home => update_paint(home, each(Update.all))))
}

test "removing an apartment is stopped once if it has other residents or other categories" {
  set_time_limit(2m)
  play(() => expect_one_stop(home => {
    shown = home.plan().details
    match each("relet", "add", "remove") {
      "relet" => _ = home.cora.send(Server.apartments.rename(home.id, Edit.of(shown, Details {
        ..shown,
        residents: "Sam Lee",
      })))
      "add" => home.add_category("Taps", [Option { name: "Chrome", lead_days: 5 }])
      else => home.cora.send(Server.catalog.remove_category(home.seen("Paint")))
    }
  }))
}

test "a counselor's own change doesn't stop them from removing an apartment" {
  play(() => {
    home = furnished_home()
    tab = home.counselors_tab("choices")
    click_each(tab, ["Choose Sky blue", "Edit apartment", "Remove this apartment", "Remove"])

    expect home.plan() fails e and e.kind is :not_found
  })
}
