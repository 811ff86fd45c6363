// The Choices tab, which site/src/choices_panel.stet and site/src/take_standards.stet draw.
import test_tabs { BrowserTab, css }
import server/scenarios { becomes_true, checkpoint, wait }
import ./apartments { Details }
import ./catalog
import ./helpers { Home, click_each, day, empty_home, furnished_home }
import ./main { play }
import ./option { Option }
import ./board
import ./history

with scenarios, test_tabs

test "a resident sees each option's price and last day, and when the standard applies" {
  play(() => {
    tab = furnished_home().residents_tab()
    expect tab.texts(css(".offer")) == [
      "Standard Oatmeal loop Included · takes 56 days Last day Mar 5, in 4 days Choose",
      "Sage wool $900.00 extra · takes 58 days Last day Mar 3, in 2 days Choose",
      "Quick vinyl $120.50 extra · takes 10 days Last day Apr 20, in 50 days Choose",
      "Hand-tufted $2,500.00 extra · takes 61 days Out of reach after Feb 28",
      "Standard Warm white Included · takes 7 days Last day Apr 23, in 53 days Choose",
      "Sky blue $180.00 extra · takes 21 days Last day Apr 9, in 39 days Choose",
    ]
    expect tab.texts(css(".offer .soon"))
      == ["Last day Mar 5, in 4 days", "Last day Mar 3, in 2 days"]
    expect tab.texts(css(".explanation")) == [
      "If nothing is chosen, the standard, Oatmeal loop, applies on Mar 5. Once that's ordered, the other options close too.",
      "If nothing is chosen, the standard, Warm white, applies on Apr 23.",
    ]
  })
}

test "the banner follows as a resident chooses, switches and undoes a choice" {
  play(() => {
    tab = furnished_home().residents_tab()
    click_each(tab, ["Choose Sage wool", "Choose Sky blue", "Choose Quick vinyl"])
    expect tab.texts(css(".banner dd")) == [
      "April 30, 2027", "Friday, in 60 days", "0 of 2", "0 ordered", "$300.50", "as things stand",
    ]
    expect tab.is_visible(
      "ruth chose Quick vinyl on Mar 1. You can change your mind until it's ordered."
    )

    tab.click("Undo this choice of Carpet")
    expect tab.is_visible("1 of 2") and tab.is_visible("$180.00")
  })
}

test "an option slips away, and a screen that's left open sees the standard apply" {
  play(() => {
    home = furnished_home()
    wait(24h * 3 + 14h + 50m)
    tab = home.residents_tab()
    expect tab.is_visible("Out of reach after Mar 3") and not tab.is_visible("Choose Sage wool")
    expect tab.texts(css(".category .badge")) == ["Still to choose", "Still to choose"]

    wait(15m)  // This passes midnight.
    expect tab.texts(css(".category .badge")) == ["Standard applies", "Still to choose"]
    expect tab.is_visible("Choose Quick vinyl") and tab.is_visible("1 of 2")
    expect tab.texts(css(".coming-up li"))[0]
      == "Mar 5 Oatmeal loop Carpet Applies by default today"
  })
}

test "a standard applies from its own day, and is overdue the day after" {
  play(() => {
    var home = furnished_home()
    home.wait_until("2027-03-05")
    expect home.residents_tab().texts(css(".explanation"))[0]
      == "The standard, Oatmeal loop, applies from today. Until it's ordered, you can still choose anything that's in reach."

    home.wait_until("2027-03-06")
    tab = home.residents_tab()
    expect tab.texts(css(".category .badge"))[0] == "Standard, overdue"
    tab.click("Timeline")
    expect tab.texts(css(".line.selected"))[0] == "Oatmeal loop Standard, was due Mar 5"
  })
}

test "a last day in another year is shown with its year" {
  play(() => {
    home = furnished_home()
    home.cora.send(home.moving_to("2028-02-15"))
    offers = home.residents_tab().texts(css(".offer"))
    expect offers[0]
      == "Standard Oatmeal loop Included · takes 56 days Last day Dec 21, in 295 days Choose"
    expect offers[2]
      == "Quick vinyl $120.50 extra · takes 10 days Last day Feb 5, 2028, in 341 days Choose"
  })
}

test "a resident whose press is overtaken by the order is told so" {
  play(() => {
    home = furnished_home()
    home.choose("Carpet", "Sage wool")
    tab = home.residents_tab()
    tab.set_network(:late_request(2s))
    tab.click("Choose Quick vinyl")
    home.order("Carpet")
    expect becomes_true(15s, () => tab.has_text(css("body"), "Sage wool has already been ordered."))
    expect becomes_true(
      15s,
      () => tab.is_visible("Sage wool has been ordered, to be ready by Apr 28."),
    )
    expect not (tab.is_visible("Choose Quick vinyl")
      or tab.is_visible("Undo this choice of Carpet"))
    expect tab.is_visible("1 ordered")
  })
}

test "an apartment with no options says so" {
  play(() => {
    expect empty_home().residents_tab().is_visible("The counselor hasn't listed any options yet.")
  })
}

test "after moving day, nothing can be chosen, and what wasn't ordered is overdue" {
  play(() => {
    home = furnished_home()
    home.cora.send(home.moving_to("2027-03-01"))
    wait(48h)
    tab = home.residents_tab()
    expect tab.is_visible("Monday, 2 days ago") and tab.is_visible("There are no more deadlines.")
    expect tab.count(css(".offer button")) == 0
    expect tab.is_visible(
      "The standard, Warm white, applies. If it's ordered today, it will be ready 9 days after moving day."
    )
    tab.click("Timeline")
    expect tab.is_visible("Moving day has passed.")
  })
}

// ## Taking the standard for the rest

const take_the_rest = "Take the standard for the rest"
const accept = "Choose these standards"

fn listed(tab: BrowserTab) -> List<Text> { tab.texts(css("[aria-label='Standards to choose'] li")) }

// Who made each category's choice, and when.
fn choosers(home: Home) -> List<Text> {
  home.plan().decisions
    .map(it => if it.chosen_on is some(made) { "{it.chosen_by else ""} {made}" } else { "nobody" })
}

test "a resident declines to take the standards, and then takes them" {
  play(() => {
    home = furnished_home()
    wait(2h)  // The weekly emails have now gone.
    (since, plan, tab) = (checkpoint(), home.plan(), home.residents_tab())
    tab.click(take_the_rest)
    expect listed(tab) == ["Oatmeal loop Carpet Included", "Warm white Paint Included"]
    expect tab.is_focused(css("p", text: "The counselor may then order these right away."))
    if each(true, false) { tab.click("Cancel") } else { tab.press("escape") }
    expect listed(tab) == [] and home.plan() == plan and home.actions() == []

    wait(2s)
    click_each(tab, [take_the_rest, accept])
    expect tab.is_visible("2 standards were chosen.")
    expect choosers(home) == ["ruth 2027-03-01", "ruth 2027-03-01"]
    expect home.actions() == ["chose Warm white for Paint", "chose Oatmeal loop for Carpet"]
    expect tab.is_visible("$0.00") and listed(tab) == [] and not tab.is_visible(take_the_rest)
    wait(2h)
    expect since.outgoing_calls("MAIL").is_empty()
  })
}

test "taking the rest keeps an upgrade, and the counselor can order the standard that day" {
  play(() => {
    var home = furnished_home()
    home.choose("Carpet", "Sage wool")
    home.wait_until("2027-03-02")
    tab = home.residents_tab()
    tab.click(take_the_rest)
    expect listed(tab) == ["Warm white Paint Included"]
    tab.click(accept)
    expect tab.is_visible("1 standard was chosen.") and tab.is_visible("$900.00")
    expect home.outcome("Carpet") == "Sage wool: chosen"
    expect choosers(home) == ["ruth 2027-03-01", "ruth 2027-03-02"]

    overview = home.cora.send(Server.board.list())[0]
    expect (overview.to_choose, overview.to_order) == (0, 2)
    home.order("Paint")
    expect home.decision("Paint").ready_day == day("2027-03-09")
  })
}

test "standards that a counselor took are hers, and each can be switched or undone by itself" {
  play(() => {
    home = furnished_home()
    coras = home.counselors_tab("choices")
    click_each(coras, [take_the_rest, accept])
    expect choosers(home) == ["cora 2027-03-01", "cora 2027-03-01"]
    expect home.ruth.send(Server.history.list(home.id, none)).entries.map(it => it.person)
      == ["cora", "cora"]

    tab = if each(true, false) { home.residents_tab() } else { coras }
    click_each(tab, ["Choose Sky blue", "Undo this choice of Carpet"])
    expect tab.texts(css(".category .badge")) == ["Still to choose", "Chosen"]
    expect tab.has_text(css("[aria-label='Carpet']"), "Oatmeal loop, applies on Mar 5.")
    expect home.outcome("Paint") == "Sky blue: chosen"
    tab.click(take_the_rest)
    expect listed(tab) == ["Oatmeal loop Carpet Included"]
  })
}

test "a choice that's made while the confirmation is open is left as it is" {
  play(() => {
    home = furnished_home()
    (dana, tab) = (home.add_new_user("dana"), home.residents_tab())
    tab.click(take_the_rest)
    dana.send(home.choosing("Paint", "Sky blue"))
    wait(each(0s, 30s))  // The page behind the question may or may not have caught up.
    expect listed(tab) == ["Oatmeal loop Carpet Included", "Warm white Paint Included"]
    tab.click(accept)
    wait(1m)
    expect tab.is_visible(
      "1 standard was chosen. Paint changed after the list was shown, and was left as it is."
    )
    expect home.outcome("Carpet") == "Oatmeal loop: chosen"
    expect home.outcome("Paint") == "Sky blue: chosen"
    expect choosers(home) == ["ruth 2027-03-01", "dana 2027-03-01"]
  })
}

test "a standard or a category that the confirmation didn't list isn't chosen" {
  play(() => {
    home = furnished_home()
    tab = home.residents_tab()
    tab.click(take_the_rest)
    home.make_free("Carpet", "Quick vinyl")
    home.make_standard("Carpet", "Quick vinyl")
    home.add_category("Blinds", [Option { name: "Linen roller", lead_days: 14 }])
    wait(each(0s, 30s))
    tab.click(accept)
    expect tab.is_visible(
      "1 standard was chosen. Carpet changed after the list was shown, and was left as it is."
    )
    expect choosers(home) == ["nobody", "ruth 2027-03-01", "nobody"]
    wait(2s)
    tab.click(take_the_rest)
    expect listed(tab) == ["Quick vinyl Carpet Included", "Linen roller Blinds Included"]
  })
}

test "a category that's removed while the confirmation is open is named as it was listed" {
  play(() => {
    home = furnished_home()
    tab = home.residents_tab()
    tab.click(take_the_rest)
    home.rename("Paint", "Trim")
    home.cora.send(Server.catalog.remove_category(home.seen("Trim")))
    wait(each(0s, 30s))
    tab.click(accept)
    expect tab.is_visible(
      "1 standard was chosen. Paint changed after the list was shown, and was left as it is."
    )
    expect home.outcome("Carpet") == "Oatmeal loop: chosen"
  })
}

test "a confirmation outlasts its button, and then says that nothing was chosen" {
  play(() => {
    home = furnished_home()
    tab = home.residents_tab()
    tab.click(take_the_rest)
    _ = home.cora.send(home.taking_standards(["Carpet", "Paint"]))
    wait(30s)
    tab.click(accept)
    expect tab.is_visible(
      "0 standards were chosen. Carpet and Paint changed after the list was shown, and were left as they are."
    )
    expect choosers(home) == ["cora 2027-03-01", "cora 2027-03-01"]
  })
}

test "a standard is listed through its last day, and not once it's ordered or too late" {
  play(() => {
    var home = furnished_home()
    home.wait_until("2027-03-05")
    last_day = home.residents_tab()
    last_day.click(take_the_rest)
    expect listed(last_day) == ["Oatmeal loop Carpet Included", "Warm white Paint Included"]

    is_ordered = each(true, false)
    if is_ordered { home.order("Carpet") } else { home.wait_until("2027-03-06") }
    tab = home.residents_tab()
    tab.click(take_the_rest)
    expect listed(tab) == ["Warm white Paint Included"]
    expect is_ordered != tab.is_visible(
      "This leaves out Carpet, where the standard can no longer be ready by moving day."
    )
    tab.click(accept)
    expect choosers(home)[0] == "nobody" and not tab.is_visible(take_the_rest)
  })
}

test "a resident is told how many standards were chosen, whatever the network does" {
  play(() => {
    home = furnished_home()
    tab = home.residents_tab()
    tab.click(take_the_rest)
    tab.set_network(each(:lost_reply(1), :late_request(5s)))
    tab.click(accept)
    expect becomes_true(1m, () => tab.is_visible("2 standards were chosen."))
    wait(30s)  // The late request has now arrived too.
    expect home.actions().size == 2
  })
}

// ## The pause after that confirmation

fn typical_home() -> Home {
  var home = empty_home()
  details = Details { name: "Willow 14", residents: "Ruth Okafor" }
  home.id = home.cora.send(Server.apartments.add(details, day("2027-04-30"), :typical))
  home.add_person("ruth")
  home
}

// `point_at` refuses a button that's disabled, so this goes by where it is on the tab.
fn point_over(tab: BrowserTab, button: Str) {
  panel = css("[role=tabpanel]")
  (inner, outer) = (tab.bounding_box(button), tab.bounding_box(panel))
  tab.point_at(panel, inner.x - outer.x + 20.0, inner.y - outer.y + 10.0)
}

// Clicks wherever the pointer is.
fn click_in_place(tab: BrowserTab) {
  tab.pointer_down()
  tab.pointer_up()
}

test "a slow double click on the confirmation doesn't choose the upgrade that's under it" {
  play(() => {
    home = typical_home()
    tab = home.residents_tab()
    tab.resize(1280, 800)
    tab.click(take_the_rest)
    tab.click(accept)
    for pause in [700ms, 1200ms] {
      wait(pause)
      click_in_place(tab)
    }

    wait(1100ms)
    expect home.plan().decisions
        .count(it => it.standing.stage is :chosen and it.selected.is_standard)
      == 6
    expect home.plan().extra_cost == 0 and home.actions().size == 6

    // This also shows that those clicks were on its button.
    click_in_place(tab)
    expect home.outcome("Kitchen countertops") == "River granite: chosen"
  })
}

test "a click soon after the confirmation is declined chooses nothing" {
  play(() => {
    home = typical_home()
    tab = home.residents_tab()
    tab.resize(1280, 800)
    click_each(tab, [take_the_rest, "Cancel"])
    wait(700ms)
    point_over(tab, "Choose River granite")
    click_in_place(tab)
    wait(5s)
    expect home.actions() == []
    click_in_place(tab)
    expect home.actions() == ["chose River granite for Kitchen countertops"]
  })
}

type Answer = accepted | canceled | escaped

// Ruth has chosen a paint, so there's something to undo whatever her answer is.
fn answered(home: Home, answer: Answer, by_counselor: Bool = false) -> BrowserTab {
  home.choose("Paint", "Sky blue")
  tab = if by_counselor { home.counselors_tab("choices") } else { home.residents_tab() }
  tab.click(take_the_rest)
  match answer {
    :accepted => tab.click(accept)
    :canceled => tab.click("Cancel")
    :escaped => tab.press("escape")
  }

  tab
}

// This goes by what's on the tab, so it covers a button that's added later. The list of deadlines
// has one that only shows more of them.
fn available_buttons(tab: BrowserTab) -> List<Text> {
  tab.texts(css("[role=tabpanel] button:not(:disabled):not([aria-disabled=true])"))
    .filter(label => not label.starts_with("Show all"))
}

test "every button that decides is unavailable for just 2 seconds, however the question closes" {
  set_time_limit(2m)
  play(() => {
    home = furnished_home()
    tab = answered(home, each(Answer.all), by_counselor: each(false, true))
    expect available_buttons(tab) == []
    match each("nothing", "another tab", "new category") {
      "another tab" => click_each(tab, ["Summary", "Choices"])
      "new category" => home.add_category("Taps", [Option { name: "Chrome", lead_days: 5 }])
      else => {}
    }

    wait(1900ms)
    expect available_buttons(tab) == []
    wait(200ms)
    expect available_buttons(tab).has("Choose") and available_buttons(tab).has("Undo this choice")
    expect tab.count(css("[role=tabpanel] :is(:disabled, [aria-disabled=true])")) == 0
  })
}

test "a press that begins in those 2 seconds is dropped, even if it's held until they're over" {
  set_time_limit(2m)
  play(() => {
    home = furnished_home()
    tab = answered(home, :canceled)
    tab.resize(1280, 1400)
    (plan, actions) = (home.plan(), home.actions())
    wait(1900ms)
    point_over(tab, each("Choose Sage wool", "Undo this choice of Paint"))
    tab.pointer_down()
    wait(each(0s, 500ms))
    tab.pointer_up()
    wait(5s)
    expect home.plan() == plan and home.actions() == actions
    click_in_place(tab)
    expect home.actions().size == actions.size + 1
  })
}

test "the question isn't asked again in those 2 seconds, and its button keeps the focus" {
  play(() => {
    tab = answered(furnished_home(), :escaped)
    wait(1900ms)
    tab.press("enter")
    expect listed(tab) == []
    wait(200ms)
    tab.press("enter")
    expect listed(tab) == ["Oatmeal loop Carpet Included"]
  })
}
