// These tests break each rule on purpose. The mutations never do, so nothing else would notice if
// one were weakened.
import server/saved_state
import ./category { Choice, carpet, priced }
import ./helpers { day }
import ./household_mail { queue_email }
import ./option { Option }
import ./state { Apartment, Event, Tally }

fn willow(moving_day: Str = "2027-04-30") -> Apartment {
  Apartment { name: "Willow 12", residents: "Ruth", moving_day: day(moving_day) }
}

const open_key: (Text, Text) = ("willow", "open")
const chosen_key: (Text, Text) = ("willow", "chosen")
const ordered_key: (Text, Text) = ("willow", "ordered")
const promised_key: (Text, Text) = ("willow", "promised")
const installed_key: (Text, Text) = ("willow", "installed")
const priced_key: (Text, Text) = ("willow", "priced")
const ruths_key: (Text, Text) = ("willow", "ruth")
const neighbors_key: (Text, Text) = ("aspen", "open")

fn chosen(option_id: Str) -> Category {
  Category { ..carpet(), choice: Choice { option_id, user_id: "ruth", made_on: day("2027-03-01") } }
}

fn ordered(category: Category, on: Str = "2027-03-01") -> Category {
  Category { ..category, ordered_on: day(on) }
}

fn promised(category: Category, promised_for: Str = "2027-04-10") -> Category {
  Category { ..ordered(category), promised_for: day(promised_for) }
}

fn installed(category: Category, on: Str = "2027-03-01") -> Category {
  Category { ..category, installed_on: day(on) }
}

fn event(
  action: Str,
  user_id: Str = "ruth",
  on: Str = "2027-03-01",
  owner: Str = "willow",
) -> Private<Event> {
  Private(owner, Event { at: day(on).start_of_day(), user_id, action })
}

fn tally(count: Int, on: Str = "2027-03-01") -> Tally {
  Tally { latest: day(on).start_of_day(), count }
}

// Ruth moves in 60 days, and her neighbor in 30, which is just what the standard carpet takes.
fn sample_state() -> State {
  var sample = State {}
  sample.put_apartment("willow", willow())
  sample.households.put(("willow", "ruth"), Moment.epoch())
  sample.put_category(open_key, carpet())
  sample.put_category(chosen_key, chosen("wool"))
  sample.put_category(ordered_key, ordered(chosen("wool")))
  sample.put_category(promised_key, promised(chosen("wool")))
  sample.put_category(installed_key, installed(promised(chosen("wool"))))
  sample.put_category(priced_key, priced(carpet(), "loop", 500))  // from an earlier release
  sample.history.put(("willow", "1"), event("chose Sage wool"))
  sample.tallies.put(ruths_key, tally(99))
  sample.put_apartment("aspen", willow("2027-03-31"))
  sample.put_category(neighbors_key, carpet())
  sample
}

fn all_installed() -> State {
  var sample = sample_state()
  for key in [ordered_key, promised_key] {
    sample.put_category(key, installed(ordered(chosen("wool"))))
  }

  sample
}

fn remove_willow(edit db: State) {
  db.apartments.remove("willow")
  _ = db.categories.remove_range(:under("willow"))
  _ = db.history.remove_range(:under("willow"))
  _ = db.households.remove_range(:under("willow"))
  _ = db.tallies.remove_range(:under("willow"))
}

// Returns the first rule that Ruth would break by making this edit, if she had this role. She also
// adds `entry` to the history of the apartment `under`, and queues an email for the user `emailed`.
fn broken_by(
  role: Role,
  make_edit: fn(edit State),
  on: Str = "2027-03-01",
  entry: Str? = none,
  under: Str = "willow",
  before: State = sample_state(),
  emailed: Str = "ruth",
) -> Text? {
  var after = copy before
  var tx = saved_state.fake_tx("ruth", day(on).start_of_day(), role.rank())
  make_edit(edit after)
  queue_email(edit tx, emailed)
  if entry is some(action) {
    after.history.put((under, "2"), event(action, on: on, owner: under))
  }

  saved_state.run_rules(before, after, edit tx)
  tx.broken_rule.map(rule => "{rule.text()}")
}

// ## Who may change what

test "only a counselor sets someone else's name" {
  expect broken_by(:resident, db => db.names.put("ruth", "Ruth")) is none
  expect broken_by(:counselor, db => db.names.put("sam", "Sam")) is none
  expect broken_by(:resident, db => db.names.put("sam", "Sam"))
    == "only a counselor sets someone else's name"
}

test "only a counselor changes an apartment or its household" {
  rule = "only a counselor changes an apartment or its household"
  expect broken_by(
    :counselor,
    db => db.put_apartment("willow", willow("2027-06-01")),
    entry: "changed moving day from April 30, 2027 to June 1, 2027",
  ) is none
  expect broken_by(:resident, db => db.put_apartment("willow", willow("2027-06-01"))) == rule
  expect broken_by(:resident, db => db.put_apartment("birch", willow())) == rule
  expect broken_by(:resident, db => db.households.put(("willow", "sam"), Moment.epoch())) == rule
}

test "only an admin changes the settings" {
  expect broken_by(:admin, db => db.village.phone = "555 0100") is none
  expect broken_by(:counselor, db => db.village.phone = "555 0100")
    == "only an admin changes the settings"
}

test "a resident only chooses, and only at home" {
  rule = "a resident only chooses, and only at home"
  expect broken_by(:resident, db => {
    db.put_category(open_key, chosen("vinyl"))
    db.tallies.put(ruths_key, tally(100))
  }, entry: "chose Quick vinyl for Carpet") is none

  expect broken_by(:resident, db => db.put_category(neighbors_key, chosen("vinyl"))) == rule
  expect broken_by(:resident, db => db.put_category(chosen_key, ordered(chosen("wool")))) == rule
  expect broken_by(:resident, db => db.put_category(ordered_key, chosen("wool"))) == rule
  expect broken_by(:resident, db => db.put_category(ordered_key, promised(chosen("wool")))) == rule
  expect broken_by(:resident, db => db.put_category(installed_key, promised(chosen("wool"))))
    == rule
  expect broken_by(:resident, db => db.categories.remove(open_key)) == rule
}

// ## Moving dates

test "a moving date is never set in the past" {
  id = each("willow", "birch")
  expect broken_by(
    :counselor,
    db => db.put_apartment(id, willow("2027-03-01")),
    entry: "changed moving day from April 30, 2027 to March 1, 2027",
    under: id,
  ) is none
  expect broken_by(:counselor, db => db.put_apartment(id, willow("2027-02-28")))
    == "a moving date is never set in the past"
}

test "a new moving date alters no choice or order" {
  broken = broken_by(:counselor, db => {
    db.put_apartment("willow", willow("2027-03-15"))
    db.put_category(ordered_key, chosen("wool"))
  })

  expect broken == "a new moving date alters no choice or order"
}

// ## Standards

test "a new standard fits, or is no later than the old one" {
  (wool, vinyl) =
    (Category { ..carpet(), standard_id: "wool" }, Category { ..carpet(), standard_id: "vinyl" })
  entry = "made Sage wool the standard for Carpet"
  expect broken_by(
    :counselor,
    db => db.put_category(open_key, wool),
    on: "2027-03-11",
    entry: entry,
  ) is none
  expect broken_by(
    :counselor,
    db => db.put_category(open_key, wool),
    on: each("2027-03-12", "2027-04-25"),
    entry: entry,
  ) == "a new standard fits, or is no later than the old one"
  expect broken_by(
    :counselor,
    db => db.put_category(open_key, vinyl),
    on: "2027-04-25",
    entry: "made Quick vinyl the standard for Carpet",
  ) is none
}

test "a household never owes more where nothing is chosen" {
  (key, dearer) = each(
    (open_key, priced(carpet(), "loop", 0.01)),
    (open_key, Category { ..carpet(), standard_id: "cork" }),
    (priced_key, priced(carpet(), "loop", 500.01)),
    ((Text("willow"), Text("new")), priced(carpet(), "loop", 0.01)),
  )
  expect broken_by(:counselor, db => db.put_category(key, dearer))
    == "a household never owes more where nothing is chosen"
}

test "a new standard costs nothing, and a standard's price never rises" {
  rule = "a new standard costs nothing, and a standard's price never rises"
  lowered = priced(carpet(), "loop", 499.99)
  expect broken_by(:counselor, db => db.put_category(priced_key, lowered)) is none
  expect broken_by(:counselor, db => db.put_category(chosen_key, priced(chosen("wool"), "loop", 1)))
    == rule

  cheaper = Category { ..lowered, standard_id: "cork" }
  expect broken_by(:counselor, db => db.put_category(priced_key, cheaper)) == rule
}

// ## Choices

test "an option is chosen only while it fits" {
  rule = "an option is chosen only while it fits"
  expect broken_by(
    :counselor,
    db => db.put_category(neighbors_key, chosen("loop")),
    entry: "chose Oatmeal loop for Carpet",
    under: "aspen",
  ) is none
  expect broken_by(:counselor, db => db.put_category(neighbors_key, chosen("wool"))) == rule
}

test "a resident undoes a choice only while the standard fits" {
  expect broken_by(
    :resident,
    db => {
      db.put_category(chosen_key, carpet())
      db.tallies.put(ruths_key, tally(1, on: "2027-03-31"))
    },
    on: "2027-03-31",
    entry: "undid the choice for Carpet",
  ) is none
  expect broken_by(
    :counselor,
    db => db.put_category(chosen_key, carpet()),
    on: "2027-04-01",
    entry: "undid the choice for Carpet",
  ) is none
  expect broken_by(:resident, db => db.put_category(chosen_key, carpet()), on: "2027-04-01")
    == "an option is chosen only while it fits"
}

test "no other edit clears or switches a choice" {
  var edited = chosen("wool")
  match each("add", "describe", "remove", "rename") {
    "add" => edited.options["sisal"] = Option { name: "Sisal", lead_days: 5 }
    "describe" => edited.options["loop"] = Option { ..edited.standard(), description: "Soft" }
    "remove" => edited.options.retain((id, _) => id != "vinyl")
    else => edited.name = "Floors"
  }

  entry: Str? = if edited.name == "Floors" { "renamed Carpet to Floors" } else { none }
  expect broken_by(:counselor, db => db.put_category(chosen_key, edited), entry: entry) is none
  edited.choice = each(none, chosen("loop").choice)
  expect broken_by(:counselor, db => db.put_category(chosen_key, edited))
    == "no other edit clears or switches a choice"
}

test "a choice that's overdue can't be swapped for the standard as that's ordered" {
  swapped = ordered(carpet(), on: "2027-03-31")
  expect broken_by(:counselor, db => db.put_category(chosen_key, swapped), on: "2027-03-31")
    == "no other edit clears or switches a choice"
}

test "a choice says who really made it, and when" {
  (user_id, made_on) = each(("sam", "2027-03-01"), ("ruth", "2027-02-28"))
  forged = Category {
    ..carpet(),
    choice: Choice { option_id: "vinyl", user_id, made_on: day(made_on) },
  }

  expect broken_by(:counselor, db => db.put_category(open_key, forged))
    == "a choice says who really made it, and when"
}

test "choosing what's already chosen changes nothing" {
  again = Category {
    ..carpet(),
    choice: Choice { option_id: "wool", user_id: "ruth", made_on: day("2027-03-02") },
  }

  expect broken_by(:resident, db => db.put_category(chosen_key, again), on: "2027-03-02")
    == "choosing what's already chosen changes nothing"
}

// ## The daily limit

test "a resident makes at most 100 choices and undos a day" {
  broken = broken_by(:resident, db => {
    db.put_category(open_key, chosen("vinyl"))
    db.tallies.put(ruths_key, tally(each(99, 101)))
  }, entry: "chose Quick vinyl for Carpet")

  expect broken == "a resident makes at most 100 choices and undos a day"
}

test "only a resident's own change adds to their tally, and none lowers it" {
  rule = "only a resident's own change adds to their tally, and none lowers it"
  expect broken_by(:admin, db => db.tallies.put(ruths_key, tally(1))) == rule
  expect broken_by(:admin, db => db.tallies.put(ruths_key, tally(100, on: "2027-02-28"))) == rule
  expect broken_by(:admin, db => db.tallies.put(("willow", "dana"), tally(1))) == rule
  expect broken_by(:admin, db => db.tallies.remove(ruths_key)) == rule
}

test "a change that makes two choices adds exactly two to the tally" {
  var before = sample_state()
  before.tallies.put(ruths_key, tally(10))
  count = each(11, 12, 13)
  broken = broken_by(
    :resident,
    db => {
      db.put_category(open_key, chosen("loop"))
      db.put_category(chosen_key, chosen("vinyl"))
      db.history.put(("willow", "3"), event("chose Quick vinyl for Carpet"))
      db.tallies.put(ruths_key, tally(count))
    },
    entry: "chose Oatmeal loop for Carpet",
    before: before,
  )

  rule = "only a resident's own change adds to their tally, and none lowers it"
  expect if count == 12 { broken is none } else { broken == rule }
}

// ## Orders

test "the standard isn't ordered before it applies" {
  rule = "the standard isn't ordered before it applies"
  expect broken_by(
    :counselor,
    db => db.put_category(neighbors_key, ordered(carpet())),
    entry: "ordered Oatmeal loop for Carpet on March 1, 2027",
    under: "aspen",
  ) is none
  expect broken_by(:counselor, db => db.put_category(open_key, ordered(carpet()))) == rule
}

test "an order is never replaced" {
  rule = "an order is never replaced"
  expect broken_by(
    :counselor,
    db => db.put_category(ordered_key, chosen("wool")),
    entry: "canceled the order of Sage wool for Carpet",
  ) is none
  expect broken_by(:counselor, db => db.categories.remove(ordered_key)) == rule
  for replaced in [ordered(chosen("vinyl")), ordered(chosen("wool"), on: "2027-02-01")] {
    expect broken_by(:counselor, db => db.put_category(ordered_key, replaced)) == rule
  }

  // Switching as the order is canceled breaks two rules, and only the first is reported.
  expect broken_by(:counselor, db => db.put_category(ordered_key, chosen("vinyl")))
    == "no other edit clears or switches a choice"
  var switched = sample_state()
  switched.put_category(ordered_key, chosen("vinyl"))
  expect not orders_stand(sample_state(), switched)
}

test "an order is backdated at most 7 days, and not to before its choice or its standard's day" {
  rule = "an order is backdated at most 7 days, and not to before its choice or its standard's day"

  // The wool was chosen on March 1, and the standard applies on March 31.
  (key, category, today, allowed, refused) = each(
    (chosen_key, chosen("wool"), "2027-03-10", "2027-03-10", "2027-03-11"),
    (chosen_key, chosen("wool"), "2027-03-10", "2027-03-03", "2027-03-02"),
    (chosen_key, chosen("wool"), "2027-03-04", "2027-03-01", "2027-02-28"),
    (open_key, carpet(), "2027-04-02", "2027-03-31", "2027-03-30"),
  )
  expect broken_by(
    :counselor,
    db => db.put_category(key, ordered(category, on: allowed)),
    on: today,
    entry: "ordered {category.selection_in_words()} on {calendar.in_words(day(allowed))}",
  ) is none
  expect broken_by(
    :counselor,
    db => db.put_category(key, ordered(category, on: refused)),
    on: today,
  ) == rule
}

test "a new promise is from today to 730 days ahead" {
  (allowed, refused) = each(("2027-03-01", "2027-02-28"), ("2029-02-28", "2029-03-01"))
  expect broken_by(
    :counselor,
    db => db.put_category(ordered_key, promised(chosen("wool"), allowed)),
    entry: "noted that Sage wool for Carpet is promised for {calendar.in_words(day(allowed))}",
  ) is none
  expect broken_by(
    :counselor,
    db => db.put_category(ordered_key, promised(chosen("wool"), refused)),
  ) == "a new promise is from today to 730 days ahead"
}

test "a counselor marks an order as installed, on a day from its own to today" {
  (key, on) = each((ordered_key, "2027-03-02"), (chosen_key, "2027-03-01"))
  expect broken_by(
    :counselor,
    db => db.put_category(key, installed(ordered(chosen("wool")), on: on)),
  ) == "a counselor marks an order as installed, on a day from its own to today"
}

test "an installed order changes only when a counselor undoes the mark" {
  changed = each(
    chosen("wool"),
    ordered(chosen("wool")),
    installed(promised(chosen("wool"), "2027-04-11")),
    installed(promised(chosen("wool")), on: "2027-03-02"),
  )
  expect broken_by(:counselor, db => db.put_category(installed_key, changed), on: "2027-03-02")
    == "an installed order changes only when a counselor undoes the mark"
}

test "no other edit changes an order" {
  rule = "no other edit changes an order"
  var delayed = chosen("wool")
  delayed.options["wool"] = Option { ..delayed.selected(), lead_days: 90 }
  expect broken_by(
    :counselor,
    db => db.put_category(ordered_key, ordered(delayed)),
    on: "2027-03-10",
  ) is none
  expect broken_by(:counselor, db => db.put_category(ordered_key, delayed)) == rule
  expect broken_by(:counselor, db => db.put_category(chosen_key, ordered(delayed))) == rule
  expect broken_by(:counselor, db => db.put_category(ordered_key, promised(delayed))) == rule
  expect broken_by(:counselor, db => db.put_category(promised_key, ordered(delayed))) == rule
  expect broken_by(:counselor, db => db.put_category(ordered_key, installed(ordered(delayed))))
    == rule
  expect broken_by(:counselor, db => db.put_category(installed_key, promised(delayed))) == rule
  expect broken_by(:counselor, db => db.put_category(chosen_key, promised(chosen("wool")))) == rule
}

test "an order that's on its way isn't removed" {
  expect broken_by(:counselor, remove_willow, on: each("2027-04-20", "2028-01-01"))
    == "an order that's on its way isn't removed"
  expect broken_by(:counselor, remove_willow, before: all_installed()) is none
}

// ## Choices and orders alike

test "a new category has no choice or order" {
  key: (Text, Text) = ("aspen", "new")
  expect broken_by(:counselor, db => db.put_category(key, carpet())) is none
  for copied in [chosen("vinyl"), ordered(carpet())] {
    expect broken_by(:counselor, db => db.put_category(key, copied))
      == "a new category has no choice or order"
  }
}

test "what's chosen or ordered changes only in its lead time" {
  rule = "what's chosen or ordered changes only in its lead time"
  expect broken_by(:counselor, db => db.categories.remove(chosen_key)) == rule

  var edited = chosen("wool")
  wool = edited.selected()
  edited.options["wool"] = each(
    Option { ..wool, name: "Nylon" },
    Option { ..wool, extra_cost: 901 },
    Option { ..wool, description: "Nylon" },
    Option { ..wool, color: "#ff0000" },
    Option { ..wool, texture: :tile },
  )
  expect broken_by(:counselor, db => db.put_category(chosen_key, edited)) == rule
  expect broken_by(:counselor, db => db.put_category(ordered_key, ordered(edited))) == rule
}

// ## The history

test "the history is never rewritten" {
  rule = "the history is never rewritten"
  expect broken_by(
    :admin,
    db => db.put_category(open_key, chosen("vinyl")),
    entry: "chose Quick vinyl for Carpet",
  ) is none
  expect broken_by(:admin, db => db.history.put(("willow", "1"), event("chose Nylon"))) == rule
  expect broken_by(:admin, db => db.history.remove(("willow", "1"))) == rule
}

test "an entry in the history says who really acted, and when" {
  forged = each(event("chose Nylon", user_id: "sam"), event("chose Nylon", on: "2027-02-28"))
  expect broken_by(:admin, db => db.history.put(("willow", "2"), forged))
    == "an entry in the history says who really acted, and when"
}

test "each choice, order and new standard is in the history" {
  rule = "each choice, order and new standard is in the history"
  (key, category, action) = each(
    (open_key, chosen("vinyl"), "chose Quick vinyl for Carpet"),
    (chosen_key, chosen("vinyl"), "chose Quick vinyl for Carpet"),
    (chosen_key, carpet(), "undid the choice for Carpet"),
    (chosen_key, ordered(chosen("wool")), "ordered Sage wool for Carpet on March 1, 2027"),
    (ordered_key, chosen("wool"), "canceled the order of Sage wool for Carpet"),
    (
      promised_key,
      installed(promised(chosen("wool"))),
      "marked Sage wool for Carpet as installed on March 1, 2027",
    ),
    (
      installed_key,
      promised(chosen("wool")),
      "undid the mark that Sage wool for Carpet was installed on March 1, 2027",
    ),
    (promised_key, chosen("wool"), "canceled the order of Sage wool for Carpet"),
    (
      ordered_key,
      promised(chosen("wool")),
      "noted that Sage wool for Carpet is promised for April 10, 2027",
    ),
    (
      promised_key,
      ordered(chosen("wool")),
      "cleared the promise of April 10, 2027 for Sage wool for Carpet",
    ),
    (
      open_key,
      Category { ..carpet(), standard_id: "vinyl" },
      "made Quick vinyl the standard for Carpet",
    ),
  )
  expect broken_by(:admin, db => db.put_category(key, category), entry: action) is none
  expect broken_by(:admin, db => db.put_category(key, category)) == rule
  expect broken_by(:admin, db => db.put_category(key, category), entry: "chose Nylon") == rule
  expect broken_by(:admin, db => db.put_category(key, category), entry: action, under: "aspen")
    == rule
}

test "a new name for a category with a choice or an order is in the history" {
  undecided = Category { ..carpet(), name: "Floors" }
  expect broken_by(:admin, db => db.put_category(open_key, undecided)) is none

  renamed = Category { ..chosen("wool"), name: "Floors" }
  entry: Str? = each(none, "renamed Paint to Floors")
  expect broken_by(:admin, db => db.put_category(chosen_key, renamed), entry: entry)
    == "a new name for a category with a choice or an order is in the history"
}

test "each new moving date is in the history" {
  entry: Str? = each(none, "changed moving day from April 30, 2027 to June 2, 2027")
  expect broken_by(:admin, db => db.put_apartment("willow", willow("2027-06-01")), entry: entry)
    == "each new moving date is in the history"
}

test "an entry is added only when something has changed" {
  rule = "an entry is added only when something has changed"
  entry = "chose Sage wool for Carpet"
  expect broken_by(:admin, db => db.put_category(chosen_key, chosen("wool")), entry: entry) == rule
  expect broken_by(:admin, db => db.categories.remove(neighbors_key), entry: entry) == rule
}

// ## Emails

fn with_wool_taking(lead_days: Int, take category: Category) -> Category {
  category.options["wool"] = Option { ..category.option("wool"), lead_days }
  category
}

test "a household is emailed when a change makes a choice or an order late" {
  (wool, on) = (chosen("wool"), "2027-04-25")
  (key, category, entry): ((Text, Text), Category, Str?) = each(
    (chosen_key, with_wool_taking(90, wool), none),
    (ordered_key, with_wool_taking(61, ordered(wool)), none),
    (chosen_key, ordered(wool, on: on), "ordered Sage wool for Carpet on April 25, 2027"),
    (ordered_key, copy wool, "canceled the order of Sage wool for Carpet"),
    (
      ordered_key,
      promised(wool, "2027-05-01"),
      "noted that Sage wool for Carpet is promised for May 1, 2027",
    ),
  )
  expect broken_by(:admin, db => db.put_category(key, category), on: on, entry: entry) is none
  expect broken_by(
    :admin,
    db => db.put_category(key, category),
    on: on,
    entry: entry,
    emailed: "sam",
  ) == "a household is emailed when a change makes a choice or an order late"
}

test "no email is needed for a choice that's still in time, or after moving day" {
  (days, on) = each((60, "2027-03-01"), (90, "2027-05-01"))
  slower = with_wool_taking(days, chosen("wool"))
  expect broken_by(:admin, db => db.put_category(chosen_key, slower), on: on, emailed: "sam")
    is none
}

test "a household is emailed when their moving date changes" {
  entry = "changed moving day from April 30, 2027 to March 2, 2027"
  expect broken_by(
    :admin,
    db => db.put_apartment("willow", willow("2027-03-02")),
    entry: entry,
    emailed: "sam",
  ) == "a household is emailed when their moving date changes"
}

// ## How the tables agree

test "a row belongs to the apartment that it's filed under" {
  rule = "a row belongs to the apartment that it's filed under"
  expect broken_by(:admin, db => db.apartments.put("birch", Private("aspen", willow()))) == rule
  expect broken_by(:admin, db => db.categories.put(open_key, Private("aspen", carpet()))) == rule
  expect broken_by(:admin, db => {
    db.categories.remove(neighbors_key)
    db.history.put(("aspen", "2"), event("removed Carpet"))
  }) == rule

  expect broken_by(:admin, db => db.put_category(("birch", "open"), carpet())) == rule
  expect broken_by(:admin, db => db.households.put(("birch", "sam"), Moment.epoch())) == rule
  expect broken_by(:admin, db => db.tallies.put(("birch", "ruth"), tally(1))) == rule
}

test "an apartment's rows go when it does" {
  left_behind = each("category", "entry", "housemate", "tally")
  broken = broken_by(:admin, db => {
    db.apartments.remove("willow")
    if left_behind != "category" { _ = db.categories.remove_range(:under("willow")) }
    if left_behind != "entry" { _ = db.history.remove_range(:under("willow")) }
    if left_behind != "housemate" { _ = db.households.remove_range(:under("willow")) }
    if left_behind != "tally" { _ = db.tallies.remove_range(:under("willow")) }
  }, before: all_installed())

  expect broken == "an apartment's rows go when it does"
}
