import ./helpers { day }
import ./option { ExtraCost }

// For a move on April 30, the last days are March 11 for wool, March 31 for loop and April 20 for
// vinyl and cork. Only cork costs extra.
pub fn carpet() -> Category {
  var options = Map<Text, Option>()
  options["loop"] = Option { name: "Oatmeal loop", lead_days: 30 }
  options["wool"] = Option { name: "Sage wool", lead_days: 50 }
  options["vinyl"] = Option { name: "Quick vinyl", lead_days: 10 }
  options["cork"] = Option { name: "Cork", lead_days: 10, extra_cost: 120.50 }
  Category { name: "Carpet", options, standard_id: "loop" }
}

pub fn priced(take category: Category, option_id: Str, extra_cost: ExtraCost) -> Category {
  category.options[option_id] = Option { ..category.option(option_id), extra_cost }
  category
}

fn on(today: Str, moving_day: Str = "2027-04-30") -> Countdown {
  Countdown { today: day(today), moving_day: day(moving_day) }
}

test "an option can be chosen on its last day, and not after" {
  var category = carpet()
  expect category.choose("wool", "ruth", on("2027-03-12")) fails e
    and e.message
      == "Sage wool can't be ready by moving day. The last day for it was March 11, 2027."
  category.choose("wool", "ruth", on("2027-03-11"))
  expect category.selected().name == "Sage wool"
}

test "the standard applies on its last day, when it can still be ordered in time" {
  var category = carpet()
  expect category.order(day("2027-03-30"), on("2027-03-30")) fails e
    and e.message == "Nothing has been chosen, and the standard doesn't apply until March 31, 2027."
  expect category.stage(on("2027-03-31")) is :defaulted
  category.order(day("2027-03-31"), on("2027-03-31"))
  expect category.days_late(on("2027-04-15")) == 0
}

test "a quicker option can be chosen after the standard applies, until that's ordered" {
  var category = carpet()
  category.choose("vinyl", "ruth", on("2027-04-05"))

  category = carpet()
  category.order(day("2027-03-31"), on("2027-03-31"))
  expect category.choose("vinyl", "ruth", on("2027-04-05")) fails e
    and e.message.starts_with("Oatmeal loop has already been ordered.")
}

test "a choice that isn't ordered in time is kept, and gets later each day" {
  var category = carpet()
  category.choose("wool", "ruth", on("2027-03-11"))
  expect category.days_late(on("2027-03-14")) == 3
  expect category.stage(on("2027-04-10")) is :chosen and category.selected_id() == "wool"
}

test "an order is late only if moving day comes before it's ready" {
  var category = carpet()
  category.choose("wool", "ruth", on("2027-03-01"))
  category.order(day("2027-03-02"), on("2027-03-02"))
  expect category.ready_day(day("2027-04-01")) == day("2027-04-21")
  expect category.days_late(on("2027-04-01", moving_day: "2027-04-21")) == 0
  expect category.days_late(on("2027-04-01", moving_day: "2027-04-20")) == 1
}

test "an order can be dated today, though a corrected time zone has left its choice dated tomorrow" {
  var category = carpet()
  category.choose("wool", "ruth", on("2027-03-02"))
  expect category.order(day(each("2027-02-28", "2027-03-02")), on("2027-03-01")) fails _
  expect category.order(day("2027-03-01"), on("2027-03-01")) succeeds
}

test "a slower standard has to fit, but a late one can give way to one that's less late" {
  var category = carpet()
  expect category.make_standard("wool", on("2027-03-12")) fails e
    and e.message.starts_with("Sage wool can't be ready by moving day.")
  category.make_standard("wool", on("2027-03-11"))
  category.make_standard("loop", on("2027-04-25"))
  expect category.days_late(on("2027-04-25")) == 25
}

test "a standard that was saved with a price keeps it until it's lowered" {
  var category = priced(carpet(), "loop", 500)
  category.put_option("loop", Option { ..category.standard(), lead_days: 31 })
  category.make_standard("loop", on("2027-03-01"))
  category.choose("vinyl", "ruth", on("2027-03-01"))
  category.withdraw_choice()
  expect category.selected().extra_cost == 500

  category.put_option("loop", Option { ..category.standard(), extra_cost: 300 })
  expect category.put_option("loop", Option { ..category.standard(), extra_cost: 300.01 }) fails _
  expect category.make_standard("cork", on("2027-03-01")) fails _
  expect category.selected().extra_cost == 300
}

test "a standard that was saved with a price costs nothing in a copy" {
  copied = priced(carpet(), "loop", 500).fresh_copy()
  expect copied == carpet() and copied.options.keys() == carpet().options.keys()
}
