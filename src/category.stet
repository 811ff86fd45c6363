// One decision about an apartment, such as its carpet: the options, the choice and the order.
import calls
import time { Date }
import ./calendar { Countdown }
import ./expected
import ./option { Option }

pub type CategoryName = Text
  where not it.is_blank() and it.char_count() <= 60, "Name the category, in up to 60 characters."

pub data Choice { option_id: Text, user_id: Text, made_on: Date }

pub data Category {
  name: CategoryName,
  options: Map<Text, Option>,  // by id
  standard_id: Text,
  choice: Choice? = none,
  ordered_on: Date? = none,    // when the selected option was ordered
  promised_for: Date? = none,  // the supplier's day for that order
  installed_on: Date? = none,
}
  where options.has(standard_id)
    and options.has(choice?.option_id else standard_id)
    and (promised_for is none or ordered_on is not none)
    and (installed_on is none
      or (ordered_on is some(placed) and installed_on is some(done) and placed <= done))

pub type Stage = open | defaulted | chosen | ordered | installed

// The option that the resident gets if nothing else happens.
pub fn Category.selected_id(self) -> Text {
  claim if @choice is some(choice) { result == choice.option_id } else { result == @standard_id }

  @choice?.option_id else @standard_id
}

pub fn Category.selected(self) -> Option {
  claim @options.get(@selected_id()) == result

  @options.get(@selected_id()) else never
}

// As in "Sage wool for Carpet".
pub fn Category.selection_in_words(self) -> Text { "{@selected().name} for {@name}" }

pub fn Category.standard(self) -> Option {
  claim @options.get(@standard_id) == result

  @options.get(@standard_id) else never
}

pub fn Category.option(self, id: Str) -> Option {
  @options.get(id) else fail calls.not_found("That option is no longer offered.")
}

// The standard applies on its own last day, since a day later it couldn't be ready in time.
pub fn Category.stage(self, countdown: Countdown) -> Stage {
  claim (result is :installed) == (@installed_on is not none)
  claim (result is :ordered) == (@ordered_on is not none and @installed_on is none)
  claim (result is :chosen) == (@ordered_on is none and @choice is not none)
  claim (result is :open)
    == (@ordered_on is none and @choice is none and countdown.days_left() > @standard().lead_days)

  if @installed_on is not none { return :installed }
  if @ordered_on is not none { return :ordered }
  if @choice is not none { return :chosen }
  if countdown.days_left() <= @standard().lead_days { :defaulted } else { :open }
}

// When the selected option is ready, supposing that it's ordered today if it hasn't been.
pub fn Category.ready_day(self, today: Date) -> Date {
  if @installed_on is some(day) { return day }
  @promised_for else calendar.ready_day(@selected().lead_days, @ordered_on else today)
}

pub fn Category.is_on_its_way(self) -> Bool { @ordered_on is not none and @installed_on is none }

pub fn Category.is_past_due(self, today: Date) -> Bool {
  @is_on_its_way() and @ready_day(today) < today
}

// How long after moving day it's ready, or 0 if it's in time or installed. An order that's past due
// counts as ready today.
pub fn Category.days_late(self, countdown: Countdown) -> Int {
  claim result == expected.days_late(self, countdown)

  if @installed_on is not none { return 0 }
  ready_day = if @is_past_due(countdown.today) {
    countdown.today
  } else {
    @ready_day(countdown.today)
  }

  max(0, time.days_between(countdown.moving_day, ready_day))
}

// ## Choosing

fn Category.check_not_installed(self) {
  if @installed_on is not none {
    fail calls.invalid("{@selected().name} has already been installed.")
  }
}

pub fn Category.check_not_ordered(self) {
  @check_not_installed()
  if @ordered_on is not none {
    fail calls.invalid(
      "{@selected().name} has already been ordered. That can't change unless a counselor cancels the order."
    )
  }
}

fn check_in_reach(option: Option, countdown: Countdown) {
  Option { name, lead_days, .. } = option
  if not countdown.has_time_for(lead_days) {
    last_day = calendar.in_words(calendar.last_day(lead_days, countdown.moving_day))
    fail calls.invalid("{name} can't be ready by moving day. The last day for it was {last_day}.")
  }
}

pub fn Category.choose(edit self, option_id: Str, user_id: Str, countdown: Countdown) {
  claim succeeds
    == (old @ordered_on is none
      and (old @options).get(option_id) is some(wanted)
      and wanted.lead_days <= time.days_between(countdown.today, countdown.moving_day))
  claim if succeeds { @selected_id() == option_id }

  // Nobody is told that they've chosen something which would be late even if it were ordered now.
  claim if succeeds { @days_late(countdown) == 0 }

  @check_not_ordered()
  check_in_reach(@option(option_id), countdown)
  if @choice?.option_id == option_id { return }
  @choice = Choice { option_id, user_id, made_on: countdown.today }
}

pub fn Category.withdraw_choice(edit self) {
  @check_not_ordered()
  if @choice is none { fail calls.invalid("Nothing has been chosen.") }
  @choice = none
}

// ## Ordering

const most_days_back = 7

fn wrong_day(reason: Str) -> calls.CallError { calls.invalid(reason, field: "day") }

pub fn Category.order(edit self, day: Date, countdown: Countdown) {
  claim succeeds
    == (((old self).stage(countdown) is :chosen | :defaulted)
      and expected.can_date_order(old self, day, countdown))
  claim if succeeds {
    identical(self, Category {
      ..old self,
      ordered_on: day,
      promised_for: none,
      installed_on: none,
    })
  }

  claim @selected_id() == (old self).selected_id()

  @check_not_ordered()
  if @stage(countdown) is :open {
    applies_on = calendar.in_words(calendar.last_day(@standard().lead_days, countdown.moving_day))
    fail calls.invalid(
      "Nothing has been chosen, and the standard doesn't apply until {applies_on}."
    )
  }

  @check_order_day(day, countdown)
  @ordered_on = day
}

fn Category.check_order_day(self, day: Date, countdown: Countdown) {
  claim succeeds == expected.can_date_order(self, day, countdown)

  // Today is always allowed, though a corrected time zone can leave a choice dated tomorrow.
  days_back = time.days_between(day, countdown.today)
  if days_back == 0 { return }
  if not (0 < days_back <= most_days_back) {
    fail wrong_day("Date the order today, or up to {most_days_back} days back.")
  }

  first_day = @choice?.made_on else calendar.last_day(@standard().lead_days, countdown.moving_day)
  if time.days_between(first_day, day) < 0 {
    event = if @choice is none { "the standard applied" } else { "the choice was made" }
    fail wrong_day("The order can't be dated before {event}, on {calendar.in_words(first_day)}.")
  }
}

pub fn Category.cancel_order(edit self) {
  @check_not_installed()
  if @ordered_on is none { fail calls.invalid("There's no order to cancel.") }
  @promised_for = none
  @ordered_on = none
}

const most_days_promised = 730

fn nothing_ordered() -> calls.CallError { calls.invalid("Nothing has been ordered.") }

// With no day, this clears the promise.
pub fn Category.promise(edit self, day: Date?, today: Date) {
  @check_not_installed()
  if @ordered_on is none { fail nothing_ordered() }
  if day is some(promised) and not (0 <= time.days_between(today, promised) <= most_days_promised) {
    fail wrong_day("Choose a day from today to {most_days_promised} days ahead.")
  }

  @promised_for = day
}

// The promise is kept, in case this is undone.
pub fn Category.install(edit self, day: Date, today: Date) {
  @check_not_installed()
  placed = @ordered_on else fail nothing_ordered()
  if not (placed <= day <= today) {
    fail wrong_day("Choose a day from the order's own, {calendar.in_words(placed)}, to today.")
  }

  @installed_on = day
}

pub fn Category.undo_installation(edit self) {
  if @installed_on is none { fail calls.invalid("Nothing has been marked as installed.") }
  @installed_on = none
}

// ## Listing options

// Whether someone is counting on the selected option, because it's been chosen or ordered.
pub fn Category.is_spoken_for(self) -> Bool { @choice is not none or @ordered_on is not none }

fn priced_standard() -> calls.CallError {
  calls.invalid("A standard is included in the price of the apartment, so it can't cost extra.")
}

// A category begins with its standard option, so it's never without one.
pub fn Category.new(name: CategoryName, standard_id: Str, take standard: Option) -> Category {
  if standard.extra_cost > 0 { fail priced_standard() }
  var options = Map<Text, Option>()
  options[standard_id] = standard
  Category { name, options, standard_id }
}

// For another apartment. A price that an earlier release let the standard have isn't passed on.
pub fn Category.fresh_copy(self) -> Category {
  var options = @options
  options[@standard_id] = Option { ..@standard(), extra_cost: 0 }
  Category {
    ..self,
    options,
    choice: none,
    ordered_on: none,
    promised_for: none,
    installed_on: none,
  }
}

// Adds an option, or edits one. A lead time can always change, since suppliers' do.
pub fn Category.put_option(edit self, id: Str, take option: Option) {
  if @is_spoken_for()
      and id == @selected_id()
      and not option.is_same_but_for_lead_time(@selected()) {
    fail calls.invalid(
      "{@selected().name} has been chosen or ordered, so only its lead time can change."
    )
  }

  if id == @standard_id and option.extra_cost > @standard().extra_cost { fail priced_standard() }
  @options[id] = option
}

// When nothing fits, a late standard can still give way to one that's no slower.
pub fn Category.make_standard(edit self, id: Str, countdown: Countdown) {
  @check_not_ordered()
  wanted = @option(id)
  if wanted.lead_days > @standard().lead_days { check_in_reach(wanted, countdown) }
  if id != @standard_id and wanted.extra_cost > 0 { fail priced_standard() }
  @standard_id = id
}

pub fn Category.check_not_spoken_for(self) {
  if @is_spoken_for() {
    fail calls.invalid("{@selected().name} has been chosen or ordered, so it can't be removed.")
  }
}

pub fn Category.remove_option(edit self, id: Str) {
  _ = @option(id)
  if id == @standard_id {
    fail calls.invalid("Make another option the standard first.")
  }

  if id == @selected_id() { @check_not_spoken_for() }
  @options.retain((other_id, _) => other_id != id)
}
