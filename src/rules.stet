// The rules that every change to the saved data has to follow. State.rules enforces each, under the
// same headings. They repeat the code's words and numbers on purpose, so that one slip can't change
// both.
//
// `all_changes` gives each row that changed. It's none before it's added, and after it's removed.
import time
import server/private_rows { Private }
import server/saved_state { Tx }
import ./calendar { Countdown }
import ./category { Category }
import ./household_mail
import ./option { Option }
import ./roles { Role }
import ./state { Event, State }

// A rule looks inside every apartment's rows. The claim in main.stet keeps queries from doing so.
fn opened<T>(stored: Private<T>) -> read T {
  stored.read(private_rows.read_as(stored.owner)) else panic("an owner can read their own row")
}

fn is_counselor(tx: Tx) -> Bool { tx.role >= Role.counselor.rank() }

fn countdown_for(db: State, apartment_id: Str, tx: Tx) -> Countdown? {
  row = try db.apartments.get(apartment_id)
  Countdown { today: db.village.date_at(tx.now), moving_day: opened(row).moving_day }
}

fn differ_only_in_choice(was: Category, now: Category) -> Bool {
  Category { ..was, choice: none } == Category { ..now, choice: none }
}

// ## Who may change what

pub fn names_are_own(before: State, after: State, tx: Tx) -> Bool {
  is_counselor(tx) or after.names.all_changes(before.names, (id, _, _) => id == tx.user_id)
}

pub fn counselors_keep_apartments(before: State, after: State, tx: Tx) -> Bool {
  is_counselor(tx)
    or (after.apartments.all_changes(before.apartments, (_, _, _) => false)
      and after.households.all_changes(before.households, (_, _, _) => false))
}

pub fn admins_keep_village(before: State, after: State, tx: Tx) -> Bool {
  tx.role >= Role.admin.rank() or after.village == before.village
}

pub fn residents_only_choose(before: State, after: State, tx: Tx) -> Bool {
  if is_counselor(tx) { return true }
  after.categories.all_changes(before.categories, (key, old_row, new_row) => {
    (some(was), some(now)) = (old_row, new_row) else return false
    before.households.has((key.0, tx.user_id)) and differ_only_in_choice(opened(was), opened(now))
  })
}

// ## Moving dates

pub fn moving_days_are_ahead(before: State, after: State, tx: Tx) -> Bool {
  today = after.village.date_at(tx.now)
  after.apartments.all_new_values(
    before.apartments,
    row => opened(row).moving_day,
    day => day >= today,
  )
}

pub fn new_dates_leave_categories(before: State, after: State) -> Bool {
  after.categories.all_changes(before.categories, (key, _, _) => {
    (some(was), some(now)) =
      (before.apartments.get(key.0), after.apartments.get(key.0)) else return true
    opened(now).moving_day == opened(was).moving_day
  })
}

// ## Standards

// The standard is what a resident gets without choosing, so a new one has to fit as a choice does.
// One that's late already may be replaced by any that's no slower, since perhaps nothing fits.
pub fn new_standards_fit(before: State, after: State, tx: Tx) -> Bool {
  after.categories.all_changes(before.categories, (key, old_row, new_row) => {
    (was, now) = (opened(old_row else return true), opened(new_row else return true))
    if now.standard_id == was.standard_id { return true }

    countdown = countdown_for(after, key.0, tx) else return false
    now.standard().lead_days <= max(countdown.days_left(), was.standard().lead_days)
  })
}

// What's owed is the price of whatever is selected, and nothing before the category is there.
pub fn not_choosing_costs_no_more(before: State, after: State) -> Bool {
  after.categories.all_changes(before.categories, (_, old_row, new_row) => {
    now = opened(new_row else return true)
    owed = now.selected().extra_cost
    was = opened(old_row else return owed == 0)
    was.choice is not none or now.choice is not none or owed <= was.selected().extra_cost
  })
}

// An earlier release may have saved a standard with a price, which can then only come down.
pub fn standards_are_included(before: State, after: State) -> Bool {
  after.categories.all_changes(before.categories, (_, old_row, new_row) => {
    now = opened(new_row else return true)
    if now.standard().extra_cost == 0 { return true }
    was = opened(old_row else return false)
    now.standard_id == was.standard_id and now.standard().extra_cost <= was.standard().extra_cost
  })
}

// ## Choices

// Undoing a choice selects the standard, so that has to fit too, unless a counselor undoes it.
pub fn choices_fit(before: State, after: State, tx: Tx) -> Bool {
  after.categories.all_changes(before.categories, (key, old_row, new_row) => {
    now = opened(new_row else return true)
    if old_row is some(was) and opened(was).choice == now.choice { return true }
    if now.choice is none and is_counselor(tx) { return true }

    countdown = countdown_for(after, key.0, tx) else return false
    countdown.has_time_for(now.selected().lead_days)
  })
}

// So an edit of the options, an order or a cancellation can't clear or switch a choice in passing.
pub fn choices_change_alone(before: State, after: State) -> Bool {
  after.categories.all_changes(before.categories, (_, old_row, new_row) => {
    (was, now) = (opened(old_row else return true), opened(new_row else return true))
    now.choice == was.choice or differ_only_in_choice(was, now)
  })
}

pub fn choices_are_signed(before: State, after: State, tx: Tx) -> Bool {
  after.categories.all_changes(before.categories, (_, old_row, new_row) => {
    choice = opened(new_row else return true).choice else return true
    if old_row is some(was) and opened(was).choice == choice { return true }
    choice.user_id == tx.user_id and choice.made_on == after.village.date_at(tx.now)
  })
}

pub fn repeats_leave_choices(before: State, after: State) -> Bool {
  after.categories.all_changes(before.categories, (_, old_row, new_row) => {
    (was, now) = (opened(old_row else return true), opened(new_row else return true))
    now.choice?.option_id != was.choice?.option_id or now.choice == was.choice
  })
}

// ## The daily limit

fn tally_today(db: State, key: (Text, Text), tx: Tx) -> Int {
  tally = db.tallies.get(key) else return 0
  if db.village.date_at(tally.latest) == db.village.date_at(tx.now) { tally.count } else { 0 }
}

// This goes by the history, since that's what the limit protects.
pub fn residents_keep_to_the_limit(before: State, after: State, tx: Tx) -> Bool {
  is_counselor(tx) or after.history.all_changes(before.history, (key, _, _) => {
    own: (Text, Text) = (key.0, tx.user_id)
    tally_today(before, own, tx) < tally_today(after, own, tx) <= 100
  })
}

// A change that makes several choices adds one for each of their entries in the history. One that
// has no entry still has to add 1, so that a tally is never written without going up.
pub fn tallies_only_count_up(before: State, after: State, tx: Tx) -> Bool {
  after.tallies.all_changes(before.tallies, (key, _, new_row) => {
    tally = new_row else return not after.apartments.has(key.0)
    entries = after.history.count_under(key.0) - before.history.count_under(key.0)
    key.1 == tx.user_id
      and tally.latest == tx.now
      and tally.count - max(1, entries) == tally_today(before, key, tx)
  })
}

// ## Orders

pub fn orders_wait_for_residents(before: State, after: State, tx: Tx) -> Bool {
  after.categories.all_changes(before.categories, (key, old_row, new_row) => {
    now = opened(new_row else return true)
    if now.ordered_on is none or (old_row is some(was) and opened(was).ordered_on is not none) {
      return true
    }

    countdown = countdown_for(after, key.0, tx) else return false
    now.choice is not none or countdown.days_left() <= now.standard().lead_days
  })
}

// An order may be canceled, and goes when its apartment does.
pub fn orders_stand(before: State, after: State) -> Bool {
  after.categories.all_changes(before.categories, (key, old_row, new_row) => {
    was = opened(old_row else return true)
    if was.ordered_on is none { return true }
    now = opened(new_row else return not after.apartments.has(key.0))
    now.selected_id() == was.selected_id()
      and (now.ordered_on is none or now.ordered_on == was.ordered_on)
  })
}

// How late an order is rests on this date.
pub fn orders_are_dated_fairly(before: State, after: State, tx: Tx) -> Bool {
  after.categories.all_changes(before.categories, (key, old_row, new_row) => {
    now = opened(new_row else return true)
    day = now.ordered_on else return true
    if old_row is some(was) and opened(was).ordered_on == day { return true }

    Countdown { today, moving_day } = countdown_for(after, key.0, tx) else return false
    was_settled = if now.choice is some(choice) {
      choice.made_on <= day
    } else {
      time.days_between(day, moving_day) <= now.standard().lead_days
    }

    day == today or (was_settled and 0 < time.days_between(day, today) <= 7)
  })
}

pub fn promises_are_ahead(before: State, after: State, tx: Tx) -> Bool {
  after.categories.all_changes(before.categories, (_, old_row, new_row) => {
    day = opened(new_row else return true).promised_for else return true
    (old_row is some(was) and opened(was).promised_for == day)
      or 0 <= time.days_between(after.village.date_at(tx.now), day) <= 730
  })
}

pub fn counselors_mark_installations(before: State, after: State, tx: Tx) -> Bool {
  after.categories.all_changes(before.categories, (_, old_row, new_row) => {
    day = opened(new_row else return true).installed_on else return true
    was = opened(old_row else return false)
    if was.installed_on == day { return true }

    placed = was.ordered_on else return false
    is_counselor(tx) and placed <= day <= after.village.date_at(tx.now)
  })
}

// Nothing about an installed order changes, except that a counselor may undo the mark.
pub fn installations_stand(before: State, after: State, tx: Tx) -> Bool {
  after.categories.all_changes(before.categories, (key, old_row, new_row) => {
    was = opened(old_row else return true)
    if was.installed_on is none { return true }
    now = opened(new_row else return not after.apartments.has(key.0))
    now.selected_id() == was.selected_id()
      and now.ordered_on == was.ordered_on
      and now.promised_for == was.promised_for
      and (now.installed_on == was.installed_on or (now.installed_on is none and is_counselor(tx)))
  })
}

// Placing, canceling, promising and installing are each a change of their own.
pub fn orders_change_alone(before: State, after: State) -> Bool {
  after.categories.all_changes(before.categories, (_, old_row, new_row) => {
    (was, now) = (opened(old_row else return true), opened(new_row else return true))
    if now.ordered_on != was.ordered_on {
      now == Category { ..was, ordered_on: now.ordered_on, promised_for: none, installed_on: none }
    } else if now.promised_for != was.promised_for {
      now == Category { ..was, promised_for: now.promised_for }
    } else {
      now.installed_on == was.installed_on
        or now == Category { ..was, installed_on: now.installed_on }
    }
  })
}

pub fn awaited_orders_stay(before: State, after: State) -> Bool {
  after.categories.all_changes(before.categories, (_, old_row, new_row) => {
    if new_row is not none { return true }
    was = opened(old_row else return true)
    was.ordered_on is none or was.installed_on is not none
  })
}

// ## Choices and orders alike

pub fn categories_start_undecided(before: State, after: State) -> Bool {
  after.categories.all_changes(before.categories, (_, old_row, new_row) => {
    now = opened(new_row else return true)
    old_row is not none or (now.choice is none and now.ordered_on is none)
  })
}

// This names the one field that may change, so it also covers any that an option gains later.
pub fn selected_options_stand(before: State, after: State) -> Bool {
  after.categories.all_changes(before.categories, (key, old_row, new_row) => {
    was = opened(old_row else return true)
    if was.choice is none and was.ordered_on is none { return true }
    now = opened(new_row else return not after.apartments.has(key.0))
    kept = now.options.get(was.selected_id()) else return false
    kept == Option { ..was.selected(), lead_days: kept.lead_days }
  })
}

// ## The history

// An apartment's history goes only when the apartment does.
pub fn history_stands(before: State, after: State) -> Bool {
  after.history.all_changes(
    before.history,
    (key, old_row, _) => old_row is none or not after.apartments.has(key.0),
  )
}

pub fn entries_are_signed(before: State, after: State, tx: Tx) -> Bool {
  after.history.all_changes(before.history, (_, _, new_row) => {
    event = opened(new_row else return true)
    event.user_id == tx.user_id and event.at == tx.now
  })
}

// Whether this change adds an entry with these words to the apartment's history.
fn is_recorded(before: State, after: State, tx: Tx, apartment_id: Str, action: Str) -> Bool {
  entry = Private(apartment_id, Event { at: tx.now, user_id: tx.user_id, action })
  not after.history.all_changes(
    before.history,
    (key, _, row) => key.0 != apartment_id or row != entry,
  )
}

pub fn decisions_are_recorded(before: State, after: State, tx: Tx) -> Bool {
  after.categories.all_changes(before.categories, (key, old_row, new_row) => {
    (was, now) = (opened(old_row else return true), opened(new_row else return true))
    is_recorded(before, after, tx, key.0, decision_in_words(was, now) else return true)
  })
}

// What that rule asks of one category, for the proof of a change that makes several decisions.
pub spec fn is_entered(
  before: State,
  after: State,
  key: (Text, Text),
  user_id: Text,
  now: Moment,
) -> Bool {
  (some(old_row), some(new_row)) =
    (before.categories.row(key), after.categories.row(key)) else return false
  action = decision_in_words(opened(old_row), opened(new_row)) else return true
  any entry: (Text, Text) {
    entry.0 == key.0
      and before.history.row(entry) is none
      and identical(
        after.history.row(entry),
        some(Private(key.0, Event { at: now, user_id, action })),
      )
  }
}

// A choice or an order changes alone, so there's at most one decision to record. The words come
// from the saved rows, so that an entry can't name one option when another was saved.
fn decision_in_words(was: Category, now: Category) -> Text? {
  selection = "{now.selected().name} for {now.name}"
  if now.choice != was.choice {
    if now.choice is none { "undid the choice for {now.name}" } else { "chose {selection}" }
  } else if now.ordered_on != was.ordered_on {
    day = now.ordered_on else return "canceled the order of {selection}"
    "ordered {selection} on {calendar.in_words(day)}"
  } else if now.promised_for != was.promised_for {
    day = calendar.in_words(now.promised_for else was.promised_for else never)
    if now.promised_for is none {
      "cleared the promise of {day} for {selection}"
    } else {
      "noted that {selection} is promised for {day}"
    }
  } else if now.installed_on != was.installed_on {
    day = calendar.in_words(now.installed_on else was.installed_on else never)
    if now.installed_on is none {
      "undid the mark that {selection} was installed on {day}"
    } else {
      "marked {selection} as installed on {day}"
    }
  } else if now.standard_id != was.standard_id {
    "made {now.standard().name} the standard for {now.name}"
  } else {
    none
  }
}

// Earlier entries have the old name, and the household has to be able to follow it.
pub fn new_names_are_recorded(before: State, after: State, tx: Tx) -> Bool {
  after.categories.all_changes(before.categories, (key, old_row, new_row) => {
    (was, now) = (opened(old_row else return true), opened(new_row else return true))
    if now.name == was.name or (was.choice is none and was.ordered_on is none) { return true }
    is_recorded(before, after, tx, key.0, "renamed {was.name} to {now.name}")
  })
}

pub fn new_dates_are_recorded(before: State, after: State, tx: Tx) -> Bool {
  after.apartments.all_changes(before.apartments, (id, old_row, new_row) => {
    old_day = opened(old_row else return true).moving_day
    new_day = opened(new_row else return true).moving_day
    dates = "from {calendar.in_words(old_day)} to {calendar.in_words(new_day)}"
    new_day == old_day or is_recorded(before, after, tx, id, "changed moving day {dates}")
  })
}

pub fn entries_record_changes(before: State, after: State) -> Bool {
  after.history.all_changes(before.history, (key, _, new_row) => {
    new_row is none
      or not after.categories.all_changes(before.categories, (changed, _, _) => changed.0 != key.0)
      or not after.apartments.all_changes(before.apartments, (changed, _, _) => changed != key.0)
  })
}

// ## Emails

fn is_household_emailed(db: State, apartment_id: Str, tx: Tx) -> Bool {
  db.households.all().under(apartment_id).keys().all(key => household_mail.is_queued_for(tx, key.1))
}

// Placing an order that's late, or canceling one, is news even if the days late stay the same.
pub fn lateness_is_announced(before: State, after: State, tx: Tx) -> Bool {
  after.categories.all_changes(before.categories, (key, old_row, new_row) => {
    (was, now) = (opened(old_row else return true), opened(new_row else return true))
    countdown = countdown_for(after, key.0, tx) else return true
    if (now.choice is none and now.ordered_on is none) or countdown.days_left() < 0 { return true }

    known = if now.ordered_on == was.ordered_on { was.days_late(countdown) } else { 0 }
    now.days_late(countdown) <= known or is_household_emailed(after, key.0, tx)
  })
}

pub fn new_dates_are_announced(before: State, after: State, tx: Tx) -> Bool {
  after.apartments.all_changes(before.apartments, (id, old_row, new_row) => {
    (was, now) = (opened(old_row else return true), opened(new_row else return true))
    now.moving_day == was.moving_day or is_household_emailed(after, id, tx)
  })
}

// ## How the tables agree
// A release also tests these on all the rows that it starts with.

// A row's owner decides who can read it.
pub fn rows_are_filed_rightly(before: State, after: State) -> Bool {
  after.apartments.all_changes(before.apartments, (id, _, row) => is_filed_under(after, id, row))
    and after.categories.all_changes(
      before.categories,
      (key, _, row) => is_filed_under(after, key.0, row),
    )
    and after.history.all_changes(
      before.history,
      (key, _, row) => is_filed_under(after, key.0, row),
    )
    and after.households.all_changes(
      before.households,
      (key, _, row) => row is none or after.apartments.has(key.0),
    )
    and after.tallies.all_changes(
      before.tallies,
      (key, _, row) => row is none or after.apartments.has(key.0),
    )
}

fn is_filed_under<T>(db: State, apartment_id: Str, row: Private<T>?) -> Bool {
  (row else return true).owner == apartment_id and db.apartments.has(apartment_id)
}

pub fn removals_leave_nothing(before: State, after: State) -> Bool {
  after.apartments.all_changes(before.apartments, (id, _, row) => {
    if row is not none { return true }
    after.categories.count_under(id) == 0
      and after.history.count_under(id) == 0
      and after.households.count_under(id) == 0
      and after.tallies.count_under(id) == 0
  })
}
