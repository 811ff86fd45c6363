// What the server saves, and the rules that it follows. Rows are held in memory, and each change is
// synced to a log on disk before the reply is sent.
import time { Date }
import server/members
import server/private_rows { Private }
import server/saved_state
import server/store
import ./category { Category }
import ./roles { Role }
import ./rules
import ./village { Village }

// A form shows the message that follows each `where`.
pub type UserName = Text
  where not it.is_blank() and it.char_count() <= 100, "Enter a name of up to 100 characters."

pub type ApartmentName = Text
  where not it.is_blank() and it.char_count() <= 40, "Name the apartment, in up to 40 characters."

pub type ResidentNames = Text
  where not it.is_blank() and it.char_count() <= 100,
    "Say who is moving in, in up to 100 characters."

pub data Apartment { name: ApartmentName, residents: ResidentNames, moving_day: Date }

pub data Event { at: Moment, user_id: Text, action: Text }

// How many choices and undos a resident made on the day of their latest.
pub data Tally { latest: Moment, count: Int }

pub type Categories = store.Table<(Text, Text), Private<Category>>

// A private row's owner is its apartment's id, and access.stet says who may look inside.
pub type State {
  pub village: Village = Village {},
  pub reminded_week: Date? = none,  // the Monday of the last weekly reminders
  pub names: store.Table<Text, UserName> = store.Table(),  // by user id
  pub apartments: store.Table<Text, Private<Apartment>> = store.Table(),

  // By apartment id and category id.
  pub categories: Categories = store.Table(),

  // By apartment id, and then in the order that they happened.
  pub history: store.Table<(Text, Text), Private<Event>> = store.Table(),

  // When each person was added to a household, by apartment id and user id.
  pub households: store.Table<(Text, Text), Moment> = store.Table(),

  // By apartment id and user id. One stays if its resident leaves the household.
  pub tallies: store.Table<(Text, Text), Tally> = store.Table(),
}

pub State is store.Tables

pub const database = saved_state.Database<State>.new()

// Users sign in with an email address that they've shown is theirs. Their session is in a cookie.
pub const store_options: saved_state.Options = saved_state.Options {
  members: members.Options {
    token_transport: :cookie,
    names: :confirmed_emails,
    // So that an admin who leaves can be removed by another. Any admin can then demote or disable
    // the rest.
    top_role: Role.admin.rank(),
  },
}

pub State is saved_state.Stored {
  keeps_members = true
  keeps_jobs = true
  staff_role = Role.counselor.rank()  // The lowest rank for an export that takes `Staff`.

  // This runs after every change, and nothing is saved if a rule is broken. Each `proved require`
  // has the prover show that no mutation or job ever breaks that rule. Those lines can't move to a
  // helper, since the prover would then ask them of any two states at all.
  fn rules(before: State, after: State, edit tx: saved_state.Tx) {
    // A new table won't compile until it's listed here, as a reminder to give it a rule.
    State {
      village: _,
      reminded_week: _,
      names: _,
      apartments: _,
      categories: _,
      history: _,
      households: _,
      tallies: _,
    } = after

    // ## Who may change what

    names_are_own = tx.keeps_rule(
      "only a counselor sets someone else's name",
      rules.names_are_own(before, after, tx),
    )
    proved require names_are_own

    counselors_keep_apartments = tx.keeps_rule(
      "only a counselor changes an apartment or its household",
      rules.counselors_keep_apartments(before, after, tx),
    )
    proved require counselors_keep_apartments

    admins_keep_village = tx.keeps_rule(
      "only an admin changes the settings",
      rules.admins_keep_village(before, after, tx),
    )
    proved require admins_keep_village

    residents_only_choose = tx.keeps_rule(
      "a resident only chooses, and only at home",
      rules.residents_only_choose(before, after, tx),
    )
    proved require residents_only_choose

    // ## Moving dates

    moving_days_are_ahead = tx.keeps_rule(
      "a moving date is never set in the past",
      rules.moving_days_are_ahead(before, after, tx),
    )
    proved require moving_days_are_ahead

    new_dates_leave_categories = tx.keeps_rule(
      "a new moving date alters no choice or order",
      rules.new_dates_leave_categories(before, after),
    )
    proved require new_dates_leave_categories

    // ## Standards

    new_standards_fit = tx.keeps_rule(
      "a new standard fits, or is no later than the old one",
      rules.new_standards_fit(before, after, tx),
    )
    proved require new_standards_fit

    not_choosing_costs_no_more = tx.keeps_rule(
      "a household never owes more where nothing is chosen",
      rules.not_choosing_costs_no_more(before, after),
    )
    proved require not_choosing_costs_no_more

    standards_are_included = tx.keeps_rule(
      "a new standard costs nothing, and a standard's price never rises",
      rules.standards_are_included(before, after),
    )
    proved require standards_are_included

    // ## Choices

    choices_fit =
      tx.keeps_rule("an option is chosen only while it fits", rules.choices_fit(before, after, tx))
    proved require choices_fit

    choices_change_alone = tx.keeps_rule(
      "no other edit clears or switches a choice",
      rules.choices_change_alone(before, after),
    )
    proved require choices_change_alone

    choices_are_signed = tx.keeps_rule(
      "a choice says who really made it, and when",
      rules.choices_are_signed(before, after, tx),
    )
    proved require choices_are_signed

    repeats_leave_choices = tx.keeps_rule(
      "choosing what's already chosen changes nothing",
      rules.repeats_leave_choices(before, after),
    )
    proved require repeats_leave_choices

    // ## The daily limit

    residents_keep_to_the_limit = tx.keeps_rule(
      "a resident makes at most 100 choices and undos a day",
      rules.residents_keep_to_the_limit(before, after, tx),
    )
    proved require residents_keep_to_the_limit

    tallies_only_count_up = tx.keeps_rule(
      "only a resident's own change adds to their tally, and none lowers it",
      rules.tallies_only_count_up(before, after, tx),
    )
    proved require tallies_only_count_up

    // ## Orders

    orders_wait_for_residents = tx.keeps_rule(
      "the standard isn't ordered before it applies",
      rules.orders_wait_for_residents(before, after, tx),
    )
    proved require orders_wait_for_residents

    orders_stand = tx.keeps_rule("an order is never replaced", rules.orders_stand(before, after))
    proved require orders_stand

    orders_are_dated_fairly = tx.keeps_rule(
      "an order is backdated at most 7 days, and not to before its choice or its standard's day",
      rules.orders_are_dated_fairly(before, after, tx),
    )
    proved require orders_are_dated_fairly

    promises_are_ahead = tx.keeps_rule(
      "a new promise is from today to 730 days ahead",
      rules.promises_are_ahead(before, after, tx),
    )
    proved require promises_are_ahead

    counselors_mark_installations = tx.keeps_rule(
      "a counselor marks an order as installed, on a day from its own to today",
      rules.counselors_mark_installations(before, after, tx),
    )
    proved require counselors_mark_installations

    installations_stand = tx.keeps_rule(
      "an installed order changes only when a counselor undoes the mark",
      rules.installations_stand(before, after, tx),
    )
    proved require installations_stand

    orders_change_alone =
      tx.keeps_rule("no other edit changes an order", rules.orders_change_alone(before, after))
    proved require orders_change_alone

    awaited_orders_stay = tx.keeps_rule(
      "an order that's on its way isn't removed",
      rules.awaited_orders_stay(before, after),
    )
    proved require awaited_orders_stay

    // ## Choices and orders alike

    categories_start_undecided = tx.keeps_rule(
      "a new category has no choice or order",
      rules.categories_start_undecided(before, after),
    )
    proved require categories_start_undecided

    selected_options_stand = tx.keeps_rule(
      "what's chosen or ordered changes only in its lead time",
      rules.selected_options_stand(before, after),
    )
    proved require selected_options_stand

    // ## The history

    history_stands =
      tx.keeps_rule("the history is never rewritten", rules.history_stands(before, after))
    proved require history_stands

    entries_are_signed = tx.keeps_rule(
      "an entry in the history says who really acted, and when",
      rules.entries_are_signed(before, after, tx),
    )
    proved require entries_are_signed

    decisions_are_recorded = tx.keeps_rule(
      "each choice, order and new standard is in the history",
      rules.decisions_are_recorded(before, after, tx),
    )
    proved require decisions_are_recorded

    new_names_are_recorded = tx.keeps_rule(
      "a new name for a category with a choice or an order is in the history",
      rules.new_names_are_recorded(before, after, tx),
    )
    proved require new_names_are_recorded

    new_dates_are_recorded = tx.keeps_rule(
      "each new moving date is in the history",
      rules.new_dates_are_recorded(before, after, tx),
    )
    proved require new_dates_are_recorded

    // The prover can't show that some row changed, so the mutations that accept a repeat have
    // claims of their own.
    tx.guard_rule(
      "an entry is added only when something has changed",
      rules.entries_record_changes(before, after),
    )

    // ## Emails

    // The prover can't see what's in the queue of emails.
    tx.guard_rule(
      "a household is emailed when a change makes a choice or an order late",
      rules.lateness_is_announced(before, after, tx),
    )
    tx.guard_rule(
      "a household is emailed when their moving date changes",
      rules.new_dates_are_announced(before, after, tx),
    )
  }

  fn invariants(before: State, after: State, edit checks: saved_state.Checks) {
    rows_are_filed_rightly = checks.keeps_rule(
      "a row belongs to the apartment that it's filed under",
      rules.rows_are_filed_rightly(before, after),
    )
    proved require rows_are_filed_rightly

    removals_leave_nothing = checks.keeps_rule(
      "an apartment's rows go when it does",
      rules.removals_leave_nothing(before, after),
    )
    proved require removals_leave_nothing
  }
}

// A claim can look at any row, since it never runs.
pub spec fn State.saved_category(self, apartment_id: Text, id: Text) -> Category? {
  row = try @categories.row((apartment_id, id))
  row.read(private_rows.read_as(row.owner))
}

pub spec fn State.saved_event(self, apartment_id: Text, id: Text) -> Event? {
  row = try @history.row((apartment_id, id))
  row.read(private_rows.read_as(row.owner))
}

pub spec fn State.saved_moving_day(self, apartment_id: Text) -> Date? {
  row = try @apartments.row(apartment_id)
  row.read(private_rows.read_as(row.owner))?.moving_day
}

pub fn State.put_apartment(edit self, id: Str, take apartment: Apartment) {
  @apartments.put(id, Private(id, apartment))
}

pub fn State.add_apartment(edit self, id: Str, take apartment: Apartment) {
  @apartments.insert(id, Private(id, apartment))
}

pub fn State.add_category(edit self, key: (Text, Text), take category: Category) {
  claim @categories.differs_only_at(old @categories, key) and (old @categories).row(key) is none
  claim @categories.row(key)?.owner == key.0
  claim identical(@saved_category(key.0, key.1), some(old category))

  @categories.insert(key, Private(key.0, category))
}

pub fn State.put_category(edit self, key: (Text, Text), take category: Category) {
  claim identical(@saved_category(key.0, key.1), some(old category))

  @categories.put(key, Private(key.0, category))
}
