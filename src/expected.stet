// What the replies have to say about the saved data. Only claims use this.
//
// It counts in plain day numbers, and mustn't call the code that it judges, or one slip would
// change both. All that they share is each role's rank, and `Village.date_at`, which says what day
// it is.
import time { Date }
import server/backend { User }
import ./apartments { Contents }
import ./board { Overview }
import ./calendar { Countdown }
import ./category { Category, Stage }
import ./deadlines { Deadline, DeadlineKind }
import ./decisions { Decision, Offer, Standing }
import ./effects { Effect }
import ./history { Page }
import ./moving_date { Impact, Preview }
import ./orders { Book, Line }
import ./plans { Plan }
import ./roles { Role }
import ./state { State }

pub spec fn may_see(db: State, user: User, apartment_id: Text) -> Bool {
  db.apartments.has(apartment_id)
    and (user.role >= Role.counselor.rank() or db.households.has((apartment_id, user.id)))
}

pub spec fn countdown(db: State, apartment_id: Text, now: Moment) -> Countdown? {
  Countdown { today: db.village.date_at(now), moving_day: try db.saved_moving_day(apartment_id) }
}

// ## One category

pub spec fn selected_id(category: Category) -> Text {
  category.choice?.option_id else category.standard_id
}

// In cents.
pub spec fn owed(saved: Category?) -> Int {
  category = saved else return 0
  category.options.get(selected_id(category))?.extra_cost.units else 0
}

spec fn lead_days(category: Category, option_id: Text) -> Int {
  category.options.get(option_id)?.lead_days else 0
}

spec fn last_day(category: Category, option_id: Text, dates: Countdown) -> Int {
  dates.moving_day.day_number() - lead_days(category, option_id)
}

pub spec fn is_in_reach(category: Category, option_id: Text, dates: Countdown) -> Bool {
  category.options.has(option_id)
    and dates.today.day_number() <= last_day(category, option_id, dates)
}

spec fn ready_day(category: Category, dates: Countdown) -> Int {
  if category.installed_on is some(day) { return day.day_number() }
  if category.promised_for is some(day) { return day.day_number() }
  (category.ordered_on else dates.today).day_number() + lead_days(category, selected_id(category))
}

pub spec fn days_late(category: Category, dates: Countdown) -> Int {
  if category.installed_on is not none { return 0 }
  max(0, max(ready_day(category, dates), dates.today.day_number()) - dates.moving_day.day_number())
}

pub spec fn stage(category: Category, dates: Countdown) -> Stage {
  if category.installed_on is not none { return :installed }
  if category.ordered_on is not none { return :ordered }
  if category.choice is not none { return :chosen }
  if dates.today.day_number() < last_day(category, category.standard_id, dates) {
    :open
  } else {
    :defaulted
  }
}

pub spec fn can_date_order(category: Category, day: Date, dates: Countdown) -> Bool {
  (given, today) = (day.day_number(), dates.today.day_number())
  first = if category.choice is some(choice) {
    choice.made_on.day_number()
  } else {
    last_day(category, category.standard_id, dates)
  }

  given == today or max(first, today - 7) <= given < today
}

pub spec fn can_promise(day: Date?, today: Date) -> Bool {
  promised = day else return true
  today.day_number() <= promised.day_number() <= today.day_number() + 730
}

pub spec fn is_true_offer(offer: Offer, category: Category, dates: Countdown) -> Bool {
  category.options.get(offer.id) == offer.option
    and offer.last_day.day_number() == last_day(category, offer.id, dates)
    and offer.is_in_reach == is_in_reach(category, offer.id, dates)
    and offer.is_standard == (offer.id == category.standard_id)
}

pub spec fn is_true_standing(standing: Standing, category: Category, dates: Countdown) -> Bool {
  standing.category_name == category.name
    and standing.stage == stage(category, dates)
    and standing.selected_id == selected_id(category)
    and standing.standard_id == category.standard_id
    and standing.ordered_on == category.ordered_on
    and standing.promised_for == category.promised_for
    and standing.installed_on == category.installed_on
    and standing.is_late == (days_late(category, dates) > 0)
    and standing.days_late == days_late(category, dates)
    and standing.terms.size == category.options.size
    and every i, entry in category.options.entry_list() {
      terms = standing.terms[i]
      terms.option_id == entry.key
        and terms.name == entry.value.name
        and terms.extra_cost == entry.value.extra_cost
        and terms.description == entry.value.description
        and terms.color == entry.value.color
        and terms.texture == entry.value.texture
        and terms.last_day.day_number() == dates.moving_day.day_number() - entry.value.lead_days
        and terms.is_in_reach == (dates.today.day_number() <= terms.last_day.day_number())
    }
}

pub spec fn is_true_decision(decision: Decision, category: Category, dates: Countdown) -> Bool {
  opaque

  decision.name == category.name
    and is_true_standing(decision.standing, category, dates)
    and decision.ready_day.day_number() == ready_day(category, dates)
    and decision.is_past_due
      == (stage(category, dates) is :ordered
        and ready_day(category, dates) < dates.today.day_number())
    and decision.selected.id == selected_id(category)
    and is_true_offer(decision.selected, category, dates)
    and decision.standard.id == category.standard_id
    and is_true_offer(decision.standard, category, dates)
    and decision.offers.size == category.options.size
    and (every offer in decision.offers { is_true_offer(offer, category, dates) })
    and every id, _ in category.options {
      any offer in decision.offers { offer.id == id }
    }
}

// ## One apartment

// Whether it's true of the saved category that it names.
pub spec fn is_saved_decision(
  decision: Decision,
  db: State,
  apartment_id: Text,
  dates: Countdown,
) -> Bool {
  decision.standing.apartment_id == apartment_id
    and decision.standing.category_id == decision.id
    and db.saved_category(apartment_id, decision.id) is some(category)
    and is_true_decision(decision, category, dates)
}

pub spec fn are_all_decisions(
  shown: [Decision],
  db: State,
  apartment_id: Text,
  dates: Countdown,
) -> Bool {
  shown.all_distinct(decision => decision.id)
    and (every decision in shown { is_saved_decision(decision, db, apartment_id, dates) })
    and every id: Text {
      if db.categories.row((apartment_id, id)) is not none {
        any decision in shown { decision.id == id }
      }
    }
}

// An option has a deadline to show if the resident can still pick it, or is about to get it by
// default.
pub spec fn deadline(decision: Decision, offer: Offer) -> Deadline? {
  stage = decision.standing.stage
  is_selected = offer.id == decision.selected.id
  if (stage is :ordered | :installed)
      or not offer.is_in_reach
      or (is_selected and stage is :chosen) {
    return none
  }

  kind: DeadlineKind = if is_selected {
    :standard_applies
  } else if stage is :chosen {
    :last_day_to_switch
  } else {
    :last_day_to_choose
  }

  Deadline {
    day: offer.last_day,
    kind,
    category_id: decision.id,
    category: decision.name,
    option_id: offer.id,
    option: offer.option.name,
    may_close_early: not is_selected
      and (stage is :chosen or decision.standard.last_day <= offer.last_day),
  }
}

pub spec fn are_all_deadlines(shown: [Deadline], decisions: [Decision]) -> Bool {
  (every it in shown {
    any decision in decisions {
      any offer in decision.offers { deadline(decision, offer) == it }
    }
  })
    and (every decision in decisions {
      every offer in decision.offers {
        if deadline(decision, offer) is some(it) { shown.has(it) }
      }
    })
    and every i in 1..shown.size { shown[i - 1].day <= shown[i].day }
}

// A resident who is given a last day with no warning has all of that day, since until it's over the
// counselor has nothing that they could order.
pub spec fn last_days_hold(plan: Plan, db: State) -> Bool {
  every it in plan.deadlines {
    if not (it.may_close_early or it.kind is :standard_applies) {
      db.saved_category(plan.id, it.category_id) is some(category)
        and is_open_through(it.day, category, plan.moving_day)
    }
  }
}

spec fn is_open_through(last: Date, category: Category, moving_day: Date) -> Bool {
  opaque

  every today: Date {
    if today <= last { stage(category, Countdown { today, moving_day }) is :open }
  }
}

// Nobody gets a standard without notice. It's among the deadlines until its own day is over.
pub spec fn announces_standards(plan: Plan, db: State) -> Bool {
  dates = Countdown { today: plan.today, moving_day: plan.moving_day }
  every id: Text {
    if db.saved_category(plan.id, id) is some(category)
        and category.choice is none
        and category.ordered_on is none
        and is_in_reach(category, category.standard_id, dates) {
      any it in plan.deadlines {
        it.category_id == id
          and it.kind is :standard_applies
          and it.day.day_number() == last_day(category, category.standard_id, dates)
      }
    }
  }
}

pub spec fn is_true_plan(plan: Plan, db: State, now: Moment) -> Bool {
  opaque

  countdown(db, plan.id, now) is some(dates)
    and plan.today == dates.today
    and plan.moving_day == dates.moving_day
    and are_all_decisions(plan.decisions, db, plan.id, dates)
    and are_all_deadlines(plan.deadlines, plan.decisions)
    and plan.extra_cost.units == plan.decisions.sum(it => it.selected.option.extra_cost.units)
}

pub proof fn true_plans_give_fair_notice(plan: Plan, db: State, now: Moment) {
  require is_true_plan(plan, db, now)
  claim last_days_hold(plan, db)
  claim announces_standards(plan, db)

  dates = Countdown { today: plan.today, moving_day: plan.moving_day }
  prove are_all_decisions(plan.decisions, db, plan.id, dates)
  prove are_all_deadlines(plan.deadlines, plan.decisions)
  prove every decision in plan.decisions {
    every offer in decision.offers {
      if deadline(decision, offer) is some(it)
          and not (it.may_close_early or it.kind is :standard_applies) {
        db.saved_category(plan.id, it.category_id) is some(category)
          and is_open_through(it.day, category, plan.moving_day)
      }
    }
  }
}

// ## The history

// A page skips nothing, and goes further back than `before`. So someone who keeps asking for what's
// before the last entry that they have gets every entry.
pub spec fn is_true_page(page: Page, db: State, apartment_id: Text, before: Text?) -> Bool {
  Page { entries, has_older } = page
  (every entry in entries {
    db.saved_event(apartment_id, entry.id)?.action == entry.action and is_before(entry.id, before)
  })
    and (every i in 1..entries.size { entries[i].id < entries[i - 1].id })
    and every id: Text {
      if db.history.row((apartment_id, id)) is not none and is_before(id, before) {
        (any entry in entries { entry.id == id })
          or (has_older and entries.last() is some(oldest) and id < oldest.id)
      }
    }
}

pub spec fn entries_added(earlier: State, later: State, apartment_id: Text) -> Int {
  later.history.count_in(:under(apartment_id)) - earlier.history.count_in(:under(apartment_id))
}

pub spec fn is_before(id: Text, before: Text?) -> Bool {
  if before is some(later) { id < later } else { true }
}

// ## A screen that's sent back

pub spec fn category_of(db: State, shown: Standing) -> Category? {
  db.saved_category(shown.apartment_id, shown.category_id)
}

// Whether the user may see the category, and all that their screen said of it is still true.
pub spec fn is_up_to_date(shown: Standing, db: State, user: User, now: Moment) -> Bool {
  may_see(db, user, shown.apartment_id)
    and countdown(db, shown.apartment_id, now) is some(dates)
    and category_of(db, shown) is some(category)
    and is_true_standing(shown, category, dates)
}

pub spec fn made_today(db: State, user: User, apartment_id: Text, now: Moment) -> Int {
  tally = db.tallies.row((apartment_id, user.id)) else return 0
  if db.village.date_at(tally.latest) == db.village.date_at(now) { tally.count } else { 0 }
}

pub spec fn has_choices_left(
  db: State,
  user: User,
  apartment_id: Text,
  now: Moment,
  wanted: Int,
) -> Bool {
  user.role >= Role.counselor.rank() or made_today(db, user, apartment_id, now) + wanted <= 100
}

pub spec fn is_left_to_standard(category: Category, dates: Countdown) -> Bool {
  category.choice is none
    and category.ordered_on is none
    and is_in_reach(category, category.standard_id, dates)
}

// Whether a category that a confirmation listed is still as it was shown, and can get its standard.
pub spec fn can_take(shown: Standing, db: State, apartment_id: Text, dates: Countdown) -> Bool {
  opaque

  shown.apartment_id == apartment_id
    and category_of(db, shown) is some(category)
    and is_true_standing(shown, category, dates)
    and is_left_to_standard(category, dates)
}

// Whether the screen had the apartment's moving day, and each of its categories as it is now.
pub spec fn is_all_there_is(shown: Contents, db: State, apartment_id: Text, now: Moment) -> Bool {
  dates = countdown(db, apartment_id, now) else return false
  shown.moving_day == dates.moving_day and every id: Text {
    if db.saved_category(apartment_id, id) is some(category) {
      any it in shown.standings {
        it.category_id == id and is_true_standing(it, category, dates)
      }
    }
  }
}

// ## The whole village

pub spec fn is_true_overview(overview: Overview, db: State, now: Moment) -> Bool {
  any plan: Plan { is_true_plan(plan, db, now) and sums_up(overview, plan) }
}

pub spec fn sums_up(overview: Overview, plan: Plan) -> Bool {
  overview.id == plan.id
    and overview.moving_day == plan.moving_day
    and is_next_deadline(overview.next_deadline, plan)
    and overview.to_choose == plan.decisions.count(it => it.standing.stage is :open)
    and overview.to_order == plan.decisions.count(it => it.standing.stage is :chosen | :defaulted)
    and overview.ordered == plan.decisions.count(it => it.standing.stage is :ordered)
    and overview.installed == plan.decisions.count(it => it.standing.stage is :installed)
    and overview.late == plan.decisions.count(it => it.standing.is_late)
}

// Whether something has to be chosen or ordered by this day, or a standard applies on it.
spec fn is_deadline(day: Date, plan: Plan) -> Bool {
  (any it in plan.deadlines { it.day == day and it.kind is not :last_day_to_switch })
    or any it in plan.decisions {
      it.standing.stage is :chosen and it.selected.last_day == day and plan.today <= day
    }
}

pub spec fn is_next_deadline(shown: Date?, plan: Plan) -> Bool {
  opaque

  (if shown is some(next) { is_deadline(next, plan) }) and every day: Date {
    if is_deadline(day, plan) { shown is some(next) and next <= day }
  }
}

pub spec fn is_true_line(line: Line, db: State, now: Moment) -> Bool {
  opaque

  apartment_id = line.decision.standing.apartment_id
  countdown(db, apartment_id, now) is some(dates)
    and is_saved_decision(line.decision, db, apartment_id, dates)
}

pub spec fn has_line(lines: [Line], apartment_id: Text, id: Text) -> Bool {
  any line in lines {
    line.decision.standing.apartment_id == apartment_id and line.decision.id == id
  }
}

// A standard is due a week before it applies.
pub spec fn is_due(db: State, apartment_id: Text, id: Text, now: Moment) -> Bool {
  opaque

  dates = countdown(db, apartment_id, now) else return false
  category = db.saved_category(apartment_id, id) else return false
  category.ordered_on is none
    and (category.choice is not none
      or last_day(category, category.standard_id, dates) <= dates.today.day_number() + 7)
}

// An order stays until it's installed or canceled, whatever the date.
pub spec fn is_awaited(db: State, apartment_id: Text, id: Text) -> Bool {
  opaque

  category = db.saved_category(apartment_id, id) else return false
  category.ordered_on is not none and category.installed_on is none
}

pub spec fn is_true_book(book: Book, db: State, user: User, now: Moment) -> Bool {
  (every line in book.to_order { is_true_line(line, db, now) })
    and (every line in book.on_its_way { is_true_line(line, db, now) })
    and every apartment_id: Text {
      every id: Text {
        if may_see(db, user, apartment_id) and db.categories.has((apartment_id, id)) {
          has_line(book.to_order, apartment_id, id) == is_due(db, apartment_id, id, now)
            and has_line(book.on_its_way, apartment_id, id) == is_awaited(db, apartment_id, id)
        }
      }
    }
}

// ## Another moving date

pub spec fn can_move(db: State, apartment_id: Text, new_day: Date, now: Moment) -> Bool {
  today = db.village.date_at(now)
  db.apartments.has(apartment_id) and today <= new_day and today.months_until(new_day) < 5 * 12
}

pub spec fn effect(
  category: Category,
  option_id: Text,
  current: Countdown,
  proposed: Countdown,
) -> Effect? {
  if option_id != selected_id(category) {
    could_have = is_in_reach(category, option_id, current)
    if category.ordered_on is not none or could_have == is_in_reach(category, option_id, proposed) {
      return none
    }

    return if could_have { :ruled_out } else { :back_in_reach }
  }

  if days_late(category, proposed) > 0 {
    if category.ordered_on is not none { return :order_late }
    return if category.choice is not none { :choice_late } else { :standard_late }
  }

  if days_late(category, current) > 0 { return :back_in_time }
  if stage(category, current) is :open and stage(category, proposed) is :defaulted {
    return :standard_applies
  }

  none
}

pub spec fn is_true_impact(
  impact: Impact,
  category: Category,
  option_id: Text,
  current: Countdown,
  proposed: Countdown,
) -> Bool {
  opaque

  impact.category == category.name
    and category.options.get(option_id) == impact.option
    and effect(category, option_id, current, proposed) == impact.effect
    and impact.days_late
      == if option_id == selected_id(category) { days_late(category, proposed) } else { 0 }
}

pub spec fn is_impact_on(
  impact: Impact,
  category: Category,
  current: Countdown,
  proposed: Countdown,
) -> Bool {
  opaque

  any id, _ in category.options { is_true_impact(impact, category, id, current, proposed) }
}

pub spec fn has_all_impacts_on(
  shown: [Impact],
  category: Category,
  current: Countdown,
  proposed: Countdown,
) -> Bool {
  every id, _ in category.options {
    if effect(category, id, current, proposed) is not none {
      any impact in shown { is_true_impact(impact, category, id, current, proposed) }
    }
  }
}

pub spec fn is_true_preview(preview: Preview, db: State, now: Moment) -> Bool {
  current = countdown(db, preview.apartment_id, now) else return false
  proposed = Countdown { ..current, moving_day: preview.new_day }
  preview.old_day == current.moving_day
    and (every impact in preview.impacts {
      any id: Text {
        db.saved_category(preview.apartment_id, id) is some(category)
          and is_impact_on(impact, category, current, proposed)
      }
    })
    and every id: Text {
      if db.saved_category(preview.apartment_id, id) is some(category) {
        has_all_impacts_on(preview.impacts, category, current, proposed)
      }
    }
}
