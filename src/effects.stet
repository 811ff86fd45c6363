// What another moving date would do to each option.
import ./calendar { Countdown }
import ./category { Category }
import ./expected

// These run from the worst news to the best.
pub type Effect =
  | order_late
  | choice_late
  | standard_late
  | standard_applies
  | ruled_out
  | back_in_time
  | back_in_reach

// Returns none if the option is no better or worse off.
pub fn on_option(
  category: Category,
  option_id: Str,
  current: Countdown,
  proposed: Countdown,
) -> Effect? {
  claim result == expected.effect(category, option_id, current, proposed)

  // An order is reported as late exactly when it would be ready after the new date.
  claim (result is some(:order_late))
    == (category.ordered_on is some(day)
      and category.installed_on is none
      and option_id == category.selected_id()
      and max(
        proposed.today.day_number(),
        category.promised_for?.day_number() else (day.day_number() + category.selected().lead_days),
      ) > proposed.moving_day.day_number())

  // No date makes a difference to what's installed.
  claim if category.installed_on is not none { result is none }

  // Nothing that can be chosen now is lost without a warning.
  claim if category.ordered_on is none
      and category.options.get(option_id) is some(lost)
      and proposed.days_left() < lost.lead_days <= current.days_left() {
    result is some(:ruled_out | :choice_late | :standard_late)
  }

  // More time never rules anything out.
  claim if proposed.days_left() >= current.days_left() { result is not some(:ruled_out) }

  if option_id == category.selected_id() { return on_selected(category, current, proposed) }
  if category.ordered_on is not none { return none }

  lead_days = (try category.options.get(option_id)).lead_days
  match (current.has_time_for(lead_days), proposed.has_time_for(lead_days)) {
    (true, false) => :ruled_out
    (false, true) => :back_in_reach
    else => none
  }
}

fn on_selected(category: Category, current: Countdown, proposed: Countdown) -> Effect? {
  stage = category.stage(proposed)
  if category.days_late(proposed) > 0 {
    return match stage {
      :ordered | :installed => :order_late
      :chosen => :choice_late
      :open | :defaulted => :standard_late
    }
  }

  if category.days_late(current) > 0 { return :back_in_time }
  if stage is :defaulted and category.stage(current) is :open { :standard_applies } else { none }
}
