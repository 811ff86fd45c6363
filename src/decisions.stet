// A category as the page shows it, with its dates worked out.
import time { Date }
import ./access { Pass }
import ./account
import ./calendar { Countdown }
import ./category { Category, CategoryName, Stage }
import ./expected
import ./option { Money, Option, Texture }
import ./state { State }

pub data Offer {
  key id: Text,
  option: Option,
  last_day: Date,
  is_in_reach: Bool,
  is_standard: Bool,
}

// What someone relies on when they pick an option, or fall back to it.
pub data Terms {
  option_id: Text,
  name: Text,
  extra_cost: Money,
  description: Text,
  color: Text,
  texture: Texture,
  last_day: Date,
  is_in_reach: Bool,
}

// All that choosing, ordering or removing something depends on. The page sends this back, and the
// mutation refuses if any of it has changed since the person saw it.
pub data Standing {
  apartment_id: Text,
  category_id: Text,
  category_name: Text,
  stage: Stage,
  selected_id: Text,
  standard_id: Text,
  ordered_on: Date?,
  promised_for: Date?,
  installed_on: Date?,
  is_late: Bool,
  days_late: Int,
  terms: List<Terms>,
}

pub data Decision {
  key id: Text,
  name: CategoryName,
  standing: Standing,
  offers: List<Offer>,  // with the standard first
  selected: Offer,
  standard: Offer,
  chosen_by: Text?,
  chosen_on: Date?,
  ready_day: Date,  // which has passed if it's past due, and may have if it's installed
  is_past_due: Bool,
}

// Each of an apartment's categories, in the order that they were added.
pub fn all(db: State, pass: Pass, countdown: Countdown) -> List<Decision> {
  claim expected.are_all_decisions(result, db, pass.apartment_id(), countdown)

  pass.categories(db).map((id, category) => Decision(db, pass, id, category, countdown))
}

fn Decision.new(
  db: State,
  pass: Pass,
  id: Str,
  category: Category,
  countdown: Countdown,
) -> Decision {
  claim result.id == id
    and result.standing.category_id == id
    and result.standing.apartment_id == pass.apartment_id()
  claim expected.is_true_decision(result, category, countdown)

  Decision {
    id,
    name: category.name,
    standing: Standing(pass, id, category, countdown),
    offers: category.options.keys()
      .map(option_id => Offer(category, option_id, countdown))
      .sorted_by(offer => not offer.is_standard),
    selected: Offer(category, category.selected_id(), countdown),
    standard: Offer(category, category.standard_id, countdown),
    chosen_by: category.choice.map(choice => account.name_of(db, choice.user_id)),
    chosen_on: category.choice?.made_on,
    ready_day: category.ready_day(countdown.today),
    is_past_due: category.is_past_due(countdown.today),
  }
}

fn Offer.new(category: Category, id: Str, countdown: Countdown) -> Offer {
  claim result.id == id and expected.is_true_offer(result, category, countdown)

  option = category.options.get(id) else panic("that's one of the category's ids")
  Offer {
    id,
    option,
    last_day: calendar.last_day(option.lead_days, countdown.moving_day),
    is_in_reach: countdown.has_time_for(option.lead_days),
    is_standard: id == category.standard_id,
  }
}

pub fn Standing.new(
  pass: Pass,
  category_id: Str,
  category: Category,
  countdown: Countdown,
) -> Standing {
  claim result.apartment_id == pass.apartment_id() and result.category_id == category_id
  claim expected.is_true_standing(result, category, countdown)

  // So a screen that's still true isn't refused.
  claim every shown: Standing {
    if shown.apartment_id == result.apartment_id and shown.category_id == category_id {
      (shown == result) == expected.is_true_standing(shown, category, countdown)
    }
  }

  days_late = category.days_late(countdown)
  Standing {
    apartment_id: pass.apartment_id(),
    category_id,
    category_name: category.name,
    stage: category.stage(countdown),
    selected_id: category.selected_id(),
    standard_id: category.standard_id,
    ordered_on: category.ordered_on,
    promised_for: category.promised_for,
    installed_on: category.installed_on,
    is_late: days_late > 0,
    days_late,
    terms: category.options.map((option_id, option) => Terms {
      option_id,
      name: option.name,
      extra_cost: option.extra_cost,
      description: option.description,
      color: option.color,
      texture: option.texture,
      last_day: calendar.last_day(option.lead_days, countdown.moving_day),
      is_in_reach: countdown.has_time_for(option.lead_days),
    }),
  }
}
