// What the emails to a household say.
import json { Json }
import locale
import messages { Intl }
import time { Date }
import ./calendar { Countdown, in_words }
import ./deadlines { Deadline }
import ./decisions { Decision, Offer }
import ./option { Option }
import ./plans { Plan }

pub type Occasion =
  | weekly
  | new_date
  | changed_standard(category_id: Text)
  | changed_order(category_id: Text)
  | changed_choice(category_id: Text, option_id: Text)

pub Occasion is Json

pub data Letter { subject: Text, text: Text }

// Two weeks' notice puts each deadline in two weekly emails.
const days_ahead = 14

// A day that has passed counts as near.
pub fn is_near(day: Date, today: Date) -> Bool { time.days_between(today, day) <= days_ahead }

// Returns none if there's nothing to tell them. A new date is always told, but once moving day is
// over nothing else is news.
pub fn write(plan: Plan, occasion: Occasion) -> Letter? {
  countdown = Countdown { today: plan.today, moving_day: plan.moving_day }
  news = if countdown.is_over() { [] } else { news_for(plan, occasion) }
  if news.is_empty() and occasion is not :new_date { return none }

  paragraphs = ["Moving day is {in_words(plan.moving_day)}."] + news
  Letter { subject: "{headline(occasion)} for {plan.details.name}", text: paragraphs.join("\n\n") }
}

table headline(occasion: Occasion) -> Str {
  :weekly               => "Coming up"
  :new_date             => "A new moving date"
  :changed_standard(_)  => "Please check your choices"
  :changed_order(_)     => "News of an order"
  :changed_choice(_, _) => "News of a choice"
}

fn news_for(plan: Plan, occasion: Occasion) -> List<Text> {
  match occasion {
    :weekly | :new_date => whole_apartment(plan)
    :changed_standard(id) => one_category(plan, id, it => standard_news(it, plan.today))
    :changed_order(id) => one_category(plan, id, order_news)
    :changed_choice(id, option_id) =>
      one_category(plan, id, it => choice_news(it, option_id, plan.currency))
  }
}

fn whole_apartment(plan: Plan) -> List<Text> {
  near =
    plan.deadlines.filter(it => it.kind is not :last_day_to_switch and is_near(it.day, plan.today))
  late = plan.decisions.filter(it => it.standing.is_late)
  late.map(it => late_news(it, plan.currency)) + near.map(deadline_line)
}

// There's no news if the category has gone, or if what happened to it no longer applies.
fn one_category(plan: Plan, id: Str, describe: fn(Decision) -> Text?) -> List<Text> {
  decision = plan.decisions.first_where(it => it.id == id) else return []
  [describe(decision) else return []]
}

fn standard_news(decision: Decision, today: Date) -> Text? {
  Decision { name, standing, standard, .. } = decision
  if not ((standing.stage is :open | :defaulted) and is_near(standard.last_day, today)) {
    return none
  }

  option = standard.option.name
  if standing.is_late {
    "{name}: nothing has been chosen, and the standard, {option}, can't be ready in time."
  } else {
    standard_line(name, option, standard.last_day)
  }
}

fn order_news(decision: Decision) -> Text? {
  Decision { name, standing, selected, ready_day, is_past_due, .. } = decision
  if standing.stage is not :ordered { return none }

  news = if is_past_due {
    "is past due, and is expected any day now"
  } else {
    "is now expected on {in_words(ready_day)}"
  }

  verdict = if standing.is_late {
    "{standing.days_late.with_noun("day", "days")} after"
  } else {
    "in time for"
  }

  "{name}: {selected.option.name} {news}. That's {verdict} moving day."
}

fn choice_news(decision: Decision, option_id: Str, currency: Str) -> Text? {
  Decision { name, standing, selected, .. } = decision
  if standing.stage is not :chosen or selected.id != option_id { return none }
  if standing.is_late { return late_news(decision, currency) }
  "{name}: {selected.option.name} is in time again for moving day."
}

fn standard_line(category: Str, option: Str, day: Date) -> Text {
  "{category}: unless you choose, the standard, {option}, applies on {in_words(day)}."
}

fn late_news(decision: Decision, currency: Str) -> Text {
  what = "{decision.name}: {decision.selected.option.name}"
  if decision.standing.stage is :ordered {
    return "{what} is still on order, but won't be ready until {in_words(decision.ready_day)}."
  }

  news = "{what} hasn't been ordered, and can no longer be ready in time."
  if decision.standing.stage is not :chosen { return news }

  days = decision.standing.days_late.with_noun("day", "days")
  "{news} If it were ordered today, it would be {days} late.\n{ways_out(decision, currency)}"
}

fn ways_out(decision: Decision, currency: Str) -> Text {
  lines = decision.offers
    .filter(it => it.is_in_reach)
    .sorted_by(it => it.last_day)
    .map(it => offer_line(it, currency))
  if lines.is_empty() {
    "You can switch until it's ordered, but no other option can be ready in time. Please call your counselor."
  } else {
    "You can switch until it's ordered. These can still be ready in time:\n{lines.join("\n")}"
  }
}

fn offer_line(offer: Offer, currency: Str) -> Text {
  Option { name, extra_cost, .. } = offer.option
  price = if extra_cost == 0 {
    "included"
  } else {
    with Intl = messages.English {} { locale.money(extra_cost, currency) }
  }

  "- {name} ({price}, until {in_words(offer.last_day)})"
}

fn deadline_line(deadline: Deadline) -> Text {
  Deadline { category, option, day, .. } = deadline
  if deadline.kind is :standard_applies {
    standard_line(category, option, day)
  } else if deadline.may_close_early {
    "{category}: you can choose {option} until {in_words(day)}, unless the standard is ordered first."
  } else {
    "{category}: the last day to choose {option} is {in_words(day)}."
  }
}
