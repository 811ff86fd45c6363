// What the emails to a household say.
import json { Json }
import time
import ./calendar { in_words }
import ./deadlines { Deadline }
import ./decisions { Decision }
import ./plans { Plan }

pub type Occasion = weekly | new_date

pub Occasion is Json

pub data Letter { subject: Text, text: Text }

// Two weeks' notice puts each deadline in two weekly emails.
const days_ahead = 14

// Returns none if there's nothing to tell them.
pub fn write(plan: Plan, occasion: Occasion) -> Letter? {
  near = plan.deadlines.filter(
    it => it.kind is not :last_day_to_switch and time.days_between(plan.today, it.day) <= days_ahead
  )
  late = plan.decisions.filter(it => it.standing.is_late and plan.today <= plan.moving_day)
  if occasion is :weekly and near.is_empty() and late.is_empty() { return none }

  paragraphs =
    ["Moving day is {in_words(plan.moving_day)}."] + late.map(late_line) + near.map(deadline_line)
  subject = match occasion {
    :weekly => "Coming up for {plan.details.name}"
    :new_date => "A new moving date for {plan.details.name}"
  }

  Letter { subject, text: paragraphs.join("\n\n") }
}

fn late_line(decision: Decision) -> Text {
  what = "{decision.name}: {decision.selected.option.name}"
  if decision.standing.stage is :ordered {
    "{what} is still on order, but won't be ready until {in_words(decision.ready_day)}."
  } else {
    "{what} hasn't been ordered, and can no longer be ready in time."
  }
}

fn deadline_line(deadline: Deadline) -> Text {
  Deadline { category, option, day, .. } = deadline
  if deadline.kind is :standard_applies {
    "{category}: unless you choose, the standard, {option}, applies on {in_words(day)}."
  } else if deadline.may_close_early {
    "{category}: you can choose {option} until {in_words(day)}, unless the standard is ordered first."
  } else {
    "{category}: the last day to choose {option} is {in_words(day)}."
  }
}
