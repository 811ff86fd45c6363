// How the screens put dates, prices and statuses into words.
import locale
import time { Date }
import ../../src/category { Stage }
import ../../src/decisions { Decision }
import ../../src/option { Money }

// Leaves out the year if it's this one.
pub fn short_date(day: Date, today: Date) -> Text {
  locale.date(day, if day.year == today.year { :month_and_day } else { :medium })
}

pub fn days(count: Int) -> Text { count.with_noun("day", "days") }

// This always counts days, since "in 2 months" is too loose for a deadline.
pub fn how_soon(day: Date, today: Date) -> Text {
  match time.days_between(today, day) {
    -1 => "yesterday"
    0 => "today"
    1 => "tomorrow"
    count if count > 0 => "in {days(count)}"
    else => "{days(time.days_between(day, today))} ago"
  }
}

pub fn is_soon(day: Date, today: Date) -> Bool { time.days_between(today, day) <= 7 }

pub fn price(extra_cost: Money, currency: Str) -> Text {
  if extra_cost == 0 { "Included" } else { "{locale.money(extra_cost, currency)} extra" }
}

pub fn status(decision: Decision) -> Str {
  status_of(decision.standing.stage, decision.is_past_due, decision.standing.is_late)
}

table status_of(stage: Stage, is_past_due: Bool, is_late: Bool) -> Str {
  :open      | _     | _     => "Still to choose"
  :defaulted | _     | false => "Standard applies"
  :defaulted | _     | true  => "Standard, overdue"
  :chosen    | _     | false => "Chosen"
  :chosen    | _     | true  => "No longer fits"
  :ordered   | false | false => "Ordered"
  :ordered   | false | true  => "Ordered, late"
  :ordered   | true  | false => "Past due"
  :ordered   | true  | true  => "Past due, late"
  :installed | _     | _     => "Installed"
}
