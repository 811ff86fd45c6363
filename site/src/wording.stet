// How the screens put dates, prices and statuses into words.
import locale
import time { Date }
import ../../src/category { Stage }
import ../../src/option { Money }

// Leaves out the year if it's this one.
pub fn short_date(day: Date, today: Date) -> Text {
  locale.date(day, if day.year == today.year { :month_and_day } else { :medium })
}

pub fn days(count: Int) -> Text { count.with_noun("day", "days") }

// This always counts days, since "in 2 months" is too loose for a deadline.
pub fn how_soon(day: Date, today: Date) -> Text {
  match time.days_between(today, day) {
    -1 => "yesterday"
    0 => "today"
    1 => "tomorrow"
    count if count > 0 => "in {days(count)}"
    else => "{days(time.days_between(day, today))} ago"
  }
}

pub fn is_soon(day: Date, today: Date) -> Bool { time.days_between(today, day) <= 7 }

pub fn price(extra_cost: Money, currency: Str) -> Text {
  if extra_cost == 0 { "Included" } else { "{locale.money(extra_cost, currency)} extra" }
}

pub table status(stage: Stage, is_late: Bool) -> Str {
  :open      | _     => "Still to choose"
  :defaulted | false => "Standard applies"
  :defaulted | true  => "Standard, overdue"
  :chosen    | false => "Chosen"
  :chosen    | true  => "No longer fits"
  :ordered   | false => "Ordered"
  :ordered   | true  => "Ordered, late"
  :installed | _     => "Installed"
}
