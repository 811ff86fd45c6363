// Counting days back from moving day. Every deadline in the app comes from these functions.
import calls
import time { Date }
import zone

pub type LeadDays = Int where 0 <= it <= 730, "Enter a number of days from 0 to 730."

// Whether something that's ordered on `ordered_on` is ready by moving day.
pub fn fits(lead_days: LeadDays, ordered_on: Date, moving_day: Date) -> Bool {
  claim result == (ordered_on.day_number() + lead_days <= moving_day.day_number())

  time.days_between(ordered_on, moving_day) >= lead_days
}

// The last day on which something fits.
pub fn last_day(lead_days: LeadDays, moving_day: Date) -> Date {
  claim every day: Date {
    fits(lead_days, day, moving_day) == (day.day_number() <= result.day_number())
  }

  moving_day.plus_days(-lead_days) else panic("a moving day is never set in the past")
}

pub fn ready_day(lead_days: LeadDays, ordered_on: Date) -> Date {
  claim time.days_between(ordered_on, result) == lead_days

  ordered_on.plus_days(lead_days) else panic("an order is never dated in the future")
}

// How far one apartment is from its moving day.
pub data Countdown { today: Date, moving_day: Date }

// This is negative once moving day has passed.
pub fn Countdown.days_left(self) -> Int {
  claim @today.day_number() + result == @moving_day.day_number()

  time.days_between(@today, @moving_day)
}

pub fn Countdown.is_over(self) -> Bool { @days_left() < 0 }

pub fn Countdown.has_time_for(self, lead_days: LeadDays) -> Bool {
  // The rules and the mutations both call this, so they'd agree on a mistake in it.
  claim result == (@today.day_number() + lead_days <= @moving_day.day_number())

  fits(lead_days, @today, @moving_day)
}

pub fn check_moving_day(moving_day: Date, today: Date) {
  if moving_day < today {
    fail calls.invalid("That date has already passed.", field: "moving_day")
  }

  // A mistyped year would otherwise put off every deadline without anyone noticing.
  if today.months_until(moving_day) >= 60 {
    fail calls.invalid("Choose a date within five years.", field: "moving_day")
  }
}

// Writes a date for a refusal, the history or an email, as in "March 1, 2027".
pub fn in_words(day: Date) -> Text { zone.format("%B %-d, %Y", day.start_of_day()) }
