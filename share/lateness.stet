// The page warns with this, and orders.place claims that the order is then just as late.
import time { Date }

// How many days after moving day an option will be ready, if its order is dated `ordered_on`. One
// that's backdated may be past due already, and then counts as ready today.
pub fn if_ordered(ordered_on: Date, last_day: Date, lead_days: Int, today: Date) -> Int {
  days_since_moving = time.days_between(last_day, today) - lead_days
  max(0, max(time.days_between(last_day, ordered_on), days_since_moving))
}
