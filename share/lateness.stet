// The page warns with this, and orders.place claims that the order is then just as late.
import time { Date }

// How many days after moving day an option will be ready, if its order is dated `ordered_on`.
pub fn if_ordered(ordered_on: Date, last_day: Date) -> Int {
  max(0, time.days_between(last_day, ordered_on))
}
