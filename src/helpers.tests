// What the tests share. Every scene starts on Monday, March 1, 2027, just after 09:00 UTC.
import time { Date }

pub fn day(text: Str) -> Date { Date.parse(text) else panic("that isn't a date") }
