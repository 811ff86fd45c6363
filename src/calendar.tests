import ./helpers { day }

test "something that's ready on moving day fits, and a day later it doesn't" {
  expect last_day(30, day("2027-04-30")) == day("2027-03-31")
  expect fits(30, day("2027-03-31"), day("2027-04-30"))
  expect not fits(30, day("2027-04-01"), day("2027-04-30"))
}

test "nothing fits after moving day" {
  expect fits(0, day("2027-04-30"), day("2027-04-30"))
  expect not fits(0, day("2027-05-01"), day("2027-04-30"))
}

test "days are counted across a new year and a leap day" {
  expect last_day(70, day("2028-03-01")) == day("2027-12-22")
  expect ready_day(70, day("2027-12-22")) == day("2028-03-01")
}

test "a moving date is from today until five years ahead" {
  today = day("2027-03-01")
  check_moving_day(day(each("2027-03-01", "2032-02-29")), today)
  expect check_moving_day(day("2027-02-28"), today) fails e
    and e.message == "That date has already passed."
  expect check_moving_day(day("2032-03-01"), today) fails e
    and e.message == "Choose a date within five years."
}
