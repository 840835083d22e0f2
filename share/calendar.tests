pub fn date(text: Str) -> time.Date { time.Date.parse(text) else panic("that's a date") }
pub fn moment(text: Str) -> Moment { time.parse(text) else panic("that's a time") }

test "a week closes at noon on the Friday before, and runs from Monday to Sunday" {
  week = date("2027-03-08")
  expect closes(week) == moment("2027-03-05T12:00:00Z")
  expect starts(week) == moment("2027-03-08T00:00:00Z")
  expect ends(week) == moment("2027-03-15T00:00:00Z")
}

test "a week is closed from the very moment of its closing" {
  expect next_to_close(moment("2027-12-31T11:59:59.999Z")) == date("2028-01-03")
  expect next_to_close(moment("2027-12-31T12:00:00Z")) == date("2028-01-10")
}

test "the open weeks are the next six to close" (seconds: u32) {
  now = Moment.epoch() + 1s * Int(seconds)
  weeks = weeks_from(next_to_close(now))
  expect weeks.size == 6 and weeks.all(week => is_week(week) and now < closes(week))
  expect closes(weeks[0]) <= now + 168h and closes(weeks[5]) == closes(weeks[0]) + 168h * 5
}
