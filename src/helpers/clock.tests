// Dates, and moving a scene's clock to them.
import server/scenarios
import ../../share/calendar { date, Week }

// A scene begins on Monday 1 March 2027, so week 1 is the first that can be entered.
pub fn week(number: Int) -> Week { calendar.weeks_after(date("2027-03-01"), number) }

// A day of March 2027, and an hour in UTC.
pub fn march(day: Int, hour: Int) -> Moment {
  calendar.starts(week(0)) + 24h * (day - 1) + 1h * hour
}

// Moves the clock on to `moment`, and gives the server's jobs five seconds to notice.
pub fn go_to(moment: Moment) {
  scenarios.move_clock(moment - Moment.from_ms(scenarios.checkpoint().at))
  scenarios.wait(5s)
}

pub fn close_week(number: Int) { go_to(calendar.closes(week(number))) }
