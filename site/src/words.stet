// Words that several screens share. Those that the server uses too are in share/wording.stet.
import locale
import time
import ../../share/bench { Bar, Readings }
import ../../share/calendar { Week }

fn sunday(week: Week) -> time.Date { week.plus_days(6) else week }

// As in "Mar 8 – 14", "8 – 14 Mar" or "Mar 29 – Apr 4".
pub fn week_span(week: Week) -> Text {
  (first, last) = (locale.date(week, :month_and_day), locale.date(sunday(week), :month_and_day))
  if sunday(week).month != week.month { return "{first} – {last}" }
  if locale.is_month_first() { "{first} – {sunday(week).day}" } else { "{week.day} – {last}" }
}

// A loan's week, and when it came back if that was later.
pub fn loan_span(week: Week, late_return: Moment?) -> Text {
  at = late_return else return week_span(week)
  "{week_span(week)}, and until {locale.moment_date(at)}"
}

pub fn week_with_year(week: Week) -> Text { "{week_span(week)}, {sunday(week).year}" }

// As in "Fri, Mar 5 at 12:00 PM".
pub fn day_and_time(at: Moment) -> Text {
  day = "{locale.moment_date(at, :short_weekday)}, {locale.moment_date(at, :month_and_day)}"
  "{day} at {locale.moment_time(at)}"
}

pub fn lots(count: Int) -> Text { count.with_noun("lot", "lots") }

pub const depends_on_earlier_draw = "Depends on an earlier draw"

pub fn sign(number: Int) -> Str {
  if number > 0 { "+" } else if number < 0 { "−" } else { "" }
}

pub fn error(bar: Bar) -> Text { "{sign(bar.units)}{bar.abs()}" }

pub fn readings(shown: Readings) -> Text { "{shown.at_0}, {shown.at_100} and {shown.at_200} bar" }

pub fn worst_error(shown: Readings) -> Text {
  "Its worst error is {error(shown.worst_error())} bar."
}

// Names each borrower once, however many loans she has had.
pub fn who_will_be_told(borrowers: [Text]) -> Text? {
  if borrowers.is_empty() { return none }
  names = locale.list(Map.of(borrowers, name => (copy name, true)).keys())
  "{names} will be told that their work is in doubt, refunded, and given priority."
}

pub fn notice_status(is_read: Bool) -> Str {
  if is_read { "Notice read" } else { "Not read yet" }
}
