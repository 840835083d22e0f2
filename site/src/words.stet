// How the screens write dates and counts.
import locale
import ../../share/bench { Bar }
import ../../share/calendar { Week }

// As in "Mar 8 – 14", or "Mar 29 – Apr 4".
pub fn week_span(week: Week) -> Text {
  sunday = week.plus_days(6) else week
  last = if sunday.month == week.month {
    "{sunday.day}"
  } else {
    locale.date(sunday, :month_and_day)
  }

  "{locale.date(week, :month_and_day)} – {last}"
}

// As in "Fri, Mar 5 at 12:00 PM".
pub fn day_and_time(at: Moment) -> Text {
  day = "{locale.moment_date(at, :short_weekday)}, {locale.moment_date(at, :month_and_day)}"
  "{day} at {locale.moment_time(at)}"
}

pub fn lots(count: Int) -> Text { count.with_noun("lot", "lots") }

pub fn sign(number: Int) -> Str {
  if number > 0 { "+" } else if number < 0 { "−" } else { "" }
}

pub fn error(bar: Bar) -> Text { "{sign(bar.units)}{bar.abs()}" }
