// When each week's entries close, and when its loan may run. All of it is in UTC.
import time

// A week is known by its Monday.
pub type Week = time.Date

pub const weeks_open = 6

const week_length = 168h

// From noon on Friday to the start of Monday.
const notice = 60h

pub fn starts(week: Week) -> Moment { week.start_of_day() }
pub fn ends(week: Week) -> Moment { starts(week) + week_length }
pub fn thursday(week: Week) -> Moment { starts(week) + 72h }
pub fn closes(week: Week) -> Moment { starts(week) - notice }

pub fn is_week(date: time.Date) -> Bool { date.weekday() == 1 }

pub fn weeks_after(week: Week, count: Int) -> Week {
  week.plus_days(7 * count) else panic("no week is near the year 0 or 9999")
}

// The first week whose entries haven't closed.
pub fn next_to_close(now: Moment) -> Week {
  claim if now >= Moment.epoch() { is_week(result) and now < closes(result) <= now + 168h }

  weeks_after(time.date(now + notice).monday(), 1)
}

// As many weeks as are open at once, beginning with `first`.
pub fn weeks_from(first: Week) -> List<Week> {
  List.filled_by(weeks_open, count => weeks_after(first, count))
}
