// Who may see and do what.
import calls
import ../share/calendar { Week }
import ./state { State }

// A week that has been drawn stays closed, even if the server's clock is set back.
pub fn has_closed(db: State, week: Week, now: Moment) -> Bool {
  now >= calendar.closes(week) or db.draws.has(week)
}

// Refuses unless members may still enter this week, or withdraw from it.
pub fn check_open(db: State, week: Week, now: Moment) {
  if has_closed(db, week, now) { fail calls.invalid("Entries for that week have closed.") }

  if not calendar.open_weeks(now).has(week) {
    fail calls.invalid("That isn't one of the weeks that are open.")
  }
}
