// Who may see and do what.
import calls
import ../share/calendar { Week }
import ./state { State }

// Refuses unless members may still enter this week, or withdraw from it.
pub fn check_open(db: State, week: Week, now: Moment) {
  // A week that has been drawn stays closed, even if the server's clock is set back.
  if now >= calendar.closes(week) or db.draws.has(week) {
    fail calls.invalid("Entries for that week have closed.")
  }

  if not calendar.open_weeks(now).has(week) {
    fail calls.invalid("That isn't one of the weeks that are open.")
  }
}
