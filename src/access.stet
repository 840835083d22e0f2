// Who may see and do what.
import calls
import ../share/calendar { Week }

// Refuses unless members may still enter this week, or withdraw from it.
pub fn check_open(week: Week, now: Moment) {
  if now >= calendar.closes(week) { fail calls.invalid("Entries for that week have closed.") }
  if not calendar.open_weeks(now).has(week) {
    fail calls.invalid("That isn't one of the weeks that are open.")
  }
}
