// The steps of a week's loan.
import calls
import ../share/calendar { Week }
import ./gauge
import ./state { Handover, State }

pub fn start(edit db: State, week: Week, now: Moment) {
  var loan = db.loans.get(week) else fail calls.not_found("Nobody has won that week.")
  if loan.handover is not none {
    fail calls.invalid("That loan has already been handed over.")
  }

  if now < calendar.starts(week) { fail calls.invalid("That week hasn't begun yet.") }
  if now >= calendar.ends(week) or loan.status is not :reserved {
    fail calls.invalid("That week is over.")
  }

  if gauge.hold(db) is some(hold) { fail calls.invalid(hold.reason()) }

  loan.status = :out
  loan.handover = Handover { at: now, check_number: db.checks.size() }
  db.loans.put(week, loan)
}

pub fn finish(edit db: State, week: Week, now: Moment) {
  var loan = db.loans.get(week) else fail calls.not_found("Nobody has won that week.")
  if loan.status is not :out { fail calls.invalid("The gauge isn't out on that loan.") }

  loan.status = :returned
  loan.returned_at = now
  db.loans.put(week, loan)
}
