// Handing the gauge over for a week, and taking it back.
import calls
import ../share/calendar { Week }
import ./gauge
import ./state { Handover, Loan, State }

pub fn borrower_of(db: State, week: Week) -> Text {
  db.loans.get(week)?.borrower_id else panic("the week came from its loan")
}

// When the gauge came back, if that was after the loan's week.
pub fn kept_until(week: Week, loan: Loan) -> Moment? {
  if loan.returned_at is some(at) and at >= calendar.ends(week) { at } else { none }
}

pub const kept_in_doubt = "That week is in doubt, since the gauge was kept into it."

pub fn start(edit db: State, week: Week, now: Moment) {
  var loan = db.loans.get(week) else fail calls.not_found("Nobody has won that week.")
  if loan.is_kept_in_doubt() { fail calls.invalid(kept_in_doubt) }
  if loan.handover is not none {
    fail calls.invalid("That loan has already been handed over.")
  }

  if loan.status is :given_up { fail calls.invalid("That week has been given up.") }
  if now < calendar.starts(week) { fail calls.invalid("That week hasn't begun yet.") }
  if now >= calendar.ends(week) or loan.status is not :reserved {
    fail calls.invalid("That week is over.")
  }

  if gauge.hold(db) is some(hold) { fail calls.invalid(hold.reason()) }

  loan.status = :out
  loan.handover = Handover { at: now, check_number: db.checks.size() }
  db.loans.put(week, loan)
}

pub fn finish(edit db: State, week: Week, now: Moment) {
  var loan = db.loans.get(week) else fail calls.not_found("Nobody has won that week.")
  if loan.status is not :out { fail calls.invalid("The gauge isn't out on that loan.") }

  loan.status = :returned
  loan.returned_at = now
  db.loans.put(week, loan)
}
