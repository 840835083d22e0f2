// The steps of a week's loan.
import calls
import ../share/calendar { Week }
import ./gauge
import ./rules
import ./state { Handover, Loan, State }

pub fn borrower_of(db: State, week: Week) -> Text {
  db.loans.get(week)?.borrower_id else panic("the week came from its loan")
}

// When the gauge came back, if that was after the loan's week.
pub fn kept_until(week: Week, loan: Loan) -> Moment? {
  if loan.returned_at is some(at) and at >= calendar.ends(week) { at } else { none }
}

pub const kept_in_doubt = "That week is in doubt, since the gauge was kept into it."

pub fn start(edit db: State, week: Week, now: Moment) {
  var loan = db.loans.get(week) else fail calls.not_found("Nobody has won that week.")
  if loan.is_kept_in_doubt() { fail calls.invalid(kept_in_doubt) }
  if loan.handover is not none {
    fail calls.invalid("That loan has already been handed over.")
  }

  if loan.status is :given_up { fail calls.invalid("That week has been given up.") }
  if now < calendar.starts(week) { fail calls.invalid("That week hasn't begun yet.") }
  if now >= calendar.ends(week) or loan.status is not :reserved {
    fail calls.invalid("That week is over.")
  }

  if gauge.hold(db) is some(hold) { fail calls.invalid(hold.reason()) }

  loan.status = :out
  loan.handover = Handover { at: now, check_number: db.checks.size() }
  db.loans.put(week, loan)
}

pub fn finish(edit db: State, week: Week, now: Moment) {
  var loan = db.loans.get(week) else fail calls.not_found("Nobody has won that week.")
  if loan.status is not :out { fail calls.invalid("The gauge isn't out on that loan.") }

  loan.status = :returned
  loan.returned_at = now
  db.loans.put(week, loan)
}

// Closes a loan whose week has ended without a handover.
pub fn lapse(edit db: State, week: Week) {
  var loan = db.loans.get(week) else panic("a loan that's due is there")
  if loan.status is not :reserved { panic("only a reserved loan is due to lapse") }

  loan.status = if is_excused(db, week, loan) { :called_off } else { :uncollected }
  db.loans.put(week, loan)
}

// Nobody loses her lots for a week that she could hardly have used, or didn't ask for.
fn is_excused(db: State, week: Week, loan: Loan) -> Bool {
  claim if rules.is_owed_refund(db, week, loan) returns is_owed { result == is_owed }

  if gauge.loan_out(db) is some((_, earlier)) { return earlier.borrower_id != loan.borrower_id }

  monday = calendar.starts(week)
  was_drawn_late = db.draws.get(week) is some(draw) and draw.drawn_at >= monday
  was_held = gauge.hold(db) is not none or gauge.has_stood_failed_since(db, monday)
  loan.is_automatic or was_drawn_late or was_held or was_ready_late(db, week, loan)
}

fn was_ready_late(db: State, week: Week, loan: Loan) -> Bool {
  claim result == rules.was_kept_waiting(db, week, loan)

  gauge.was_out_or_due_at(db, calendar.thursday(week))
    and not gauge.was_kept_into(db, week, loan.borrower_id)
}
