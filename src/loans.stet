// A week's loan: finding it, handing the gauge over, and taking it back.
import calls
import ../share/calendar { Week }
import ./gauge
import ./kept_weeks
import ./state { Handover, Loan, State }

pub fn loan_of(db: State, week: Week) -> Loan {
  db.loans.get(week) else panic("each draw reserves a loan")
}

pub fn borrower_of(db: State, week: Week) -> Text { loan_of(db, week).borrower_id }

// When the gauge came back, if that was after the loan's week.
pub fn late_return(week: Week, loan: Loan) -> Moment? {
  if loan.returned_at is some(at) and at >= calendar.ends(week) { at } else { none }
}

// Why a week can no longer be handed over, or given up.
pub type Obstacle = doubted_as_kept | handed_over | given_up | over

pub table Obstacle.reason(self) -> Str {
  :doubted_as_kept => "That week is in doubt, since the gauge was kept into it."
  :handed_over     => "That loan has already been handed over."
  :given_up        => "That week has been given up."
  :over            => "That week is over."
}

pub fn obstacle(week: Week, loan: Loan, now: Moment) -> Obstacle? {
  claim (result is none)
    == (loan.status is :reserved and loan.handover is none and now < calendar.ends(week))

  if kept_weeks.is_in_doubt(loan) { return :doubted_as_kept }
  if loan.handover is not none { return :handed_over }
  if loan.status is :given_up { return :given_up }
  if now >= calendar.ends(week) or loan.status is not :reserved { :over } else { none }
}

pub fn start(edit db: State, week: Week, now: Moment) {
  var loan = db.loans.get(week) else fail calls.not_found("Nobody has won that week.")
  in_the_way = obstacle(week, loan, now)

  // If the clock has been set back, even a week that has lapsed may not have begun.
  if now < calendar.starts(week) and in_the_way is none | some(:over) {
    fail calls.invalid("That week hasn't begun yet.")
  }

  if in_the_way is some(why) { fail calls.invalid(why.reason()) }
  if gauge.hold(db) is some(hold) { fail calls.invalid(hold.reason()) }

  loan.status = :out
  loan.handover = Handover { at: now, check_number: db.checks.size() }
  db.loans.put(week, loan)
}

pub fn finish(edit db: State, week: Week, now: Moment) {
  var loan = db.loans.get(week) else fail calls.not_found("Nobody has won that week.")
  if loan.status is not :out { fail calls.invalid("The gauge isn't out on that loan.") }

  loan.status = :returned
  loan.returned_at = now
  db.loans.put(week, loan)
}
