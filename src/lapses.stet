// A week that ends without a handover lapses. It's called off, which refunds it, if its borrower
// has an excuse, and is otherwise uncollected.
import ../share/bench
import ../share/calendar { Week }
import ./gauge
import ./rules
import ./state { Loan, State }

pub fn lapse(edit db: State, week: Week) {
  var loan = db.loans.get(week) else panic("a loan that's due is there")
  if loan.status is not :reserved { panic("only a reserved loan is due to lapse") }

  loan.status = if is_excused(db, week, loan) { :called_off } else { :uncollected }
  db.loans.put(week, loan)
}

// Nobody loses her lots for a week that she could hardly have used, or didn't ask for.
fn is_excused(db: State, week: Week, loan: Loan) -> Bool {
  claim if rules.is_owed_refund(db, week, loan) returns is_owed { result == is_owed }

  if gauge.loan_out(db) is some((_, earlier)) { return earlier.borrower_id != loan.borrower_id }

  monday = calendar.starts(week)
  was_drawn_late = db.draws.get(week) is some(draw) and draw.drawn_at >= monday
  was_held = gauge.hold(db) is not none or has_stood_failed_since(db, monday)
  loan.is_automatic or was_drawn_late or was_held or was_ready_late(db, week, loan)
}

fn was_ready_late(db: State, week: Week, loan: Loan) -> Bool {
  claim result == rules.was_kept_waiting(db, week, loan)

  was_out_or_due_at(db, calendar.thursday(week))
    and not had_gauge_on_monday(db, week, loan.borrower_id)
}

// Whether the gauge has stood failed at any time from `moment` until now.
fn has_stood_failed_since(db: State, moment: Moment) -> Bool {
  claim result == rules.has_failure_from(db.checks.all().values(), moment)

  checks = db.checks.all().values()
  for at, check in reverse checks {
    invariant every later in checks[at..] { later.is_good() and later.at > moment }

    if not check.is_good() { return true }
    if check.at <= moment { return false }
  }

  false
}

// Whether, at a past moment, the gauge was out on a loan that has since ended, or was due for a
// check.
fn was_out_or_due_at(db: State, moment: Moment) -> Bool {
  standing = db.checks.all().values().find_last_where(it => it.at <= moment) else return true
  db.loans.count_by(it => it.lent_after, standing + 1) >= bench.loans_per_check
    or db.loans.all().values().any(loan => loan.was_out_at(moment))
}

// Whether a member still had the gauge, from a loan that has since ended, as a week began.
fn had_gauge_on_monday(db: State, week: Week, member_id: Str) -> Bool {
  db.loans.all()
    .values()
    .any(it => it.borrower_id == member_id and it.was_out_at(calendar.starts(week)))
}
