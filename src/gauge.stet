// Where the gauge stands, and whether it may be lent.
import ../share/bench
import ../share/calendar { Week }
import ./invariants
import ./rules
import ./state { Check, Handover, Loan, State }

// A reason that no loan may start.
pub type Hold = unchecked | failed | on_loan | check_due

pub table Hold.reason(self) -> Str {
  :unchecked => "The gauge needs a bench check before its first loan."
  :failed    => "The gauge stands failed. No loan starts until it passes a bench check."
  :on_loan   => "The gauge is still out on loan."
  :check_due => "The gauge is due for a bench check before its next loan."
}

pub fn hold(db: State) -> Hold? {
  check = latest_check(db) else return :unchecked
  if not check.is_good() { return :failed }
  if loan_out(db) is not none { return :on_loan }
  if lent_since_check(db).size >= bench.loans_per_check { :check_due } else { none }
}

pub fn latest_check(db: State) -> Check? { db.checks.get(db.checks.size()) }

// The number of the last check that was recorded as a pass, even if it has been corrected since.
pub fn last_pass(db: State) -> Int? {
  claim if result is some(number) { db.checks.row(number)?.readings.passes() == true }
  claim every later in (result else 0) + 1..=db.checks.size() {
    db.checks.row(later)?.readings.passes() != true
  }

  for number in reverse 1..=db.checks.size() {
    if db.checks.get(number)?.readings.passes() == true { return number }
  }

  none
}

// The number of the last check before this one that's still good, or 0 if there's none.
pub fn last_good_before(db: State, number: Int) -> Int {
  claim result == 0 or (0 < result < number and rules.is_good(db, result))
  claim every between in result + 1..number { not rules.is_good(db, between) }

  for earlier in reverse 1..number {
    if db.checks.get(earlier)?.is_good() == true { return earlier }
  }

  0
}

pub fn loan_out(db: State) -> (Week, Loan)? {
  claim if result is some((week, loan)) { db.loans.row(week) == loan and loan.status is :out }
  claim every week: Week {
    if db.loans.row(week)?.status == :out { result is some((found, _)) and found == week }
  }

  db.loans.find(it => it.out, true)
}

// The weeks whose loans have started since the latest check.
pub fn lent_since_check(db: State) -> List<Week> {
  claim result.size == db.loans.count_by(it => it.lent_under, db.checks.size())

  db.loans.all_with_key(it => it.lent_under, db.checks.size()).keys()
}

// The weeks that would go in doubt if check `since` were the last good one.
pub fn open_to_doubt(db: State, since: Int) -> List<Week> {
  db.loans.keys_in(:all).filter(week => handover_since(db, week, since) is not none)
}

// The handover by which a week's borrower had the gauge, if that was since check `since` and her
// loan isn't in doubt yet. It's an earlier loan's if she hasn't collected it, but still had it as
// the week began. That loan mustn't be in doubt yet either, since a failure isn't revisited.
pub fn handover_since(db: State, week: Week, since: Int) -> Handover? {
  claim (result is not none)
    == (db.loans.row(week) is some(won) and rules.is_open_to_doubt(db, week, won, since))

  claim if result is some(found) { since <= found.check_number <= db.checks.size() }
  claim if result is not none and db.loans.row(week)?.handover is some(own) { result == own }
  claim if result is some(found) and invariants.each_loan_followed_a_pass(db) {
    db.checks.row(found.check_number) is some(check) and check.readings.passes()
  }

  (loan, latest) = (try db.loans.get(week), db.checks.size())
  if loan.status is :in_doubt { return none }
  if loan.handover is some(own) {
    return if since <= own.check_number <= latest { own } else { none }
  }

  if loan.status is :given_up { return none }

  db.loans.all()
    .values()
    .first_where(it => {
      it.borrower_id == loan.borrower_id
        and it.status is not :in_doubt
        and it.handover is some(earlier)
        and since <= earlier.check_number <= latest
        and it.was_out_at(calendar.starts(week))
    })?.handover
}

// The check that clears the loans that began under this one, or puts them in doubt. That's the
// next, unless this one was corrected before there was a next.
pub fn judge_of_loans(db: State, number: Int) -> Int {
  if db.checks.get(number)?.correction?.checks_so_far == number { number } else { number + 1 }
}

// The weeks whose loans this check clears or puts in doubt, oldest first.
pub fn judged_by(db: State, number: Int) -> List<Week> {
  claim result.all_distinct(week => week)
  claim every week: Week { result.has(week) == is_judged_by(db, number, week) }

  judged_under(db, number, number - 1) + judged_under(db, number, number)
}

// A loan is judged by the check that followed its handover. But if the pass that it went out under
// was corrected before any followed, it's judged by that one.
pub spec fn is_judged_by(db: State, number: Int, week: Week) -> Bool {
  under = db.loans.row(week)?.handover?.check_number else return false
  was_corrected_first = db.checks.row(under)?.correction?.checks_so_far == under
  if was_corrected_first { number == under } else { number == under + 1 }
}

// The weeks that check `number` judges, among those that began under check `under`.
fn judged_under(db: State, number: Int, under: Int) -> List<Week> {
  claim result.all_distinct(week => week)
  claim every week: Week {
    result.has(week)
      == (db.loans.row(week)?.handover?.check_number == under
        and judge_of_loans(db, under) == number)
  }

  if judge_of_loans(db, under) != number { return [] }
  db.loans.all_with_key(it => it.lent_under, under).keys()
}
