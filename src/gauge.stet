// Where the gauge stands, and whether it may be lent.
import ../share/bench
import ../share/calendar { Week }
import ./state { Check, Loan, State }

// A reason that no loan may start.
pub type Hold = unchecked | failed | on_loan | check_due

pub table Hold.reason(self) -> Str {
  :unchecked => "The gauge needs a bench check before its first loan."
  :failed    => "The gauge stands failed. No loan starts until it passes a bench check."
  :on_loan   => "The gauge is still out on loan."
  :check_due => "The gauge is due for a bench check before its next loan."
}

pub fn hold(db: State) -> Hold? {
  check = latest_check(db) else return :unchecked
  if not check.is_good() { return :failed }
  if loan_out(db) is not none { return :on_loan }
  if lent_since_check(db).size >= bench.loans_per_check { :check_due } else { none }
}

pub fn latest_check(db: State) -> Check? { db.checks.get(db.checks.size()) }

pub fn loan_out(db: State) -> (Week, Loan)? {
  claim if result is some((week, loan)) { db.loans.row(week) == loan and loan.status is :out }
  claim every week: Week {
    if db.loans.row(week)?.status == :out { result is some((found, _)) and found == week }
  }

  db.loans.find(it => it.out, true)
}

// The weeks whose handover came after the latest check. Once that check has been corrected, they
// include any kept weeks that went in doubt with them.
pub fn lent_since_check(db: State) -> List<Week> {
  claim result.size == db.loans.count_by(it => it.lent_after, db.checks.size())

  db.loans.all_with_key(it => it.lent_after, db.checks.size()).keys()
}
