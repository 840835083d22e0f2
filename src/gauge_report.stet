// The gauge as every member sees it: where it is, and how it has done on the bench.
import server/backend { Now, User }
import ../share/bench { Readings }
import ../share/calendar { Week }
import ./access
import ./account
import ./corrections
import ./doubts
import ./gauge { Hold }
import ./loans
import ./state { LoanStatus, State }

pub data LoanRow {
  key week: Week,
  borrower_id: Text,
  borrower: Text,
  is_mine: Bool,
  is_taken: Bool,  // by a standby
  status: LoanStatus,
  kept_until: Moment?,  // if she brought the gauge back late
  is_notice_read: Bool,
}

// `to_collect` is this week's loan, and `upcoming` is next week's once that's drawn.
pub data Status {
  hold: Hold?,
  out: LoanRow?,
  to_collect: LoanRow?,
  upcoming: LoanRow?,
  since_check: List<LoanRow>,
}

export query status(user: User, db: State, now: Now) -> Status {
  reserved = loan_rows(db, user, db.loans.all_by(it => it.reserved).keys())
  since_check = loan_rows(db, user, gauge.lent_since_check(db))
  Status {
    hold: gauge.hold(db),
    out: since_check.first_where(loan => loan.status is :out),
    to_collect: reserved.last_where(loan => calendar.starts(loan.week) <= now),
    upcoming: reserved.first_where(loan => now < calendar.starts(loan.week)),
    since_check,
  }
}

pub data CorrectionRow { first_typed: Readings, custodian: Text, at: Moment, reason: Text }

// `readings` are the true ones, and `loans` are those that this check clears or puts in doubt.
pub data CheckRow {
  key number: Int,
  at: Moment,
  sheet: Text,
  custodian: Text,
  readings: Readings,
  remark: Text,
  correction: CorrectionRow?,
  may_correct: Bool,
  loans: List<LoanRow>,
}

// The latest comes first.
export query checks(user: User, db: State) -> List<CheckRow> {
  db.checks.all().reversed().to_list().map(((number, check)) => CheckRow {
    number,
    at: check.at,
    sheet: check.sheet,
    custodian: account.name_of(db, check.custodian_id),
    readings: check.true_readings(),
    remark: check.remark,
    correction: check.correction.map(it => CorrectionRow {
      first_typed: check.readings,
      custodian: account.name_of(db, it.custodian_id),
      at: it.at,
      reason: it.reason,
    }),
    may_correct: access.is_custodian(user) and corrections.refusal(db, number) is none,
    loans: loan_rows(db, user, doubts.cleared_or_doubted_by(db, number)),
  })
}

fn loan_rows(db: State, user: User, weeks: [Week]) -> List<LoanRow> {
  weeks.map(week => {
    loan = db.loans.get(week) else panic("an index found it")
    LoanRow {
      week,
      borrower_id: loan.borrower_id,
      borrower: account.name_of(db, loan.borrower_id),
      is_mine: loan.borrower_id == user.id,
      is_taken: loan.taken_with() is not none,
      status: loan.status,
      kept_until: loans.late_return(week, loan),
      is_notice_read: loan.is_notice_read,
    }
  })
}
