// The one page that says what a failed check found, and whose work it put in doubt. It's the same
// for every member, so it has no job notes. The page adds the viewer's own.
import calls
import fields
import server/backend { Now }
import ../share/bench { Readings }
import ../share/calendar { Week }
import ./account
import ./checks
import ./doubts
import ./invariants
import ./kept_weeks
import ./rules
import ./state { Loan, State }

pub data Held { from: Moment, until: Moment }

// `held` is none for a kept week.
pub data Line { key week: Week, borrower: Text, held: Held?, is_notice_read: Bool }

pub Line is fields.Fields

pub data Corrected { at: Moment, reason: Text }

pub data GoodCheck { sheet: Text, at: Moment }

// `readings` are the true ones, and the oldest line comes first.
pub data RecallSheet {
  as_of: Moment,
  sheet: Text,
  at: Moment,
  custodian: Text,
  readings: Readings,
  correction: Corrected?,
  last_good: GoodCheck?,
  lines: List<Line>,
}

export query one(db: State, now: Now, number: Int) -> RecallSheet {
  claim succeeds == (db.checks.row(number) is not none and not rules.is_good(db, number))
  claim if succeeds {
    every week: Week {
      result.lines.any(it => it.week == week) == doubts.is_cleared_or_doubted_by(db, number, week)
    }
  }

  // Nobody tells a customer twice about one job, or recalls work that isn't in doubt.
  claim if succeeds { result.lines.all_distinct(it => it.week) }
  claim if succeeds and invariants.is_valid(db) {
    every line in result.lines { db.loans.row(line.week)?.status == :in_doubt }
  }

  check = db.checks.get(number) else fail no_sheet()
  if check.is_good() { fail no_sheet() }

  last_good = db.checks.get(checks.last_good_before(db, number))
  RecallSheet {
    as_of: now,
    sheet: check.sheet,
    at: check.at,
    custodian: account.name_of(db, check.custodian_id),
    readings: check.true_readings(),
    correction: check.correction.map(it => Corrected { at: it.at, reason: it.reason }),
    last_good: last_good.map(it => GoodCheck { sheet: it.sheet, at: it.at }),
    lines: doubts.cleared_or_doubted_by(db, number).map(week => Line(db, week)),
  }
}

fn no_sheet() -> calls.CallError { calls.not_found("There's no recall sheet for that check.") }

fn Line.new(db: State, week: Week) -> Line {
  loan = db.loans.get(week) else panic("an index found it")
  Line {
    week,
    borrower: account.name_of(db, loan.borrower_id),
    held: if kept_weeks.is_in_doubt(loan) { none } else { Held(loan) },
    is_notice_read: loan.is_notice_read,
  }
}

fn Held.new(loan: Loan) -> Held {
  (some(handover), some(until)) = (loan.handover, loan.returned_at)
    else panic("a loan that's in doubt was handed over, and has come back")
  Held { from: handover.at, until }
}
