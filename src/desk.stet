// What a custodian does: she hands the gauge over, takes it back and records its bench checks.
import calls { Seen }
import server/backend { Staff, Tx }
import ../share/bench { Readings }
import ../share/calendar { Week }
import ./account
import ./checks
import ./doubts
import ./gauge
import ./loans
import ./schedule
import ./state { Check, State }

// `borrower_id` is the member whom she was shown, since a week can pass to a standby meanwhile.
export mutation hand_over(_: Staff, edit db: State, edit tx: Tx, week: Week, borrower_id: Text) {
  schedule.check_caught_up(db, tx.now)
  loans.start(edit db, week, tx.now)
  if loans.borrower_of(db, week) != borrower_id {
    fail calls.invalid("That week has passed to a standby. Look again at whose it is.")
  }
}

export mutation take_back(_: Staff, edit db: State, edit tx: Tx, week: Week) {
  schedule.check_caught_up(db, tx.now)
  loans.finish(edit db, week, tx.now)
}

// What a check's verdict would bear on. `borrowers` has a name for each loan since the last check.
// If that check has been corrected, they're all in doubt already.
pub data Bench { checks_so_far: Int, is_corrected: Bool, borrowers: List<Text> }

fn Bench.new(db: State) -> Bench {
  borrowers =
    gauge.lent_since_check(db).map(week => account.name_of(db, loans.borrower_of(db, week)))
  is_corrected = gauge.latest_check(db)?.correction is not none
  Bench { checks_so_far: db.checks.size(), is_corrected, borrowers }
}

export query bench_state(_: Staff, db: State) -> Bench { Bench(db) }

pub type SheetName = state.SheetName
pub type Remark = state.Remark

pub data BenchSheet { sheet: SheetName, readings: Readings, remark: Remark = "" }

export mutation record_check(
  _: Staff,
  edit db: State,
  edit tx: Tx,
  seen: Seen<Bench>,
  written: BenchSheet,
) {
  schedule.check_caught_up(db, tx.now)
  BenchSheet { sheet, readings, remark } = written
  checks.check_new_sheet(db, sheet)
  seen.check_unchanged(
    Bench(db),
    message: "The gauge has been lent or checked since you began. Look at the verdict again.",
  )

  check = Check { sheet, readings, remark, custodian_id: tx.user_id, at: tx.now }
  doubted = checks.record(edit db, check)
  if not readings.passes() { doubts.recall(edit db, edit tx, doubted) }
}
