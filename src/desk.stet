// What a custodian does: she hands the gauge over, takes it back and records its bench checks.
import server/backend { Staff, Tx }
import ../share/bench { Readings }
import ../share/calendar { Week }
import ./checks
import ./loans
import ./schedule
import ./state { Check, Remark, SheetName, State }

export mutation hand_over(_: Staff, edit db: State, edit tx: Tx, week: Week) {
  schedule.check_caught_up(db, tx.now)
  loans.start(edit db, week, tx.now)
}

export mutation take_back(_: Staff, edit db: State, edit tx: Tx, week: Week) {
  schedule.check_caught_up(db, tx.now)
  loans.finish(edit db, week, tx.now)
}

pub data BenchSheet { sheet: SheetName, readings: Readings, remark: Remark = "" }

export mutation record_check(_: Staff, edit db: State, edit tx: Tx, written: BenchSheet) {
  schedule.check_caught_up(db, tx.now)
  BenchSheet { sheet, readings, remark } = written
  checks.check_new_sheet(db, sheet)
  check = Check { sheet, readings, remark, custodian_id: tx.user_id, at: tx.now }
  doubted = checks.record(edit db, check)
  if not readings.passes() { checks.recall(edit db, edit tx, doubted) }
}
