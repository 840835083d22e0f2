// Correcting a failure that a custodian mistyped as a pass.
import calls { Seen }
import server/backend { Staff, Tx }
import ../share/bench { Readings }
import ../share/wording
import ./account
import ./checks
import ./doubts
import ./gauge
import ./loans
import ./schedule
import ./state { Correction, State }

// Why this check can't be corrected now, or none if it can.
pub fn refusal(db: State, number: Int) -> Text? {
  if db.checks.get(number)?.correction is not none {
    return "That pass has already been corrected."
  }

  if checks.last_pass(db) != number {
    return "Only the last pass that was recorded can be corrected."
  }

  if gauge.loan_out(db) is not none {
    return "The gauge is out on loan. Take it back before you correct a pass."
  }

  none
}

// What a correction would bear on. `borrowers` has a name for each loan that it would put in doubt.
pub data Preview {
  number: Int,
  sheet: Text,
  typed: Readings,
  borrowers: List<Text>,
  refusal: Text?,
}

fn Preview.new(db: State, number: Int) -> Preview {
  check = db.checks.get(number) else fail calls.not_found("There's no such check.")
  weeks = doubts.open_to_doubt(db, checks.last_good_before(db, number))
  Preview {
    number,
    sheet: check.sheet,
    typed: check.readings,
    borrowers: weeks.map(week => account.name_of(db, loans.borrower_of(db, week))),
    refusal: refusal(db, number),
  }
}

export query preview(_: Staff, db: State, number: Int) -> Preview { Preview(db, number) }

pub type Reason = state.Reason

pub data TrueSheet { readings: Readings, reason: Reason }

export mutation correct(
  _: Staff,
  edit db: State,
  edit tx: Tx,
  seen: Seen<Preview>,
  written: TrueSheet,
) {
  schedule.check_caught_up(db, tx.now)
  (number, TrueSheet { readings, reason }) = (seen.value.number, written)
  if refusal(db, number) is some(why) { fail calls.invalid(why) }
  if readings.passes() { fail calls.invalid(wording.correction_must_fail) }

  seen.check_unchanged(
    Preview(db, number),
    message: "The gauge has been lent or checked since you began. Look again at who will be told.",
  )

  correction = Correction {
    readings,
    reason,
    custodian_id: tx.user_id,
    at: tx.now,
    checks_so_far: db.checks.size(),
  }

  doubted = checks.correct(edit db, number, correction)
  doubts.recall(edit db, edit tx, doubted)
}
