// The record of bench checks: finding a pass in it, adding a check, and correcting one.
import calls
import unicode
import ../share/calendar { Week }
import ./doubts
import ./gauge
import ./rules
import ./state { Check, Correction, State }

// The number of the last check that was recorded as a pass, even if it has been corrected since.
pub fn last_pass(db: State) -> Int? {
  claim if result is some(number) { db.checks.row(number)?.readings.passes() == true }
  claim every later in (result else 0) + 1..=db.checks.size() {
    db.checks.row(later)?.readings.passes() != true
  }

  for number in reverse 1..=db.checks.size() {
    if db.checks.get(number)?.readings.passes() == true { return number }
  }

  none
}

// The number of the last check before this one that's still good, or 0 if there's none.
pub fn last_good_before(db: State, number: Int) -> Int {
  claim result == 0 or (0 < result < number and rules.is_good(db, result))
  claim every between in result + 1..number { not rules.is_good(db, between) }

  for earlier in reverse 1..number {
    if db.checks.get(earlier)?.is_good() == true { return earlier }
  }

  0
}

pub fn check_new_sheet(db: State, sheet: Str) {
  claim fails == rules.has_sheet(db, sheet)

  for number, earlier in db.checks.all().to_map() {
    if unicode.name_key(earlier.sheet) == unicode.name_key(sheet) {
      fail calls.invalid("That sheet is already recorded, as check {number}.", field: "sheet")
    }
  }
}

// Returns the weeks whose loans it has put in doubt.
pub fn record(edit db: State, take check: Check) -> ignorable List<Week> {
  if gauge.loan_out(db) is not none {
    fail calls.invalid("The gauge is out on loan. Take it back before you record a check.")
  }

  // If the gauge already stood failed, no loan has started since, so there's nothing to do again.
  is_news = not check.readings.passes() and gauge.latest_check(db)?.is_good() == true
  latest = db.checks.size()
  doubted: List<Week> = if is_news { doubts.put_in_doubt(edit db, latest) } else { [] }
  db.checks.insert(latest + 1, check)
  doubted
}

// Strikes out a pass, and returns the weeks whose loans that has put in doubt.
pub fn correct(edit db: State, number: Int, take correction: Correction) -> ignorable List<Week> {
  check = db.checks.get(number) else panic("only a check that was recorded is corrected")
  since = last_good_before(db, number)
  doubted = doubts.put_in_doubt(edit db, since)
  db.checks.put(number, Check { ..check, correction })
  doubted
}
