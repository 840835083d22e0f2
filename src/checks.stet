// Recording a bench check, and what a failed one does for the members who relied on the gauge.
import calls
import unicode
import server/backend { Tx }
import ../share/calendar { Week }
import ./access
import ./gauge
import ./loans
import ./notices
import ./rules
import ./state { Check, Entry, Loan, State }

pub fn check_new_sheet(db: State, sheet: Str) {
  claim fails == rules.has_sheet(db, sheet)

  for number, earlier in db.checks.all().to_map() {
    if unicode.name_key(earlier.sheet) == unicode.name_key(sheet) {
      fail calls.invalid("That sheet is already recorded, as check {number}.", field: "sheet")
    }
  }
}

// Returns the weeks whose loans it has put in doubt.
pub fn record(edit db: State, take check: Check) -> ignorable List<Week> {
  if gauge.loan_out(db) is not none {
    fail calls.invalid("The gauge is out on loan. Take it back before you record a check.")
  }

  // If the gauge already stood failed, no loan has started since, so there's nothing to do again.
  doubted: List<Week> = if check.readings.passes() { [] } else { put_in_doubt(edit db) }
  db.checks.insert(db.checks.size() + 1, check)
  doubted
}

// A loan's new status is itself the refund, and the debt of a repeat loan (see standings.stet).
fn put_in_doubt(edit db: State) -> List<Week> {
  claim db.differs_only_in_loans(old db)
  claim every week: Week {
    was = (old db).loans.row(week)
    is_affected = was?.handover?.check_number == db.checks.size()
    db.loans.row(week) == (if is_affected { in_doubt(was) } else { was })
      and (not is_affected or was?.status == :returned)
  }

  claim every week: Week {
    result.has(week) == ((old db).loans.row(week)?.handover?.check_number == db.checks.size())
  }

  weeks = gauge.lent_since_check(db)
  for done, week in weeks {
    invariant every other: Week {
      was = (old db).loans.row(other)
      if weeks[..done].has(other) {
        db.loans.row(other) == in_doubt(was) and was?.status == :returned
      } else {
        db.loans.row(other) == was
      }
    }

    loan = db.loans.get(week) else panic("the index found it")
    if loan.status is not :returned { panic("the gauge is on the bench, so its loans are back") }

    db.loans.put(week, Loan { ..loan, status: :in_doubt })
  }

  weeks
}

spec fn in_doubt(loan: Loan?) -> Loan? { loan.map(it => Loan { ..it, status: :in_doubt }) }

// Tells the borrowers of these weeks that their work is in doubt, and puts them in the next draw.
pub fn recall(edit db: State, edit tx: Tx, weeks: [Week]) {
  for week in weeks {
    notices.queue_mail(edit tx, loans.borrower_of(db, week), week)
  }

  enter_for_repeat(edit db, tx, weeks)
}

fn enter_for_repeat(edit db: State, tx: Tx, weeks: [Week]) {
  claim db.differs_only_in_entries(old db)
  claim if access.has_closed(db, calendar.next_to_close(tx.now), tx.now) {
    identical(db, old db)
  } else {
    has_entered_borrowers(old db, db, tx, weeks, calendar.next_to_close(tx.now))
  }

  next = calendar.next_to_close(tx.now)
  if access.has_closed(db, next, tx.now) { return }

  for done, week in weeks {
    invariant has_entered_borrowers(old db, db, tx, weeks[..done], next)

    // Someone who has left would win a week that nobody could use.
    id = loans.borrower_of(db, week)
    if tx.members.get(id)?.disabled == false and not db.entries.has((next, id)) {
      db.entries.insert((next, id), Entry { is_automatic: true })
    }
  }
}

// The borrowers of `weeks` who haven't left are entered for `next`, and no other entry has changed.
spec fn has_entered_borrowers(
  before: State,
  after: State,
  tx: Tx,
  weeks: [Week],
  next: Week,
) -> Bool {
  nobody_else = every key: (Week, Text) {
    (was, entry) = (before.entries.row(key), after.entries.row(key))
    if entry != was {
      was is none
        and entry?.is_automatic == true
        and key.0 == next
        and tx.members.get(key.1)?.disabled == false
        and any week in weeks { before.loans.row(week)?.borrower_id == key.1 }
    }
  }

  nobody_else and every week in weeks {
    if before.loans.row(week) is some(loan)
        and tx.members.get(loan.borrower_id)?.disabled == false {
      after.entries.row((next, loan.borrower_id)) is not none
    }
  }
}
