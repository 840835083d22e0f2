// Recording a bench check, and what a failed one does for the members who relied on the gauge.
import calls
import unicode
import server/backend { Tx }
import ../share/calendar { Week }
import ./access
import ./gauge
import ./loans
import ./notices
import ./state { Check, Entry, Loan, State }

pub fn check_new_sheet(db: State, sheet: Str) {
  for number, earlier in db.checks.all().to_map() {
    if unicode.name_key(earlier.sheet) == unicode.name_key(sheet) {
      fail calls.invalid("That sheet is already recorded, as check {number}.", field: "sheet")
    }
  }
}

// Returns the weeks whose loans it has put in doubt.
pub fn record(edit db: State, take check: Check) -> ignorable List<Week> {
  if gauge.loan_out(db) is not none {
    fail calls.invalid("The gauge is out on loan. Take it back before you record a check.")
  }

  // If the gauge already stood failed, no loan has started since, so there's nothing to do again.
  doubted: List<Week> = if check.readings.passes() { [] } else { put_in_doubt(edit db) }
  db.checks.insert(db.checks.size() + 1, check)
  doubted
}

// A loan's new status is itself the refund, and the debt of a repeat loan (see standings.stet).
fn put_in_doubt(edit db: State) -> List<Week> {
  claim identical(db, State { ..old db, loans: db.loans })
    and db.loans.has_same_origin((old db).loans)
  claim every week: Week {
    was = (old db).loans.row(week)
    is_affected = was?.handover?.check_number == db.checks.size()
    db.loans.row(week) == (if is_affected { in_doubt(was) } else { was })
      and (not is_affected or was?.status == :returned)
  }

  weeks = gauge.lent_since_check(db)
  for done, week in weeks {
    invariant every other: Week {
      was = (old db).loans.row(other)
      if weeks[..done].has(other) {
        db.loans.row(other) == in_doubt(was) and was?.status == :returned
      } else {
        db.loans.row(other) == was
      }
    }

    loan = db.loans.get(week) else panic("the index found it")
    if loan.status is not :returned { panic("the gauge is on the bench, so its loans are back") }

    db.loans.put(week, Loan { ..loan, status: :in_doubt })
  }

  weeks
}

spec fn in_doubt(loan: Loan?) -> Loan? { loan.map(it => Loan { ..it, status: :in_doubt }) }

// Tells the borrowers of these weeks that their work is in doubt, and puts them in the next draw.
pub fn recall(edit db: State, edit tx: Tx, weeks: [Week]) {
  borrowers = weeks.map(week => loans.borrower_of(db, week))

  // Someone who has left would win a week that nobody could use.
  enter_for_repeat(edit db, borrowers.filter(id => tx.members.get(id)?.disabled == false), tx.now)
  for week in weeks {
    notices.queue_mail(edit tx, loans.borrower_of(db, week), week)
  }
}

fn enter_for_repeat(edit db: State, member_ids: [Text], now: Moment) {
  week = calendar.next_to_close(now)
  if access.has_closed(db, week, now) { return }

  for id in member_ids {
    invariant every key: (Week, Text) {
      (was, entry) = ((old db).entries.row(key), db.entries.row(key))
      entry == was or (key.0 == week and was is none and entry?.is_automatic == true)
    }

    if not db.entries.has((week, id)) {
      db.entries.insert((week, id), Entry { is_automatic: true })
    }
  }
}
