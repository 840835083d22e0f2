// Recording or correcting a bench check, and what a failed one does for the members who relied on
// the gauge.
import calls
import unicode
import server/backend { Tx }
import ../share/calendar { Week }
import ./access
import ./gauge
import ./loans
import ./notices
import ./rules
import ./state { Check, Correction, Entry, Loan, State }

pub fn check_new_sheet(db: State, sheet: Str) {
  claim fails == rules.has_sheet(db, sheet)

  for number, earlier in db.checks.all().to_map() {
    if unicode.name_key(earlier.sheet) == unicode.name_key(sheet) {
      fail calls.invalid("That sheet is already recorded, as check {number}.", field: "sheet")
    }
  }
}

// Returns the weeks whose loans it has put in doubt.
pub fn record(edit db: State, take check: Check) -> ignorable List<Week> {
  if gauge.loan_out(db) is not none {
    fail calls.invalid("The gauge is out on loan. Take it back before you record a check.")
  }

  // If the gauge already stood failed, no loan has started since, so there's nothing to do again.
  is_news = not check.readings.passes() and gauge.latest_check(db)?.is_good() == true
  latest = db.checks.size()
  doubted: List<Week> = if is_news { put_in_doubt(edit db, latest) } else { [] }
  db.checks.insert(latest + 1, check)
  doubted
}

// Strikes out a pass, and returns the weeks whose loans that has put in doubt.
pub fn correct(edit db: State, number: Int, take correction: Correction) -> ignorable List<Week> {
  check = db.checks.get(number) else panic("only a check that was recorded is corrected")
  since = gauge.last_good_before(db, number)
  doubted = put_in_doubt(edit db, since)
  db.checks.put(number, Check { ..check, correction })
  doubted
}

// A loan's new status is itself the refund, and the debt of a repeat loan (see standings.stet). It
// replaces the old one, so a week that was called off isn't refunded again.
fn put_in_doubt(edit db: State, since: Int) -> List<Week> {
  claim db.differs_only_in_loans(old db)
  claim every week: Week {
    result.has(week) == (gauge.handover_since(old db, week, since) is not none)
  }

  claim every week: Week { has_doubted_just(old db, db, since, result, week) }

  // These follow from those above, and are in the terms that the proof of `State.rules` needs.
  claim every (week, loan) in (old db).loans.entries() {
    if rules.is_open_to_doubt(old db, week, loan, since) { db.loans.row(week)?.status == :in_doubt }
  }

  claim every first in result {
    every (week, later) in (old db).loans.entries() {
      if (old db).loans.row(first) is some(earlier) and rules.is_kept_into(earlier, week, later) {
        db.loans.row(week)?.status == :in_doubt
      }
    }
  }

  claim every week in result {
    db.loans.row(week) is some(loan)
      and rules.is_newly_in_doubt((old db).loans, db.loans, loan.borrower_id)
  }

  before = copy db
  weeks = gauge.open_to_doubt(db, since)
  for done, week in weeks {
    invariant every other: Week { has_doubted_just(before, db, since, weeks[..done], other) }

    loan = before.loans.get(week) else panic("it has a handover")
    if loan.status is :out | :given_up {
      panic("the gauge is on the bench, and a week that's given up has no handover")
    }

    handover = gauge.handover_since(before, week, since)
    db.loans.put(week, Loan { ..loan, status: :in_doubt, handover })
  }

  prove every week in weeks {
    before.loans.row(week) is some(was)
      and before.loans.entries().has((week, was))
      and was.status is not :in_doubt
      and db.loans.row(week) is some(loan)
      and loan.status is :in_doubt
      and loan.borrower_id == was.borrower_id
  }

  weeks
}

// This week's loan has been put in doubt if it's one of `weeks`, and is otherwise as it was.
spec fn has_doubted_just(
  before: State,
  after: State,
  since: Int,
  weeks: [Week],
  week: Week,
) -> Bool {
  if not weeks.has(week) { return after.loans.row(week) == before.loans.row(week) }

  handover = gauge.handover_since(before, week, since)
  before.loans.row(week) is some(was)
    and was.status is not (:out | :given_up | :in_doubt)
    and after.loans.row(week) == Loan { ..was, status: :in_doubt, handover }
}

// Tells the borrowers of these weeks that their work is in doubt, and puts them in the next draw.
pub fn recall(edit db: State, edit tx: Tx, weeks: [Week]) {
  for week in weeks {
    notices.queue_mail(edit tx, loans.borrower_of(db, week), week)
  }

  next = access.next_open(db.draws, tx.now)
  enter_for_repeat(edit db, tx, weeks, next)
}

fn enter_for_repeat(edit db: State, tx: Tx, weeks: [Week], next: Week) {
  claim db.differs_only_in_entries(old db)
  claim has_entered_borrowers(old db, db, tx, weeks, next)

  for done, week in weeks {
    invariant has_entered_borrowers(old db, db, tx, weeks[..done], next)

    // Someone who has left would win a week that nobody could use.
    id = loans.borrower_of(db, week)
    if tx.members.get(id)?.disabled == false and not db.entries.has((next, id)) {
      db.entries.insert((next, id), Entry { is_automatic: true })
    }
  }
}

// The borrowers of `weeks` who haven't left are entered for `next`, and no other entry has changed.
spec fn has_entered_borrowers(
  before: State,
  after: State,
  tx: Tx,
  weeks: [Week],
  next: Week,
) -> Bool {
  nobody_else = every key: (Week, Text) {
    (was, entry) = (before.entries.row(key), after.entries.row(key))
    if entry != was {
      was is none
        and entry?.is_automatic == true
        and key.0 == next
        and tx.members.get(key.1)?.disabled == false
        and any week in weeks { before.loans.row(week)?.borrower_id == key.1 }
    }
  }

  nobody_else and every week in weeks {
    if before.loans.row(week) is some(loan)
        and tx.members.get(loan.borrower_id)?.disabled == false {
      after.entries.row((next, loan.borrower_id)) is not none
    }
  }
}
