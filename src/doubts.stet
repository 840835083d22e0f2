// Which weeks a failed or corrected check puts in doubt, and what that does for their borrowers.
// Here `since` is always the number of the last check that's still good.
import server/backend { Tx }
import ../share/calendar { Week }
import ./access
import ./invariants
import ./kept_weeks
import ./loans
import ./mail/week_mail
import ./rules
import ./state { Entry, Handover, Loan, State }

// ## Putting weeks in doubt

// The weeks that would go in doubt if check `since` were the last good one.
pub fn open_to_doubt(db: State, since: Int) -> List<Week> {
  db.loans.keys_in(:all).filter(week => handover_since(db, week, since) is not none)
}

// The handover by which a week's borrower had the gauge, if that was since check `since` and her
// loan isn't in doubt yet. For a kept week, it's an earlier loan's.
fn handover_since(db: State, week: Week, since: Int) -> Handover? {
  claim (result is not none)
    == (db.loans.row(week) is some(won) and rules.is_open_to_doubt(db, week, won, since))

  claim if result is some(found) { since <= found.check_number <= db.checks.size() }
  claim if result is not none and db.loans.row(week)?.handover is some(own) { result == own }
  claim if result is some(found) and invariants.each_loan_followed_a_pass(db) {
    db.checks.row(found.check_number) is some(check) and check.readings.passes()
  }

  loan = try db.loans.get(week)
  if loan.status is :in_doubt { return none }

  own = loan.handover else return kept_weeks.earlier_handover(db, week, loan, since)
  if since <= own.check_number <= db.checks.size() { own } else { none }
}

// A loan's new status is itself the refund, and the debt of a repeat loan (see standings.stet). It
// replaces the old one, so a week that was called off isn't refunded again.
pub fn put_in_doubt(edit db: State, since: Int) -> List<Week> {
  claim db.differs_only_in_loans(old db)
  claim every week: Week {
    result.has(week) == (handover_since(old db, week, since) is not none)
  }

  claim every week: Week { has_doubted_just(old db, db, since, result, week) }

  // These follow from those above, and are in the terms that the proof of `State.rules` needs.
  claim every (week, loan) in (old db).loans.entries() {
    if rules.is_open_to_doubt(old db, week, loan, since) { db.loans.row(week)?.status == :in_doubt }
  }

  claim every first in result {
    every (week, later) in (old db).loans.entries() {
      if (old db).loans.row(first) is some(earlier) and rules.is_kept_week(earlier, week, later) {
        db.loans.row(week)?.status == :in_doubt
      }
    }
  }

  claim every week in result {
    db.loans.row(week) is some(loan)
      and rules.is_newly_in_doubt((old db).loans, db.loans, loan.borrower_id)
  }

  before = copy db
  weeks = open_to_doubt(db, since)
  for done, week in weeks {
    invariant every other: Week { has_doubted_just(before, db, since, weeks[..done], other) }

    loan = before.loans.get(week) else panic("it has a handover")
    if loan.status is :out | :given_up {
      panic("the gauge is on the bench, and a week that's given up has no handover")
    }

    handover = handover_since(before, week, since)
    db.loans.put(week, Loan { ..loan, status: :in_doubt, handover })
  }

  prove every week in weeks {
    before.loans.row(week) is some(was)
      and before.loans.entries().has((week, was))
      and was.status is not :in_doubt
      and db.loans.row(week) is some(loan)
      and loan.status is :in_doubt
      and loan.borrower_id == was.borrower_id
  }

  weeks
}

// This week's loan has been put in doubt if it's one of `weeks`, and is otherwise as it was.
spec fn has_doubted_just(
  before: State,
  after: State,
  since: Int,
  weeks: [Week],
  week: Week,
) -> Bool {
  if not weeks.has(week) { return after.loans.row(week) == before.loans.row(week) }

  handover = handover_since(before, week, since)
  before.loans.row(week) is some(was)
    and was.status is not (:out | :given_up | :in_doubt)
    and after.loans.row(week) == Loan { ..was, status: :in_doubt, handover }
}

// ## Telling and entering their borrowers

// Tells the borrowers of these weeks that their work is in doubt, and puts them in the next draw.
pub fn recall(edit db: State, edit tx: Tx, weeks: [Week]) {
  for week in weeks {
    week_mail.queue_doubt(edit tx, loans.borrower_of(db, week), week)
  }

  next = access.next_open(db.draws, tx.now)
  enter_for_repeat(edit db, tx, weeks, next)
}

fn enter_for_repeat(edit db: State, tx: Tx, weeks: [Week], next: Week) {
  claim db.differs_only_in_entries(old db)
  claim has_entered_borrowers(old db, db, tx, weeks, next)

  for done, week in weeks {
    invariant has_entered_borrowers(old db, db, tx, weeks[..done], next)

    // Someone who has left would win a week that nobody could use.
    id = loans.borrower_of(db, week)
    if tx.members.get(id)?.disabled == false and not db.entries.has((next, id)) {
      db.entries.insert((next, id), Entry { is_automatic: true })
    }
  }
}

// The borrowers of `weeks` who haven't left are entered for `next`, and no other entry has changed.
spec fn has_entered_borrowers(
  before: State,
  after: State,
  tx: Tx,
  weeks: [Week],
  next: Week,
) -> Bool {
  nobody_else = every key: (Week, Text) {
    (was, entry) = (before.entries.row(key), after.entries.row(key))
    if entry != was {
      was is none
        and entry?.is_automatic == true
        and key.0 == next
        and tx.members.get(key.1)?.disabled == false
        and any week in weeks { before.loans.row(week)?.borrower_id == key.1 }
    }
  }

  nobody_else and every week in weeks {
    if before.loans.row(week) is some(loan)
        and tx.members.get(loan.borrower_id)?.disabled == false {
      after.entries.row((next, loan.borrower_id)) is not none
    }
  }
}

// ## Which check a loan is listed with

// The check that clears the loans that were lent after this pass, or puts them in doubt. That's the
// next check, unless the pass was corrected before there was a next.
pub fn check_that_clears_or_doubts(db: State, pass: Int) -> Int {
  if db.checks.get(pass)?.correction?.checks_so_far == pass { pass } else { pass + 1 }
}

// The weeks whose loans this check clears or puts in doubt, oldest first.
pub fn cleared_or_doubted_by(db: State, number: Int) -> List<Week> {
  claim result.all_distinct(week => week)
  claim every week: Week {
    result.has(week) == is_cleared_or_doubted_by(db, number, week)
  }

  those_lent_after(db, number, number - 1) + those_lent_after(db, number, number)
}

// A loan belongs to the check that followed its handover. But if the pass before its handover was
// corrected before any followed, it belongs to that one.
pub spec fn is_cleared_or_doubted_by(db: State, number: Int, week: Week) -> Bool {
  pass = db.loans.row(week)?.handover?.check_number else return false
  was_corrected_first = db.checks.row(pass)?.correction?.checks_so_far == pass
  if was_corrected_first { number == pass } else { number == pass + 1 }
}

// Of the weeks that check `number` clears or puts in doubt, those that were lent after `pass`.
fn those_lent_after(db: State, number: Int, pass: Int) -> List<Week> {
  claim result.all_distinct(week => week)
  claim every week: Week {
    result.has(week)
      == (db.loans.row(week)?.handover?.check_number == pass
        and check_that_clears_or_doubts(db, pass) == number)
  }

  if check_that_clears_or_doubts(db, pass) != number { return [] }
  db.loans.all_with_key(it => it.lent_after, pass).keys()
}
