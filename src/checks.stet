// Recording a bench check, and what a failed one does for the members who relied on the gauge.
import calls
import unicode
import server/backend { Tx }
import ../share/calendar { Week }
import ./access
import ./gauge
import ./notices
import ./state { Check, Entry, State }

pub fn check_new_sheet(db: State, sheet: Str) {
  for number, earlier in db.checks.all().to_map() {
    if unicode.name_key(earlier.sheet) == unicode.name_key(sheet) {
      fail calls.invalid("That sheet is already recorded, as check {number}.", field: "sheet")
    }
  }
}

// Returns the weeks whose loans it has put in doubt.
pub fn record(edit db: State, take check: Check) -> ignorable List<Week> {
  if gauge.loan_out(db) is not none {
    fail calls.invalid("The gauge is out on loan. Take it back before you record a check.")
  }

  // If the gauge already stood failed, no loan has started since, so there's nothing to do again.
  doubted: List<Week> = if check.readings.passes() { [] } else { gauge.lent_since_check(db) }
  for week in doubted { put_in_doubt(edit db, week) }

  db.checks.insert(db.checks.size() + 1, check)
  doubted
}

// The loan's new status is itself the refund, and the debt of a repeat loan (see standings.stet).
fn put_in_doubt(edit db: State, week: Week) {
  var loan = db.loans.get(week) else panic("the index found it")
  if loan.status is not :returned { panic("the gauge is on the bench, so its loans are back") }
  loan.status = :in_doubt
  db.loans.put(week, loan)
}

// Tells the borrower of a loan that's in doubt, and puts her in the next draw.
pub fn recall(edit db: State, edit tx: Tx, week: Week) {
  borrower_id = db.loans.get(week)?.borrower_id else panic("it has just been put in doubt")
  notices.queue_mail(edit tx, borrower_id, week)

  // Someone who has left would win a week that nobody could use.
  if tx.members.get(borrower_id)?.disabled == false {
    enter_for_repeat(edit db, borrower_id, tx.now)
  }
}

fn enter_for_repeat(edit db: State, member_id: Str, now: Moment) {
  week = calendar.next_to_close(now)
  if access.has_closed(db, week, now) or db.entries.has((week, member_id)) { return }
  db.entries.insert((week, member_id), Entry { is_automatic: true })
}
