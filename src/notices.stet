// The notice that tells a borrower that her work is in doubt, until she says that she has read it.
import calls
import server/backend { User }
import ../share/bench { Bar }
import ../share/calendar { Week }
import ./access
import ./doubts
import ./loans
import ./spending
import ./state { State }

pub data Notice {
  key week: Week,
  kept_until: Moment?,  // if she brought the gauge back late
  found_at: Moment,
  error: Bar,
  lots_back: Int,
}

// Returns none unless that week's loan is in doubt.
pub fn notice(db: State, week: Week) -> Notice? {
  loan = try db.loans.get(week)
  if loan.status is not :in_doubt { return none }

  failure =
    try db.checks.get(doubts.check_that_clears_or_doubts(db, (try loan.handover).check_number))
  spent = spending.by_borrower(try db.draws.get(week), loan)
  Notice {
    week,
    kept_until: loans.late_return(week, loan),
    found_at: failure.at,
    error: failure.true_readings().worst_error(),
    lots_back: spent.stake.extra_lots,
  }
}

export query unread(user: User, db: State) -> List<Notice> {
  db.loans.all_with_key(it => it.unread_by, user.id).keys().filter_map(week => notice(db, week))
}

export mutation mark_read(user: User, edit db: State, week: Week) {
  var loan = access.own_loan(db, user, week) else fail calls.not_found("That isn't your loan.")
  if loan.status is not :in_doubt { fail calls.invalid("That loan isn't in doubt.") }

  loan.is_notice_read = true
  db.loans.put(week, loan)
}
