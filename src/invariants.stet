// What's true of the saved rows at all times. Every change is proved to keep it so, apart from the
// sample. That, and the rows that a new build starts with, are tested by the functions here.
import ../share/calendar { Week }
import ./ledger
import ./lottery { Stake }
import ./rules
import ./standings { Standings }
import ./state { Draw, Loan, State }

pub spec fn is_valid(db: State) -> Bool {
  each_draw_has_its_loan(db)
    and nobody_is_drawn_twice(db)
    and nobody_is_overdrawn(db)
    and each_loan_followed_a_pass(db)
    and no_doubt_is_missed(db)
}

// Each draw has a loan, and there are no other loans. It's in the name of the standby who spent
// her lots to take it, or else its winner's.
pub spec fn each_draw_has_its_loan(db: State) -> Bool {
  every week: Week { is_its_loan(db.draws.row(week), db.loans.row(week)) }
}

pub fn loans_match_draws(db: State) -> Bool {
  claim if result { each_draw_has_its_loan(db) }

  weeks = db.draws.keys_in(:all) + db.loans.keys_in(:all)
  weeks.all(week => is_its_loan(db.draws.get(week), db.loans.get(week)))
}

fn is_its_loan(draw: Draw?, loan: Loan?) -> Bool {
  (some(made), some(it)) = (draw, loan) else return draw is none and loan is none
  it.borrower_id == (it.taken_with()?.member_id else made.winner.member_id)
}

// The code and the rules both take the count of checks for the latest one's number.
pub spec fn each_loan_followed_a_pass(db: State) -> Bool {
  has_no_gaps = every number: Int {
    if db.checks.row(number) is not none { 1 <= number <= db.checks.count_in(:all) }
  }

  has_no_gaps and every week: Week {
    if db.loans.row(week)?.handover is some(handover) {
      db.checks.row(handover.check_number) is some(check) and check.readings.passes()
    }
  }
}

pub fn checks_cover_loans(db: State) -> Bool {
  claim if result { each_loan_followed_a_pass(db) }

  db.checks.keys_in(:all).all(number => 1 <= number <= db.checks.size())
    and db.loans.all().values().all(loan => {
      handover = loan.handover else return true
      db.checks.get(handover.check_number) is some(check) and check.readings.passes()
    })
}

// A loan is in doubt unless the check before it is still good, and so is the next, if there is one.
pub spec fn no_doubt_is_missed(db: State) -> Bool {
  every week: Week {
    if db.loans.row(week) is some(loan) and loan.handover is some(handover) {
      number = handover.check_number
      is_cleared = number >= db.checks.size() or rules.is_good(db, number + 1)
      loan.status is :in_doubt or (rules.is_good(db, number) and is_cleared)
    }
  }
}

pub fn doubts_cover_failures(db: State) -> Bool {
  claim if result { no_doubt_is_missed(db) }

  db.loans.all().values().all(loan => {
    number = loan.handover?.check_number else return true
    is_cleared = number >= db.checks.size() or rules.is_good(db, number + 1)
    loan.status is :in_doubt or (rules.is_good(db, number) and is_cleared)
  })
}

// Whatever mix of failures and corrections has left the gauge failed, a loan that isn't in doubt
// has a later check that's still good.
pub proof fn failures_reach_the_last_good_check(db: State, week: Week) {
  require is_valid(db) and not rules.is_good(db, db.checks.size())
  claim if db.loans.row(week) is some(loan) and loan.handover is some(handover) {
    number = handover.check_number
    loan.status is :in_doubt or (number < db.checks.size() and rules.is_good(db, number + 1))
  }
}

// Someone who was in one draw twice would be charged, and refunded, twice for it.
pub spec fn nobody_is_drawn_twice(db: State) -> Bool {
  every week: Week {
    if db.draws.row(week) is some(draw) { draw.stakes.all_distinct(stake => stake.member_id) }
  }
}

pub fn entrants_are_distinct(db: State) -> Bool {
  claim if result { nobody_is_drawn_twice(db) }

  db.draws.all().values().all(draw => are_distinct(draw.stakes))
}

fn are_distinct(stakes: [Stake]) -> Bool {
  claim result == stakes.all_distinct(stake => stake.member_id)

  for at, stake in stakes {
    if stakes[..at].any(earlier => earlier.member_id == stake.member_id) { return false }
  }

  true
}

// Nobody has spent a lot, or used a repeat loan, that she didn't have.
pub spec fn nobody_is_overdrawn(db: State) -> Bool {
  opaque
  every id: Text {
    ledger.extra_lots(db, id) >= 0 and ledger.repeats_owed(db, id) >= 0
  }
}

pub fn standings_are_covered(db: State) -> Bool {
  claim if result and nobody_is_drawn_twice(db) { nobody_is_overdrawn(db) }

  Standings(db).has_nothing_below_zero()
}

// Unless a week is drawn or taken, lots could only be lost by taking a refund back.
pub proof fn only_a_new_loan_spends(before: State, after: State) {
  spec keeps_refunds = every week: Week {
    (was, loan) = (before.loans.row(week), after.loans.row(week))
    is_refunded = was?.status is some(:in_doubt | :called_off)
    stays_so = loan?.status == was?.status or loan?.status == :in_doubt
    (not is_refunded or (stays_so and loan?.release == was?.release))
      and (was?.release is none or loan?.release?.is_refunded == was?.release?.is_refunded)
      and loan?.taken_with() == was?.taken_with()
  }

  claim if identical(after.draws, before.draws) and keeps_refunds and nobody_is_overdrawn(before) {
    nobody_is_overdrawn(after)
  }

  if not keeps_refunds { return }
  prove every id: Text {
    every (week, draw) in before.draws.entries() {
      (was, loan) = (before.loans.row(week), after.loans.row(week))
      ledger.lots_from(draw, was, id) <= ledger.lots_from(draw, loan, id)
        and ledger.repeats_from(draw, was, id) <= ledger.repeats_from(draw, loan, id)
    }
  }
}

// A draw takes from its winner just what she holds, and from nobody else.
pub proof fn a_draw_spends_what_is_held(before: State, after: State, week: Week) {
  require before.draws.row(week) is none
  require after.draws.differs_only_at(before.draws, week)
  require after.loans.differs_only_at(before.loans, week)

  spec is_fair = after.draws.row(week) is some(made)
    and ledger.is_held(before, made.winner)
    and after.loans.row(week)?.release is none
  claim if nobody_is_overdrawn(before) and is_fair { nobody_is_overdrawn(after) }

  draw = after.draws.row(week) else return
  earlier = before.draws.entries()
  loan = after.loans.row(week)
  prove every (other, _) in earlier { after.loans.row(other) == before.loans.row(other) }

  prove every id: Text {
    ledger.lots_over(earlier, after, id) == ledger.extra_lots(before, id)
  }

  prove every id: Text {
    ledger.repeats_over(earlier, after, id) == ledger.repeats_owed(before, id)
  }

  prove every id: Text {
    ledger.extra_lots(after, id)
      == ledger.lots_over(earlier, after, id) + ledger.lots_from(draw, loan, id)
  }

  prove every id: Text {
    ledger.repeats_owed(after, id)
      == ledger.repeats_over(earlier, after, id) + ledger.repeats_from(draw, loan, id)
  }
}
