// What's true of the saved rows at all times. Every change is proved to keep it so, apart from the
// sample. That, and the rows that a new build starts with, are tested by the functions here.
import ../share/calendar { Week }
import ./lottery { Stake }
import ./state { State }

pub spec fn is_valid(db: State) -> Bool { each_draw_has_its_loan(db) and nobody_is_drawn_twice(db) }

pub proof fn new_state_is_valid() { claim is_valid(State {}) }

// Each draw has a loan, which is its winner's, and there are no other loans.
pub spec fn each_draw_has_its_loan(db: State) -> Bool {
  every week: Week {
    db.loans.row(week)?.borrower_id == db.draws.row(week)?.winner.member_id
  }
}

pub fn loans_match_draws(db: State) -> Bool {
  claim if result { each_draw_has_its_loan(db) }

  weeks = db.draws.keys_in(:all) + db.loans.keys_in(:all)
  weeks.all(week => db.loans.get(week)?.borrower_id == db.draws.get(week)?.winner.member_id)
}

// Someone who was in one draw twice would be charged, and refunded, twice for it.
pub spec fn nobody_is_drawn_twice(db: State) -> Bool {
  every week: Week {
    if db.draws.row(week) is some(draw) { draw.stakes.all_distinct(stake => stake.member_id) }
  }
}

pub fn entrants_are_distinct(db: State) -> Bool {
  claim if result { nobody_is_drawn_twice(db) }

  db.draws.all().values().all(draw => are_distinct(draw.stakes))
}

fn are_distinct(stakes: [Stake]) -> Bool {
  claim result == stakes.all_distinct(stake => stake.member_id)

  for at, stake in stakes {
    if stakes[..at].any(earlier => earlier.member_id == stake.member_id) { return false }
  }

  true
}
