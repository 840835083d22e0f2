// What the server does by itself: it draws each week as it closes, and lets a loan lapse if its
// week ends without a handover.
import calls
import error
import server/backend
import server/jobs
import server/saved_state { Tx }
import ../share/calendar { Week }
import ./invariants
import ./lapses
import ./loans
import ./lottery
import ./mail/week_mail
import ./rules
import ./standings
import ./state { database, Draw, Loan, State }

pub fn add_jobs(edit router: backend.Router) {
  router.background(() => {
    jobs.when_due(database, db => db.entries.times(it => it.closes), draw_at_closing)
  })

  router.background(() => {
    jobs.when_due(database, db => db.loans.times(it => it.lapses), lapse_at_end)
  })
}

fn draw_at_closing(edit db: State, edit tx: Tx, entry: (Week, Text)) {
  // The lot is one random number, which could have been any of those in the drum.
  claim before draw(drawn_from, drawn_week, lot, _, _) {
    last Random.below(count) returned picked
      and picked == lot
      and count == lottery.drum(standings.stakes(drawn_from, drawn_week)).sum()
  }

  (week, _) = entry
  wait_for_turn(db, calendar.closes(week), tx.now)
  lot = Random.below(lottery.drum(standings.stakes(db, week)).sum())
  draw(edit db, week, lot, tx.now, count => Random.below(count))
  week_mail.queue_win(edit tx, loans.borrower_of(db, week), week)
}

// Gives the week to whoever holds `lot`. `pick` chooses the lot for each standby's place.
pub fn draw(edit db: State, week: Week, lot: Size, now: Moment, pick: fn(Size) -> Size) {
  claim db.draws.differs_only_at((old db).draws, week)
  claim db.draws.row(week) is some(made) and made.stakes == standings.stakes(old db, week)
  claim if invariants.is_valid(old db) { invariants.nobody_is_overdrawn(db) }

  stakes = standings.stakes(db, week)
  winner = lottery.winner(stakes, lot) else panic("the lot is one of those in the drum")
  is_automatic = db.entries.get((week, winner.member_id))?.is_automatic == true
  standbys = lottery.standby_order(stakes.filter(it => it.member_id != winner.member_id), pick)
  db.loans.insert(week, Loan { borrower_id: winner.member_id, is_automatic })
  db.draws.insert(week, Draw { drawn_at: now, stakes, lot, winner, standbys })
  for stake in stakes {
    invariant every key: (Week, Text) {
      db.entries.row(key) == (old db).entries.row(key)
        or (key.0 == week and db.entries.row(key) is none)
    }

    db.entries.remove((week, stake.member_id))
  }

  proof invariants.a_draw_spends_what_is_held(old db, db, week)
}

fn lapse_at_end(edit db: State, edit tx: Tx, week: Week) {
  wait_for_turn(db, calendar.ends(week), tx.now)
  lapses.lapse(edit db, week)
}

// When the earliest of the work that's still to do is due.
fn next_due(db: State) -> Moment? {
  claim every moment: Moment {
    if not (result is some(due) and due < moment) { rules.is_settled_until(db, moment) }
  }

  closing = db.entries.keys_in(:all).map(key => calendar.closes(key.0))
  lapsing = db.loans.all_by(it => it.reserved).keys().map(calendar.ends)
  (closing + lapsing).min()
}

// After an outage several steps are due at once, and each one changes the lots for the next. A step
// that fails here is tried again.
fn wait_for_turn(db: State, due: Moment, now: Moment) {
  if now < due or (next_due(db) is some(earliest) and earliest < due) {
    fail error.other("schedule: this step has to wait for its turn")
  }
}

// A custodian's work, and giving up or taking a week, wait for any step that's overdue, so that
// they can't change its outcome.
pub fn check_caught_up(db: State, now: Moment) {
  if next_due(db) is some(due) and due <= now {
    fail calls.invalid("The server is still settling a week. Try again in a minute.")
  }
}
