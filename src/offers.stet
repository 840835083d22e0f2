// A week that has been given up is offered to its standbys, one at a time.
import calls { Seen }
import error
import server/backend { Now, Tx, User }
import server/jobs
import ../share/calendar { Week }
import ./access
import ./invariants
import ./loans
import ./mail/week_mail
import ./schedule
import ./standings
import ./state { database, Fate, Loan, Offer, Release, State }

const time_to_answer = 24h

// An offer to the standby at `place`, unless there's none or the week is over.
pub fn offer_to(db: State, week: Week, place: Size, now: Moment) -> Fate {
  draw = db.draws.get(week) else panic("only a week that was won is given up")
  if place >= draw.standbys.size or now >= calendar.ends(week) { return :untaken }

  :offered(Offer { place, deadline: min(now + time_to_answer, calendar.ends(week)) })
}

// Ends the current offer, and makes the next.
pub fn move_on(edit db: State, week: Week, now: Moment) {
  loan = loans.loan_of(db, week)
  (some(release), some(offer)) = (loan.release, loan.offer()) else panic("it's on offer")
  fate = offer_to(db, week, offer.place + 1, now)
  db.loans.put(week, Loan { ..loan, release: Release { ..release, fate } })
}

// Makes the week's loan hers, which is what spends her lots (see standings.stet).
pub fn give_to(edit db: State, week: Week, standby_id: Str) {
  claim if invariants.is_valid(old db) { invariants.nobody_is_overdrawn(db) }

  loan = loans.loan_of(db, week)
  (some(release), some(_)) = (loan.release, loan.offer()) else panic("it's on offer")
  fate: Fate = :taken(standings.stake_of(db, standby_id))
  db.loans.put(week, Loan {
    ..loan,
    borrower_id: standby_id,
    is_automatic: false,
    status: :reserved,
    release: Release { ..release, fate },
  })
}

// An offer as its standby sees it, with what she'd spend if she took it now.
pub data OpenOffer { key week: Week, deadline: Moment, extra_lots: Int, has_priority: Bool }

pub fn open_to(db: State, member_id: Str, week: Week, now: Moment) -> OpenOffer? {
  deadline = (try access.own_offer(db, member_id, week, now)).deadline
  stake = standings.stake_of(db, member_id)
  OpenOffer { week, deadline, extra_lots: stake.extra_lots, has_priority: stake.has_priority }
}

export query mine(user: User, db: State, now: Now) -> List<OpenOffer> {
  db.loans.all_by(it => it.offered).keys().filter_map(week => open_to(db, user.id, week, now))
}

const not_open = "You have no open offer of that week."

export mutation accept(user: User, edit db: State, edit tx: Tx, seen: Seen<OpenOffer>) {
  schedule.check_caught_up(db, tx.now)
  week = seen.value.week
  current = open_to(db, user.id, week, tx.now) else fail calls.invalid(not_open)
  seen.check_unchanged(
    current,
    message: "Your lots have changed since you looked. See what you'd spend now.",
  )

  give_to(edit db, week, user.id)
}

export mutation decline(user: User, edit db: State, edit tx: Tx, week: Week) {
  if access.own_offer(db, user.id, week, tx.now) is none { fail calls.invalid(not_open) }

  move_on(edit db, week, tx.now)
  week_mail.queue_offer(edit tx, db, week)
}

pub fn add_jobs(edit router: backend.Router) {
  router.background(() => {
    jobs.when_due(database, db => db.loans.times(it => it.offer_ends), run_out)
  })
}

// The next offer counts from now and not from the deadline, so an outage costs its standby nothing.
fn run_out(edit db: State, edit tx: Tx, week: Week) {
  offer = loans.loan_of(db, week).offer() else panic("only an offer is due to run out")
  if tx.now < offer.deadline { fail error.other("offers: this offer hasn't run out yet") }

  move_on(edit db, week, tx.now)
  week_mail.queue_offer(edit tx, db, week)
}
