// A winner gives up a week that she can't use.
import calls { Seen }
import server/backend { Now, Tx, User }
import ../share/calendar { Week }
import ./access
import ./gauge
import ./loans
import ./mail/week_mail
import ./offers
import ./schedule
import ./state { Loan, Release, State }

// Why she can't give this week up now, or none if she can.
pub fn refusal(db: State, member_id: Str, week: Week, now: Moment) -> Text? {
  if not access.has_won(db, member_id, week) { return "Only a week's winner can give it up." }

  loan = loans.loan_of(db, week)
  if loan.release is not none { return "You've already given that week up." }
  loans.obstacle(week, loan, now).map(why => Text(why.reason()))
}

// What she spent on the week, and whether giving it up now would bring that back.
pub data Terms { week: Week, extra_lots: Int, has_priority: Bool, is_refunded: Bool }

fn Terms.new(db: State, week: Week) -> Terms {
  draw = db.draws.get(week) else panic("she has won it")
  is_refunded = loans.loan_of(db, week).is_automatic
    or draw.drawn_at >= calendar.starts(week)
    or gauge.hold(db) == :failed

  Terms {
    week,
    extra_lots: draw.winner.extra_lots,
    has_priority: draw.winner.has_priority,
    is_refunded,
  }
}

// Returns none unless the user can give this week up.
export query terms(user: User, db: State, now: Now, week: Week) -> Terms? {
  if refusal(db, user.id, week, now) is none { Terms(db, week) } else { none }
}

export mutation confirm(user: User, edit db: State, edit tx: Tx, seen: Seen<Terms>) {
  schedule.check_caught_up(db, tx.now)
  week = seen.value.week
  if refusal(db, user.id, week, tx.now) is some(why) { fail calls.invalid(why) }

  seen.check_unchanged(
    Terms(db, week),
    message: "The gauge has been checked since you looked. See what you'd get back now.",
  )

  release_week(edit db, week, tx.now)
  week_mail.queue_offer(edit tx, db, week)
}

// Gives the week up, and offers it to the first standby.
pub fn release_week(edit db: State, week: Week, now: Moment) {
  fate = offers.offer_to(db, week, 0, now)
  release = Release { is_refunded: Terms(db, week).is_refunded, fate }
  db.loans.put(week, Loan { ..loans.loan_of(db, week), status: :given_up, release })
}
