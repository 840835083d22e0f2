// Telling a borrower that her work is in doubt, on her first screen and by email.
import calls
import time
import server/backend { Tx, User }
import server/jobs
import server/members { Member }
import ../share/bench { Bar }
import ../share/calendar { Week }
import ./access
import ./doubts
import ./loans
import ./mail_settings
import ./member_mail
import ./spending
import ./standings
import ./state { database, State }

pub data Notice {
  key week: Week,
  kept_until: Moment?,  // if she brought the gauge back late
  found_at: Moment,
  error: Bar,
  lots_back: Int,
}

// Returns none unless that week's loan is in doubt.
fn notice(db: State, week: Week) -> Notice? {
  loan = try db.loans.get(week)
  if loan.status is not :in_doubt { return none }

  failure =
    try db.checks.get(doubts.check_that_clears_or_doubts(db, (try loan.handover).check_number))
  spent = spending.by_borrower(try db.draws.get(week), loan)
  Notice {
    week,
    kept_until: loans.late_return(week, loan),
    found_at: failure.at,
    error: failure.true_readings().worst_error(),
    lots_back: spent.stake.extra_lots,
  }
}

export query unread(user: User, db: State) -> List<Notice> {
  db.loans.all_with_key(it => it.unread_by, user.id).keys().filter_map(week => notice(db, week))
}

export mutation mark_read(user: User, edit db: State, week: Week) {
  var loan = access.own_loan(db, user, week) else fail calls.not_found("That isn't your loan.")
  if loan.status is not :in_doubt { fail calls.invalid("That loan isn't in doubt.") }

  loan.is_notice_read = true
  db.loans.put(week, loan)
}

// ## By email

// Each job holds the week of a loan that's in doubt.
data Mails {}
Mails is jobs.Queue { name = "doubt-mails" }

pub inline fn queue_mail(edit tx: Tx, borrower_id: Str, week: Week) {
  Mails {}.add(edit tx, borrower_id, "{week}")
}

pub fn add_jobs(edit router: backend.Router) {
  router.background(() => Mails {}.run_calls(database, :one_peer, send, member_mail.until_sent))
}

fn send(job: jobs.Job<Text>) {
  db = database.state()
  week = time.Date.parse(job.value) else panic("queue_mail wrote a date")
  (some(loan), some(found)) =
    (db.loans.get(week), notice(db, week)) else panic("a doubt is never lifted")
  borrower = database.members().get(loan.borrower_id) else return
  text = mail_text(found, next_step(db, borrower, Clock.now()), mail_settings.site_url())
  member_mail.send(job, borrower, mail_subject(found), text)
}

fn mail_subject(found: Notice) -> Text {
  at = found.kept_until else return "Your work in the week of {found.week} is in doubt"
  "Your work from {found.week} to {time.date(at)} is in doubt"
}

// A mail can wait for days, so this goes by how things stand as it's sent.
fn next_step(db: State, borrower: Member, now: Moment) -> Text {
  if borrower.disabled {
    is_owed = standings.stake_of(db, borrower.id).has_priority
    wish = if is_owed { "that loan" } else { "to sign in" }
    return "{member_mail.ask_a_custodian} if you'd like {wish}:"
  }

  next = access.next_open(db.draws, now)
  if db.entries.has((next, borrower.id)) {
    "You're entered for the week of {next}, so please withdraw if you can't use it:"
  } else {
    "You aren't entered for the next draw. You can see your chances, and enter, here:"
  }
}

// Her job note is left out, since mail passes through other people's hands.
fn mail_text(found: Notice, advice: Str, site_url: Href) -> Text {
  link: Href = "{site_url}/"
  overrun: Text = if found.kept_until is some(at) {
    ", and had it until {time.date(at)}"
  } else {
    ""
  }

  """
    The reference gauge has failed a bench check. It was out by {found.error.abs()} bar, and the tolerance is {bench.tolerance}.

    You borrowed it in the week of {found.week}{overrun}. That was after its last good check, so the work that you did with it is in doubt.

    {amends(found.lots_back)} {advice}

    {link}
    """
}

fn amends(lots_back: Int) -> Text {
  if lots_back == 0 {
    return "You had spent no extra lots, and were given priority for a repeat loan."
  }

  spent = lots_back.with_noun("extra lot", "extra lots")
  "You were given back the {spent} that you spent, and priority for a repeat loan."
}
