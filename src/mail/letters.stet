// What the three mails about a week say. A mail can wait for days, so each goes by how things stand
// as it's sent. None has her job note, since mail passes through other people's hands.
import time
import server/members { Member }
import ../../share/bench
import ../../share/calendar { Week }
import ../../share/wording
import ../access
import ../giving_up
import ../notices { Notice }
import ../offers
import ../standings
import ../state { State }
import ./mail_settings

pub data Letter { subject: Text, text: Text }

// A member who can't sign in is told this, in place of anything that she could do there.
const ask_a_custodian = "Your account is disabled, so ask a custodian to enable it"

pub fn win(db: State, winner: Member, week: Week, now: Moment) -> Letter {
  link: Href = "{mail_settings.site_url()}/weeks/{week}"
  advice: Text = if winner.disabled {
    "{ask_a_custodian}. The week's page is here:"
  } else if giving_up.refusal(db, winner.id, week, now) is none {
    "If you can't use it, you can give it up here:"
  } else {
    "You can see what has become of it here:"
  }

  text = """
    You won the draw for the reference gauge, for the week of {week}.

    {advice}

    {link}
    """

  Letter { subject: "You've won the week of {week}", text }
}

// Returns none if her offer has closed.
pub fn offer(db: State, standby: Member, week: Week, now: Moment) -> Letter? {
  open = try offers.open_to(db, standby.id, week, now)
  link: Href = "{mail_settings.site_url()}/"
  deadline = "{clock_time(open.deadline)} UTC on {time.date(open.deadline)}"
  price = "As things stand, you'd spend {wording.cost(open.extra_lots, open.has_priority)}."
  terms = if standby.disabled {
    "The offer is open until {deadline}. {ask_a_custodian} if you'd like the week. {price}"
  } else {
    "You can take the week until {deadline}. {price} Declining costs nothing."
  }

  text = """
    The winner of the week of {week} has given up the reference gauge, and you're the next standby.

    {terms}

    {link}
    """

  Letter { subject: "You're offered the week of {week}", text }
}

// As in "09:05".
fn clock_time(at: Moment) -> Text {
  shown = time.time_of_day(at)
  "{shown.hour.zero_pad(2)}:{shown.minute.zero_pad(2)}"
}

pub fn doubt(db: State, borrower: Member, week: Week, now: Moment) -> Letter {
  found = notices.notice(db, week) else panic("a doubt is never lifted")
  link: Href = "{mail_settings.site_url()}/"
  overrun: Text = if found.kept_until is some(at) {
    ", and had it until {time.date(at)}"
  } else {
    ""
  }

  text = """
    The reference gauge has failed a bench check. It was out by {found.error.abs()} bar, and the tolerance is {bench.tolerance}.

    You borrowed it in the week of {week}{overrun}. That was after its last good check, so the work that you did with it is in doubt.

    {wording.amends_by_mail(found.lots_back)} {next_step(db, borrower, now)}

    {link}
    """

  Letter { subject: doubt_subject(found), text }
}

fn doubt_subject(found: Notice) -> Text {
  at = found.kept_until else return "Your work in the week of {found.week} is in doubt"
  "Your work from {found.week} to {time.date(at)} is in doubt"
}

fn next_step(db: State, borrower: Member, now: Moment) -> Text {
  if borrower.disabled {
    is_owed = standings.stake_of(db, borrower.id).has_priority
    wish = if is_owed { "that loan" } else { "to sign in" }
    return "{ask_a_custodian} if you'd like {wish}:"
  }

  next = access.next_open(db.draws, now)
  if db.entries.has((next, borrower.id)) {
    "You're entered for the week of {next}, so please withdraw if you can't use it:"
  } else {
    "You aren't entered for the next draw. You can see your chances, and enter, here:"
  }
}
