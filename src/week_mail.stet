// Tells a member by email that she has won a week, or is offered one. A mail can wait for days, so
// it goes by how things stand as it's sent.
import time
import server/backend { Tx }
import server/jobs
import ../share/calendar { Week }
import ../share/cost
import ./access
import ./giving_up
import ./mail_settings
import ./member_mail
import ./offers
import ./state { database, State }

// Each job holds a week that has been drawn.
data Wins {}
Wins is jobs.Queue { name = "win-mails" }

pub inline fn queue_win(edit tx: Tx, winner_id: Str, week: Week) {
  Wins {}.add(edit tx, winner_id, "{week}")
}

// Each job holds a week and a standby's id, with a space between them.
data Offers {}
Offers is jobs.Queue { name = "offer-mails" }

// Call this whenever a week's offer has moved on. It does nothing if there was no standby left.
pub inline fn queue_offer(edit tx: Tx, db: State, week: Week) {
  if access.offered_to(db, week) is some(id) { Offers {}.add(edit tx, id, "{week} {id}") }
}

pub fn add_jobs(edit router: backend.Router) {
  router.background(
    () => Offers {}.run_calls(database, :one_peer, send_offer, member_mail.until_sent)
  )
  router.background(() => Wins {}.run_calls(database, :one_peer, send_win, member_mail.until_sent))
}

fn send_win(job: jobs.Job<Text>) {
  db = database.state()
  week = time.Date.parse(job.value) else panic("queue_win wrote a date")
  draw = db.draws.get(week) else panic("a draw is never removed")
  winner = database.members().get(draw.winner.member_id) else return
  link: Href = "{mail_settings.site_url()}/weeks/{week}"
  advice: Text = if winner.disabled {
    "{member_mail.ask_a_custodian}. The week's page is here:"
  } else if giving_up.refusal(db, winner.id, week, Clock.now()) is none {
    "If you can't use it, you can give it up here:"
  } else {
    "You can see what has become of it here:"
  }

  text = """
    You won the draw for the reference gauge, for the week of {week}.

    {advice}

    {link}
    """

  member_mail.send(job, winner, "You've won the week of {week}", text)
}

fn send_offer(job: jobs.Job<Text>) {
  (date, some(id)) = job.value.cut(' ') else panic("queue_offer wrote an id")
  week = time.Date.parse(date) else panic("queue_offer wrote a date")
  offer = offers.open_to(database.state(), id, week, Clock.now()) else return
  standby = database.members().get(id) else return
  link: Href = "{mail_settings.site_url()}/"
  deadline = "{clock_time(offer.deadline)} UTC on {time.date(offer.deadline)}"
  price = "As things stand, you'd spend {cost.text(offer.extra_lots, offer.has_priority)}."
  terms = if standby.disabled {
    "The offer is open until {deadline}. {member_mail.ask_a_custodian} if you'd like the week. {price}"
  } else {
    "You can take the week until {deadline}. {price} Declining costs nothing."
  }

  text = """
    The winner of the week of {week} has given up the reference gauge, and you're the next standby.

    {terms}

    {link}
    """

  member_mail.send(job, standby, "You're offered the week of {week}", text)
}

// As in "09:05".
fn clock_time(at: Moment) -> Text {
  shown = time.time_of_day(at)
  "{shown.hour.zero_pad(2)}:{shown.minute.zero_pad(2)}"
}
