// Tells a member by email that she has won a week. A mail can wait for days, so it goes by how
// things stand as it's sent.
import time
import server/backend { Tx }
import server/jobs
import ../share/calendar { Week }
import ./giving_up
import ./mail_settings
import ./member_mail
import ./state { database }

// Each job holds a week that has been drawn.
data Wins {}
Wins is jobs.Queue { name = "win-mails" }

pub inline fn queue_win(edit tx: Tx, winner_id: Str, week: Week) {
  Wins {}.add(edit tx, winner_id, "{week}")
}

pub fn add_jobs(edit router: backend.Router) {
  router.background(() => Wins {}.run_calls(database, :one_peer, send_win, member_mail.until_sent))
}

fn send_win(job: jobs.Job<Text>) {
  db = database.state()
  week = time.Date.parse(job.value) else panic("queue_win wrote a date")
  draw = db.draws.get(week) else panic("a draw is never removed")
  winner = database.members().get(draw.winner.member_id) else return
  link: Href = "{mail_settings.site_url()}/weeks/{week}"
  advice = if giving_up.refusal(db, winner.id, week, Clock.now()) is none {
    "If you can't use it, you can give it up here:"
  } else {
    "You can see what has become of it here:"
  }

  text = """
    You won the draw for the reference gauge, for the week of {week}.

    {advice}

    {link}
    """

  member_mail.send(job, winner, "You've won the week of {week}", text)
}
