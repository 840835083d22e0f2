// Queues and sends the three mails about a week. letters.stet has their words.
import error
import smtp
import time
import server/backend { Tx }
import server/jobs
import server/mail
import server/members { Member }
import ../../share/calendar { Week }
import ../access
import ../loans
import ../state { database, State }
import ./letters { Letter }
import ./mail_settings

// Each job holds a week, and an offer's adds a space and the standby's id. A mail may be waiting in
// the saved data, so a later build has to keep that form, and these names.
data Wins {}
Wins is jobs.Queue { name = "win-mails" }

data Offers {}
Offers is jobs.Queue { name = "offer-mails" }

data Doubts {}
Doubts is jobs.Queue { name = "doubt-mails" }

pub inline fn queue_win(edit tx: Tx, winner_id: Str, week: Week) {
  Wins {}.add(edit tx, winner_id, "{week}")
}

// Call this whenever a week's offer has moved on. It does nothing if there was no standby left.
pub inline fn queue_offer(edit tx: Tx, db: State, week: Week) {
  if access.offered_to(db, week) is some(id) { Offers {}.add(edit tx, id, "{week} {id}") }
}

pub inline fn queue_doubt(edit tx: Tx, borrower_id: Str, week: Week) {
  Doubts {}.add(edit tx, borrower_id, "{week}")
}

type Topic = win | offer | doubt

pub fn add_jobs(edit router: backend.Router) {
  router.background(() => run(Wins {}, :win))
  router.background(() => run(Offers {}, :offer))
  router.background(() => run(Doubts {}, :doubt))
}

// These have to arrive, so they're tried until they do, even if mail isn't set up yet.
fn run<Q: jobs.Queue of Text>(queue: Q, topic: Topic) {
  queue.run_calls(database, :one_peer, job => send(job, topic), jobs.Options { give_up: :not_ever })
}

fn send(job: jobs.Job<Text>, topic: Topic) {
  (db, now) = (database.state(), Clock.now())
  (date, standby_id) = job.value.cut(' ')
  week = time.Date.parse(date) else panic("each job begins with a date")
  member_id: Text = match topic {
    :win => db.draws.get(week)?.winner.member_id else panic("a draw is never removed")
    :offer => standby_id else panic("queue_offer wrote an id")
    :doubt => loans.borrower_of(db, week)
  }

  member = database.members().get(member_id) else return
  letter = match topic {
    :win => letters.win(db, member, week, now)
    :offer => letters.offer(db, member, week, now) else return
    :doubt => letters.doubt(db, member, week, now)
  }

  post(letter, member, job.idempotency_key)
}

fn post(letter: Letter, member: Member, idempotency_key: Str) {
  address = smtp.Address.parse_international(member.name)
    else fail jobs.give_up(error.other("the member's address can't be mailed"))

  mailer = mail_settings.mailer()
  message = smtp.Mail {
    sender: smtp.Mailbox { name: "Reference Gauge Draw", address: mailer.sender },
    to: [smtp.Mailbox { name: "", address }],
    subject: letter.subject,
    text: letter.text,
  }

  jobs.require_sent(mail.try_send_smtp(mailer.relay, idempotency_key, message))
}
