// Sends a member the mail that a job has written for her.
import error
import smtp
import server/jobs
import server/mail
import server/members { Member }
import ./mail_settings

// These have to arrive, so they're tried until they do, even if mail isn't set up yet.
pub const until_sent = jobs.Options { give_up: :not_ever }

// A member who can't sign in is told this, in place of anything that she could do there.
pub const ask_a_custodian = "Your account is disabled, so ask a custodian to enable it"

pub fn send(job: jobs.Job<Text>, member: Member, subject: Str, text: Str) {
  address = smtp.Address.parse_international(member.name)
    else fail jobs.give_up(error.other("the member's address can't be mailed"))

  mailer = mail_settings.mailer()
  message = smtp.Mail {
    sender: smtp.Mailbox { name: "Reference Gauge Draw", address: mailer.sender },
    to: [smtp.Mailbox { name: "", address }],
    subject,
    text,
  }

  jobs.require_sent(mail.try_send_smtp(mailer.relay, job.idempotency_key, message))
}
