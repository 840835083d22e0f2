// Reading the mail that the server has sent since a checkpoint.
import server/scenarios {
  becomes_true, Checkpoint, checkpoint, last_as_reply, OutgoingCall, Reply, set_peer, wait,
}

pub fn all_mail(since: Checkpoint) -> List<OutgoingCall> { since.outgoing_calls("MAIL") }

pub fn mail_to(since: Checkpoint, name: Str) -> List<OutgoingCall> {
  since.outgoing_calls("MAIL {name.lower_ascii()}@example.com")
}

// Her newest mail that has these words in its subject.
pub fn last_mail(since: Checkpoint, name: Str, about: Str = "") -> Reply {
  last_as_reply(mail_to(since, name).filter(it => it.header("subject").contains(about)))
}

// How many mails Ann, Bo and Cy have been sent.
pub fn mail_counts(since: Checkpoint) -> List<Int> {
  wait(10s)
  ["ann", "bo", "cy"].map(name => Int(mail_to(since, name).size))
}

// Ends an outage of the relay, waits for the mail that it held up, and returns a checkpoint from
// before that was sent.
pub fn restore_relay() -> Checkpoint {
  since = checkpoint()
  set_peer("smtp", :ok)
  wait(15m)
  since
}

// Waits for her link to choose a password, and returns the code at its end.
pub fn mailed_code(name: Str, since: Checkpoint) -> Text {
  expect becomes_true(20s, () => not mail_to(since, name).is_empty())
  link = copy last_mail(since, name).body.lines()[0]
  Text(link.cut('#').1 else panic("the link ends in a code"))
}
