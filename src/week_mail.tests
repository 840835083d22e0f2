import server/scenarios { checkpoint, kill, set_peer, start, wait }
import ./helpers/accounts { id_of, signed_in }
import ./helpers/clock { close_week }
import ./helpers/mailbox { all_mail, last_mail, mail_counts, restore_relay }
import ./helpers/steps { enter, give_up, lend, say_yes, win, write_note }
import ./helpers/stories { Cast }
import ./main { play_rigged }
import ./people

with scenarios

test "only the winner is mailed, once, and her note isn't in it" {
  play_rigged(() => {
    cast = Cast([3, 2, 1])
    cast.enter_all(2)
    write_note(cast.ann, 2, "Boiler house")
    since = checkpoint()
    close_week(2)
    expect mail_counts(since) == [1, 0, 0] and since.places_reached("Boiler house").is_empty()

    sent = last_mail(since, "ann")
    expect sent.header("subject") == "You've won the week of 2027-03-15"
    expect sent.contains("you can give it up")
      and sent.contains("https://app.example/weeks/2027-03-15")
  })
}

test "a winner's mail outlasts an outage, and doesn't invite her to give the week up twice" {
  play_rigged(() => {
    cast = Cast([3, 2, 1])
    cast.enter_all(2)
    set_peer("smtp", :down)
    close_week(2)
    give_up(cast.ann, 2)
    kill()
    set_peer("smtp", :ok)
    since = checkpoint()
    start([])
    wait(5m)
    expect mail_counts(since)[0] == 1 and not last_mail(since, "ann").contains("give it up")
  })
}

test "a winner's mail that's held up until her handover only links to the week's page" {
  play_rigged(() => {
    Cast { cass, ann, .. } = Cast([1, 1, 1])
    set_peer("smtp", :down)
    win(ann, 1)
    lend(cass, 1)
    since = restore_relay()
    sent = last_mail(since, "ann")
    expect all_mail(since).size == 1
    expect sent.header("subject") == "You've won the week of 2027-03-08"
    expect sent.body.lines().filter(line => not line.is_blank()) == [
      "You won the draw for the reference gauge, for the week of 2027-03-08.",
      "You can see what has become of it here:",
      "https://app.example/weeks/2027-03-08",
    ]
  })
}

// ## A disabled member

const ask_a_custodian = "Your account is disabled, so ask a custodian to enable it"

fn Cast.set_disabled(self, name: Str, is_disabled: Bool) {
  @cass.send(Server.people.set_disabled(id_of(@cass, name), is_disabled))
}

// Ann and Bo have entered Mar 8–14, which she's going to win.
fn ann_and_bo_entered() -> Cast {
  cast = Cast([1, 1, 1])
  for member in [cast.ann, cast.bo] { enter(member, 1) }
  cast
}

test "a disabled winner is told of her win, and to ask a custodian" {
  play_rigged(() => {
    ann_and_bo_entered().set_disabled("ann", true)
    since = checkpoint()
    close_week(1)
    sent = last_mail(since, "ann")
    expect sent.header("subject") == "You've won the week of 2027-03-08"
    expect sent.contains("You won the draw") and sent.contains(ask_a_custodian)
    expect not sent.contains("give it up")
  })
}

test "a disabled standby is told of his offer and its deadline, and to ask a custodian" {
  play_rigged(() => {
    cast = ann_and_bo_entered()
    cast.set_disabled("bo", true)
    close_week(1)
    since = checkpoint()
    give_up(cast.ann, 1)
    wait(10s)
    sent = last_mail(since, "bo")
    expect sent.header("subject") == "You're offered the week of 2027-03-08"
    expect sent.contains("until 12:00 UTC on 2027-03-06") and sent.contains(ask_a_custodian)
    expect not sent.contains("You can take the week")
  })
}

type Mail = win | win_that_she_gave_up | offer

test "however a mail is held up, it says what she can do just if she can sign in as it's sent" {
  play_rigged(() => {
    (cast, mail) = (ann_and_bo_entered(), Mail.all[each(0..Mail.all.size)])
    name = if mail is :offer { "bo" } else { "ann" }
    set_peer("smtp", :down)
    if mail is not :win_that_she_gave_up and each(true, false) { cast.set_disabled(name, true) }
    close_week(1)
    if mail is not :win { give_up(cast.ann, 1) }
    is_disabled = each(true, false)
    cast.set_disabled(name, is_disabled)

    text = last_mail(restore_relay(), name).body.lower_ascii()
    expect text.contains(ask_a_custodian.lower_ascii()) == is_disabled
    expect text.contains("you can") != is_disabled
    expect text.contains("declining") == (mail is :offer and not is_disabled)
    if text.contains("give it up") { give_up(signed_in(name), 1) }
    if text.contains("take the week") { say_yes(signed_in(name), 1) }
  })
}
