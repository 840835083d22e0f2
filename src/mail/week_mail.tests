import server/saved_state
import server/scenarios { checkpoint, kill, set_peer, start, wait }
import ../../share/bench { drifted, good }
import ../../share/calendar
import ../chances
import ../giving_up
import ../helpers/accounts { id_of, invited, joined, signed_in }
import ../helpers/clock { close_week, go_to, march, week }
import ../helpers/mailbox { all_mail, last_mail, mail_counts, restore_relay }
import ../helpers/shown { holding, lots_in }
import ../helpers/steps {
  borrow, enter, give_up, lend, open_desk, record_sheet, say_yes, win, withdraw, write_note,
}
import ../helpers/stories { after_one_draw, Cast }
import ../main { play, play_rigged }
import ../people
import ../schedule

with scenarios

test "only the winner is mailed, once, and her note isn't in it" {
  play_rigged(() => {
    cast = Cast([3, 2, 1])
    cast.enter_all(2)
    write_note(cast.ann, 2, "Boiler house")
    since = checkpoint()
    close_week(2)
    expect mail_counts(since) == [1, 0, 0] and since.places_reached("Boiler house").is_empty()

    sent = last_mail(since, "ann")
    expect sent.header("subject") == "You've won the week of 2027-03-15"
    expect sent.contains("you can give it up")
      and sent.contains("https://app.example/weeks/2027-03-15")
  })
}

test "a winner's mail outlasts an outage, and doesn't invite her to give the week up twice" {
  play_rigged(() => {
    cast = Cast([3, 2, 1])
    cast.enter_all(2)
    set_peer("smtp", :down)
    close_week(2)
    give_up(cast.ann, 2)
    kill()
    set_peer("smtp", :ok)
    since = checkpoint()
    start([])
    wait(5m)
    expect mail_counts(since)[0] == 1 and not last_mail(since, "ann").contains("give it up")
  })
}

test "a winner's mail that's held up until her handover only links to the week's page" {
  play_rigged(() => {
    Cast { cass, ann, .. } = Cast([1, 1, 1])
    set_peer("smtp", :down)
    win(ann, 1)
    lend(cass, 1)
    since = restore_relay()
    sent = last_mail(since, "ann")
    expect all_mail(since).size == 1
    expect sent.header("subject") == "You've won the week of 2027-03-08"
    expect sent.body.lines().filter(line => not line.is_blank()) == [
      "You won the draw for the reference gauge, for the week of 2027-03-08.",
      "You can see what has become of it here:",
      "https://app.example/weeks/2027-03-08",
    ]
  })
}

test "the queues have the names, and their jobs the form, that saved data has" {
  var db = State(), tx = saved_state.fake_tx("", march(12, 12))
  for id in ["ann", "bo"] { db.entries.put((week(2), id), state.Entry {}) }
  schedule.draw(edit db, week(2), 0, tx.now, _ => 0)
  giving_up.release_week(edit db, week(2), tx.now)
  queue_win(edit tx, "ann", week(2))
  queue_offer(edit tx, db, week(2))
  queue_doubt(edit tx, "cy", week(1))
  expect Wins.name == "win-mails" and Wins {}.first_for(tx, "ann")?.value == "2027-03-15"
  expect Offers.name == "offer-mails" and Offers {}.first_for(tx, "bo")?.value == "2027-03-15 bo"
  expect Doubts.name == "doubt-mails" and Doubts {}.first_for(tx, "cy")?.value == "2027-03-08"
}

// ## A disabled member

const ask_a_custodian = "Your account is disabled, so ask a custodian to enable it"

fn Cast.set_disabled(self, name: Str, is_disabled: Bool) {
  @cass.send(Server.people.set_disabled(id_of(@cass, name), is_disabled))
}

// Ann and Bo have entered Mar 8–14, which she's going to win.
fn ann_and_bo_entered() -> Cast {
  cast = Cast([1, 1, 1])
  for member in [cast.ann, cast.bo] { enter(member, 1) }
  cast
}

test "a disabled winner is told of her win, and to ask a custodian" {
  play_rigged(() => {
    ann_and_bo_entered().set_disabled("ann", true)
    since = checkpoint()
    close_week(1)
    sent = last_mail(since, "ann")
    expect sent.header("subject") == "You've won the week of 2027-03-08"
    expect sent.contains("You won the draw") and sent.contains(ask_a_custodian)
    expect not sent.contains("give it up")
  })
}

test "a disabled standby is told of his offer and its deadline, and to ask a custodian" {
  play_rigged(() => {
    cast = ann_and_bo_entered()
    cast.set_disabled("bo", true)
    close_week(1)
    since = checkpoint()
    give_up(cast.ann, 1)
    wait(10s)
    sent = last_mail(since, "bo")
    expect sent.header("subject") == "You're offered the week of 2027-03-08"
    expect sent.contains("until 12:00 UTC on 2027-03-06") and sent.contains(ask_a_custodian)
    expect not sent.contains("You can take the week")
  })
}

type Mail = win | win_that_she_gave_up | offer

test "however a mail is held up, it says what she can do just if she can sign in as it's sent" {
  play_rigged(() => {
    (cast, mail) = (ann_and_bo_entered(), Mail.all[each(0..Mail.all.size)])
    name = if mail is :offer { "bo" } else { "ann" }
    set_peer("smtp", :down)
    if mail is not :win_that_she_gave_up and each(true, false) { cast.set_disabled(name, true) }
    close_week(1)
    if mail is not :win { give_up(cast.ann, 1) }
    is_disabled = each(true, false)
    cast.set_disabled(name, is_disabled)

    text = last_mail(restore_relay(), name).body.lower_ascii()
    expect text.contains(ask_a_custodian.lower_ascii()) == is_disabled
    expect text.contains("you can") != is_disabled
    expect text.contains("declining") == (mail is :offer and not is_disabled)
    if text.contains("give it up") { give_up(signed_in(name), 1) }
    if text.contains("take the week") { say_yes(signed_in(name), 1) }
  })
}

// ## Work in doubt

test "a borrower gets one mail, after an outage too, and her note isn't in it" {
  play(() => {
    (cass, (_, borrower)) = (open_desk(), after_one_draw())
    borrow(borrower.client, cass, 2)
    write_note(borrower.client, 2, "Boiler house")
    set_peer("smtp", :down)
    record_sheet(cass, "B-2", drifted)
    record_sheet(cass, "B-3", drifted)
    kill()
    set_peer("smtp", :ok)
    since = checkpoint()
    start([])
    wait(5m)

    expect all_mail(since).size == 1
    sent = last_mail(since, borrower.name)
    expect sent.header("subject") == "Your work in the week of 2027-03-15 is in doubt"
    expect sent.contains("out by 0.083 bar") and sent.contains("the 1 extra lot that you spent")
    expect since.places_reached("Boiler house").is_empty()
  })
}

test "a borrower who spent no extra lots is mailed that she spent none" {
  play(() => {
    (cass, ann) = (open_desk(), joined("ann"))
    borrow(ann, cass, 1)
    since = checkpoint()
    record_sheet(cass, "B-2", drifted)
    wait(1m)
    expect last_mail(since, "ann")
      .contains("You had spent no extra lots, and were given priority for a repeat loan.")
  })
}

test "each loan in doubt is mailed to its borrower, even if she has left, and no other loan is" {
  play(() => {
    (cass, ann, bo, (cy, cy_id)) = (open_desk(), joined("ann"), joined("bo"), invited("cy"))
    borrow(ann, cass, 1)
    record_sheet(cass, "B-2", good)
    borrow(bo, cass, 2)
    borrow(cy, cass, 3)
    borrow(bo, cass, 4)
    cass.send(Server.people.set_disabled(cy_id, true))
    since = checkpoint()
    record_sheet(cass, "B-3", drifted)
    wait(1m)

    expect mail_counts(since) == [0, 2, 1]
    is_told_of_entry = ["bo", "cy"].map(name => last_mail(since, name).contains("You're entered"))
    expect is_told_of_entry == [true, false]
  })
}

test "a borrower who is enabled before her mail goes isn't told that the failure entered her" {
  play(() => {
    (cass, (ann, ann_id)) = (open_desk(), invited("ann"))
    borrow(ann, cass, 1)
    cass.send(Server.people.set_disabled(ann_id, true))
    set_peer("smtp", :down)
    record_sheet(cass, "B-2", drifted)
    cass.send(Server.people.set_disabled(ann_id, false))
    expect lots_in(cass, 2).is_empty()
    expect last_mail(restore_relay(), "ann").contains("You aren't entered for the next draw")
  })
}

type Meanwhile =
  | nothing_happens
  | she_withdraws
  | her_week_is_drawn
  | she_is_disabled
  | she_is_enabled

test "whatever happens while a mail waits, it says that she's entered just if she is, and can withdraw" {
  play(() => {
    (cass, (ann, ann_id)) = (open_desk(), invited("ann"))
    borrow(ann, cass, 1)
    if each(true, false) { enter(ann, 3) }
    meanwhile = Meanwhile.all[each(0..Meanwhile.all.size)]
    if meanwhile is :she_is_enabled { cass.send(Server.people.set_disabled(ann_id, true)) }
    set_peer("smtp", :down)
    record_sheet(cass, "B-2", drifted)
    match meanwhile {
      :nothing_happens => {}
      :she_withdraws => withdraw(ann, 2)
      :her_week_is_drawn => close_week(2)
      :she_is_disabled => cass.send(Server.people.set_disabled(ann_id, true))
      :she_is_enabled => cass.send(Server.people.set_disabled(ann_id, false))
    }

    // Nobody else enters, so any entrant that the custodian is shown is Ann.
    text = last_mail(restore_relay(), "ann", about: "in doubt").body
    next = cass.send(Server.chances.mine()).next
    is_in = next.others == 1 and meanwhile is not :she_is_disabled
    expect text.contains("You're entered") == is_in
    if is_in { expect text.contains("entered for the week of {next.week}") }
  })
}

test "a disabled borrower's mail holds out a repeat loan just if she's still owed one" {
  play(() => {
    (cass, (ann, ann_id)) = (open_desk(), invited("ann"))
    borrow(ann, cass, 1)
    if each(true, false) { borrow(ann, cass, 2) }
    set_peer("smtp", :down)
    record_sheet(cass, "B-2", drifted)
    if each(true, false) {
      go_to(calendar.closes(ann.send(Server.chances.mine()).next.week))
    }

    is_owed = holding(ann).1 > 0
    cass.send(Server.people.set_disabled(ann_id, true))

    sent = last_mail(restore_relay(), "ann", about: "in doubt")
    expect sent.contains("Your account is disabled") and sent.contains("that loan") == is_owed
  })
}
