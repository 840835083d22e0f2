import server/scenarios { checkpoint, kill, move_clock, set_peer, start, TestClient, wait }
import ../share/bench { drifted }
import ./desk { lend, record_sheet }
import ./entries { week }
import ./giving_up { ann_has_won, Cast, give_up, march }
import ./gauge_report
import ./main { go_to, play_rigged }
import ./people { id_of }
import ./schedule { outcome }
import ./week_mail { last_mail, mail_counts }

with scenarios

fn offers_to(member: TestClient) -> List<OpenOffer> { member.send(Server.offers.mine()) }

// Who has an offer, and its deadline to the minute.
fn Cast.open_offers(self) -> List<Text> {
  [("ann"[..], @ann), ("bo", @bo), ("cy", @cy)].flat_map(((name, member)) => {
    offers_to(member).map(offer => Text("{name} {"{offer.deadline}"[5..16]}"))
  })
}

pub fn say_no(member: TestClient, number: Int) { member.send(Server.offers.decline(week(number))) }

// A caller who has no offer makes one up.
pub fn say_yes(member: TestClient, number: Int) {
  made_up = OpenOffer {
    week: week(number),
    deadline: march(31, 0),
    extra_lots: 0,
    has_priority: false,
  }

  shown = offers_to(member).first_where(it => it.week == week(number)) else made_up
  member.send(Server.offers.accept(Seen.of(shown)))
}

// Ann gives Mar 15–21 up at 15:00 on Mar 12.
fn ann_has_given_up() -> Cast {
  cast = ann_has_won()
  go_to(march(12, 15))
  give_up(cast.ann, 2)
  cast
}

test "case 1: the first standby takes the week, spends his lots and is handed the gauge" {
  play_rigged(() => {
    cast = ann_has_won()
    go_to(march(12, 15))
    since = checkpoint()
    give_up(cast.ann, 2)
    expect cast.open_offers() == ["bo 03-13T15:00"] and offers_to(cast.bo)[0].extra_lots == 2
    expect mail_counts(since) == [0, 1, 0] and cast.lots() == [1, 3, 2]

    say_yes(cast.bo, 2)
    expect cast.lots() == [1, 1, 2] and cast.open_offers().is_empty()
    go_to(march(15, 9))
    lend(cast.cass, 2)
    expect cast.cass.send(Server.gauge_report.status()).out?.borrower == "bo"
    expect mail_counts(since) == [0, 1, 0]
  })
}

test "case 2: an offer runs out, the next standby declines, and the week has no loan" {
  play_rigged(() => {
    cast = ann_has_given_up()
    go_to(march(13, 15) - 1m)
    expect cast.open_offers() == ["bo 03-13T15:00"]

    since = checkpoint()
    go_to(offers_to(cast.bo)[0].deadline)
    expect say_yes(cast.bo, 2) fails e and e.message == not_open
    expect say_no(cast.bo, 2) fails e and e.message == not_open
    expect cast.open_offers() == ["cy 03-14T15:00"] and mail_counts(since) == [0, 0, 1]

    say_no(cast.cy, 2)
    expect cast.open_offers().is_empty() and outcome(cast.cass, 2).loan is :given_up
    go_to(march(15, 9))
    expect lend(cast.cass, 2) fails e and e.message == "That week has been given up."
    go_to(march(22, 9))
    expect cast.lots() == [1, 3, 2] and mail_counts(since) == [0, 0, 1]
  })
}

test "case 2: after an outage, the next offer's 24 hours start when the server makes it" {
  play_rigged(() => {
    cast = ann_has_given_up()
    go_to(march(12, 16))
    kill()
    move_clock(65h)
    start([])
    wait(5s)
    expect cast.open_offers() == ["cy 03-16T09:00"]
  })
}

test "a standby who declines passes the offer on at once, and it's mailed with its terms" {
  play_rigged(() => {
    cast = ann_has_given_up()
    go_to(march(12, 18) + 5m)
    since = checkpoint()
    say_no(cast.bo, 2)
    expect cast.open_offers() == ["cy 03-13T18:05"] and cast.lots() == [1, 3, 2]
    expect mail_counts(since) == [0, 0, 1]
    expect last_mail(since, "cy").header("subject") == "You're offered the week of 2027-03-15"
    expect last_mail(since, "cy")
      .contains("until 18:05 UTC on 2027-03-13. As things stand, you'd spend 1 extra lot.")
  })
}

test "an offer ends with its week, and nobody is offered a week that's over" {
  play_rigged(() => {
    cast = ann_has_won()
    go_to(march(21, 20))
    since = checkpoint()
    give_up(cast.ann, 2)
    expect cast.open_offers() == ["bo 03-22T00:00"] and mail_counts(since) == [0, 1, 0]
    go_to(march(22, 0))
    expect cast.open_offers().is_empty() and mail_counts(since) == [0, 1, 0]
  })
}

test "offers go on while the gauge stands failed, and a disabled standby's just runs out" {
  play_rigged(() => {
    cast = ann_has_won()
    record_sheet(cast.cass, "B-2", drifted)
    cast.cass.send(Server.people.set_disabled(id_of(cast.cass, "bo"), true))
    go_to(march(12, 15))
    give_up(cast.ann, 2)
    go_to(march(13, 15) - 1m)
    expect offers_to(cast.cy).is_empty()
    go_to(march(13, 15) + 1m)
    expect offers_to(cast.cy).size == 1
  })
}

test "an offer that has closed while the relay was down isn't mailed" {
  play_rigged(() => {
    cast = ann_has_won()
    set_peer("smtp", :down)
    give_up(cast.ann, 2)
    say_no(cast.bo, 2)
    since = checkpoint()
    set_peer("smtp", :ok)
    wait(15m)
    expect mail_counts(since) == [0, 0, 1]
  })
}

test "case 8: a week that was drawn with no standbys is given up, and offered to nobody" {
  var db = State()
  for id in ["ann", "bo"] { db.entries.put((week(2), id), state.Entry {}) }
  schedule.draw(edit db, week(2), 0, march(12, 12), _ => 0)
  _ = db.draws.update(week(2), draw => draw.standbys.clear())

  expect giving_up.refusal(db, "ann", week(2), march(12, 15)) is none
  giving_up.release_week(edit db, week(2), march(12, 15))
  expect standings.loan_of(db, week(2)).release == Release { is_refunded: false, fate: :untaken }
}
