import tasks
import test_tabs { css }
import server/scenarios {
  checkpoint, kill, move_clock, set_peer, start, stored_rows, TestClient, wait,
}
import ../share/bench { drifted, good }
import ./desk
import ./gauge_report
import ./giving_up
import ./helpers/accounts { id_of }
import ./helpers/clock { close_week, go_to, march, week }
import ./helpers/mailbox { last_mail, mail_counts, restore_relay }
import ./helpers/shown { holding, lots_in, notices_to, outcome, terms_of }
import ./helpers/steps {
  borrow, correct_check, enter, give_up, lend, receive, record_sheet, say_no, say_yes, win,
  write_note,
}
import ./helpers/stories { ann_has_won, Cast }
import ./loans
import ./main { play_rigged }
import ./notes
import ./people

with scenarios

fn offers_to(member: TestClient) -> List<OpenOffer> { member.send(Server.offers.mine()) }

// Who has an offer, and its deadline to the minute.
fn Cast.open_offers(self) -> List<Text> {
  [("ann"[..], @ann), ("bo", @bo), ("cy", @cy)].flat_map(((name, member)) => {
    offers_to(member).map(offer => Text("{name} {"{offer.deadline}"[5..16]}"))
  })
}

// Ann gives Mar 15–21 up at 15:00 on Mar 12.
fn ann_has_given_up() -> Cast {
  cast = ann_has_won()
  go_to(march(12, 15))
  give_up(cast.ann, 2)
  cast
}

test "the first standby takes the week, spends his lots and is handed the gauge" {
  play_rigged(() => {
    cast = ann_has_won()
    go_to(march(12, 15))
    since = checkpoint()
    give_up(cast.ann, 2)
    expect cast.open_offers() == ["bo 03-13T15:00"] and offers_to(cast.bo)[0].extra_lots == 2
    expect mail_counts(since) == [0, 1, 0] and cast.lots() == [1, 3, 2]

    say_yes(cast.bo, 2)
    expect cast.lots() == [1, 1, 2] and cast.open_offers().is_empty()
    go_to(march(15, 9))
    lend(cast.cass, 2)
    expect cast.cass.send(Server.gauge_report.status()).out?.borrower == "bo"
    expect mail_counts(since) == [0, 1, 0]
  })
}

test "an offer runs out, the next standby declines, and the week has no loan" {
  play_rigged(() => {
    cast = ann_has_given_up()
    go_to(march(13, 15) - 1m)
    expect cast.open_offers() == ["bo 03-13T15:00"]

    since = checkpoint()
    go_to(offers_to(cast.bo)[0].deadline)
    expect say_yes(cast.bo, 2) fails e and e.message == not_open
    expect say_no(cast.bo, 2) fails e and e.message == not_open
    expect cast.open_offers() == ["cy 03-14T15:00"] and mail_counts(since) == [0, 0, 1]

    say_no(cast.cy, 2)
    expect cast.open_offers().is_empty() and outcome(cast.cass, 2).loan is :given_up
    go_to(march(15, 9))
    expect lend(cast.cass, 2) fails e and e.message == "That week has been given up."
    go_to(march(22, 9))
    expect cast.lots() == [1, 3, 2] and mail_counts(since) == [0, 0, 1]
  })
}

test "after an outage, the next offer's 24 hours start when the server makes it" {
  play_rigged(() => {
    cast = ann_has_given_up()
    go_to(march(12, 16))
    kill()
    move_clock(65h)
    start([])
    wait(5s)
    expect cast.open_offers() == ["cy 03-16T09:00"]
  })
}

test "a standby who declines passes the offer on at once, and it's mailed with its terms" {
  play_rigged(() => {
    cast = ann_has_given_up()
    go_to(march(12, 18) + 5m)
    since = checkpoint()
    say_no(cast.bo, 2)
    expect cast.open_offers() == ["cy 03-13T18:05"] and cast.lots() == [1, 3, 2]
    expect mail_counts(since) == [0, 0, 1]
    expect last_mail(since, "cy").header("subject") == "You're offered the week of 2027-03-15"
    expect last_mail(since, "cy")
      .contains("until 18:05 UTC on 2027-03-13. As things stand, you'd spend 1 extra lot.")
  })
}

test "an offer ends with its week, and nobody is offered a week that's over" {
  play_rigged(() => {
    cast = ann_has_won()
    go_to(march(21, 20))
    since = checkpoint()
    give_up(cast.ann, 2)
    expect cast.open_offers() == ["bo 03-22T00:00"] and mail_counts(since) == [0, 1, 0]
    go_to(march(22, 0))
    expect cast.open_offers().is_empty() and mail_counts(since) == [0, 1, 0]
  })
}

test "offers go on while the gauge stands failed, and a disabled standby's just runs out" {
  play_rigged(() => {
    cast = ann_has_won()
    record_sheet(cast.cass, "B-2", drifted)
    cast.cass.send(Server.people.set_disabled(id_of(cast.cass, "bo"), true))
    go_to(march(12, 15))
    give_up(cast.ann, 2)
    go_to(march(13, 15) - 1m)
    expect offers_to(cast.cy).is_empty()
    go_to(march(13, 15) + 1m)
    expect offers_to(cast.cy).size == 1
  })
}

test "an offer that has closed while the relay was down isn't mailed" {
  play_rigged(() => {
    cast = ann_has_won()
    set_peer("smtp", :down)
    give_up(cast.ann, 2)
    say_no(cast.bo, 2)
    expect mail_counts(restore_relay()) == [0, 0, 1]
  })
}

test "a failure or a correction refunds and tells the standby, and not the winner" {
  play_rigged(() => {
    // With 4 lots, Bo spends more than Ann did.
    bos_lots = each(3, 4)
    cast = Cast([3, bos_lots - 1, 1])
    Cast { cass, ann, bo, .. } = cast
    cast.enter_all(2)
    close_week(2)
    since = checkpoint()
    for member in [ann, bo] { write_note(member, 2, "Boiler house") }
    give_up(ann, 2)
    wait(10s)
    say_yes(bo, 2)
    go_to(march(15, 9))
    lend(cass, 2)
    go_to(march(18, 9))
    receive(cass, 2)

    failed = checkpoint()
    is_mistyped = each(false, true)
    record_sheet(cass, "B-2", if is_mistyped { good } else { drifted })
    if is_mistyped { correct_check(cass, 2) }
    expect mail_counts(failed) == [0, 1, 0] and since.places_reached("Boiler house").is_empty()
    expect last_mail(failed, "bo").contains("the {bos_lots - 1} extra lots that you spent")
    expect notices_to(bo) == ["03-15 0.083 +{bos_lots - 1}"] and notices_to(ann).is_empty()
    expect holding(bo) == (bos_lots, 1) and holding(ann) == (1, 0)
    expect lots_in(cass, 3) == ["bo {bos_lots}"]
    expect cass.send(Server.gauge_report.checks())[0].loans.map(it => it.borrower) == ["bo"]
    expect bo.send(Server.notes.mine())[0].loan == :in_doubt
    expect ann.send(Server.notes.mine())[0].loan is none
  })
}

test "nobody answers out of turn, for another member or twice" {
  play_rigged(() => {
    Cast { cass, ann, bo, cy, .. } = ann_has_given_up()
    his = Seen.of(offers_to(bo)[0])
    offered = stored_rows("loans")
    for other in [cy, cass, ann] {
      expect other.send(Server.offers.accept(his)) fails e and e.message == not_open
      expect say_no(other, 2) fails e and e.message == not_open
    }

    expect give_up(ann, 2) fails _ and stored_rows("loans") == offered

    say_yes(bo, 2)
    taken = stored_rows("loans")
    expect bo.send(Server.offers.accept(his)) fails e and e.message == not_open
    expect say_no(bo, 2) fails e and e.message == not_open
    expect give_up(bo, 2) fails e and e.message == "Only a week's winner can give it up."
    expect give_up(ann, 2) fails e and e.message == "You've already given that week up."
    expect stored_rows("loans") == taken
  })
}

test "a winner whom a failure entered is refunded, but not a standby who then takes it" {
  play_rigged(() => {
    cast = Cast([3, 2, 9])
    Cast { cass, ann, bo, .. } = cast
    borrow(ann, cass, 1)
    borrow(bo, cass, 2)
    record_sheet(cass, "B-2", drifted)
    record_sheet(cass, "B-3", good)
    enter(cast.cy, 3)
    expect [ann, bo, cast.cy].map(holding) == [(3, 1), (2, 1), (9, 0)]
    close_week(3)
    expect outcome(cass, 3).standbys.map(it => it.name) == ["bo", "cy"]

    expect terms_of(ann, 3).is_refunded and terms_of(ann, 3).has_priority
    give_up(ann, 3)
    expect holding(ann) == (3, 1) and offers_to(bo)[0].has_priority
    say_yes(bo, 3)
    expect holding(bo) == (1, 0)
    go_to(march(29, 9))
    expect holding(bo) == (1, 0) and holding(ann) == (3, 1)
    expect outcome(cass, 3).loan is :uncollected
  })
}

// Ann has given Mar 15–21 up at 10:00 on Mar 19, and Bo is about to lose the next week to Di.
fn offered_before_a_draw() -> Cast {
  cast = ann_has_won()
  for member in [cast.di, cast.bo] { enter(member, 3) }
  go_to(march(19, 10))
  give_up(cast.ann, 2)
  cast
}

test "a standby spends what he holds as he takes a week, and gets just that back" {
  play_rigged(() => {
    cast = offered_before_a_draw()
    go_to(march(19, 13))
    expect cast.lots() == [1, 4, 2]
    say_yes(cast.bo, 2)
    expect cast.lots() == [1, 1, 2]
    go_to(march(19, 14))
    record_sheet(cast.cass, "B-2", drifted)
    go_to(march(22, 9))
    expect holding(cast.bo) == (4, 0) and holding(cast.ann) == (1, 0)
    expect notices_to(cast.bo).is_empty()
  })
}

test "an overdue draw comes before he takes it, and he isn't charged more than he was shown" {
  play_rigged(() => {
    cast = offered_before_a_draw()
    taking = Server.offers.accept(Seen.of(offers_to(cast.bo)[0]))
    go_to(march(19, 11))
    move_clock(1h)
    expect cast.bo.send(taking) fails e and e.message.contains("still settling")
    wait(5s)
    expect cast.bo.send(taking) fails e and e.message.starts_with("Your lots have changed")
    expect cast.lots() == [1, 4, 2]
  })
}

test "a week that she gave up isn't her loan, though she had the gauge in it" {
  play_rigged(() => {
    cast = Cast([1, 2, 1])
    Cast { cass, ann, .. } = cast
    win(ann, 1)
    lend(cass, 1)
    cast.enter_all(2)
    go_to(march(12, 15))
    give_up(ann, 2)
    for standby in [cast.bo, cast.cy] { say_no(standby, 2) }
    go_to(march(16, 9))
    receive(cass, 1)
    go_to(march(each(17, 23), 9))
    record_sheet(cass, "B-2", drifted)
    expect notices_to(ann) == ["03-08 0.083 +0"] and holding(ann) == (1, 1)
    expect outcome(cass, 2).loan is :given_up
  })
}

test "a week that a standby took and kept the gauge into goes in doubt with her earlier loan" {
  play_rigged(() => {
    cast = Cast([3, 2, 1])
    Cast { cass, bo, .. } = cast
    win(bo, 1)
    lend(cass, 1)
    cast.enter_all(2)
    close_week(2)
    give_up(cast.ann, 2)
    say_yes(bo, 2)
    go_to(march(19, 9))
    receive(cass, 1)
    go_to(march(22, 9))
    expect holding(bo) == (1, 0)
    record_sheet(cass, "B-2", drifted)
    expect notices_to(bo) == ["03-08 0.083 +1", "03-15 0.083 +1"]
    expect holding(bo) == (3, 2) and holding(cast.ann) == (1, 0)
  })
}

test "a standby who is offered two weeks at once pays with the same lots only once" {
  play_rigged(() => {
    cast = Cast([1, 2, 1])
    for number in [2, 3] { cast.enter_all(number) }
    close_week(2)
    close_week(3)
    for number in [2, 3] { give_up(cast.ann, number) }
    both = offers_to(cast.bo)
    expect both.map(it => it.extra_lots) == [3, 3]

    replies = tasks.map_index(2, i => cast.bo.post_call(Server.offers.accept(Seen.of(both[i]))))
    expect replies.count(reply => reply.status() == 200) == 1 and holding(cast.bo) == (1, 0)
    [other] = offers_to(cast.bo) else panic("one is left")
    expect other.extra_lots == 0
    cast.bo.send(Server.offers.accept(Seen.of(other)))
    expect holding(cast.bo) == (1, 0)
  })
}

test "if two standbys answer at once, through crashes, the week and the lots go to one at most" {
  set_time_limit(3m)
  play_rigged(() => {
    cast = ann_has_given_up()
    taking = Server.offers.accept(Seen.of(offers_to(cast.bo)[0]))
    done = simulate(() => tasks.map_index(4, i => {
      _ = match i {
        0 => say_no(cast.bo, 2)
        1 | 2 => cast.bo.send(taking)
        else => cast.cy.send(taking)
      } catch _ {
        return false
      }

      true
    }))

    wait(2m)
    is_taken = outcome(cast.cass, 2).loan is :reserved
    expect done.count(it => it) <= 1 and not done[3]
    if done[0] { expect offers_to(cast.cy).size == 1 }
    if done[1] or done[2] { expect is_taken }
    expect cast.lots() == [1, if is_taken { 1 } else { 3 }, 2]
    expect cast.open_offers().size == (if is_taken { 0 } else { 1 })
  })
}

test "a week that was drawn with no standbys is given up, and offered to nobody" {
  var db = State()
  for id in ["ann", "bo"] { db.entries.put((week(2), id), state.Entry {}) }
  schedule.draw(edit db, week(2), 0, march(12, 12), _ => 0)
  _ = db.draws.update(week(2), draw => draw.standbys.clear())

  expect giving_up.refusal(db, "ann", week(2), march(12, 15)) is none
  giving_up.release_week(edit db, week(2), march(12, 15))
  expect loans.loan_of(db, week(2)).release == Release { is_refunded: false, fate: :untaken }
}

// ## Through the page

test "an offer reaches his first screen with its terms, and he takes it once if the reply is lost"
    with test_tabs {
  play_rigged(() => {
    cast = ann_has_won()
    go_to(march(12, 15))
    (his, hers) = (cast.bo.open_tab("/"), cast.cy.open_tab("/"))
    give_up(cast.ann, 2)
    wait(5s)
    expect his.is_visible("You're offered Mar 15 – 21") and hers.count(css(".offer")) == 0
    expect his.has_text(css(".offer"), "Answer before Sat, Mar 13 at 3:00")
    expect his.has_text(css(".offer"), "You'd spend 2 extra lots.")
    expect his.texts(css(".offer button.glove")) == ["Take it", "No thanks"]

    his.set_network(:lost_reply(1))
    his.click("Take it, Mar 15 – 21")
    wait(45s)
    expect his.is_visible("Next week is yours") and his.count(css(".offer, .last-loss")) == 0
    expect not his.has_text(css(".own-loan"), "give it up")
    expect cast.ann.open_tab("/").count(css(".own-loan")) == 0
    expect hers.is_visible("ann won Mar 15 – 21 and gave it up. Losing earned you one more lot.")
    expect cast.cass.open_tab("/gauge").texts(css(".callout :is(p, h2)"))
      == ["Next week's standby · Mar 15 – 21", "bo"]

    his.visit("/lots")
    expect his.texts(css(".statement div > span"))[..2]
      == ["Took the week as a standby", "Lost the draw"]
    expect his.texts(css(".statement .big-figure")) == ["−2", "+1", "+1"]
  })
}

test "an offer leaves his screen for the next standby's, if he declines or it runs out"
    with test_tabs {
  play_rigged(() => {
    cast = ann_has_given_up()
    go_to(march(13, 15) - 1m)
    (his, hers) = (cast.bo.open_tab("/"), cast.cy.open_tab("/"))
    if each(true, false) { his.click("No thanks, Mar 15 – 21") }
    wait(2m)
    expect his.count(css(".offer")) == 0
      and hers.has_text(css(".offer"), "You'd spend 1 extra lot.")
  })
}

test "a handover that the custodian began for the winner doesn't start the standby's loan"
    with test_tabs {
  play_rigged(() => {
    Cast { cass, ann, bo, .. } = ann_has_won()
    go_to(march(15, 9))
    office = cass.open_tab("/gauge")
    office.click("Hand over")
    expect office.is_visible("Hand the gauge to ann?")
    late = Server.desk.hand_over(week(2), id_of(cass, "ann"))
    give_up(ann, 2)
    say_yes(bo, 2)
    expect cass.send(late) fails e and e.message.starts_with("That week has passed to a standby.")
    wait(5s)
    expect outcome(cass, 2).loan is :reserved and not office.is_visible("Start the loan")

    office.click("Hand over")
    expect office.is_visible("Hand the gauge to bo?")
    office.click("Start the loan")
    expect office.is_visible("The gauge is with bo")
  })
}
