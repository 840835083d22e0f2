import tasks
import test_tabs { css }
import server/scenarios { TestClient, checkpoint, move_clock, stored_rows, wait }
import ../share/bench { drifted, good }
import ../share/calendar
import ./desk { BenchSheet }
import ./gauge_report
import ./helpers/accounts { invited, joined }
import ./helpers/clock { go_to, week }
import ./helpers/forms { review_check, review_correction }
import ./helpers/mailbox { all_mail, last_mail, mail_counts }
import ./helpers/shown { chances, holding, lots_in, notices_to, outcome, saved_rows }
import ./helpers/steps {
  borrow, correct_check, enter, lend, open_desk, receive, record_sheet, true_sheet, win, withdraw,
}
import ./helpers/stories { Cast }
import ./main { play }

with scenarios, test_tabs

const mistyped = Readings { ..drifted, at_200: 200.038 }
const worse = Readings { ..drifted, at_200: 200.120 }

fn seen_by(custodian: TestClient, number: Int) -> Seen<Preview> {
  Seen.of(custodian.send(Server.corrections.preview(number)))
}

// Ann spent two extra lots on week 1, B-2 was mistyped on Mar 13, and Bo spent one on week 2. It's
// now Mar 18, and he still has the gauge.
fn lent_after_a_mistyped_pass() -> Cast {
  cast = Cast([3, 2, 1])
  Cast { cass, ann, bo, .. } = cast
  borrow(ann, cass, 1)
  enter(bo, 2)
  go_to(calendar.starts(week(1)) + 130h)
  record_sheet(cass, "B-2", mistyped)
  go_to(calendar.starts(week(2)) + 8h)
  lend(cass, 2)
  go_to(calendar.starts(week(2)) + 82h)
  cast
}

test "a pass is corrected once, and no older one ever is" {
  play(() => {
    Cast { cass, ann, bo, .. } = lent_after_a_mistyped_pass()
    receive(cass, 2)
    expect correct_check(cass, 1) fails e and e.message.starts_with("Only the last pass")
    correct_check(cass, 2)
    expect holding(ann) == (3, 1) and holding(bo) == (2, 1)

    before = saved_rows()
    expect correct_check(cass, 2) fails e and e.message == "That pass has already been corrected."
    expect correct_check(cass, 1) fails e and e.message.starts_with("Only the last pass")
    expect correct_check(cass, 3) fails e and e.kind is :not_found
    expect saved_rows() == before
  })
}

test "a correction is refused while the gauge is out, from a member, if it passes, or with no reason" {
  play(() => {
    Cast { cass, ann, .. } = lent_after_a_mistyped_pass()
    lent = saved_rows()
    expect correct_check(cass, 2) fails e and e.message.contains("Take it back before")
    expect saved_rows() == lent

    receive(cass, 2)
    (before, correcting) = (saved_rows(), Server.corrections.correct(seen_by(cass, 2), true_sheet))
    expect ann.send(correcting) fails e and e.kind is :forbidden
    expect correct_check(cass, 2, readings: Readings { ..drifted, at_200: 200.050 }) fails e
      and e.message.starts_with("Those readings pass.")

    // The page's types can't hold these reasons, so they're put in the request's body.
    call = cass.new_call(correcting)
    with_reason = ["", " ", "é".repeat(301), "é".repeat(300)].map(reason => {
      expect saved_rows() == before
      cass.post("/_calls/corrections/correct", call.body.replace(true_sheet.reason, reason))
        .status()
    })

    expect with_reason == [400, 400, 400, 200]
  })
}

test "a loan that a later failure has put in doubt is left alone" {
  play(() => {
    Cast { cass, ann, bo, .. } = lent_after_a_mistyped_pass()
    receive(cass, 2)
    since = checkpoint()
    record_sheet(cass, "B-3", worse)
    expect holding(ann) == (1, 0) and holding(bo) == (2, 1)
    withdraw(bo, 3)
    expect seen_by(cass, 2).value.borrowers == ["ann"]

    correct_check(cass, 2)
    wait(1m)
    expect holding(ann) == (3, 1) and holding(bo) == (2, 1) and lots_in(cass, 3) == ["ann 3"]
    expect notices_to(ann) == ["03-08 0.083 +2"] and notices_to(bo) == ["03-15 0.120 +1"]
    expect mail_counts(since) == [1, 1, 0]
  })
}

test "a failure or another correction that follows one changes nothing for its borrowers" {
  play(() => {
    Cast { cass, ann, bo, .. } = lent_after_a_mistyped_pass()
    receive(cass, 2)
    correct_check(cass, 2)
    wait(1m)
    withdraw(bo, 3)
    since = checkpoint()
    if each(true, false) {
      record_sheet(cass, "B-3", worse)
    } else {
      record_sheet(cass, "B-3", good)
      correct_check(cass, 3, readings: worse)
    }

    wait(1m)
    expect holding(ann) == (3, 1) and holding(bo) == (2, 1) and lots_in(cass, 3) == ["ann 3"]
    expect notices_to(ann) == ["03-08 0.083 +2"] and notices_to(bo) == ["03-15 0.083 +1"]
    expect all_mail(since).is_empty()
  })
}

test "the gauge stands failed from the correction until a pass, which excuses that week's winner" {
  play(() => {
    Cast { cass, ann, .. } = Cast([2, 1, 1])
    win(ann, 1)
    correct_check(cass, 1)
    expect lend(cass, 1) fails e and e.message.starts_with("The gauge stands failed.")
    record_sheet(cass, "B-2", good)
    go_to(calendar.ends(week(1)))
    expect holding(ann) == (2, 0)

    win(ann, 3)
    go_to(calendar.ends(week(3)))
    expect holding(ann) == (1, 0)
  })
}

test "a week that was settled before the correction stays as it was" {
  play(() => {
    (cass, ann) = (open_desk(), joined("ann"))
    win(ann, 1)
    go_to(calendar.ends(week(1)))
    correct_check(cass, 1)
    expect outcome(ann, 1).loan is :uncollected and holding(ann) == (1, 0)
  })
}

test "a correction is refused if it would tell someone whom she hasn't seen" {
  play(() => {
    (cass, ann) = (open_desk(), joined("ann"))
    late = Server.corrections.correct(seen_by(cass, 1), true_sheet)
    borrow(ann, cass, 1)
    expect cass.send(late) fails e and e.message.contains("Look again at who will be told.")
  })
}

test "a correction that's sent just after a closing doesn't change that week's odds" {
  play(() => {
    (cass, ann, bo) = (open_desk(), joined("ann"), joined("bo"))
    borrow(ann, cass, 1)
    for member in [ann, bo] { enter(member, 2) }
    go_to(calendar.closes(week(2)) - 1m)
    move_clock(1m)
    expect correct_check(cass, 1) fails e and e.message.contains("still settling")
    wait(5s)
    draws = stored_rows("draws")
    correct_check(cass, 1)
    expect lots_in(cass, 2) == ["ann 1", "bo 1"] and stored_rows("draws") == draws
  })
}

test "two corrections and a failure at once, through crashes, refund a loan once" {
  set_time_limit(5m)
  play(() => {
    (cass, (dee, _), ann) = (open_desk(), invited("dee", :custodian), joined("ann"))
    borrow(ann, cass, 1)
    simulate(() => {
      _ = tasks.map_index(3, i => {
        match i {
          0 => correct_check(cass, 1)
          1 => correct_check(dee, 1)
          else => record_sheet(dee, "B-2", drifted)
        } catch _ {}
      })
    })

    correct_check(cass, 1) catch e { expect e.message == "That pass has already been corrected." }
    expect holding(ann) == (1, 1) and lots_in(ann, 2) == ["ann 1"]
    expect notices_to(ann) == ["03-08 0.083 +0"]
  })
}

// ## Through the page

test "every member sees both sets of readings, and who corrected them, when and why" {
  play(() => {
    Cast { cass, ann, .. } = lent_after_a_mistyped_pass()
    receive(cass, 2)
    correct_check(invited("dee", :custodian).0, 2)
    tab = ann.open_tab("/gauge")
    expect tab.texts(css(".check > .row .badge")) == ["Corrected: failed", "Passed"]
    expect tab.texts(css(".check dd"))[..3] == ["+0.010", "+0.044", "+0.083"]
    expect tab.texts(css(".corrected > *")) == [
      "Corrected by dee on Mar 18, 2027, 10:00 AM",
      "First typed as a pass: 0.010, 100.044 and 200.038 bar",
      "True readings: 0.010, 100.044 and 200.083 bar",
      "Reason: Two digits were swapped.",
    ]
    expect tab.is_visible("Sheet B-2, recorded by cass")

    // The tolerance is 45 units, so 0.083 bar is 74, where 0.044 would be 39.
    expect tab.attribute(css(".drift .failed"), "cy") == "-74"
  })
}

test "each loan in doubt is listed once, under the check that put it there" {
  play(() => {
    Cast { cass, ann, .. } = lent_after_a_mistyped_pass()
    receive(cass, 2)
    fails_first = each(true, false)
    if fails_first { record_sheet(cass, "B-3", worse) }
    correct_check(cass, 2)
    if not fails_first { record_sheet(cass, "B-3", worse) }
    listed = ann.send(Server.gauge_report.checks())
      .map(it => it.loans.map(loan => copy loan.borrower).join(" "))
    expect listed == (if fails_first { ["bo", "ann", ""] } else { ["", "ann bo", ""] })
  })
}

test "a pass from a screen that's behind doesn't clear a correction that it hasn't seen" {
  play(() => {
    cass = open_desk()
    seen = Seen.of(cass.send(Server.desk.bench_state()))
    correct_check(cass, 1)
    late = Server.desk.record_check(seen, BenchSheet { sheet: "B-2", readings: good })
    expect cass.send(late) fails e and e.message.starts_with("The gauge has been lent or checked")
  })
}

test "a failure after a correction doesn't promise to tell its borrowers again" {
  play(() => {
    (cass, ann) = (open_desk(), joined("ann"))
    borrow(ann, cass, 1)
    correct_check(cass, 1)
    tab = cass.open_tab("/gauge/check")
    review_check(tab, "B-2", "200.12")
    expect tab.has_text(
      css("dialog"),
      "+0.120 bar. It already stands failed, so nobody will be told",
    )
  })
}

test "correcting a pass tells and refunds those who borrowed the gauge before it and after it" {
  play(() => {
    Cast { cass, ann, bo, .. } = lent_after_a_mistyped_pass()
    receive(cass, 2)
    (tab, since) = (cass.open_tab("/gauge"), checkpoint())
    tab.click("Correct this pass")
    review_correction(tab, "200.083", "Two digits were swapped.")
    expect tab.has_text(css("dialog"), "Its worst error is +0.083 bar. ann and bo will be told")
    tab.set_network(each(:ok, :lost_reply(1)))
    tab.click("Record the correction")
    wait(1m)

    expect tab.is_visible("The gauge stands failed")
    expect holding(ann) == (3, 1) and holding(bo) == (2, 1)
    expect chances(bo.open_tab("/weeks/2027-03-22")) == ["ann 60%", "bo 40%"]
    expect mail_counts(since) == [1, 1, 0]
    for (name, member) in [("ann", ann), ("bo", bo)] {
      [notice] = member.open_tab("/").texts(css(".doubt p")) else panic("she has one notice")
      expect notice.contains("On Mar 13, 2027, it was out by +0.083 bar")
      expect last_mail(since, name).contains("It was out by 0.083 bar")
    }
  })
}

test "only a custodian is offered a correction, of the last pass, while the gauge is in" {
  play(() => {
    Cast { cass, ann, .. } = lent_after_a_mistyped_pass()
    (office, yard) = (cass.open_tab("/gauge"), ann.open_tab("/gauge"))
    expect not office.is_visible("Correct this pass")
    receive(cass, 2)
    record_sheet(cass, "B-3", worse)
    wait(5s)
    expect office.texts(css(".check a")) == ["Recall sheet", "Correct this pass"]
    expect not yard.is_visible("Correct this pass")
    office.click("Correct this pass")
    expect office.is_visible("Sheet B-2 was typed as 0.010, 100.044 and 200.038 bar.")

    correct_check(cass, 2)
    wait(5s)
    expect office.is_visible("That pass has already been corrected.")
    office.click("Go to the gauge")
    yard.visit("/gauge/correct/2")
    expect not office.is_visible("Correct this pass") and yard.count(css("form")) == 0
  })
}

test "the form explains a mistake, and corrects nothing until she confirms" {
  play(() => {
    tab = open_desk().open_tab("/gauge/correct/1")
    before = saved_rows()
    review_correction(tab, "200.050", "A slip")
    expect tab.is_visible("Those readings pass. A pass can only be corrected to a failure.")
    review_correction(tab, "200.083", " ")
    expect tab.is_visible("Give a reason, in up to 300 characters.")
    review_correction(tab, "200.083", "A slip")
    expect tab.has_text(css("dialog"), "It puts no more work in doubt, so nobody will be told.")
    tab.press("escape")
    expect saved_rows() == before
  })
}

test "a loan that's made while her question is open isn't put in doubt unseen" {
  play(() => {
    (cass, ann) = (open_desk(), joined("ann"))
    win(ann, 1)
    tab = cass.open_tab("/gauge/correct/1")
    review_correction(tab, "200.083", "A slip")
    lend(cass, 1)
    receive(cass, 1)
    wait(5s)
    if tab.is_visible("Record the correction") { tab.click("Record the correction") }
    expect holding(ann) == (1, 0)
  })
}
