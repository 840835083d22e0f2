import test_tabs { css }
import server/scenarios { checkpoint, TestClient, wait }
import ../share/bench { drifted, good }
import ./gauge_report
import ./helpers/accounts { joined, signed_in }
import ./helpers/clock { close_week, go_to, march, week }
import ./helpers/forms { review_correction }
import ./helpers/mailbox { last_mail, mail_counts }
import ./helpers/shown { holding, lots_in, notices_to, outcome, recalled_by, table_rows }
import ./helpers/steps {
  borrow, correct_check, enter, give_up, lend, lend_between, open_desk, receive, record_sheet, win,
  write_note,
}
import ./helpers/stories { Cast }
import ./main { play, play_rigged }

with scenarios, test_tabs

test "a failure refunds a week that she won while she still had the gauge" {
  play(() => {
    (cass, ann) = (open_desk(), joined("ann"))
    win(ann, 1)
    lend(cass, 1)
    win(ann, 2)
    go_to(calendar.starts(week(2)) + 106h)
    receive(cass, 1)
    go_to(calendar.ends(week(2)))
    record_sheet(cass, "B-2", drifted)
    expect outcome(ann, 2).loan is :in_doubt and holding(ann) == (1, 2)
    expect notices_to(ann) == ["03-08 0.083 +0", "03-15 0.083 +0"]
    expect cass.send(Server.gauge_report.checks())[0].loans.map(it => it.week) == [week(1), week(2)]
  })
}

// Ann holds 3 lots, wins Mar 8–14 and Mar 15–21, and is handed the gauge on Mar 8.
fn ann_wins_two_weeks() -> Cast {
  cast = Cast([3, 1, 1])
  for index, job in ["Boiler", "Dairy"] { write_note(cast.ann, index + 1, job) }
  win(cast.ann, 1)
  lend(cast.cass, 1)
  enter(cast.ann, 2)
  close_week(2)
  cast
}

// Each of her job notes, and how its loan stands.
fn jobs_of(member: TestClient) -> List<Text> {
  member.open_tab("/notes").texts(css(".note :is(.badge, p)"))
}

test "a failure puts the week that she kept the gauge into in doubt, though it's still running" {
  play_rigged(() => {
    Cast { cass, ann, .. } = ann_wins_two_weeks()
    go_to(march(19, 9))
    receive(cass, 1)
    go_to(march(19, 10))
    since = checkpoint()
    record_sheet(cass, "B-2", drifted)
    expect notices_to(ann) == ["03-08 0.083 +2", "03-15 0.083 +0"] and holding(ann) == (3, 2)
    expect mail_counts(since) == [2, 0, 0]
    expect table_rows(ann.open_tab("/gauge/recall/2")) == [
      "Mar 8 – 14, 2027 | ann | Mar 8, 2027 to Mar 19, 2027 | Not read yet",
      "Job note: Boiler",
      "Mar 15 – 21, 2027 | ann | Kept from an earlier loan | Not read yet",
      "Job note: Dairy",
    ]

    go_to(march(20, 9))
    record_sheet(cass, "B-3", good)
    refusal = "That week is in doubt, since the gauge was kept into it."
    expect lend(cass, 2) fails e and e.message == refusal
    expect give_up(ann, 2) fails e and e.message == refusal

    // The failure entered her for Mar 22–28.
    expect ann.open_tab("/").texts(css(".own-loan h2")) == ["You've won next week"]
    expect not ann.open_tab("/weeks/{week(2)}").is_visible("Give it up")
    expect cass.open_tab("/gauge").texts(css(".condition, .callout p")) == [
      "It has had 0 of the 3 loans that are allowed between checks.",
      "Next week's winner · Mar 22 – 28",
    ]

    go_to(march(22, 9))
    expect jobs_of(ann) == ["In doubt", "Dairy", "In doubt", "Boiler"]
  })
}

test "so does a failure or a correction after that week was called off, and a pass doesn't" {
  play(() => {
    (cass_at_first, bo, cy) = (open_desk(), joined("bo"), joined("cy"))
    borrow(bo, cass_at_first, 1)
    borrow(cy, cass_at_first, 2)

    // A session from Mar 1 wouldn't last into April.
    (cass, ann) = (signed_in("cass"), joined("ann"))
    win(ann, 3)
    enter(ann, 4)
    lend_between(cass, 3, 22, 33)
    go_to(calendar.ends(week(4)) + 9h)
    expect outcome(ann, 4).loan is :called_off

    if each(true, false) {
      record_sheet(cass, "B-2", drifted)
    } else {
      record_sheet(cass, "B-2", good)
      expect outcome(ann, 4).loan is :called_off and holding(ann) == (1, 0)
      correct_check(cass, 2)
    }

    expect recalled_by(cass, 2) == ["03-08 bo", "03-15 cy", "03-22 ann", "03-29 ann"]
    expect notices_to(ann) == ["03-22 0.083 +0", "03-29 0.083 +0"] and holding(ann) == (1, 2)
  })
}

// A failure has entered Ann for Mar 22–28, and she has won it with 3 lots. She had the gauge from
// Mar 15 to Mar 26, so she never collected that week. It's now Mar 29, and it has been called off.
fn kept_into_a_called_off_week() -> Cast {
  cast = Cast([3, 1, 1])
  Cast { cass, ann, .. } = cast
  win(ann, 1)
  enter(ann, 2)
  lend_between(cass, 1, 8, 10)
  go_to(march(13, 9))
  record_sheet(cass, "B-2", drifted)
  record_sheet(cass, "B-3", good)
  write_note(ann, 3, "Dairy")
  lend_between(cass, 2, 15, 26)
  expect lots_in(cass, 3) == ["ann 3"] and holding(ann) == (1, 0)
  go_to(march(29, 9))
  cast
}

test "a called-off week goes in doubt without giving back her lots or her priority again" {
  play_rigged(() => {
    Cast { cass, ann, .. } = kept_into_a_called_off_week()
    expect jobs_of(ann) == ["Called off", "Dairy"] and holding(ann) == (3, 1)
    record_sheet(cass, "B-4", drifted)
    expect recalled_by(cass, 4) == ["03-15 ann", "03-22 ann"]
    expect jobs_of(ann) == ["In doubt", "Dairy"] and holding(ann) == (3, 2)
  })
}

test "her statement, her notice and her mail then put its one refund down to the drift" {
  play_rigged(() => {
    Cast { cass, ann, .. } = kept_into_a_called_off_week()
    before = ann.open_tab("/lots").texts(css(".statement li"))
    expect before[0] == "Refund: the loan was called off Mar 22 – 28, 2027 +2"
    expect before.count(line => line.starts_with("Refund") and line.contains("Mar 22 – 28")) == 1

    since = checkpoint()
    record_sheet(cass, "B-4", drifted)
    wait(1m)
    tab = ann.open_tab("/lots")
    expect tab.is_visible("You hold 3 lots")
    expect tab.texts(css(".statement li")).filter(line => line.contains("Mar 22 – 28"))
      == ["Refund: the gauge had drifted Mar 22 – 28, 2027 +2", "Won the draw Mar 22 – 28, 2027 −2"]

    expect tab.texts(css(".statement li"))[0].starts_with("Refund: the gauge had drifted Mar 22")
    tab.visit("/")
    expect tab.has_text(css(".doubt", showing: "Mar 22 – 28"), "You were given back your 2 lots,")
    expect last_mail(since, "ann", about: "week of 2027-03-22 is in doubt")
      .contains("You were given back the 2 extra lots that you spent,")
  })
}

test "a correction names her once, tells her of both weeks, and keeps the second from starting" {
  play_rigged(() => {
    Cast { cass, ann, .. } = ann_wins_two_weeks()
    go_to(march(19, 9))
    receive(cass, 1)
    record_sheet(cass, "B-2", good)
    tab = cass.open_tab("/gauge/correct/2")
    review_correction(tab, "200.083", "A slip")
    expect tab.has_text(css("dialog"), "bar. ann will be told that their work is in doubt")
    tab.click("Record the correction")
    expect notices_to(ann) == ["03-08 0.083 +2", "03-15 0.083 +0"] and holding(ann) == (3, 2)

    record_sheet(cass, "B-3", good)
    expect lend(cass, 2) fails e
      and e.message == "That week is in doubt, since the gauge was kept into it."
  })
}

test "a week that she gave up, or that began after she brought the gauge back, isn't in doubt" {
  play_rigged(() => {
    Cast { cass, ann, .. } = ann_wins_two_weeks()
    if each(true, false) {
      go_to(march(17, 9))
      give_up(ann, 2)
      go_to(march(19, 9))
    } else {
      go_to(march(14, 9))
    }

    receive(cass, 1)
    go_to(march(19, 10))
    record_sheet(cass, "B-2", drifted)
    expect recalled_by(cass, 2) == ["03-08 ann"] and notices_to(ann) == ["03-08 0.083 +2"]
    expect holding(ann) == (3, 1)
  })
}
