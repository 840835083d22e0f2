import test_tabs { BrowserTab, css, open_blank_tab }
import server/scenarios { stored_rows, TestClient, wait }
import ../share/bench { drifted, good }
import ./gauge_report
import ./helpers/accounts { invited, joined, sign_in_by_form }
import ./helpers/clock { close_week, go_to, week }
import ./helpers/forms { review_check, type_readings }
import ./helpers/shown { lots_in }
import ./helpers/steps { borrow, enter, give_up, lend, open_desk, receive, record_sheet, win }
import ./main { play }

with scenarios

test "a loan is handed over once, in its own week, and taken back once" {
  play(() => {
    (cass, ann) = (open_desk(), joined("ann"))
    enter(ann, 1)
    expect lend(cass, 1) fails e and e.message == "Nobody has won that week."
    close_week(1)
    expect lend(cass, 1) fails e and e.message == "That week hasn't begun yet."
    go_to(calendar.starts(week(1)))
    expect receive(cass, 1) fails e and e.message == "The gauge isn't out on that loan."
    lend(cass, 1)
    receive(cass, 1)
    expect lend(cass, 1) fails e and e.message == "That loan has already been handed over."
    expect receive(cass, 1) fails e and e.message == "The gauge isn't out on that loan."
  })
}

test "if the clock is set back to before a week that has lapsed, it can't be lent or given up" {
  play(() => {
    (cass, ann) = (open_desk(), joined("ann"))
    win(ann, 1)
    go_to(calendar.ends(week(1)))
    go_to(calendar.starts(week(1)) + 1h)
    expect lend(cass, 1) fails e and e.message == "That week is over."
    go_to(calendar.starts(week(1)) - 1h)
    expect lend(cass, 1) fails e and e.message == "That week hasn't begun yet."
    expect give_up(ann, 1) fails e and e.message == "That week is over."
  })
}

test "a member can't do a custodian's work, even for her own loan" {
  play(() => {
    (cass, ann) = (open_desk(), joined("ann"))
    win(ann, 1)
    seen = Seen.of(cass.send(Server.desk.bench_state()))
    written = BenchSheet { sheet: "B-2", readings: drifted }
    expect ann.send(Server.desk.record_check(seen, written)) fails e and e.kind is :forbidden
    expect lend(ann, 1) fails e and e.kind is :forbidden
    lend(cass, 1)
    expect receive(ann, 1) fails e and e.kind is :forbidden
  })
}

test "no loan starts before the first check, or while the gauge stands failed" {
  play(() => {
    ((cass, _), ann) = (invited("cass", :custodian), joined("ann"))
    win(ann, 1)
    expect lend(cass, 1) fails e and e.message.contains("before its first loan")
    record_sheet(cass, "B-1", good)
    record_sheet(cass, "B-2", drifted)
    expect lend(cass, 1) fails e and e.message.starts_with("The gauge stands failed.")
    record_sheet(cass, "B-3", good)
    lend(cass, 1)
  })
}

test "a gauge that's out can't be lent again or checked" {
  play(() => {
    (cass, ann, bo) = (open_desk(), joined("ann"), joined("bo"))
    win(ann, 1)
    lend(cass, 1)
    win(bo, 2)
    expect lend(cass, 2) fails e and e.message == "The gauge is still out on loan."
    expect record_sheet(cass, "B-2", good) fails e and e.message.contains("Take it back before")
    receive(cass, 1)
    lend(cass, 2)
  })
}

test "a fourth loan waits for a bench check" {
  play(() => {
    (cass, ann) = (open_desk(), joined("ann"))
    for number in 1..=3 { borrow(ann, cass, number) }
    win(ann, 4)
    expect lend(cass, 4) fails e and e.message.contains("due for a bench check")
    record_sheet(cass, "B-2", good)
    lend(cass, 4)
  })
}

test "a sheet is recorded once, however it's spelled" {
  play(() => {
    expect record_sheet(open_desk(), each("B-1", " b-1 "), drifted) fails e
      and e.message == "That sheet is already recorded, as check 1."
  })
}

test "a pass from a screen that's behind doesn't clear a failure that it hasn't seen" {
  play(() => {
    cass = open_desk()
    seen = Seen.of(cass.send(Server.desk.bench_state()))
    record_sheet(cass, "B-2", drifted)
    late = Server.desk.record_check(seen, BenchSheet { sheet: "B-3", readings: good })
    expect cass.send(late) fails e and e.message.starts_with("The gauge has been lent or checked")
  })
}

test "a failure that's sent just after a closing doesn't change that week's odds" {
  play(() => {
    (cass, ann, bo) = (open_desk(), joined("ann"), joined("bo"))
    borrow(ann, cass, 1)
    for member in [ann, bo] { enter(member, 2) }
    go_to(calendar.closes(week(2)) - 1m)
    scenarios.move_clock(1m)
    expect record_sheet(cass, "B-2", drifted) fails e and e.message.contains("still settling")
    wait(5s)
    record_sheet(cass, "B-2", drifted)
    expect lots_in(cass, 2) == ["ann 1", "bo 1"]
  })
}

// ## Through the page

test "the form says whom a failure affects, and records it once if the reply is lost"
    with test_tabs {
  play(() => {
    (cass, ann, bo) = (open_desk(), joined("ann"), joined("bo"))
    for index, member in [ann, bo, ann] { borrow(member, cass, index + 1) }
    tab = cass.open_tab("/gauge")
    tab.click("Record a bench check")
    review_check(tab, "B-2", "199.93")
    expect tab.has_text(css("dialog"), "Its worst error is −0.070 bar. ann and bo will be told")
    tab.set_network(:lost_reply(1))
    tab.click("Record the failure")
    wait(45s)
    expect tab.is_visible("The gauge stands failed") and stored_rows("checks").size == 2
    expect tab.texts(css(".check dd"))[..3] == ["−0.010", "+0.020", "−0.070"]
    tab.click("Record a bench check")
    expect tab.value("Reading at 200 bar") == ""
  })
}

test "the form explains a mistake, and records nothing" with test_tabs {
  play(() => {
    tab = open_desk().open_tab("/gauge/check")
    review_check(tab, "B-2", "2000")
    expect tab.is_visible("Enter what the gauge shows, from -10 to 250 bar.")
    review_check(tab, "B-2", "20.01")
    tab.press("escape")
    review_check(tab, "B-1", "200.01")
    tab.click("Record the pass")
    expect tab.is_visible("That sheet is already recorded, as check 1.")
    expect stored_rows("checks").size == 1
    expect not joined("ann").open_tab("/gauge/check").is_visible("Bench sheet number")
  })
}

// ## Readings in any language

const languages = ["de-DE", "es-ES", "pt-BR", "fr-FR", "en-GB"]

// Cass opens the form for check B-2, or for correcting B-1, and fills in all but its readings.
fn open_form(language: Str, is_correction: Bool) -> BrowserTab {
  tab = open_blank_tab()
  tab.set_language(language)
  tab.visit(if is_correction { "/gauge/correct/1" } else { "/gauge/check" })
  sign_in_by_form(tab, "cass", "a-password")
  if is_correction {
    tab.type("Reason, which every member can read", "A slip")
  } else {
    tab.type("Bench sheet number", "B-2")
  }

  tab
}

fn review(tab: BrowserTab, typed: [Str]) {
  type_readings(tab, typed)
  tab.click(css("form .primary"))
}

fn latest_readings(member: TestClient) -> Readings {
  member.send(Server.gauge_report.checks())[0].readings
}

test "a failure is recorded, or a pass corrected, with either decimal mark" with test_tabs {
  set_time_limit(2m)
  play(() => {
    (cass, is_correction) = (open_desk(), each(false, true))
    tab = open_form(languages[each(0..languages.size)], is_correction)
    review(tab, each(["0,010"[..], "100,044", "200,083"], ["0.010"[..], "100.044", "200.083"]))
    expect tab.has_text(css("dialog"), "Its worst error is +0.083 bar.")
    tab.click(if is_correction { "Record the correction" } else { "Record the failure" })
    expect tab.is_visible("The gauge stands failed") and latest_readings(cass) == drifted
  })
}

test "a comma never separates thousands, so 200,000 passes" with test_tabs {
  play(() => {
    cass = open_desk()
    tab = open_form(languages[each(0..languages.size)], false)
    review(tab, ["-0,010", "99,998", "200,000"])
    tab.click("Record the pass")
    expect latest_readings(cass) == Readings { at_0: -0.010, at_100: 99.998, at_200: 200 }
  })
}

test "a fourth decimal, a reading out of range and a second mark are each refused at their field"
    with test_tabs {
  set_time_limit(2m)
  play(() => {
    cass = open_desk()
    tab = open_form(languages[each(0..languages.size)], each(false, true))
    for (text, advice) in [
      ("200,0834"[..], "at most 3 decimal places"[..]),
      ("250,001", "from -10 to 250 bar"),
      ("1.200,5", "a plain number"),
      ("", "This is required."),
    ] {
      review(tab, ["0,010", "100,044", text])
      expect tab.count(css(".field-error")) == 1 and tab.count(css("dialog")) == 0
      expect tab.has_text(css("label:has([name='readings.at_200']) + .field-error"), advice)
    }

    expect stored_rows("checks").size == 1 and latest_readings(cass) == good
  })
}

table Language | tag: Str {
  english      | "en-US"
  german       | "de-DE"
  french       | "fr-FR"
  arabic       | "ar-EG"
}

test "in any language, what's recorded is what she typed, whichever mark she gave each reading" (
  shown: Readings,
  has_comma: [Bool; 3],
  language: Language,
) with test_tabs {
  set_time_limit(2m)
  play(() => {
    cass = open_desk()
    tab = open_form(language.tag, false)
    var typed = List<Text>()
    for index, reading in [shown.at_0, shown.at_100, shown.at_200] {
      typed.push("{reading}".replace(".", if has_comma[index] { "," } else { "." }))
    }

    review(tab, typed.map(text => text[..]))
    tab.click(if shown.passes() { "Record the pass" } else { "Record the failure" })
    expect latest_readings(cass) == shown
  })
}

test "a reading may have another script's digits, a sign, spaces around it or spare zeros"
    with test_tabs {
  play(() => {
    _ = open_desk()
    tab = open_form(each("en-US", "de-DE", "ar-EG"), false)
    spellings = [
      ["+.083"[..], "1e2", " 200. "],
      ["−0.000"[..], "0100", "200.0830"],
      ["٠"[..], "１００．０００", "٢٠٠٫٠٨٣"],
      ["०.००"[..], "१००,०००", "२००.०८३"],
    ]

    for typed in spellings {
      review(tab, typed)
      expect tab.has_text(css("dialog"), "Its worst error is +0.083 bar.")
      tab.press("escape")
    }
  })
}

test "readings that come back after a reload are as she typed them, and are read the same way"
    with test_tabs {
  play(() => {
    _ = open_desk()
    tab = open_form("de-DE", each(false, true))
    type_readings(tab, ["0,010", "100.044", "200,083"])
    tab.reload()
    expect tab.value("Reading at 200 bar") == "200,083"
    tab.click(css("form .primary"))
    expect tab.has_text(css("dialog"), "Its worst error is +0.083 bar.")
  })
}
