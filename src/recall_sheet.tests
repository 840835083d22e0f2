import test_tabs { BrowserTab, css }
import server/scenarios { TestClient, anonymous, wait }
import ../share/bench { drifted, good }
import ../share/calendar
import ./corrections { TrueSheet }
import ./helpers/accounts { invited, joined, sign_in_by_form, signed_in }
import ./helpers/clock { close_week, go_to, march, week }
import ./helpers/shown { notices_to, recalled_by, saved_rows, table_rows }
import ./helpers/steps {
  borrow, correct_check, enter, give_up, lend, lend_between, open_desk, receive, record_sheet,
  say_yes, win, withdraw, write_note,
}
import ./main { play, play_rigged }
import ./notices

with scenarios, test_tabs

fn last_good(member: TestClient, number: Int) -> Text? {
  member.send(Server.recall_sheet.one(number)).last_good?.sheet
}

test "a sheet reaches back to the last good check, and later checks leave it as it was" {
  play(() => {
    (cass, ann, bo) = (open_desk(), joined("ann"), joined("bo"))
    borrow(ann, cass, 1)
    record_sheet(cass, "B-2", good)
    borrow(bo, cass, 2)
    borrow(ann, cass, 3)
    record_sheet(cass, "B-3", drifted)
    expect recalled_by(bo, 3) == ["03-15 bo", "03-22 ann"] and last_good(bo, 3) == "B-2"

    record_sheet(cass, "B-4", good)
    withdraw(ann, 4)
    borrow(bo, cass, 4)
    record_sheet(cass, "B-5", drifted)
    expect recalled_by(bo, 3) == ["03-15 bo", "03-22 ann"] and last_good(bo, 3) == "B-2"
    expect recalled_by(bo, 5) == ["03-29 bo"] and last_good(bo, 5) == "B-4"
  })
}

test "a loan stays on its failure's sheet when the pass before it is corrected" {
  play(() => {
    (cass, ann, bo) = (open_desk(), joined("ann"), joined("bo"))
    borrow(ann, cass, 1)
    record_sheet(cass, "B-2", good)
    borrow(bo, cass, 2)
    record_sheet(cass, "B-3", drifted)
    correct_check(cass, 2)
    expect recalled_by(ann, 2) == ["03-08 ann"] and recalled_by(ann, 3) == ["03-15 bo"]
    expect last_good(ann, 2) == "B-1" and last_good(ann, 3) == "B-1"
  })
}

test "a good check has no sheet, nor has one that doesn't exist, and a visitor gets none" {
  play(() => {
    cass = open_desk()
    record_sheet(cass, "B-2", drifted)
    for number in [1, 3, 0, -1, Int.min_value(), Int.max_value()] {
      expect recalled_by(cass, number) fails e
        and e.message == "There's no recall sheet for that check."
    }

    expect recalled_by(anonymous(), each(1, 2, 3)) fails e and e.kind is :signed_out
  })
}

// ## Through the page

// One member has the gauge from Mar 8 to 12, and one from Mar 16 to 18. Cass checks it on Mar 19.
fn two_loans_and_a_check(
  cass: TestClient,
  first: TestClient,
  second: TestClient,
  readings: Readings = drifted,
) {
  win(first, 1)
  enter(second, 2)
  lend_between(cass, 1, 8, 12)
  lend_between(cass, 2, 16, 18)
  go_to(march(19, 9))
  record_sheet(cass, "B-2", readings)
  go_to(march(20, 9))
}

fn findings(tab: BrowserTab) -> List<Text> {
  tab.texts(css(".recall :is(hgroup p, .findings :is(h2, p, dd))"))
}

const anns_line = "Mar 8 – 14, 2027 | ann | Mar 8, 2027 to Mar 12, 2027 | Not read yet"
const bos_line = "Mar 15 – 21, 2027 | bo | Mar 16, 2027 to Mar 18, 2027 | Not read yet"

test "every member sees the check, the last good one, and each loan in doubt" {
  play(() => {
    (cass, ann, bo, cy) = (open_desk(), joined("ann"), joined("bo"), joined("cy"))
    two_loans_and_a_check(cass, ann, bo)
    for member in [cass, cy] {
      tab = member.open_tab("/gauge")
      expect tab.texts(css(".check a[href*=recall]")) == ["Recall sheet"]
      tab.click("Recall sheet for B-2")
      expect tab.address() == "/gauge/recall/2"
      expect findings(tab) == [
        "The reference gauge, as things stand on Mar 20, 2027",
        "Failed check: B-2 of Mar 19, 2027",
        "Recorded by cass",
        "+0.010",
        "+0.044",
        "+0.083",
        "Errors are in bar. The tolerance is 0.050 bar.",
        "Last good check: B-1 of Mar 1, 2027",
      ]
      expect table_rows(tab) == [anns_line, bos_line]
    }
  })
}

test "a line says when its notice has been read, and the sheet's day moves on with it" {
  play(() => {
    (cass, ann, bo) = (open_desk(), joined("ann"), joined("bo"))
    two_loans_and_a_check(cass, ann, bo)
    tab = cass.open_tab("/gauge/recall/2")
    go_to(march(21, 9))
    bo.send(Server.notices.mark_read(week(2)))
    wait(1m)
    expect table_rows(tab) == [anns_line, bos_line.replace("Not read yet", "Notice read")]
    expect findings(tab)[0].ends_with("Mar 21, 2027")
  })
}

test "opening and printing a sheet changes nothing, and leaves his notice unread" {
  play(() => {
    (cass, ann, bo) = (open_desk(), joined("ann"), joined("bo"))
    two_loans_and_a_check(cass, ann, bo)
    before = saved_rows()
    tab = bo.open_tab("/gauge/recall/2")
    tab.click("Print")
    tab.set_printing(true)
    tab.set_printing(false)
    wait(1m)
    expect saved_rows() == before and table_rows(tab) == [anns_line, bos_line]
    expect notices_to(bo) == ["03-15 0.083 +0"]
  })
}

test "a sheet that's opened again gives the new day, though nothing has changed" {
  play(() => {
    cass = open_desk()
    record_sheet(cass, "B-2", drifted)
    tab = cass.open_tab("/gauge/recall/2")
    tab.click("Gauge")
    go_to(march(2, 9))
    if each(true, false) { tab.click("Recall sheet for B-2") } else { tab.back() }
    expect findings(tab)[0].ends_with("Mar 2, 2027")
  })
}

// It's 2,000 characters, and its second line has nowhere to break.
const long_note = "{"Dairy, PT-200. ".repeat(120)}\n{"7".repeat(195)}end."

// Both loans are Ann's, and each has a note.
fn cass_and_ann_with_notes() -> (TestClient, TestClient) {
  (cass, ann) = (open_desk(), joined("ann"))
  two_loans_and_a_check(cass, ann, ann)
  write_note(ann, 1, "Boiler 3, PT-101")
  write_note(ann, 2, long_note)
  (cass, ann)
}

test "each of her lines has its note, whole, and as it now stands" {
  play(() => {
    (_, ann) = cass_and_ann_with_notes()
    write_note(ann, 3, "Next week's job")
    tab = ann.open_tab("/gauge/recall/2")
    expect long_note.char_count() == 2_000
    expect table_rows(tab) == [
      anns_line,
      "Job note: Boiler 3, PT-101",
      bos_line.replace("bo", "ann"),
      "Job note: {long_note.replace(" \n", " ")}",
    ]

    write_note(ann, 1, "Boiler 4, PT-101", seen: "Boiler 3, PT-101")
    wait(5s)
    expect table_rows(tab)[1] == "Job note: Boiler 4, PT-101"
  })
}

// Nothing is wider than its box, and the long note's row has room for every line of it.
fn expect_nothing_cut_off(tab: BrowserTab) {
  // This skips .recall itself, since a data table's padding hangs out into the page's margin.
  expect not tab.overflows_horizontally(css("html, .recall *"))
  note = tab.bounding_boxes(css(".job-note"))[1]
  expect note.height > 400.0 and note.y + note.height <= tab.bounding_box(css(".recall > small")).y
  expect tab.has_text(css(".job-note"), "{"7".repeat(195)}end.")
}

test "a long note fits on a phone" {
  play(() => {
    tab = cass_and_ann_with_notes().1.open_tab("/gauge/recall/2")
    tab.resize(each(320, 390), 800)
    expect_nothing_cut_off(tab)
  })
}

test "a printout has the whole sheet, and none of the app's menus or buttons" {
  play(() => {
    tab = cass_and_ann_with_notes().1.open_tab("/gauge/recall/2")
    tab.resize(718, 1047)  // A4, less its margins
    on_screen = (findings(tab), table_rows(tab))
    expect tab.is_visible("Print") and tab.is_visible("Your account")

    tab.set_printing(true)
    expect_nothing_cut_off(tab)
    expect (findings(tab), table_rows(tab)) == on_screen
    expect tab.texts(css("nav, a, button")).is_empty()
  })
}

test "nobody else's sheet has her notes, or shows that she has any" {
  play(() => {
    (cass, ann, bo) = (open_desk(), joined("ann"), joined("bo"))
    two_loans_and_a_check(cass, ann, bo)
    others = [bo, cass, signed_in("admin")]
    without = others.map(it => it.open_tab("/gauge/recall/2").screen())
    write_note(ann, 1, "Boiler 3")
    for index, other in others {
      tab = other.open_tab("/gauge/recall/2")
      expect tab.screen() == without[index] and not tab.received_text().contains("Boiler")
    }
  })
}

// Cy joined first, so she wins Mar 15–21. She gives it up, and Bo takes it.
fn bo_stands_in_for_cy() -> (TestClient, TestClient, TestClient) {
  (cass, cy, ann, bo) = (open_desk(), joined("cy"), joined("ann"), joined("bo"))
  win(ann, 1)
  for member in [cy, bo] { enter(member, 2) }
  lend_between(cass, 1, 8, 12)
  close_week(2)
  give_up(cy, 2)
  say_yes(bo, 2)
  lend_between(cass, 2, 16, 18)
  go_to(march(19, 9))
  record_sheet(cass, "B-2", drifted)
  (cass, bo, cy)
}

test "a week that a standby took is on the sheet in his name" {
  play_rigged(() => {
    tab = bo_stands_in_for_cy().0.open_tab("/gauge/recall/2")
    expect table_rows(tab) == [anns_line, bos_line]
  })
}

test "a week that she kept the gauge into has no days of its own" {
  play(() => {
    (cass, ann) = (open_desk(), joined("ann"))
    win(ann, 1)
    enter(ann, 2)
    lend_between(cass, 1, 8, 23)
    go_to(march(24, 9))
    record_sheet(cass, "B-2", drifted)
    expect table_rows(ann.open_tab("/gauge/recall/2")) == [
      "Mar 8 – 14, 2027 | ann | Mar 8, 2027 to Mar 23, 2027 | Not read yet",
      "Mar 15 – 21, 2027 | ann | Kept from an earlier loan | Not read yet",
    ]
  })
}

test "a sheet has every line, though there are more than a table's usual page" {
  play(() => {
    (cass, ann) = (open_desk(), joined("ann"))
    win(ann, 1)
    lend(cass, 1)

    // A session doesn't last that long, so they sign in again.
    for number in 2..=30 { win(signed_in("ann"), number) }
    go_to(calendar.ends(week(30)))
    receive(signed_in("cass"), 1)
    record_sheet(signed_in("cass"), "B-2", drifted)
    rows = table_rows(signed_in("ann").open_tab("/gauge/recall/2"))
    expect rows.size == 30 and rows[29].starts_with("Sep 27 – Oct 3, 2027 | ann | Kept")
  })
}

test "her note for a week that she lost or gave up isn't put on its borrower's line" {
  play_rigged(() => {
    (_, bo, cy) = bo_stands_in_for_cy()
    for number in [1, 2] {
      write_note(bo, number, "Bo's job {number}")
      write_note(cy, number, "Cy's job {number}")
    }

    expect table_rows(cy.open_tab("/gauge/recall/2")) == [anns_line, bos_line]
    expect table_rows(bo.open_tab("/gauge/recall/2"))
      == [anns_line, bos_line, "Job note: Bo's job 2"]
  })
}

const no_such_sheet = "There's no recall sheet for that check."

test "a corrected pass has a sheet, with its true errors and the loans on both sides" {
  play(() => {
    (cass, ann, bo, cy) = (open_desk(), joined("ann"), joined("bo"), joined("cy"))
    enter(cy, 3)
    two_loans_and_a_check(cass, ann, bo, readings: Readings { ..drifted, at_200: 200.038 })
    expect not ann.open_tab("/gauge").is_visible("Recall sheet")
    expect ann.open_tab("/gauge/recall/2").is_visible(no_such_sheet)

    lend_between(cass, 3, 22, 24)
    go_to(march(25, 9))
    correct_check(cass, 2)

    tab = ann.open_tab("/gauge")
    tab.click("Recall sheet for B-2")
    expect findings(tab)[1..] == [
      "Failed check: B-2 of Mar 19, 2027",
      "Recorded by cass",
      "+0.010",
      "+0.044",
      "+0.083",
      "Errors are in bar. The tolerance is 0.050 bar.",
      "Corrected on Mar 25, 2027. Reason: Two digits were swapped.",
      "Last good check: B-1 of Mar 1, 2027",
    ]
    expect table_rows(tab) == [
      anns_line,
      bos_line,
      "Mar 22 – 28, 2027 | cy | Mar 22, 2027 to Mar 24, 2027 | Not read yet",
    ]
  })
}

test "a second failure put no work in doubt, and the first keeps its lines" {
  play(() => {
    (cass, ann, bo) = (open_desk(), joined("ann"), joined("bo"))
    two_loans_and_a_check(cass, ann, bo)
    record_sheet(cass, "B-3", drifted)
    tab = ann.open_tab("/gauge")
    tab.click("Recall sheet for B-3")
    expect tab.is_visible("Last good check: B-1 of Mar 1, 2027")
    expect tab.is_visible("This check put no work in doubt.") and table_rows(tab).is_empty()
    tab.visit("/gauge/recall/2")
    expect table_rows(tab) == [anns_line, bos_line]
    expect not tab.is_visible("This check put no work in doubt.")
  })
}

test "the very first check has no good one before it" {
  play(() => {
    (cass, _) = invited("cass", :custodian)
    record_sheet(cass, "B-1", drifted)
    tab = cass.open_tab("/gauge/recall/1")
    expect tab.is_visible("Last good check: None")
    expect tab.is_visible("This check put no work in doubt.")
  })
}

test "a member is told when there's no sheet, and a visitor sees only the sign-in" {
  play(() => {
    (cass, ann, bo) = (open_desk(), joined("ann"), joined("bo"))
    two_loans_and_a_check(cass, ann, bo)
    for number in [1, 3] {
      expect ann.open_tab("/gauge/recall/{number}").is_visible(no_such_sheet)
    }

    tab = anonymous().open_tab("/gauge/recall/2")
    expect tab.screen().replace("at /gauge/recall/2", "at /") == anonymous().open_tab("/").screen()
    expect not tab.received_text().contains("B-2")
    sign_in_by_form(tab, "bo", "a-password")
    expect table_rows(tab) == [anns_line, bos_line]
  })
}

test "the longest name, sheet number, reason and errors fit on a phone and on paper" {
  play(() => {
    (cass, ann) = (open_desk(), joined("ann"))
    win(ann, 1)
    enter(ann, 2)
    lend_between(cass, 1, 8, 23)
    record_sheet(cass, "W".repeat(30), good)
    seen = calls.Seen.of(cass.send(Server.corrections.preview(2)))
    cass.send(Server.corrections.correct(seen, TrueSheet {
      readings: Readings { at_0: 250, at_100: -10, at_200: -10 },
      reason: "W".repeat(300),
    }))

    _ = ann.send(Server.account.rename(calls.Edit.of("ann", "W".repeat(100))))
    write_note(ann, 1, "Boiler 3, PT-101")
    write_note(ann, 2, long_note)
    tab = ann.open_tab("/gauge/recall/2")
    tab.resize(320, 800)
    expect_nothing_cut_off(tab)
    tab.resize(718, 1047)
    tab.set_printing(true)
    expect_nothing_cut_off(tab)
  })
}
