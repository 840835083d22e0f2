import test_tabs { BrowserTab, css }
import server/scenarios { TestClient, checkpoint, last_as_reply, wait }
import ../share/bench { drifted, Readings }
import ../share/calendar
import ./checks { holding, joined_with_lots }
import ./desk { borrow, lend, open_desk, receive, record_sheet }
import ./entries { enter, week }
import ./main { go_to, play }
import ./weeks { chances }

with scenarios, test_tabs

const mistyped = Readings { ..drifted, at_200: 200.038 }

// Ann spent two extra lots on week 1, B-2 was mistyped on Mar 13, and Bo spent one on week 2. It's
// now Mar 18, and he still has the gauge.
fn cass_ann_and_bo() -> (TestClient, TestClient, TestClient) {
  [ann, bo] = joined_with_lots([("ann", 2), ("bo", 1)]) else panic("two")
  cass = open_desk()
  borrow(ann, cass, 1)
  enter(bo, 2)
  go_to(calendar.starts(week(1)) + 130h)
  record_sheet(cass, "B-2", mistyped)
  go_to(calendar.starts(week(2)) + 8h)
  lend(cass, 2)
  go_to(calendar.starts(week(2)) + 82h)
  (cass, ann, bo)
}

fn fill_in(tab: BrowserTab, at_200: Str, reason: Str) {
  tab.type("Reading at 0 bar", "0.010")
  tab.type("Reading at 100 bar", "100.044")
  tab.type("Reading at 200 bar", at_200)
  tab.type("Reason, which every member can read", reason)
  tab.click("Review the correction")
}

test "correcting a pass tells and refunds those who borrowed the gauge before it and after it" {
  play(() => {
    (cass, ann, bo) = cass_ann_and_bo()
    receive(cass, 2)
    (tab, since) = (cass.open_tab("/gauge"), checkpoint())
    tab.click("Correct this pass")
    fill_in(tab, "200.083", "Two digits were swapped.")
    expect tab.has_text(css("dialog"), "Its worst error is +0.083 bar. ann and bo will be told")
    tab.click("Record the correction")
    wait(1m)

    expect tab.is_visible("The gauge stands failed")
    expect holding(ann) == (3, 1) and holding(bo) == (2, 1)
    expect chances(bo.open_tab("/weeks/2027-03-22")) == ["ann 60%", "bo 40%"]
    for (name, member) in [("ann", ann), ("bo", bo)] {
      [notice] = member.open_tab("/").texts(css(".doubt p")) else panic("she has one notice")
      mails = since.outgoing_calls("MAIL {name}@example.com")
      expect notice.contains("On Mar 13, 2027, it was out by +0.083 bar")
      expect mails.size == 1 and last_as_reply(mails).contains("It was out by 0.083 bar")
    }
  })
}
