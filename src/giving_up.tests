import test_tabs { css }
import server/scenarios { TestClient, kill, move_clock, start, wait }
import ../share/bench { drifted, good }
import ./account { joined, signed_in }
import ./checks { holding }
import ./desk { lend, open_desk, receive, record_sheet, win }
import ./entries { enter, week }
import ./lots
import ./main { go_to, play_rigged }
import ./schedule { close_week, lots_in, outcome }

with scenarios

// A day of March 2027, and an hour in UTC.
pub fn march(day: Int, hour: Int) -> Moment {
  calendar.starts(week(0)) + 24h * (day - 1) + 1h * hour
}

// Di joined first, so in a rigged scene she beats the others whenever she enters.
pub data Cast { cass: TestClient, di: TestClient, ann: TestClient, bo: TestClient, cy: TestClient }

// Ann, Bo and Cy have these counts of lots, from losing to Di last year. It's Monday 1 March, and
// the gauge has passed.
pub fn Cast.new(lots: [Int]) -> Cast {
  go_to(calendar.starts(week(-12)))
  for name in ["di", "ann", "bo", "cy"] { _ = joined(name) }
  for losses in 1..(lots.max() else 1) {
    enter(signed_in("di"), losses - 12)
    for index, name in ["ann", "bo", "cy"] {
      if losses < lots[index] { enter(signed_in(name), losses - 12) }
    }

    close_week(losses - 12)
  }

  go_to(march(1, 9))
  wait(1m)
  Cast {
    cass: open_desk(),
    di: signed_in("di"),
    ann: signed_in("ann"),
    bo: signed_in("bo"),
    cy: signed_in("cy"),
  }
}

pub fn Cast.enter_all(self, number: Int) {
  for member in [@ann, @bo, @cy] { enter(member, number) }
}

// The lots that Ann, Bo and Cy hold.
pub fn Cast.lots(self) -> List<Int> { [@ann, @bo, @cy].map(member => holding(member).0) }

// The ticket's usual start. Ann has won Mar 15–21 with 3 lots, against Bo's 2 and Cy's 1.
pub fn ann_has_won() -> Cast {
  cast = Cast([3, 2, 1])
  cast.enter_all(2)
  close_week(2)
  expect lots_in(cast.cass, 2) == ["ann 3", "bo 2", "cy 1"] and cast.lots() == [1, 3, 2]
  expect outcome(cast.cass, 2).standbys.map(it => it.name) == ["bo", "cy"]
  cast
}

pub fn terms_of(member: TestClient, number: Int) -> Terms {
  member.send(Server.giving_up.terms(week(number))) else panic("she can give it up")
}

// A caller who is shown no terms makes some up.
pub fn give_up(member: TestClient, number: Int) {
  made_up = Terms { week: week(number), extra_lots: 2, has_priority: false, is_refunded: false }
  shown = member.send(Server.giving_up.terms(week(number))) else made_up
  member.send(Server.giving_up.confirm(Seen.of(shown)))
}

test "her lots stay spent, there's no handover, and no later failure refunds her" {
  play_rigged(() => {
    Cast { cass, ann, .. } = ann_has_won()
    expect terms_of(ann, 2)
      == Terms { week: week(2), extra_lots: 2, has_priority: false, is_refunded: false }

    give_up(ann, 2)
    expect holding(ann) == (1, 0)
    go_to(march(15, 9))
    expect lend(cass, 2) fails e and e.message == "That week has been given up."
    record_sheet(cass, "B-2", drifted)
    go_to(march(22, 9))
    expect holding(ann) == (1, 0) and outcome(cass, 2).loan is :given_up
  })
}

test "only its winner gives a week up, once, and before its handover or its end" {
  play_rigged(() => {
    Cast { cass, ann, bo, .. } = ann_has_won()
    for other in [cass, bo] {
      expect give_up(other, 2) fails e and e.message == "Only a week's winner can give it up."
    }

    expect give_up(ann, 3) fails e and e.message == "Only a week's winner can give it up."
    go_to(march(21, 23))
    why = each(
      "You've already given that week up.",
      "That loan has already been handed over.",
      "That week is over.",
    )
    if why.contains("given") {
      give_up(ann, 2)
    } else if why.contains("handed") {
      lend(cass, 2)
    } else {
      go_to(march(22, 0))
    }

    saved = scenarios.stored_rows("loans")
    expect give_up(ann, 2) fails e and e.message == why
    expect scenarios.stored_rows("loans") == saved
  })
}

test "she's refunded at once if the gauge stands failed as she gives it up, and never again" {
  play_rigged(() => {
    Cast { cass, ann, .. } = ann_has_won()
    go_to(march(19, 14))
    record_sheet(cass, "B-2", drifted)
    is_mended = each(false, true)
    if is_mended { record_sheet(cass, "B-3", good) }
    give_up(ann, 2)
    lots = if is_mended { 1 } else { 3 }
    expect holding(ann) == (lots, 0)
    go_to(march(22, 9))
    expect holding(ann) == (lots, 0)
  })
}

test "a gauge that only awaits its check earns no refund" {
  play_rigged(() => {
    ann = joined("ann")
    win(ann, 1)
    expect not terms_of(ann, 1).is_refunded
  })
}

test "she's refunded if it was drawn after it began, and the overdue draws come first" {
  play_rigged(() => {
    cast = Cast([3, 2, 1])
    cast.enter_all(2)
    kill()
    move_clock(24h * 15)
    start([])
    wait(1m)
    enter(cast.di, 3)
    go_to(march(19, 11))
    move_clock(1h)
    expect give_up(cast.ann, 2) fails e and e.message.contains("still settling")
    wait(5s)
    give_up(cast.ann, 2)
    expect cast.lots() == [3, 3, 2]
    expect cast.ann.send(Server.lots.my_statement())[0].event is :refunded(:given_up)
  })
}

test "she isn't held to terms that she wasn't shown" {
  play_rigged(() => {
    Cast { cass, ann, .. } = ann_has_won()
    record_sheet(cass, "B-2", drifted)
    seen = Seen.of(terms_of(ann, 2))
    record_sheet(cass, "B-3", good)
    expect ann.send(Server.giving_up.confirm(seen)) fails e
      and e.message.contains("since you looked")
    expect outcome(ann, 2).loan is :reserved
  })
}

// ## Through the page

test "she's shown what she'd get back before she confirms, and nobody else has the button"
    with test_tabs {
  play_rigged(() => {
    Cast { cass, ann, .. } = ann_has_won()
    is_failed = each(false, true)
    if is_failed { record_sheet(cass, "B-2", drifted) }
    expect not cass.open_tab("/weeks/2027-03-15").is_visible("Give it up")

    tab = ann.open_tab("/")
    tab.click(css(".own-loan", showing: "open this to give it up"))
    tab.click("Give it up")
    told = if is_failed { "You would get back" } else { "You wouldn't get back" }
    expect tab.has_text(css("dialog"), "{told} what you spent: 2 extra lots.")
    tab.click("Keep it")
    expect outcome(ann, 2).loan is :reserved

    tab.click("Give it up")
    tab.set_network(:lost_reply(1))
    tab.click("Give up the week")
    wait(45s)
    expect not tab.is_visible("Give it up") and outcome(ann, 2).loan is :given_up
    tab.visit("/lots")
    expect tab.is_visible("Refund: you gave the week up") == is_failed
    expect tab.is_visible(if is_failed { "You hold 3 lots" } else { "You hold 1 lot" })
  })
}

test "if the gauge is mended while her question is open, she's asked again" with test_tabs {
  play_rigged(() => {
    Cast { cass, ann, .. } = ann_has_won()
    record_sheet(cass, "B-2", drifted)
    tab = ann.open_tab("/weeks/2027-03-15")
    tab.click("Give it up")
    record_sheet(cass, "B-3", good)
    wait(5s)
    tab.click("Give up the week")
    expect outcome(ann, 2).loan is :reserved and tab.screen().contains("this has changed since")
    expect tab.has_text(css(".give-up"), "You wouldn't get back")
  })
}
