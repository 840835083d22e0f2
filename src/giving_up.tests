import test_tabs { css }
import server/scenarios { kill, move_clock, start, wait }
import ../share/bench { drifted, good }
import ./helpers/accounts { joined }
import ./helpers/clock { go_to, march, week }
import ./helpers/shown { holding, outcome, terms_of }
import ./helpers/steps { enter, give_up, lend, record_sheet, win }
import ./helpers/stories { ann_has_won, Cast }
import ./lots
import ./main { play_rigged }

with scenarios

test "her lots stay spent, there's no handover, and no later failure refunds her" {
  play_rigged(() => {
    Cast { cass, ann, .. } = ann_has_won()
    expect terms_of(ann, 2)
      == Terms { week: week(2), extra_lots: 2, has_priority: false, is_refunded: false }

    give_up(ann, 2)
    expect holding(ann) == (1, 0)
    go_to(march(15, 9))
    expect lend(cass, 2) fails e and e.message == "That week has been given up."
    record_sheet(cass, "B-2", drifted)
    go_to(march(22, 9))
    expect holding(ann) == (1, 0) and outcome(cass, 2).loan is :given_up
  })
}

test "only its winner gives a week up, once, and before its handover or its end" {
  play_rigged(() => {
    Cast { cass, ann, bo, .. } = ann_has_won()
    for other in [cass, bo] {
      expect give_up(other, 2) fails e and e.message == "Only a week's winner can give it up."
    }

    expect give_up(ann, 3) fails e and e.message == "Only a week's winner can give it up."
    go_to(march(21, 23))
    why = each(
      "You've already given that week up.",
      "That loan has already been handed over.",
      "That week is over.",
    )
    if why.contains("given") {
      give_up(ann, 2)
    } else if why.contains("handed") {
      lend(cass, 2)
    } else {
      go_to(march(22, 0))
    }

    saved = scenarios.stored_rows("loans")
    expect give_up(ann, 2) fails e and e.message == why
    expect scenarios.stored_rows("loans") == saved
  })
}

test "she's refunded at once if the gauge stands failed as she gives it up, and never again" {
  play_rigged(() => {
    Cast { cass, ann, .. } = ann_has_won()
    go_to(march(19, 14))
    record_sheet(cass, "B-2", drifted)
    is_mended = each(false, true)
    if is_mended { record_sheet(cass, "B-3", good) }
    give_up(ann, 2)
    lots = if is_mended { 1 } else { 3 }
    expect holding(ann) == (lots, 0)
    go_to(march(22, 9))
    expect holding(ann) == (lots, 0)
  })
}

test "a gauge that only awaits its check earns no refund" {
  play_rigged(() => {
    ann = joined("ann")
    win(ann, 1)
    expect not terms_of(ann, 1).is_refunded
  })
}

test "she's refunded if it was drawn after it began, and the overdue draws come first" {
  play_rigged(() => {
    cast = Cast([3, 2, 1])
    cast.enter_all(2)
    kill()
    move_clock(24h * 15)
    start([])
    wait(1m)
    enter(cast.di, 3)
    go_to(march(19, 11))
    move_clock(1h)
    expect give_up(cast.ann, 2) fails e and e.message.contains("still settling")
    wait(5s)
    give_up(cast.ann, 2)
    expect cast.lots() == [3, 3, 2]
    expect cast.ann.send(Server.lots.my_statement())[0].event is :refunded(:given_up)
  })
}

test "she isn't held to terms that she wasn't shown" {
  play_rigged(() => {
    Cast { cass, ann, .. } = ann_has_won()
    record_sheet(cass, "B-2", drifted)
    seen = Seen.of(terms_of(ann, 2))
    record_sheet(cass, "B-3", good)
    expect ann.send(Server.giving_up.confirm(seen)) fails e
      and e.message.contains("since you looked")
    expect outcome(ann, 2).loan is :reserved
  })
}

// ## Through the page

test "she's shown what she'd get back before she confirms, and nobody else has the button"
    with test_tabs {
  play_rigged(() => {
    Cast { cass, ann, .. } = ann_has_won()
    is_failed = each(false, true)
    if is_failed { record_sheet(cass, "B-2", drifted) }
    expect not cass.open_tab("/weeks/2027-03-15").is_visible("Give it up")

    tab = ann.open_tab("/")
    tab.click(css(".own-loan", showing: "open this to give it up"))
    tab.click("Give it up")
    told = if is_failed { "You would get back" } else { "You wouldn't get back" }
    expect tab.has_text(css("dialog"), "{told} what you spent: 2 extra lots.")
    tab.click("Keep it")
    expect outcome(ann, 2).loan is :reserved

    tab.click("Give it up")
    tab.set_network(:lost_reply(1))
    tab.click("Give up the week")
    wait(45s)
    expect not tab.is_visible("Give it up") and outcome(ann, 2).loan is :given_up
    tab.visit("/lots")
    expect tab.is_visible("Refund: you gave the week up") == is_failed
    expect tab.is_visible(if is_failed { "You hold 3 lots" } else { "You hold 1 lot" })
  })
}

test "if the gauge is mended while her question is open, she's asked again" with test_tabs {
  play_rigged(() => {
    Cast { cass, ann, .. } = ann_has_won()
    record_sheet(cass, "B-2", drifted)
    tab = ann.open_tab("/weeks/2027-03-15")
    tab.click("Give it up")
    record_sheet(cass, "B-3", good)
    wait(5s)
    tab.click("Give up the week")
    expect outcome(ann, 2).loan is :reserved and tab.screen().contains("this has changed since")
    expect tab.has_text(css(".give-up"), "You wouldn't get back")
  })
}
