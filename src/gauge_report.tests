import test_tabs { css }
import server/scenarios { becomes_true, wait }
import ../share/bench { drifted }
import ./account { joined }
import ./desk { open_desk, record_sheet, win }
import ./entries { enter }
import ./main { play }
import ./schedule { close_week }

with scenarios, test_tabs

test "a custodian hands the gauge over and takes it back, and a member only watches" {
  play(() => {
    (cass, ann) = (open_desk(), joined("ann"))
    win(ann, 1)
    (office, yard) = (cass.open_tab("/gauge"), ann.open_tab("/gauge"))
    expect yard.is_visible("The gauge is ready to lend") and yard.count(css("main button")) == 0
    office.click("Hand over")
    office.click("Start the loan")
    expect becomes_true(10s, () => yard.is_visible("The gauge is with ann"))
    expect yard.has_text(css(".condition"), "1 of the 3 loans") and not yard.is_visible("Take back")
    office.click("Take back")
    office.click("End the loan")
    expect office.is_visible("The gauge is ready to lend") and not office.is_visible("Hand over")
  })
}

test "there's no handover to press while the gauge stands failed, or before Monday" {
  play(() => {
    (cass, ann, bo) = (open_desk(), joined("ann"), joined("bo"))
    win(ann, 1)
    enter(bo, 2)
    close_week(2)
    office = cass.open_tab("/gauge")
    expect office.texts(css(".callout :is(h2, button, .badge)"))
      == ["ann", "Hand over", "bo", "From Monday"]

    // A failure that's recorded while her question is open takes the question away.
    office.click("Hand over")
    record_sheet(cass, "B-2", drifted)
    wait(5s)
    expect office.is_visible("The gauge stands failed") and not office.is_visible("Start the loan")
    expect office.is_visible("Waiting for the gauge") and not office.is_visible("Hand over")
  })
}
