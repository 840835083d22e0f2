import test_tabs { BrowserTab, css }
import server/scenarios { becomes_true, wait }
import ../share/bench { drifted, good }
import ./helpers/accounts { joined, load_sample, sample_member }
import ./helpers/clock { close_week, week }
import ./helpers/steps { enter, open_desk, record_sheet, win }
import ./main { play }
import ./notices

with scenarios, test_tabs

test "a custodian hands the gauge over and takes it back, and a member only watches" {
  play(() => {
    (cass, ann) = (open_desk(), joined("ann"))
    win(ann, 1)
    (office, yard) = (cass.open_tab("/gauge"), ann.open_tab("/gauge"))
    expect yard.is_visible("The gauge is ready to lend") and yard.count(css("main button")) == 0
    office.click("Hand over")
    office.click("Start the loan")
    expect becomes_true(10s, () => yard.is_visible("The gauge is with ann"))
    expect yard.has_text(css(".condition"), "1 of the 3 loans") and not yard.is_visible("Take back")
    office.click("Take back")
    office.click("End the loan")
    expect office.is_visible("The gauge is ready to lend") and not office.is_visible("Hand over")
  })
}

test "there's no handover to press while the gauge stands failed, or before Monday" {
  play(() => {
    (cass, ann, bo) = (open_desk(), joined("ann"), joined("bo"))
    win(ann, 1)
    enter(bo, 2)
    close_week(2)
    office = cass.open_tab("/gauge")
    expect office.texts(css(".callout :is(h2, button, .badge)"))
      == ["ann", "Hand over", "bo", "From Monday"]

    // A failure that's recorded while her question is open takes the question away.
    office.click("Hand over")
    record_sheet(cass, "B-2", drifted)
    wait(5s)
    expect office.is_visible("The gauge stands failed") and not office.is_visible("Start the loan")
    expect office.is_visible("Waiting for the gauge") and not office.is_visible("Hand over")
  })
}

test "each check shows its errors, and a failure shows whose work it put in doubt" {
  play(() => {
    _ = load_sample()
    sample_member("wei").send(Server.notices.mark_read(week(-4)))
    tab = sample_member("ruth").open_tab("/gauge")
    expect tab.texts(css(".check > .row .badge"))
      == ["Passed", "Failed", "Passed", "Passed", "Passed"]
    expect tab.texts(css(".check dd"))[..6]
      == ["0.000", "−0.002", "−0.005", "+0.012", "+0.044", "+0.081"]
    expect tab.texts(css(".check dd.danger")) == ["+0.081"]
    expect tab.texts(css(".doubted span"))
      == ["Amara Okafor", "Not read yet", "Wei Chen", "Notice read", "Ines Duarte", "Not read yet"]

    // The fourth of five points is 0.081 bar up, where the tolerance is 45 units.
    expect tab.count(css(".drift circle")) == 5
    expect tab.attribute(css(".drift .failed"), "cx") == "298"
    expect tab.attribute(css(".drift .failed"), "cy") == "-72"
  })
}

fn checks_listed(tab: BrowserTab) -> List<Int> {
  tab.texts(css(".check h3")).filter_map(heading => heading.words().list()[1].to_int())
}

test "the latest five checks are listed until she asks for more, and the latest ten are charted" {
  play(() => {
    cass = open_desk()
    for number in 2..=11 { record_sheet(cass, "B-{number}", good) }
    tab = cass.open_tab("/gauge")
    expect checks_listed(tab) == [11, 10, 9, 8, 7] and tab.count(css(".drift circle")) == 10
    expect tab.texts(css(".drift text:not(.scale)")).join(" ") == "2 3 4 5 6 7 8 9 10 11"
    tab.click("Show earlier checks")
    expect checks_listed(tab) == [11, 10, 9, 8, 7, 6, 5, 4, 3, 2, 1]
    expect not tab.is_visible("Show earlier checks")
  })
}
