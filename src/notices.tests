import test_tabs { css }
import time
import server/scenarios { checkpoint, wait }
import ../share/bench { drifted, good }
import ./helpers/accounts { joined }
import ./helpers/clock { go_to, week }
import ./helpers/mailbox { last_mail }
import ./helpers/shown { holding, notices_to }
import ./helpers/steps { borrow, lend, open_desk, receive, record_sheet, win, write_note }
import ./helpers/stories { after_one_draw, Cast }
import ./main { play }

with scenarios

test "her mail and her notice both say what she really got back, however much she had spent"
    with test_tabs {
  play(() => {
    spent = each(0..=3)
    Cast { cass, ann, .. } = Cast([1 + spent, 1, 1])
    borrow(ann, cass, 1)
    since = checkpoint()
    record_sheet(cass, "B-2", drifted)
    wait(1m)

    expect holding(ann) == (1 + spent, 1)
    mailed = last_mail(since, "ann").body.lines()[4].replace(" the ", " your ")
    for text in [ann.open_tab("/").texts(css(".doubt p"))[0], mailed] {
      expect text.contains("You had spent no extra lots") == (spent == 0)
      expect text.contains("You were given back your {spent} ") == (spent > 0)
      expect text.contains("priority for a repeat loan.")
    }
  })
}

test "each of her loans has a notice, which still shows the failure once the gauge is mended" {
  play(() => {
    (cass, (_, borrower)) = (open_desk(), after_one_draw())
    for number in [2, 3] { borrow(borrower.client, cass, number) }
    record_sheet(cass, "B-2", drifted)
    record_sheet(cass, "B-3", good)
    expect notices_to(borrower.client) == ["03-15 0.083 +1", "03-22 0.083 +0"]
  })
}

test "a borrower who brought the gauge back late is told so" with test_tabs {
  play(() => {
    (cass, ann) = (open_desk(), joined("ann"))
    win(ann, 1)
    lend(cass, 1)
    go_to(calendar.starts(week(2)) + 106h)
    receive(cass, 1)
    since = checkpoint()
    record_sheet(cass, "B-2", drifted)
    wait(1m)
    expect ann.open_tab("/")
      .has_text(css(".doubt"), "You had the gauge for Mar 8 – 14, and until Mar 19, 2027. On")

    sent = last_mail(since, "ann")
    expect sent.header("subject") == "Your work from 2027-03-08 to 2027-03-19 is in doubt"
    expect sent.contains("in the week of 2027-03-08, and had it until 2027-03-19.")
    expect cass.open_tab("/gauge").has_text(css(".doubted"), "Mar 8 – 14, and until Mar 19, 2027")
  })
}

// The last day of March that a text names, where a week of the mail's stands for its Sunday.
fn last_day_in(text: Str) -> Int {
  days = text.replace("week of 2027-03-08", "14").replace("2027-03-", "").replace(",", "")
  days.words().list().filter_map(word => word.to_int()).filter(day => day <= 31).max() else 0
}

test "her notice and her mail reach to the end of her week, or to her return if that's later"
    with test_tabs {
  play(() => {
    (cass, ann) = (open_desk(), joined("ann"))
    win(ann, 1)
    lend(cass, 1)
    returned_at = calendar.starts(week(1)) + 24h * each(0..16) + each(9h, 23h + 59m)
    go_to(returned_at)
    receive(cass, 1)
    go_to(returned_at + 48h)
    since = checkpoint()
    record_sheet(cass, "B-2", drifted)
    wait(1m)

    shown = ann.open_tab("/").texts(css(".doubt p"))[0]
    sent = last_mail(since, "ann")
    last_day = max(14, Int(time.date(returned_at).day))
    expect last_day_in(shown.cut('.').0) == last_day
    expect last_day_in(sent.header("subject")) == last_day
    expect last_day_in(sent.body.lines()[2].cut('.').0) == last_day
  })
}

test "a notice stays until its own borrower has read it" {
  play(() => {
    (cass, ann) = (open_desk(), joined("ann"))
    borrow(ann, cass, 1)
    reading = Server.notices.mark_read(week(1))
    expect ann.send(reading) fails e and e.message == "That loan isn't in doubt."
    record_sheet(cass, "B-2", drifted)
    expect cass.send(reading) fails e and e.message == "That isn't your loan."
    expect notices_to(cass).is_empty()
    expect notices_to(ann) == ["03-08 0.083 +0"]
    ann.send(reading)
    expect notices_to(ann).is_empty()
  })
}

test "a notice reaches her open screen, with her refund and her own note" with test_tabs {
  play(() => {
    (cass, (other, borrower)) = (open_desk(), after_one_draw())
    borrow(borrower.client, cass, 2)
    write_note(borrower.client, 2, "Boiler house")
    (hers, theirs) = (borrower.client.open_tab("/"), other.client.open_tab("/"))
    record_sheet(cass, "B-2", drifted)
    wait(5s)
    expect hers.texts(css(".doubt :is(h2, p)")) == [
      "Your work is in doubt",
      "You had the gauge for Mar 15 – 21. On Mar 15, 2027, it was out by +0.083 bar, against a tolerance of 0.050. You were given back your 1 lot, and priority for a repeat loan.",
      "Your note: Boiler house",
    ]
    expect hers.is_visible("Next: a priority draw for")
      and hers.has_text(css(".next-draw"), "The failed check entered you")
    expect theirs.count(css(".doubt")) == 0
      and theirs.has_text(css(".alert"), "The gauge stands failed.")

    hers.click("I've read this, about Mar 15 – 21")
    expect hers.count(css(".doubt")) == 0
  })
}
