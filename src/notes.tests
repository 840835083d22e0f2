import test_tabs { css }
import server/scenarios { anonymous }
import server/two_worlds
import ../share/bench { drifted }
import ./helpers/accounts { joined, signed_in }
import ./helpers/clock { week }
import ./helpers/steps { borrow, enter, open_desk, record_sheet, write_note }
import ./main { play }

with scenarios

test "each member has her own note for a week, and a blank one is removed" {
  play(() => {
    (ann, bo) = (joined("ann"), joined("bo"))
    write_note(ann, 1, "Boiler house")
    write_note(ann, 2, "Dairy")
    write_note(bo, 1, "Quarry")
    expect ann.send(Server.notes.mine()).map(note => note.text) == ["Dairy", "Boiler house"]
    write_note(ann, 1, " ", seen: "Boiler house")
    expect ann.send(Server.notes.mine()).size == 1
    expect bo.send(Server.notes.one(week(1))) == "Quarry"
  })
}

test "a note isn't saved over one that she hasn't seen, or for a week with no draw" {
  play(() => {
    ann = joined("ann")
    write_note(ann, 1, "Boiler house")
    expect write_note(ann, 1, "Dairy") fails e and e.code == "changed_elsewhere"
    expect write_note(ann, each(-5, 7), "Dairy") fails e
      and e.message == "There's no draw for that week."
  })
}

test "nobody else can tell that a note exists, even when its loan is in doubt" {
  set_time_limit(5m)
  two_worlds.run(play, worlds => {
    (cass, ann, bo, admin) = (open_desk(), joined("ann"), joined("bo"), signed_in("admin"))
    borrow(ann, cass, 1)
    _ = worlds.secretly(
      owner: ann,
      outsiders: [bo, cass, admin, anonymous()],
      () => ann.post_call(Server.notes.save(week(1), Edit.of("", "Boiler house"))),
    )

    record_sheet(cass, "B-2", drifted)
    for outsider in [bo, cass, admin] {
      enter(outsider, 2)
      write_note(outsider, 1, "Quarry")
    }
  })
}

test "she writes a note on a week's screen, and finds it beside how that loan stands"
    with test_tabs {
  play(() => {
    (cass, ann) = (open_desk(), joined("ann"))
    borrow(ann, cass, 1)
    record_sheet(cass, "B-2", drifted)
    write_note(ann, 2, "Dairy")
    tab = ann.open_tab("/weeks/{week(1)}")
    tab.type("Job note", "Boiler house")
    tab.click("Save note")
    tab.click("Notes")
    expect tab.texts(css(".note :is(h2, .badge, p)"))
      == ["Mar 15 – 21, 2027", "Dairy", "Mar 8 – 14, 2027", "In doubt", "Boiler house"]
    expect cass.open_tab("/weeks/{week(1)}").value("Job note") == ""
  })
}

test "on a phone, three quick saves are all saved, and no message covers the button"
    with test_tabs {
  play(() => {
    ann = joined("ann")
    enter(ann, 1)
    tab = ann.open_tab("/weeks/{week(1)}")
    tab.resize(390, 800)
    for text in ["one", "two", "three"] {
      tab.type("Job note", text)
      tab.tap("Save note")
      button = tab.bounding_box("Save note")
      messages = tab.bounding_boxes(css(":not(:has(*))", text: "Your note is saved."))
      expect not messages.any(message => message.overlaps(button))
    }

    tab.reload()
    expect tab.value("Job note") == "three"
  })
}

// Her name's form is the only other that stays on the screen once it's saved.
test "a form says that it's saved only while that's true, and never on top of a control"
    with test_tabs {
  set_time_limit(2m)
  play(() => {
    (address, field, what) = each(
      ("/weeks/2027-03-08"[..], "Job note"[..], "note"[..]),
      ("/account"[..], "Your name, as other members see it"[..], "name"[..]),
    )

    tab = joined("ann").open_tab(address)
    (width, height) = each((320, 568), (390, 800), (800, 390), (1280, 800))
    tab.resize(width, height)
    message = css(":not(:has(*))", text: "Your {what} is saved.")
    for text in ["one", "two", "three", "four"] {
      tab.type(field, text)
      expect tab.count(message) == 0

      // She scrolls to the button, since it may start out behind a phone's navigation.
      tab.scroll_by(field, 0.0, tab.bounding_box("Save {what}").y - F64(height) / 2.0)
      tab.tap("Save {what}")
      shown = tab.bounding_box(message)
      expect 0.0 <= shown.y and shown.y + shown.height <= F64(height)
      expect not tab.bounding_boxes(css("a, button, input, textarea")).any(it => it.overlaps(shown))
    }

    tab.reload()
    expect tab.value(field) == "four"
  })
}
