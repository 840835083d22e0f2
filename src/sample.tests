import test_tabs { css }
import server/scenarios { anonymous, becomes_true, move_clock, stored_rows, wait }
import ../share/bench { good }
import ./helpers/accounts {
  id_of, invited, joined, load_sample, sample_member, sign_in_by_form, signed_in,
}
import ./helpers/steps { enter, record_sheet }
import ./lots
import ./main { play }
import ./people
import ./roles { Role }

with scenarios

// These figures were worked out by hand from the story.
test "the sample's lots come out as its story says, on any day of the week" {
  play(() => {
    move_clock(each(0h, 99h, 158h))
    _ = load_sample()
    wait(10s)
    held = sample_member("ines").send(Server.lots.everyone())
    expect held.filter(it => it.name != "Admin").map(it => "{it.name} {it.lots} {it.repeats_owed}")
      == [
        "Amara Okafor 1 0",
        "Ines Duarte 6 1",
        "Joel Mensah 2 0",
        "Ruth Adler 4 0",
        "Sofia Rossi 4 0",
        "Tomas Berg 5 0",
        "Wei Chen 1 0",
      ]
  })
}

test "only a custodian loads the sample, and a member isn't offered it" with test_tabs {
  play(() => {
    ann = joined("ann")
    expect ann.send(Server.sample.load("a-password")) fails e and e.kind is :forbidden
    tab = ann.open_tab("/")
    expect not tab.is_visible("Try sample data") and not tab.is_visible("Set up the draw")
  })
}

test "the sample is loaded only before the draw is in use" {
  play(() => {
    admin = signed_in("admin")
    match each(0..3) {
      0 => enter(admin, 1)
      1 => record_sheet(admin, "B-1", good)
      else => _ = load_sample()
    }

    expect load_sample() fails e and e.message.starts_with("The sample can only be loaded before")
  })
}

test "a custodian is offered the sample once" with test_tabs {
  play(() => {
    tab = signed_in("admin").open_tab("/")
    tab.click("Try sample data")
    tab.type("A password for the sample members", "a-password")
    tab.click("Load the sample")
    expect tab.is_visible("You'd hold 1 of 13 lots.") and not tab.is_visible("Try sample data")
  })
}

test "README.md's example goes as it says, on any day of the week" with test_tabs {
  play(() => {
    move_clock(each(0h, 99h, 158h))
    tab = anonymous().open_tab("/")
    sign_in_by_form(tab, "admin", "a-password")
    tab.click("Try sample data")
    tab.type("A password for the sample members", "sample-password")
    tab.click("Load the sample")
    expect tab.texts(css(".dial strong, .odds")) == ["8%", "You'd hold 1 of 13 lots."]
    tab.click(css(".next-draw button", text: "Enter"))
    expect tab.texts(css(".dial strong, .odds")) == ["8%", "You hold 1 of the 13 lots."]
    expect tab.has_text(css(".dial"), "You're in")

    tab.click("Your account")
    tab.click("Sign out")
    tab.type("Email", "ines@sample.example")
    tab.type("Password", "sample-password")
    tab.click("Sign in")
    expect tab.is_visible("Your work is in doubt")
  })
}

test "the sample waits until an invitation is withdrawn, and the other steps stay on offer"
    with test_tabs {
  play(() => {
    admin = signed_in("admin")
    admin.send(Server.people.invite("Ann", "ann@example.com", :member))
    tab = admin.open_tab("/")
    expect not tab.has_text(css("main"), "sample")
    expect tab.is_visible("Invite members") and tab.is_visible("Record the first check")
    expect load_sample() fails e and e.message.contains("while yours is the only account")
    expect admin.send(Server.people.list()).size == 2 and stored_rows("checks").is_empty()

    admin.send(Server.people.withdraw(id_of(admin, "ann")))
    expect becomes_true(10s, () => tab.is_visible("Try sample data"))
    _ = load_sample()
  })
}

test "any other account keeps the sample out, whatever its role and however it stands" {
  play(() => {
    (admin, role) = (signed_in("admin"), Role.all[each(0..Role.all.size)])
    if each(true, false) {
      _ = invited("ann", role)
    } else {
      admin.send(Server.people.invite("Ann", "ann@example.com", role))
    }

    if each(true, false) {
      admin.send(Server.people.set_disabled(id_of(admin, "ann"), true))
    }

    expect load_sample() fails e and e.message.contains("while yours is the only account")
    expect admin.send(Server.people.list()).size == 2
  })
}
