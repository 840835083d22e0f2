import server/scenarios { anonymous, move_clock, stored_rows }
import ../share/calendar { date }
import ./helpers/accounts { joined }
import ./helpers/clock { week }
import ./helpers/steps { enter, withdraw }
import ./main { play }

test "entering twice is one entry, and withdrawing takes only your own" with scenarios {
  play(() => {
    (ann, bo) = (joined("ann"), joined("bo"))
    enter(ann, 1)
    enter(ann, 1)
    withdraw(bo, 1)
    expect stored_rows("entries").size == 1
    withdraw(ann, 1)
    expect stored_rows("entries").is_empty()
  })
}

test "only a member can enter, and only an open week" with scenarios {
  play(() => {
    ann = joined("ann")
    expect enter(anonymous(), 1) fails e and e.kind is :signed_out
    expect enter(ann, 0) fails e and e.message == "Entries for that week have closed."
    enter(ann, 6)
    for day in [week(7), date("2027-03-09"), date("9999-12-27")] {
      expect ann.send(Server.entries.set_entered(day, true)) fails e
        and e.message == "That isn't one of the weeks that are open."
    }
  })
}

test "nobody enters or withdraws after noon on Friday" with scenarios {
  play(() => {
    (ann, bo) = (joined("ann"), joined("bo"))
    move_clock(98h)
    enter(ann, 1)
    move_clock(1h)
    expect enter(bo, 1) fails e and e.message == "Entries for that week have closed."
    expect withdraw(ann, 1) fails e and e.message == "Entries for that week have closed."
  })
}
