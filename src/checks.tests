import tasks
import server/scenarios { kill, move_clock, start }
import ../share/bench { drifted, good }
import ./chances
import ./helpers/accounts { invited, joined }
import ./helpers/clock { close_week, week }
import ./helpers/shown { holding, lots_in, outcome }
import ./helpers/steps { borrow, enter, open_desk, record_sheet, withdraw }
import ./helpers/stories { after_one_draw }
import ./main { play }
import ./people

with scenarios

test "a failure refunds a borrower, and she wins the next week ahead of everyone else" {
  play(() => {
    (cass, (other, borrower)) = (open_desk(), after_one_draw())
    borrow(borrower.client, cass, 2)
    enter(other.client, 3)
    expect holding(borrower.client) == (1, 0)

    record_sheet(cass, "B-2", drifted)
    expect holding(borrower.client) == (2, 1) and holding(other.client) == (1, 0)
    expect lots_in(cass, 3) == ["{borrower.name} 2", "{other.name} 0"].sorted()

    close_week(3)
    expect outcome(cass, 3).winner == borrower.name
    expect holding(borrower.client) == (1, 0) and holding(other.client) == (2, 0)
  })
}

test "a failure reaches back to the last good check, and no further" {
  play(() => {
    (cass, ann, bo, cy) = (open_desk(), joined("ann"), joined("bo"), joined("cy"))
    borrow(ann, cass, 1)
    record_sheet(cass, "B-2", good)
    borrow(bo, cass, 2)
    borrow(cy, cass, 3)
    borrow(bo, cass, 4)
    record_sheet(cass, "B-3", drifted)
    expect [ann, bo, cy].map(member => holding(member)) == [(1, 0), (1, 2), (1, 1)]
  })
}

test "a borrower who can't use the next week keeps her priority for one that she can" {
  play(() => {
    (cass, ann, bo) = (open_desk(), joined("ann"), joined("bo"))
    borrow(ann, cass, 1)
    record_sheet(cass, "B-2", drifted)
    withdraw(ann, 2)
    for number in [2, 3] { enter(bo, number) }
    enter(ann, 3)
    close_week(2)
    close_week(3)
    expect outcome(cass, 2).winner == "bo" and lots_in(cass, 3) == ["ann 1", "bo 0"]
  })
}

test "a borrower who has left isn't put in the priority draw" {
  play(() => {
    (cass, (ann, ann_id)) = (open_desk(), invited("ann"))
    borrow(ann, cass, 1)
    cass.send(Server.people.set_disabled(ann_id, true))
    record_sheet(cass, "B-2", drifted)
    expect lots_in(cass, 2).is_empty()
  })
}

test "if the clock is set back past a draw, a failure enters its borrower for the week after" {
  play(() => {
    (cass, ann, bo) = (open_desk(), joined("ann"), joined("bo"))
    borrow(ann, cass, 1)
    enter(bo, 2)
    close_week(2)
    move_clock(-1h)
    record_sheet(cass, "B-2", drifted)
    expect lots_in(cass, 2) == ["bo 1"] and lots_in(cass, 3) == ["ann 1"]
    next = ann.send(Server.chances.mine()).next
    expect next.week == week(3) and next.is_automatic
  })
}

test "a second failed check refunds nobody again, even once the refund has been spent" {
  play(() => {
    (cass, (_, borrower)) = (open_desk(), after_one_draw())
    borrow(borrower.client, cass, 2)
    record_sheet(cass, "B-2", drifted)
    kill()
    start([])
    record_sheet(cass, "B-3", drifted)
    expect holding(borrower.client) == (2, 1)
    close_week(3)
    record_sheet(cass, "B-4", drifted)
    expect holding(borrower.client) == (1, 0) and lots_in(cass, 4).is_empty()
  })
}

test "two custodians record one failure at once, through crashes, and it's refunded once" {
  set_time_limit(5m)
  play(() => {
    (cass, (dee, _), (_, borrower)) = (open_desk(), invited("dee", :custodian), after_one_draw())
    borrow(borrower.client, cass, 2)
    custodians = [copy cass, dee]
    simulate(() => {
      _ = tasks.map_index(2, i => record_sheet(custodians[i], "B-2", drifted) catch _ {})
    })

    record_sheet(cass, "B-2", drifted) catch e {
      expect e.message == "That sheet is already recorded, as check 2."
    }

    expect holding(borrower.client) == (2, 1)
  })
}
