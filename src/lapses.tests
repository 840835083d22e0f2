// What happens to a win that never becomes a loan.
import calls
import sim
import server/scenarios { TestClient, kill, move_clock, wait }
import ../share/bench { drifted, good }
import ./helpers/accounts { signed_in }
import ./helpers/clock { close_week, go_to, week }
import ./helpers/shown { holding }
import ./helpers/steps { borrow, enter, lend, open_desk, receive, record_sheet, win }
import ./helpers/stories { after_one_draw, Cast }
import ./lots
import ./main { play }

with scenarios

fn end_of(number: Int) { go_to(calendar.ends(week(number))) }

// Runs `scene` with the custodian, the winner of week 1, and a member who has two lots.
fn play_second_week(scene: fn(TestClient, TestClient, TestClient) fails calls.CallError) {
  play(() => {
    (cass, (first, second)) = (open_desk(), after_one_draw())
    scene(cass, first.client, second.client)
  })
}

test "a winner who doesn't collect has spent her lots, and can't have the gauge later" {
  play_second_week((cass, _, winner) => {
    record_sheet(cass, "B-2", drifted)
    record_sheet(cass, "B-3", good)
    win(winner, 2)
    end_of(2)
    expect holding(winner) == (1, 0)
    expect lend(cass, 2) fails e and e.message == "That week is over."
  })
}

test "she gets them back if the gauge stood failed in her week, even if it was mended late" {
  play_second_week((cass, _, winner) => {
    record_sheet(cass, "B-2", drifted)
    win(winner, 2)
    if each(true, false) { record_sheet(cass, "B-3", good) }
    expect holding(winner) == (1, 0)
    end_of(2)
    expect holding(winner) == (2, 0)
  })
}

test "she gets them back if someone else kept the gauge" {
  play_second_week((cass, first, winner) => {
    go_to(calendar.starts(week(1)))
    lend(cass, 1)
    win(winner, 2)
    end_of(2)
    expect holding(winner) == (2, 0)
  })
}

test "she gets nothing back if she kept the gauge herself" {
  play_second_week((cass, first, _) => {
    go_to(calendar.starts(week(1)))
    lend(cass, 1)
    win(first, 2)
    end_of(2)
    expect first.send(Server.lots.my_statement()).all(line => line.event is :won)
  })
}

test "she gets them back if the server was down until her week had begun" {
  play_second_week((_, _, winner) => {
    enter(winner, 2)
    kill()
    move_clock(24h * 20)
    scenarios.start([])
    wait(3m)
    expect holding(winner) == (2, 0)
    expect winner.send(Server.lots.my_statement())[0].event is :refunded(:called_off)
  })
}

test "a repeat loan that she doesn't collect is lost only if she asked for that week" {
  play_second_week((cass, _, borrower) => {
    has_asked = each(true, false)
    borrow(borrower, cass, 2)
    if has_asked { enter(borrower, 3) }
    record_sheet(cass, "B-2", drifted)
    record_sheet(cass, "B-3", good)
    go_to(calendar.closes(week(3)))
    end_of(3)
    expect holding(borrower) == (if has_asked { (1, 0) } else { (2, 1) })
  })
}

// ## A gauge that's ready late

const march_18 = calendar.starts(week(2)) + 72h

// Ann has the gauge for week 1, after these earlier loans since its pass. Bo has won week 2 with
// two extra lots. This returns the custodian and Bo.
fn bo_waits_for_ann(earlier_loans: Int) -> (TestClient, TestClient) {
  Cast { cass, ann, bo, .. } = Cast([1, 3, 1], now: calendar.closes(week(1 - earlier_loans)) - 1h)
  for number in 1 - earlier_loans..1 { borrow(ann, cass, number) }
  win(ann, 1)
  lend(cass, 1)
  enter(bo, 2)
  close_week(2)
  expect holding(bo) == (1, 0)

  // A session from February wouldn't last to the end of his week.
  (cass, signed_in("bo"))
}

test "she gets them back if the gauge came back only after her Thursday had begun" {
  sim.set_max_delay(0ms)  // It depends on the very millisecond of a return.
  play(() => {
    (cass, bo) = bo_waits_for_ann(0)
    (returned_at, bos_lots) = each((march_18 + 95h, 3), (march_18 + 1m, 3), (march_18, 1))

    // A request takes up to 1 ms to arrive. rules.tests tries the very moment, and 1 ms after it.
    go_to(returned_at - 5s - 1ms)
    receive(cass, 1)
    end_of(2)
    expect holding(bo) == (bos_lots, 0)
  })
}

test "she gets them back if the check that was due passed only after her Thursday had begun" {
  play(() => {
    (cass, bo) = bo_waits_for_ann(2)
    go_to(calendar.ends(week(1)) - 12h)
    receive(cass, 1)
    (passed_at, bos_lots) = each((march_18 + 33h, 3), (march_18 - 39h, 1))
    go_to(passed_at)
    record_sheet(cass, "B-2", good)
    end_of(2)
    expect holding(bo) == (bos_lots, 0)
  })
}
