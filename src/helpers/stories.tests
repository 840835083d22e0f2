// The starts that several files' scenes share.
import server/scenarios { TestClient, wait }
import ../../share/calendar
import ./accounts { joined, signed_in }
import ./clock { close_week, go_to, march, week }
import ./shown { holding, lots_in, outcome }
import ./steps { enter, open_desk }

// Cass is the custodian. Di joined first, so in a rigged scene she beats the others whenever she
// enters.
pub data Cast { cass: TestClient, di: TestClient, ann: TestClient, bo: TestClient, cy: TestClient }

// Ann, Bo and Cy hold these counts of lots, and the gauge has just passed, on sheet B-1.
pub fn Cast.new(lots: [Int], now: Moment = march(1, 9)) -> Cast {
  go_to(calendar.starts(week(-53)))
  for name in ["di", "ann", "bo", "cy"] { _ = joined(name) }
  lose_draws(["ann", "bo", "cy"], lots.map(count => count - 1))

  go_to(now)
  wait(3m)
  Cast {
    cass: open_desk(),
    di: signed_in("di"),
    ann: signed_in("ann"),
    bo: signed_in("bo"),
    cy: signed_in("cy"),
  }
}

// Has each member enter last year's draws, against Di, until she has lost that many. The gauge is
// still unchecked, so any week that she wins meanwhile is refunded.
fn lose_draws(names: [Str], take losses_left: List<Int>) {
  var number = -52
  while losses_left.any(left => left > 0) {
    di = signed_in("di")
    enter(di, number)
    for index, name in names {
      if losses_left[index] > 0 { enter(signed_in(name), number) }
    }

    close_week(number)
    winner = outcome(di, number).winner
    for index, name in names {
      if losses_left[index] > 0 and name != winner { losses_left[index] -= 1 }
    }

    number += 1
  }
}

pub fn Cast.enter_all(self, number: Int) {
  for member in [@ann, @bo, @cy] { enter(member, number) }
}

// The lots that Ann, Bo and Cy hold.
pub fn Cast.lots(self) -> List<Int> { [@ann, @bo, @cy].map(member => holding(member).0) }

// Ann has won Mar 15–21 with 3 lots, against Bo's 2 and Cy's 1.
pub fn ann_has_won() -> Cast {
  cast = Cast([3, 2, 1])
  cast.enter_all(2)
  close_week(2)
  expect lots_in(cast.cass, 2) == ["ann 3", "bo 2", "cy 1"] and cast.lots() == [1, 3, 2]
  expect outcome(cast.cass, 2).standbys.map(it => it.name) == ["bo", "cy"]
  cast
}

pub data Rival { client: TestClient, name: Text }

// Two members enter week 1, and this returns its winner and then its loser, who has an extra lot.
pub fn after_one_draw() -> (Rival, Rival) {
  [ann, bo] = ["ann", "bo"].map(name => Rival { client: joined(name), name }) else panic("two")
  enter(ann.client, 1)
  enter(bo.client, 1)
  close_week(1)
  if outcome(ann.client, 1).is_mine { (ann, bo) } else { (bo, ann) }
}
