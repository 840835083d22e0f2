// The starts that several files' scenes share.
import server/scenarios { TestClient, wait }
import ../../share/calendar
import ./accounts { joined, signed_in }
import ./clock { close_week, go_to, march, week }
import ./shown { holding, lots_in, outcome }
import ./steps { enter, open_desk }

// Di joined first, so in a rigged scene she beats the others whenever she enters.
pub data Cast { cass: TestClient, di: TestClient, ann: TestClient, bo: TestClient, cy: TestClient }

// Ann, Bo and Cy have these counts of lots, from losing to Di last year. It's Monday 1 March, and
// the gauge has passed.
pub fn Cast.new(lots: [Int]) -> Cast {
  go_to(calendar.starts(week(-12)))
  for name in ["di", "ann", "bo", "cy"] { _ = joined(name) }
  for losses in 1..(lots.max() else 1) {
    enter(signed_in("di"), losses - 12)
    for index, name in ["ann", "bo", "cy"] {
      if losses < lots[index] { enter(signed_in(name), losses - 12) }
    }

    close_week(losses - 12)
  }

  go_to(march(1, 9))
  wait(1m)
  Cast {
    cass: open_desk(),
    di: signed_in("di"),
    ann: signed_in("ann"),
    bo: signed_in("bo"),
    cy: signed_in("cy"),
  }
}

pub fn Cast.enter_all(self, number: Int) {
  for member in [@ann, @bo, @cy] { enter(member, number) }
}

// The lots that Ann, Bo and Cy hold.
pub fn Cast.lots(self) -> List<Int> { [@ann, @bo, @cy].map(member => holding(member).0) }

// The ticket's usual start. Ann has won Mar 15–21 with 3 lots, against Bo's 2 and Cy's 1.
pub fn ann_has_won() -> Cast {
  cast = Cast([3, 2, 1])
  cast.enter_all(2)
  close_week(2)
  expect lots_in(cast.cass, 2) == ["ann 3", "bo 2", "cy 1"] and cast.lots() == [1, 3, 2]
  expect outcome(cast.cass, 2).standbys.map(it => it.name) == ["bo", "cy"]
  cast
}

// Members with these counts of extra lots, on the day that a scene begins. They earn them in the
// year before, while the gauge is unchecked, so any week that they win meanwhile is refunded.
pub fn joined_with_lots(wanted: [(Str, Int)]) -> List<TestClient> {
  var number = -52
  go_to(calendar.starts(week(number - 1)))
  for name in ["rival"[..]] + wanted.map(it => it.0) { _ = joined(name) }
  for (name, extra_lots) in wanted {
    var losses = 0
    while losses < extra_lots {
      (member, rival) = (signed_in(name), signed_in("rival"))
      enter(member, number)
      enter(rival, number)
      close_week(number)
      if not outcome(member, number).is_mine { losses += 1 }
      number += 1
    }
  }

  go_to(calendar.starts(week(0)) + 9h)
  wait(3m)
  wanted.map(it => signed_in(it.0))
}

pub data Rival { client: TestClient, name: Text }

// Two members enter week 1, and this returns its winner and then its loser, who has an extra lot.
pub fn after_one_draw() -> (Rival, Rival) {
  [ann, bo] = ["ann", "bo"].map(name => Rival { client: joined(name), name }) else panic("two")
  enter(ann.client, 1)
  enter(bo.client, 1)
  close_week(1)
  if outcome(ann.client, 1).is_mine { (ann, bo) } else { (bo, ann) }
}
