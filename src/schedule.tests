import tasks
import server/scenarios { kill, move_clock, start, wait }
import ./chances
import ./entries
import ./helpers/accounts { joined }
import ./helpers/clock { close_week, go_to, week }
import ./helpers/shown { lots_in, outcome }
import ./helpers/steps { enter, withdraw, write_note }
import ./lapses
import ./main { play }
import ./weeks

with scenarios

test "a week is drawn at closing, among those who are still entered" {
  play(() => {
    (ann, bo, cy) = (joined("ann"), joined("bo"), joined("cy"))
    enter(ann, 1)
    enter(bo, 1)
    enter(cy, 2)
    withdraw(ann, 1)
    go_to(calendar.closes(week(1)) - 1m)
    expect ann.send(Server.weeks.one(week(1))).stage is :open
    close_week(1)
    expect outcome(ann, 1).winner == "bo" and lots_in(ann, 1) == ["bo 1"]
    expect ann.send(Server.weeks.one(week(2))).stage is :open
  })
}

test "a drawn week stays closed if the clock is set back" {
  play(() => {
    (ann, bo) = (joined("ann"), joined("bo"))
    enter(ann, 1)
    close_week(1)
    move_clock(-1h)
    expect enter(bo, 1) fails e and e.message == "Entries for that week have closed."
  })
}

test "wherever the clock is set back to, she's offered just the weeks that she can enter" {
  play(() => {
    (ann, bo) = (joined("ann"), joined("bo"))
    for number in 1..=3 {
      if each(true, false) { enter(ann, number) }
    }

    close_week(3)
    wait(3m)
    move_clock(-1h - 168h * each(0..3))
    chances = bo.send(Server.chances.mine())
    offered = ([chances.next] + chances.later).map(it => it.week)
    for number in 0..=10 {
      expect (enter(bo, number) succeeds) == offered.has(week(number))
      if offered.has(week(number)) {
        expect bo.send(Server.weeks.one(week(number))).stage is :open
        write_note(bo, number, "Dairy")
      }
    }
  })
}

test "a week that nobody entered isn't drawn" {
  play(() => {
    ann = joined("ann")
    close_week(1)
    expect ann.send(Server.weeks.one(week(1))).stage is :closed
    expect ann.send(Server.weeks.one(week(9))) fails e and e.kind is :not_found
  })
}

test "losing earns a lot and winning spends them, in order, even after weeks of outage" {
  play(() => {
    members = ["ann", "bo", "cy"].map(name => joined(name))
    for member in members {
      for number in 1..=4 { enter(member, number) }
    }

    kill()
    move_clock(24h * 26)
    start([])
    wait(3m)

    var lots = Map.of(["ann", "bo", "cy"], name => (Text(name), 1))
    var spent = List<(Text, Int)>()
    for number in 1..=4 {
      // A week that's drawn late is refunded as it ends, which is between the next two draws.
      if spent.get(number - 3) is some((name, count)) { lots.get_or_insert(name, 0) += count }
      expect lots_in(members[0], number) == lots.map((name, count) => "{name} {count}")
      winner = outcome(members[0], number).winner
      spent.push((winner, lots[winner] - 1))
      for name in lots.keys() { lots.get_or_insert(name, 0) += 1 }
      lots[winner] = 1
    }
  })
}

test "a result that anyone has seen survives crashes and a bad disk" {
  set_time_limit(3m)
  play(() => {
    members = ["ann", "bo", "cy"].map(name => joined(name))
    for member in members { enter(member, 1) }
    seen = simulate(() => {
      close_week(1)
      members[0].send(Server.weeks.one(week(1))).stage catch _ { :closed }
    })

    wait(2m)
    settled = outcome(members[0], 1)
    if seen is :drawn(first) { expect first == settled }
    expect lots_in(members[0], 1) == ["ann 1", "bo 1", "cy 1"]
  })
}

test "of those who enter at the last moment, just those who were told so are in the draw" {
  play(() => {
    names = ["ann", "bo", "cy", "di"]
    members = names.map(name => joined(name))
    go_to(calendar.closes(week(1)) - 10s)
    replies = tasks.map_index(4, i => {
      wait(3s * i)
      members[i].post_call(Server.entries.set_entered(week(1), true))
    })

    wait(5s)
    expect replies.map(reply => reply.status()) == [200, 200, 400, 400]
    expect lots_in(members[0], 1) == ["ann 1", "bo 1"]
  })
}

// Ann has lost one draw, and Bo has won it. Both have entered week 2.
fn two_lots_against_one() -> State {
  var db = State()
  for number in [1, 2] {
    for id in ["ann", "bo"] { db.entries.put((week(number), id), state.Entry {}) }
  }

  draw(edit db, week(1), 1, calendar.closes(week(1)), _ => 0)
  db
}

test "two lots win about twice as often as one" {
  var anns_wins = 0
  for _ in 0..3_000 {
    var db = two_lots_against_one(), tx = saved_state.fake_tx("", calendar.closes(week(2)))
    draw_at_closing(edit db, edit tx, (week(2), "bo"))
    if loans.borrower_of(db, week(2)) == "ann" { anns_wins += 1 }
  }

  // That's nearly six standard deviations either way.
  expect 1_850 < anns_wins < 2_150
}

// Ann, Bo and Cy have entered week 3, with 3, 2 and 1 lots.
fn three_two_and_one() -> State {
  var db = State()
  entrants: List<List<Text>> = [["ann", "di"], ["ann", "bo", "di"], ["ann", "bo", "cy"]]
  for index, ids in entrants {
    for id in ids { db.entries.put((week(index + 1), id), state.Entry {}) }
  }

  draw(edit db, week(1), 1, calendar.closes(week(1)), _ => 0)
  draw(edit db, week(2), 3, calendar.closes(week(2)), _ => 0)
  lapses.lapse(edit db, week(1))
  db
}

test "with 3, 2 and 1 lots, Ann wins half, and Bo is first standby in two thirds of those" {
  entered = three_two_and_one()
  var anns_wins = 0, bo_first = 0
  for _ in 0..6_000 {
    var db = copy entered, tx = saved_state.fake_tx("", calendar.closes(week(3)))
    draw_at_closing(edit db, edit tx, (week(3), "ann"))
    made = db.draws.get(week(3)) else panic("it was drawn")
    if made.winner.member_id != "ann" { continue }
    anns_wins += 1
    if made.standbys[0].member_id == "bo" { bo_first += 1 }
  }

  // Each is about six standard deviations either way.
  expect 2_770 < anns_wins < 3_230
  expect (bo_first - anns_wins * 2 / 3).abs() < 155
}

test "a custodian can't slip a check in between a closing and its draw" {
  (db, closing) = (two_lots_against_one(), calendar.closes(week(2)))
  check_caught_up(db, closing - 1ms)
  expect check_caught_up(db, closing) fails e and e.message.contains("still settling a week")
}

test "a step that's tried out of turn waits" {
  var db = two_lots_against_one(), tx = saved_state.fake_tx("", calendar.ends(week(2)))
  expect lapse_at_end(edit db, edit tx, week(1)) fails _
  draw_at_closing(edit db, edit tx, (week(2), "ann"))
  lapse_at_end(edit db, edit tx, week(1))
}
