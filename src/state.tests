// These tests break each rule in `State.rules` on purpose. The mutations never do, so nothing else
// would notice if a rule were weakened or removed.
import ../share/calendar { date }

// Who makes a change, and when.
data Actor { id: Text, role: Role = :member, now: Moment = Moment.epoch() }

fn is_allowed(before: State, actor: Actor, make_edit: fn(edit State)) -> Bool {
  var after = copy before, tx = saved_state.fake_tx(actor.id, actor.now, actor.role.rank())
  make_edit(edit after)
  saved_state.run_rules(before, after, edit tx)
  tx.broken_rule is none
}

const ann = Actor { id: "ann" }
const bo = Actor { id: "bo" }
const custodian = Actor { id: "cus", role: :custodian }
const march_8 = date("2027-03-08")

fn add_entry(edit db: State, id: Str) {
  db.entries.put((march_8, id), Entry { entered_at: Moment.epoch() })
}

test "only a custodian can set someone else's name" {
  expect is_allowed(State {}, ann, db => db.names.put("ann", "Ann"))
  expect not is_allowed(State {}, bo, db => db.names.put("ann", "Ann"))
  expect is_allowed(State {}, custodian, db => db.names.put("ann", "Ann"))
}

test "nobody enters or withdraws once a week has closed" {
  var entered = State {}
  add_entry(edit entered, "ann")
  late = Actor { ..ann, now: calendar.closes(march_8) }
  expect is_allowed(State {}, ann, db => add_entry(edit db, "ann"))
  expect not is_allowed(State {}, late, db => add_entry(edit db, "ann"))
  expect not is_allowed(entered, late, db => db.entries.remove((march_8, "ann")))
}

test "a member enters and withdraws only herself" {
  var entered = State {}
  add_entry(edit entered, "ann")
  other = each(bo, custodian)
  expect not is_allowed(State {}, other, db => add_entry(edit db, "ann"))
  expect not is_allowed(entered, other, db => db.entries.remove((march_8, "ann")))
}
