// Plays generated seasons, and compares the standings with a ledger that's kept as a person would
// keep one, by adding and subtracting as things happen.
import ../share/bench { drifted, good }
import ./checks
import ./entries { week }
import ./loans
import ./schedule
import ./state { Check, Entry }

type Member = ann | bo | cy | di

// When in a week something is done.
table Time           | since_monday: Duration | is_late: Bool {
  wednesday          | 48h                    | false
  as_thursday_begins | 72h                    | false
  just_after         | 72h + 1ms              | true
  sunday_night       | 167h                   | true
}

// `check_results` says whether each of the checks at the week's end passes. With `is_kept`, whoever
// has the gauge doesn't bring it back that week, so there are none.
data Plan {
  entrants: List<Member>,
  luck: u8,
  is_collected: Bool,
  is_kept: Bool,
  returned: Time,
  checked: Time,
  check_results: List<Bool>,
}

data Ledger {
  held: Map<Text, Standing> = Map(),
  holder: (Text, Week)? = none,
  loans_since_check: Int = 0,

  // Each week that someone paid for and had the gauge in, with the lots that she paid.
  used_since_check: List<(Text, Int)> = [],
  is_failed: Bool = false,
}

// Returns what the winner spends.
fn Ledger.draw(edit self, entrants: Set<Text>, winner: Str) -> Standing {
  if entrants.any(id => @held[id].repeats_owed > 0) { expect @held[winner].repeats_owed > 0 }
  expect entrants.has(winner)

  for id in entrants {
    if id != winner { @add(id, 1, 0) }
  }

  spent = Standing {
    extra_lots: @held[winner].extra_lots,
    repeats_owed: min(1, @held[winner].repeats_owed),
  }

  @add(winner, -spent.extra_lots, -spent.repeats_owed)
  spent
}

fn Ledger.add(edit self, id: Str, lots: Int, repeats: Int) {
  edit standing = @held.get_or_insert(id, Standing {})
  standing.extra_lots += lots
  standing.repeats_owed += repeats
}

fn Ledger.may_lend(self) -> Bool {
  @holder is none and not @is_failed and @loans_since_check < 3
}

fn bring_back(edit db: State, edit ledger: Ledger, at: Moment) {
  if ledger.holder.take() is some((_, lent_for)) { loans.finish(edit db, lent_for, at) }
}

fn run_check(edit db: State, edit ledger: Ledger, passes: Bool, at: Moment) {
  readings = if passes { good } else { drifted }
  checks.record(edit db, Check { sheet: "B", readings, remark: "", custodian_id: "cass", at })

  ledger.is_failed = not passes
  ledger.loans_since_check = 0
  for (id, spent) in replace(edit ledger.used_since_check, []) {
    if not passes { ledger.add(id, spent, 1) }
  }
}

fn run_week(edit db: State, edit ledger: Ledger, monday: Week, plan: Plan) {
  entrants = Set.of(plan.entrants.map(member => Text(member.name)))
  for id in entrants { db.entries.put((monday, id), Entry {}) }
  lot = Int(plan.luck) % lottery.drum(stakes(db, monday)).sum()
  schedule.draw(edit db, monday, lot, calendar.closes(monday))
  winner = loans.borrower_of(db, monday)
  spent = ledger.draw(entrants, winner)

  returned_at = calendar.starts(monday) + plan.returned.since_monday
  checked_at = max(returned_at, calendar.starts(monday) + plan.checked.since_monday)
  had_it_on_monday = ledger.holder?.0 == winner
  var was_ready_in_time = ledger.may_lend()
  if not plan.is_kept { bring_back(edit db, edit ledger, returned_at) }
  if ledger.may_lend() and not plan.returned.is_late { was_ready_in_time = true }
  is_checked_late = plan.checked.is_late or plan.returned.is_late
  is_lent = plan.is_collected and ledger.may_lend()
  if plan.is_collected {
    expect (loans.start(edit db, monday, returned_at) fails _) != is_lent
  }

  if is_lent {
    ledger.holder = (winner, monday)
    ledger.loans_since_check += 1
    ledger.used_since_check.push((winner, spent.extra_lots))
  }

  if not plan.is_kept { bring_back(edit db, edit ledger, returned_at) }
  check_results: List<Bool> = if ledger.holder is none { plan.check_results } else { [] }
  has_stood_failed = ledger.is_failed or check_results.has(false)
  for passes in check_results { run_check(edit db, edit ledger, passes, checked_at) }
  if is_lent { return }
  if ledger.may_lend() and not is_checked_late { was_ready_in_time = true }

  loans.lapse(edit db, monday)
  was_held = ledger.holder?.0 != winner and (has_stood_failed or not ledger.may_lend())
  if was_held or not (was_ready_in_time or had_it_on_monday) {
    ledger.add(winner, spent.extra_lots, spent.repeats_owed)
  } else if had_it_on_monday and check_results.is_empty() {
    ledger.used_since_check.push((winner, spent.extra_lots))
  }
}

test "the standings match a ledger that's kept by hand" (season: List<Plan>) {
  var db = State(), ledger = Ledger {}
  for member in Member.all { ledger.add(member.name, 0, 0) }
  run_check(edit db, edit ledger, true, Moment.epoch())

  for number, plan in season {
    if plan.entrants.is_empty() { continue }
    run_week(edit db, edit ledger, week(number), plan)
    counted = Standings(db)
    for id, held in ledger.held {
      expect counted.of(id) == held and held.extra_lots >= 0 and held.repeats_owed >= 0
    }
  }
}
