// Plays generated seasons, and compares the standings and the recall sheets with a ledger that's
// kept as a person would keep one, by adding and subtracting as things happen.
import ../share/bench { drifted, good }
import ./access
import ./checks
import ./corrections
import ./giving_up
import ./helpers/clock { week }
import ./lapses
import ./loans
import ./offers
import ./recall_sheet
import ./schedule
import ./state { Check, Correction, Entry }

type Member = ann | bo | cy | di

// When in a week something is done.
table Time           | since_monday: Duration | is_late: Bool {
  wednesday          | 48h                    | false
  as_thursday_begins | 72h                    | false
  just_after         | 72h + 1ms              | true
  sunday_night       | 167h                   | true
}

type BenchWork = pass | failure | correction

type Answer = takes | declines | is_silent

// If there are `answers`, the winner gives the week up at its closing, and they're the standbys'.
// Any standby who is left says nothing. With `is_kept`, whoever has the gauge doesn't bring it back
// that week, so there's no `bench_work`.
data Plan {
  entrants: List<Member>,
  luck: u8,
  answers: List<Answer>?,
  is_collected: Bool,
  is_kept: Bool,
  returned: Time,
  checked: Time,
  bench_work: List<BenchWork>,
}

// A week that was someone's and that she had the gauge in, with the lots that she paid.
data Use { week: Week, id: Text, spent: Int, is_kept: Bool }

data Ledger {
  held: Map<Text, Standing> = Map(),
  holder: (Text, Week)? = none,
  loans_since_check: Int = 0,
  used_since_check: List<Use> = [],
  is_failed: Bool = false,

  // The last pass, if it hasn't been corrected, and the weeks of use that it cleared.
  last_pass: Int? = none,
  cleared: List<Use> = [],

  // What each week that was called off has given back.
  refunds: Map<Week, Standing> = Map(),

  // What each failed or corrected check put in doubt, by its number.
  recalled: Map<Int, List<Use>> = Map(),
}

// Returns what the winner spends.
fn Ledger.draw(edit self, entrants: Set<Text>, winner: Str) -> Standing {
  if entrants.any(id => @held[id].repeats_owed > 0) { expect @held[winner].repeats_owed > 0 }
  expect entrants.has(winner)

  for id in entrants {
    if id != winner { @add(id, 1, 0) }
  }

  @spend(winner)
}

fn Ledger.spend(edit self, id: Str) -> Standing {
  spent = Standing {
    extra_lots: @held[id].extra_lots,
    repeats_owed: min(1, @held[id].repeats_owed),
  }

  @add(id, -spent.extra_lots, -spent.repeats_owed)
  spent
}

fn Ledger.add(edit self, id: Str, lots: Int, repeats: Int) {
  edit standing = @held.get_or_insert(id, Standing {})
  standing.extra_lots += lots
  standing.repeats_owed += repeats
}

fn Ledger.may_lend(self) -> Bool {
  @holder is none and not @is_failed and @loans_since_check < 3
}

fn bring_back(edit db: State, edit ledger: Ledger, at: Moment) {
  if ledger.holder.take() is some((_, lent_for)) { loans.finish(edit db, lent_for, at) }
}

fn run_check(edit db: State, edit ledger: Ledger, passes: Bool, at: Moment) {
  readings = if passes { good } else { drifted }
  checks.record(edit db, Check { sheet: "B", readings, remark: "", custodian_id: "cass", at })

  ledger.loans_since_check = 0
  if passes {
    ledger.is_failed = false
    ledger.last_pass = db.checks.size()
    ledger.cleared = replace(edit ledger.used_since_check, [])
  } else {
    ledger.stand_failed(db.checks.size())
  }
}

fn Ledger.stand_failed(edit self, number: Int) {
  @is_failed = true
  @recalled[number] = @used_since_check.sorted_by(it => it.week)
  for used in replace(edit @used_since_check, []) {
    back = @refunds.get(used.week) else Standing {}
    @add(used.id, used.spent - back.extra_lots, 1 - back.repeats_owed)
  }
}

fn run_correction(edit db: State, edit ledger: Ledger, at: Moment) {
  allowed = db.checks.keys_in(:all).filter(number => corrections.refusal(db, number) is none)
  expect allowed.size <= 1 and allowed.first() == ledger.last_pass

  number = ledger.last_pass.take() else return
  checks_so_far = db.checks.size()
  correction = Correction {
    readings: drifted,
    reason: "A slip",
    custodian_id: "cass",
    at,
    checks_so_far,
  }

  checks.correct(edit db, number, correction)
  ledger.used_since_check.append(replace(edit ledger.cleared, []))
  ledger.stand_failed(number)
}

// Returns the standby who takes the week, if any does, and what she spends.
fn run_offers(
  edit db: State,
  edit ledger: Ledger,
  monday: Week,
  answers: [Answer],
) -> (Text, Standing)? {
  var now = calendar.closes(monday)
  giving_up.release_week(edit db, monday, now)
  standbys = db.draws.get(monday)?.standbys else []
  for place, standby in standbys {
    id = standby.member_id
    for member in Member.all {
      expect (access.own_offer(db, member.name, monday, now) is not none) == (member.name == id)
    }

    match answers.get(place) else :is_silent {
      :takes => {
        offers.give_to(edit db, monday, id)
        return (id, ledger.spend(id))
      }
      :declines => {}
      :is_silent => now += 24h
    }

    offers.move_on(edit db, monday, now)
  }

  expect access.offered_to(db, monday) is none
  none
}

fn run_week(edit db: State, edit ledger: Ledger, monday: Week, plan: Plan) {
  entrants = Set.of(plan.entrants.map(member => Text(member.name)))
  for id in entrants { db.entries.put((monday, id), Entry {}) }
  lot = Int(plan.luck) % lottery.drum(stakes(db, monday)).sum()
  schedule.draw(edit db, monday, lot, calendar.closes(monday), count => Int(plan.luck) % count)
  winner = loans.borrower_of(db, monday)
  won_with = ledger.draw(entrants, winner)
  var paid: (Text, Standing)? = (winner, won_with)
  if plan.answers is some(answers) {
    if ledger.is_failed {
      ledger.add(winner, won_with.extra_lots, won_with.repeats_owed)
    }

    paid = run_offers(edit db, edit ledger, monday, answers)
  }

  (borrower, spent) = paid else (Text("nobody"), Standing {})
  used = Use { week: monday, id: borrower, spent: spent.extra_lots, is_kept: false }

  returned_at = calendar.starts(monday) + plan.returned.since_monday
  checked_at = max(returned_at, calendar.starts(monday) + plan.checked.since_monday)
  had_it_on_monday = ledger.holder?.0 == borrower
  var was_ready_in_time = ledger.may_lend()
  if not plan.is_kept { bring_back(edit db, edit ledger, returned_at) }
  if ledger.may_lend() and not plan.returned.is_late { was_ready_in_time = true }
  is_checked_late = plan.checked.is_late or plan.returned.is_late
  is_lent = paid is not none and plan.is_collected and ledger.may_lend()
  if plan.is_collected {
    expect (loans.start(edit db, monday, returned_at) fails _) != is_lent
  }

  if is_lent {
    ledger.holder = (borrower, monday)
    ledger.loans_since_check += 1
    ledger.used_since_check.push(used)
  } else if had_it_on_monday {
    ledger.used_since_check.push(Use { ..used, is_kept: true })
  }

  if not plan.is_kept { bring_back(edit db, edit ledger, returned_at) }
  bench_work: List<BenchWork> = if ledger.holder is none { plan.bench_work } else { [] }
  var has_stood_failed = ledger.is_failed
  for work in bench_work {
    if work is :correction {
      run_correction(edit db, edit ledger, checked_at)
    } else {
      run_check(edit db, edit ledger, work is :pass, checked_at)
    }

    if ledger.is_failed { has_stood_failed = true }
  }

  is_recalled = ledger.recalled.any((_, uses) => uses.any(it => it.week == monday))
  if is_recalled { expect db.loans.get(monday)?.status == :in_doubt }
  if is_lent or is_recalled or paid is none { return }
  if ledger.may_lend() and not is_checked_late { was_ready_in_time = true }

  lapses.lapse(edit db, monday)
  was_held = ledger.holder?.0 != borrower and (has_stood_failed or not ledger.may_lend())
  if was_held or not (was_ready_in_time or had_it_on_monday) {
    ledger.add(borrower, spent.extra_lots, spent.repeats_owed)
    ledger.refunds[monday] = spent
  }
}

test "the standings match a ledger that's kept by hand" (season: List<Plan>) {
  compare_standings(season)
}

fn compare_standings(season: [Plan]) {
  var db = State(), ledger = Ledger {}
  for member in Member.all { ledger.add(member.name, 0, 0) }
  run_check(edit db, edit ledger, true, Moment.epoch())

  for number, plan in season {
    if plan.entrants.is_empty() { continue }
    run_week(edit db, edit ledger, week(number), plan)
    counted = Standings(db)
    for id, held in ledger.held {
      expect counted.of(id) == held and held.extra_lots >= 0 and held.repeats_owed >= 0
    }
  }
}

test "each recall sheet lists what the ledger says that its check put in doubt" (
  season: List<Plan>,
) {
  compare_sheets(season)
}

fn compare_sheets(season: [Plan]) {
  var db = State(), ledger = Ledger {}
  for member in Member.all {
    ledger.add(member.name, 0, 0)
    db.names.put(member.name, member.name)
  }

  run_check(edit db, edit ledger, true, Moment.epoch())
  for number, plan in season {
    if plan.entrants.is_empty() { continue }
    run_week(edit db, edit ledger, week(number), plan)
    for check in 1..=db.checks.size() { expect_sheet(db, check, ledger.recalled.get(check)) }
  }
}

fn expect_sheet(db: State, number: Int, recalled: List<Use>?) {
  uses = recalled else {
    expect recall_sheet.one(db, Moment.epoch(), number) fails _
    return
  }

  lines = recall_sheet.one(db, Moment.epoch(), number).lines
  expect lines.map(it => (it.week, copy it.borrower, it.held is none))
    == uses.map(it => (it.week, copy it.id, it.is_kept))
}

// Only `member` enters, and she collects the gauge and brings it back.
fn plain_loan(member: Member, take bench_work: List<BenchWork> = []) -> Plan {
  Plan {
    entrants: [member],
    luck: 0,
    answers: none,
    is_collected: true,
    is_kept: false,
    returned: :wednesday,
    checked: :wednesday,
    bench_work,
  }
}

// Few of the seasons above have anyone keep the gauge into a week of her own.
test "so do seasons in which Ann keeps the gauge into her next week, whatever follows" (
  kept: Plan,
  later: [Plan; 2],
) {
  var season = List<Plan>()
  if each(true, false) {
    // She's then owed a repeat loan for each of the two weeks that she's about to win.
    season.extend([plain_loan(:ann), plain_loan(:ann, [:failure, :pass])])
  }

  for _ in 0..each(0, 2) { season.push(plain_loan(:bo)) }
  season.push(Plan { ..plain_loan(:ann), is_kept: true })
  season.push(Plan { ..kept, entrants: [:ann] })
  season.extend(later)
  compare_standings(season)
  compare_sheets(season)
}
