// These tests break each rule on purpose. The mutations never do, so nothing else
// would notice if a rule were weakened or removed. Each says which rule has to refuse its change,
// since another that happens to refuse it too would hide the loss.
import server/members
import server/private_rows { Private }
import ../share/bench { drifted, good, Readings }
import ../share/calendar { date }
import ./checks
import ./lapses
import ./loans
import ./lottery { Stake }
import ./offers
import ./schedule
import ./state { Check, Correction, database, Draw, Entry, Handover, Loan, Note, Release }

// Who makes a change, and when.
data Actor { id: Text, role: Role = :member, now: Moment = Moment.epoch() }

fn first_broken(before: State, actor: Actor, make_edit: fn(edit State)) -> Text? {
  first_broken_in(before, saved_state.fake_tx(actor.id, actor.now, actor.role.rank()), make_edit)
}

fn first_broken_in(before: State, take tx: Tx, make_edit: fn(edit State)) -> Text? {
  var after = copy before
  make_edit(edit after)
  saved_state.run_rules(before, after, edit tx)
  tx.broken_rule.map(broken => Text("{broken.text()}"))
}

fn is_allowed(before: State, actor: Actor, make_edit: fn(edit State)) -> Bool {
  first_broken(before, actor, make_edit) is none
}

// `rule` is some words from the rule's name.
fn breaks(rule: Str, before: State, actor: Actor, make_edit: fn(edit State)) -> Bool {
  first_broken(before, actor, make_edit) is some(name) and name.contains(rule)
}

const ann = Actor { id: "ann" }
const bo = Actor { id: "bo" }
const custodian = Actor { id: "cus", role: :custodian }
const march_8 = date("2027-03-08")
const march_15 = date("2027-03-15")

fn add_entry(edit db: State, id: Str) { db.entries.put((march_8, id), Entry {}) }

test "only a custodian can set someone else's name" {
  expect is_allowed(State(), ann, db => db.names.put("ann", "Ann"))
  expect breaks("someone else's name", State(), bo, db => db.names.put("ann", "Ann"))
  expect is_allowed(State(), custodian, db => db.names.put("ann", "Ann"))
}

test "nobody enters or withdraws once a week has closed" {
  rule = "once a week has closed"
  var entered = State()
  add_entry(edit entered, "ann")
  late = Actor { ..ann, now: calendar.closes(march_8) }
  expect is_allowed(State(), ann, db => add_entry(edit db, "ann"))
  expect breaks(rule, State(), late, db => add_entry(edit db, "ann"))
  expect breaks(rule, entered, late, db => db.entries.remove((march_8, "ann")))
}

test "a member enters and withdraws only herself" {
  rule = "only herself"
  var entered = State()
  add_entry(edit entered, "ann")
  other = each(bo, custodian)
  expect breaks(rule, State(), other, db => add_entry(edit db, "ann"))
  expect breaks(rule, entered, other, db => db.entries.remove((march_8, "ann")))
}

// ## Draws

const server = Actor { id: "", now: calendar.closes(march_8) }

fn ann_and_bo_entered() -> State {
  var db = State()
  for id in ["ann", "bo"] { add_entry(edit db, id) }
  db
}

// Ann wins.
fn draw(edit db: State) { schedule.draw(edit db, march_8, 0, server.now, _ => 0) }

fn rig(edit db: State, take stakes: List<Stake>, lot: Size) {
  winner = lottery.winner(stakes, lot) else panic("the test chose a lot that's there")
  db.draws.put(march_8, Draw { drawn_at: server.now, stakes, lot, winner })
}

test "only the server draws, and only after closing" {
  rule = "only the server draws"
  expect is_allowed(ann_and_bo_entered(), server, draw)
  expect breaks(rule, ann_and_bo_entered(), Actor { ..server, now: server.now - 1ms }, draw)
  expect breaks(rule, ann_and_bo_entered(), Actor { ..custodian, now: server.now }, draw)
}

test "a week is never redrawn, or reopened if the clock goes back" {
  rule = "never redrawn"
  var drawn = ann_and_bo_entered()
  draw(edit drawn)
  both: List<Stake> = [Stake { member_id: "ann" }, Stake { member_id: "bo" }]
  expect breaks(rule, drawn, each(server, custodian), db => rig(edit db, both, 1))
  expect breaks(rule, drawn, server, db => db.draws.remove(march_8))
  expect breaks("once a week has closed", drawn, bo, db => add_entry(edit db, "bo"))
}

const anns_stake = Stake { member_id: "ann" }
const bos_stake = Stake { member_id: "bo" }

fn draw_among(edit db: State, take stakes: List<Stake>) {
  draw(edit db)
  rig(edit db, stakes, 0)
}

test "a draw can't leave anyone out, add anyone, or have anyone twice" {
  rigged: List<List<Stake>> = [
    [anns_stake],
    [anns_stake, anns_stake],
    [anns_stake, bos_stake, bos_stake],
    [anns_stake, bos_stake, Stake { member_id: "cy" }],
  ]

  for stakes in rigged {
    expect breaks(
      "everyone who was entered",
      ann_and_bo_entered(),
      server,
      db => draw_among(edit db, stakes),
    )
  }
}

test "a draw can't give anyone more than she holds" {
  favored = each(Stake { ..anns_stake, extra_lots: 1 }, Stake { ..anns_stake, has_priority: true })
  expect breaks("lots that she holds", ann_and_bo_entered(), server, db => {
    draw_among(edit db, [favored, bos_stake])
  })
}

test "each draw reserves a loan for its winner, which is automatic only if her entry was" {
  loan: Loan? = each(
    none,
    Loan { borrower_id: "bo" },
    Loan { borrower_id: "ann", status: :called_off },
    Loan { borrower_id: "ann", is_automatic: true },
  )

  expect breaks("reserves a loan", ann_and_bo_entered(), server, db => {
    draw(edit db)
    if loan is some(wrong) { db.loans.put(march_8, wrong) } else { db.loans.remove(march_8) }
  })
}

fn set_standbys(edit db: State, take standbys: List<Stake>) {
  made = db.draws.get(march_8) else panic("it's drawn")
  db.draws.put(march_8, Draw { ..made, standbys })
}

test "a draw's standbys are just its losers, and nobody changes their order" {
  cys_stake = Stake { member_id: "cy" }
  var db = ann_and_bo_entered()
  add_entry(edit db, "cy")
  wrong: List<List<Stake>> = [
    [],
    [bos_stake, bos_stake],
    [anns_stake, bos_stake],
    [bos_stake, cys_stake, anns_stake],
  ]

  for standbys in wrong {
    expect breaks("are its losers", db, server, it => {
      draw(edit it)
      set_standbys(edit it, standbys)
    })
  }

  draw(edit db)
  expect breaks("never redrawn", db, each(server, custodian), it => {
    set_standbys(edit it, [cys_stake, bos_stake])
  })
}

test "a standby with priority comes before one with none" {
  var db = State()
  for index, id in ["ann", "cy"] {
    week = calendar.weeks_after(march_8, index - 2)
    db.entries.put((week, id), Entry {})
    schedule.draw(edit db, week, 0, calendar.closes(week), _ => 0)
    db.loans.put(week, Loan { borrower_id: id, status: :in_doubt })
  }

  for id in ["ann", "bo", "cy"] { add_entry(edit db, id) }
  expect is_allowed(db, server, draw)
  expect breaks("priority come first", db, server, it => {
    draw(edit it)
    set_standbys(edit it, [bos_stake, Stake { member_id: "cy", has_priority: true }])
  })
}

// ## Loans and checks

fn next_check(db: State, readings: Readings) -> Check {
  Check {
    sheet: "B-{db.checks.size() + 1}",
    readings,
    remark: "",
    custodian_id: "cus",
    at: Moment.epoch(),
  }
}

fn record(edit db: State, readings: Readings, at: Moment = Moment.epoch()) {
  check = Check { ..next_check(db, readings), at }
  checks.record(edit db, check)
}

// Ann has won, and the gauge has had these checks.
fn won_after(results: [Readings]) -> State {
  var db = ann_and_bo_entered()
  draw(edit db)
  for readings in results { record(edit db, readings) }
  db
}

// Ann has won, and these loans of earlier weeks have started since the only check.
fn won_after_loans(earlier: [(Str, LoanStatus)]) -> State {
  var db = won_after([good])
  handover = Handover { at: Moment.epoch(), check_number: 1 }
  for index, (borrower_id, status) in earlier {
    db.loans.put(calendar.weeks_after(march_8, -1 - index), Loan { borrower_id, status, handover })
  }

  db
}

const monday = calendar.starts(march_8)
const at_the_desk = Actor { ..custodian, now: monday }

// Hands the gauge over without any of `loans.start`'s tests.
fn force_out(edit db: State, check_number: Int) {
  handover = Handover { at: monday, check_number }
  db.loans.put(march_8, Loan { borrower_id: "ann", status: :out, handover })
}

fn set_status(edit db: State, status: LoanStatus) {
  _ = db.loans.update(march_8, loan => { loan.status = status })
}

test "a week's loan goes only to its winner" {
  rule = "only to its winner"
  week = each(march_8, date("2027-03-15"))
  won = won_after([good])
  expect breaks(rule, won, custodian, db => db.loans.put(week, Loan { borrower_id: "bo" }))
  expect breaks(rule, won, custodian, db => db.loans.remove(march_8))
}

test "a loan only moves forward, and only a custodian hands it over" {
  rule = "only moves forward"
  var lent = won_after([good])
  expect breaks(rule, lent, each(ann, server), db => force_out(edit db, 1))
  expect breaks(rule, lent, custodian, db => set_status(edit db, :called_off))
  force_out(edit lent, 1)
  expect is_allowed(lent, at_the_desk, db => loans.finish(edit db, march_8, monday))
  expect breaks(rule, lent, custodian, db => set_status(edit db, :reserved))
}

test "no loan starts while the gauge stands failed" {
  rule = "stands failed"
  expect is_allowed(won_after([drifted, good]), at_the_desk, db => force_out(edit db, 2))
  expect breaks(rule, won_after([]), at_the_desk, db => force_out(edit db, 0))
  expect breaks(rule, won_after([good, good]), at_the_desk, db => force_out(edit db, 1))
  number = each(1, 2)
  expect breaks(rule, won_after([good, drifted]), at_the_desk, db => force_out(edit db, number))
}

test "a loan starts only in its own week" {
  now = each(monday - 1ms, calendar.ends(march_8))
  expect breaks(
    "in their own weeks",
    won_after([good]),
    Actor { ..custodian, now },
    db => force_out(edit db, 1),
  )
}

test "a loan doesn't start while another is out, or as the fourth since a check" {
  rule = "one at a time"
  back = ("bo"[..], LoanStatus.returned)
  expect is_allowed(won_after_loans([back, back]), at_the_desk, db => force_out(edit db, 1))
  expect breaks(rule, won_after_loans([back, back, back]), at_the_desk, db => force_out(edit db, 1))
  expect breaks(rule, won_after_loans([("bo", :out)]), at_the_desk, db => force_out(edit db, 1))
}

test "the gauge isn't checked while it's out" {
  expect breaks("while it's out", won_after_loans([("bo", :out)]), custodian, db => {
    db.checks.put(2, next_check(db, good))
  })
}

test "only a custodian records a check, and it's never changed" {
  rule = "records a check"
  failed = won_after([drifted])
  expect is_allowed(failed, custodian, db => db.checks.put(2, next_check(db, good)))
  expect breaks(rule, failed, ann, db => db.checks.put(2, next_check(db, good)))
  expect breaks(rule, failed, custodian, db => db.checks.put(1, next_check(db, good)))
  expect breaks(rule, failed, custodian, db => db.checks.remove(1))
}

fn returned_after_check_1() -> State {
  var db = won_after([good])
  force_out(edit db, 1)
  set_status(edit db, :returned)
  db
}

test "a failure puts in doubt every loan since the last good check" {
  returned = returned_after_check_1()
  expect is_allowed(returned, custodian, db => record(edit db, drifted))
  expect breaks(
    "in doubt every loan",
    returned,
    custodian,
    db => db.checks.put(2, next_check(db, drifted)),
  )
}

test "no other loan is put in doubt, and a doubt is never lifted" {
  rule = "in doubt only"
  var cleared = returned_after_check_1(), doubted = returned_after_check_1()
  expect breaks(rule, cleared, custodian, db => set_status(edit db, :in_doubt))
  record(edit cleared, good)
  expect breaks(rule, cleared, custodian, db => {
    record(edit db, drifted)
    set_status(edit db, :in_doubt)
  })

  record(edit doubted, drifted)
  expect breaks("only moves forward", doubted, custodian, db => set_status(edit db, :returned))
}

// Ann hasn't collected her week, and the loan of the week before came back at `returned_at`.
fn uncollected_after(borrower_id: Str, returned_at: Moment, status: LoanStatus) -> State {
  var db = won_after_loans([(borrower_id, :out)])
  loans.finish(edit db, calendar.weeks_after(march_8, -1), returned_at)
  set_status(edit db, status)
  db
}

// Gives Ann's week the handover of check 1, as a failure would if she had kept the gauge into it.
fn force_doubt(edit db: State) {
  force_out(edit db, 1)
  set_status(edit db, :in_doubt)
}

test "an uncollected week is put in doubt if she still had the gauge in it, and only then" {
  status: LoanStatus = each(:reserved, :uncollected, :called_off)
  kept = uncollected_after("ann", monday + 1ms, status)
  expect is_allowed(kept, custodian, db => record(edit db, drifted))
  expect breaks("in doubt only", kept, custodian, force_doubt)
  expect breaks("in doubt every loan", kept, custodian, db => {
    record(edit db, drifted)
    db.loans.put(march_8, Loan { borrower_id: "ann", status })
  })

  (holder, returned_at) = each(("ann"[..], monday), ("bo"[..], monday + 1ms))
  expect breaks("in doubt only", uncollected_after(holder, returned_at, status), custodian, db => {
    record(edit db, drifted)
    force_doubt(edit db)
  })
}

// The rule before this one refuses such a change first, so this asks the rule itself.
test "a loan doesn't go in doubt without a week that she kept the gauge into, unless she gave it up" {
  status: LoanStatus = each(:reserved, :uncollected, :called_off, :given_up)
  before = uncollected_after("ann", monday + 1ms, status)
  var after = copy before
  record(edit after, drifted)
  expect kept_weeks_follow_their_loan(before, after)
  after.loans.put(march_8, Loan { borrower_id: "ann", status })
  expect kept_weeks_follow_their_loan(before, after) == (status is :given_up)
}

test "a called-off week changes in no other way" {
  db = uncollected_after("ann", monday + 1ms, :called_off)
  status: LoanStatus = each(:reserved, :out, :returned, :uncollected, :given_up)
  expect breaks("only moves forward", db, each(ann, custodian, server), it => {
    set_status(edit it, status)
  })
}

fn mark_read(edit db: State) {
  _ = db.loans.update(march_8, loan => { loan.is_notice_read = true })
}

test "only its borrower marks a notice as read, and not before there is one" {
  rule = "marks a notice as read"
  var doubted = returned_after_check_1()
  expect breaks(rule, doubted, ann, mark_read)
  record(edit doubted, drifted)
  expect is_allowed(doubted, ann, mark_read)
  expect breaks(rule, doubted, each(bo, custodian, server), mark_read)
}

test "a sheet is recorded once, however it's spelled" {
  expect breaks("recorded only once", won_after([drifted, good]), custodian, db => {
    db.checks.put(3, Check { ..next_check(db, drifted), sheet: each("B-1", " b-1 ") })
  })
}

// Valid rows leave such a failure no loan to refund, so these have one that began after the
// failure.
test "a failure that's recorded again refunds nobody" {
  var failed = won_after([drifted])
  expect is_allowed(failed, custodian, db => record(edit db, drifted))
  force_out(edit failed, 1)
  set_status(edit failed, :returned)
  expect breaks("recorded again", failed, custodian, db => {
    record(edit db, drifted)
    set_status(edit db, :in_doubt)
  })
}

const only_borrowers = "a failure enters only its borrowers, for the next week to close"

test "only a failure makes an entry for someone" {
  automatic = Entry { is_automatic: true }
  expect breaks(
    "only herself",
    State(),
    custodian,
    db => db.entries.put((march_8, "ann"), automatic),
  )
  expect breaks(only_borrowers, State(), ann, db => db.entries.put((march_8, "ann"), automatic))
}

test "a change can't escape the rules by calling itself the sample" {
  expect breaks("only the server draws", ann_and_bo_entered(), custodian, db => {
    draw(edit db)
    db.has_sample = true
  })
}

test "the sample is never loaded among real members" {
  var db = State()
  db.names.put(custodian.id, "Cass")
  expect is_allowed(db, custodian, it => { it.has_sample = true })
  db.names.put(each("ann", "zoe"), "Someone else")
  expect breaks("among real members", db, custodian, it => { it.has_sample = true })
}

test "only its author can change a job note" {
  rule = "job note"
  anns = Private("ann", Note { text: "Dairy" })
  key = (Text("ann"), march_8)
  var noted = State()
  noted.set_note(key, anns)
  other = each(bo, custodian, server)
  expect is_allowed(State(), ann, db => db.set_note(key, anns))
  expect breaks(rule, State(), other, db => db.set_note(key, anns))
  expect breaks(rule, noted, other, db => db.set_note(key, none))
}

// ## Corrections

fn next_correction(db: State) -> Correction {
  Correction {
    readings: drifted,
    reason: "A slip",
    custodian_id: custodian.id,
    at: custodian.now,
    checks_so_far: db.checks.size(),
  }
}

// Corrects a check without any of the code's tests, and leaves the loans as they are.
fn force_correction(edit db: State, number: Int) {
  set_correction(edit db, number, next_correction(db))
}

fn set_correction(edit db: State, number: Int, correction: Correction?) {
  _ = db.checks.update(number, check => { check.correction = correction })
}

test "only a custodian corrects a pass, once, and neither set of readings is ever changed" {
  rule = "what she recorded is never changed"
  var passed = won_after([good]), corrected = won_after([good])
  expect is_allowed(passed, custodian, db => force_correction(edit db, 1))
  expect breaks(rule, passed, ann, db => force_correction(edit db, 1))
  expect breaks(rule, passed, custodian, db => {
    force_correction(edit db, 1)
    _ = db.checks.update(1, check => { check.readings = drifted })
  })

  force_correction(edit corrected, 1)
  again: Correction? = each(none, Correction { ..next_correction(corrected), reason: "Another" })
  expect breaks(rule, corrected, custodian, db => set_correction(edit db, 1, again))
}

test "only the last pass is corrected, even once failures or its own correction have followed it" {
  rule = "only the last pass"
  var checked = won_after([good, good, drifted])
  expect is_allowed(checked, custodian, db => force_correction(edit db, 2))
  if each(true, false) { force_correction(edit checked, 2) }
  number = each(1, 3)
  expect breaks(rule, checked, custodian, db => force_correction(edit db, number))
}

test "a correction fails, and isn't backdated or put in someone else's name" {
  passed = won_after([good])
  right = next_correction(passed)
  wrong = each(
    Correction { ..right, readings: good },
    Correction { ..right, at: right.at - 1ms },
    Correction { ..right, custodian_id: "ann" },
    Correction { ..right, checks_so_far: 0 },
  )

  expect breaks("to a failure", passed, custodian, db => set_correction(edit db, 1, wrong))
}

test "a correction waits for the gauge to come back, and for an overdue draw" {
  lent = won_after_loans([("bo", :out)])
  expect breaks("while it's out", lent, custodian, db => force_correction(edit db, 1))

  var behind = won_after([good])
  behind.entries.put((march_15, "bo"), Entry {})
  late = Actor { ..custodian, now: calendar.closes(march_15) + 1ms }
  expect breaks("overdue", behind, late, db => {
    set_correction(edit db, 1, Correction { ..next_correction(db), at: late.now })
  })
}

test "a correction puts in doubt the loans on both sides of the pass, and none before those" {
  later_passes = each(0..=2)
  var returned = returned_after_check_1()
  for _ in 0..later_passes { record(edit returned, good) }
  leaving = first_broken(returned, custodian, db => force_correction(edit db, 1 + later_passes))
  doubting = first_broken(returned, custodian, db => {
    force_correction(edit db, 1 + later_passes)
    set_status(edit db, :in_doubt)
  })

  if later_passes < 2 {
    expect doubting is none and leaving?.contains("in doubt every loan") == true
  } else {
    expect leaving is none and doubting?.contains("in doubt only") == true
  }
}

test "a correction doesn't revisit a kept week that an earlier failure left out" {
  status: LoanStatus = each(:reserved, :uncollected, :called_off)
  var missed = uncollected_after("ann", monday + 1ms, status)
  record(edit missed, drifted)
  missed.loans.put(march_8, Loan { borrower_id: "ann", status })
  expect is_allowed(missed, custodian, db => {
    expect checks.correct(edit db, 1, next_correction(missed)).is_empty()
  })

  expect breaks("in doubt only", missed, custodian, db => {
    force_correction(edit db, 1)
    force_doubt(edit db)
  })
}

test "no loan starts on a pass that has been corrected" {
  var corrected = won_after([good])
  force_correction(edit corrected, 1)
  expect breaks("stands failed", corrected, at_the_desk, db => force_out(edit db, 1))
}

// ## Whom a failure enters

data Team { tx: saved_state.Tx, borrower_id: Text, other_id: Text }

// It's the Wednesday of the borrower's week.
fn Team.new() -> Team {
  var tx = saved_state.fake_tx("cus", calendar.starts(march_8) + 48h, Role.custodian.rank())
  borrower = members.add_account(edit tx, "ann@example.com", members.no_password(), database)
  other = members.add_account(edit tx, "bo@example.com", members.no_password(), database)
  Team { tx, borrower_id: borrower.id, other_id: other.id }
}

// Records a failure with these automatic entries, and returns the name of the rule that refuses it.
// The other member's loan was cleared by the check before.
fn Team.fail_and_enter(self, keys: [(Week, Text)], is_next_week_drawn: Bool = false) -> Text? {
  var before = State()
  for index, borrower_id in [@other_id, @borrower_id] {
    week = calendar.weeks_after(march_8, index - 1)
    record(edit before, good)
    before.entries.put((week, borrower_id), Entry {})
    schedule.draw(edit before, week, 0, calendar.closes(week), _ => 0)
    loans.start(edit before, week, calendar.starts(week))
    loans.finish(edit before, week, calendar.starts(week))
  }

  if is_next_week_drawn {
    before.entries.put((march_15, @other_id), Entry {})
    schedule.draw(edit before, march_15, 0, calendar.closes(march_15), _ => 0)
  }

  first_broken_in(before, copy @tx, db => {
    record(edit db, drifted, at: @tx.now)
    for key in keys { db.entries.put(key, Entry { is_automatic: true }) }
  })
}

test "a failure enters each of its borrowers for the next week, and makes no other entry" {
  team = Team()
  hers = (march_15, team.borrower_id)
  expect team.fail_and_enter([hers]) is none
  expect team.fail_and_enter([]) == "a failure enters each of its borrowers who hasn't left"
  expect team.fail_and_enter([hers, (march_15, team.other_id)]) == only_borrowers
  expect team.fail_and_enter([hers, (date("2027-03-22"), team.borrower_id)]) == only_borrowers
}

test "if the clock is set back past a draw, a failure has to enter her for the week after" {
  team = Team()
  hers = (date("2027-03-22"), team.borrower_id)
  later = (date("2027-03-29"), team.borrower_id)
  expect team.fail_and_enter([hers], is_next_week_drawn: true) is none
  expect team.fail_and_enter([later], is_next_week_drawn: true) == only_borrowers
  expect team.fail_and_enter([], is_next_week_drawn: true)
    == "a failure enters each of its borrowers who hasn't left"
}

test "a failure doesn't enter a borrower who has left" {
  var team = Team()
  members.disable(edit team.tx, team.borrower_id, members.allowed_by_app(), database)
  expect team.fail_and_enter([]) is none
  expect team.fail_and_enter([(march_15, team.borrower_id)]) == only_borrowers
}

// ## Loans that lapse

const at_weeks_end = Actor { ..server, now: calendar.ends(march_8) }

// Expects the rules to allow just one way of closing Ann's loan, which `lapses.lapse` takes, and
// returns whether that's a refund.
fn is_refunded(won: State) -> Bool {
  var lapsed = copy won
  lapses.lapse(edit lapsed, march_8)
  is_called_off = loans.loan_of(lapsed, march_8).status is :called_off
  expect is_allowed(won, at_weeks_end, db => lapses.lapse(edit db, march_8))
  expect breaks("a lapsed loan", won, at_weeks_end, db => {
    set_status(edit db, if is_called_off { :uncollected } else { :called_off })
  })

  is_called_off
}

fn won_with_checks(results: [(Readings, Moment)]) -> State {
  var db = won_after([])
  for (readings, at) in results { record(edit db, readings, at: at) }
  db
}

test "a loan doesn't lapse until its week has ended" {
  early = Actor { ..server, now: at_weeks_end.now - 1ms }
  expect breaks(
    "a lapsed loan",
    won_after([each(good, drifted)]),
    early,
    db => lapses.lapse(edit db, march_8),
  )
}

test "a lapsed loan is refunded if the gauge stood failed at any time in its week" {
  failed = (drifted, monday - 48h)
  expect not is_refunded(won_with_checks([failed, (good, monday)]))
  expect not is_refunded(won_with_checks([failed, (good, monday), (good, monday + 1h)]))
  expect is_refunded(won_with_checks([failed]))
  expect is_refunded(won_with_checks([failed, (good, monday + 1ms), (good, monday + 1h)]))
  expect is_refunded(won_with_checks([(good, monday), (drifted, monday + 1h), (good, monday + 2h)]))
}

test "a lapsed loan is refunded if the gauge couldn't be lent, unless she had it herself" {
  back = ("bo"[..], LoanStatus.returned)
  expect is_refunded(won_after([]))
  expect not is_refunded(won_after_loans([back, back]))
  expect is_refunded(won_after_loans([back, back, back]))
  expect is_refunded(won_after_loans([("bo", :out)]))
  expect not is_refunded(won_after_loans([("ann", :out), back, back]))
}

const thursday = monday + 72h

fn return_earlier_loan(edit db: State, at: Moment) {
  loans.finish(edit db, calendar.weeks_after(march_8, -1), at)
}

test "a lapsed loan is refunded if someone else had the gauge after Thursday began" {
  (holder, is_late) = (each("ann", "bo"), each(true, false))
  var db = won_after_loans([(holder, :out)])
  return_earlier_loan(edit db, if is_late { thursday + 1ms } else { thursday })
  expect is_refunded(db) == (is_late and holder == "bo")
}

test "a lapsed loan is refunded if a check was awaited after Thursday began, unless she'd had it" {
  back = ("bo"[..], LoanStatus.returned)
  has_had_it = each(true, false)
  var third = won_after_loans([("ann", :out), back, back]), second = won_after_loans([back, back])
  return_earlier_loan(edit third, if has_had_it { monday + 1ms } else { monday })
  record(edit third, good, at: thursday + 1ms)
  record(edit second, good, at: thursday + 1ms)
  expect is_refunded(third) != has_had_it and not is_refunded(second)
  expect is_refunded(won_with_checks([(good, thursday + 1ms)]))
  expect not is_refunded(won_with_checks([(good, thursday), (good, thursday + 1h)]))
}

test "a lapsed loan is refunded if it was drawn late, or if a failure entered her" {
  (is_late, is_automatic) = (each(true, false), each(true, false))
  var db = State()
  record(edit db, good)
  db.entries.put((march_8, "ann"), Entry { is_automatic })
  schedule.draw(edit db, march_8, 0, if is_late { monday } else { monday - 1ms }, _ => 0)
  expect is_refunded(db) == (is_late or is_automatic)
}

test "nothing that decides a refund is backdated or changed" {
  (rule, won) = ("backdated or changed", won_after([good]))
  expect breaks(rule, ann_and_bo_entered(), Actor { ..server, now: monday }, draw)
  expect breaks(rule, won, custodian, db => db.checks.put(2, Check {
    ..next_check(db, good),
    at: custodian.now - 1ms,
  }))

  expect breaks(rule, won, ann, db => db.loans.put(march_8, Loan {
    borrower_id: "ann",
    is_automatic: true,
  }))
}

test "a handover and a return are dated as they happen, and stay so" {
  (rule, later) = ("backdated or changed", Actor { ..custodian, now: monday + 1h })
  var lent = won_after([good])
  expect breaks(rule, lent, later, db => loans.start(edit db, march_8, monday))
  loans.start(edit lent, march_8, monday)
  expect breaks(rule, lent, later, db => loans.finish(edit db, march_8, monday))
  loans.finish(edit lent, march_8, monday)
  expect breaks(rule, lent, later, db => {
    _ = db.loans.update(march_8, loan => { loan.returned_at = later.now })
  })
}

// ## Weeks that are given up

const friday = calendar.closes(march_8) + 3h
const ann_on_friday = Actor { ..ann, now: friday }

// Gives Ann's week up without any of the code's tests.
fn force_release(edit db: State, is_refunded: Bool = false, now: Moment = friday) {
  fate = offers.offer_to(db, march_8, 0, now)
  _ = db.loans.update(march_8, loan => {
    loan.status = :given_up
    loan.release = Release { is_refunded, fate }
  })
}

test "only its winner gives a week up, and only before its handover or its end" {
  rule = "only its winner gives"
  var won = won_after([good])
  expect is_allowed(won, ann_on_friday, db => force_release(edit db))
  other = Actor { ..each(bo, custodian, server), now: friday }
  expect breaks(rule, won, other, db => force_release(edit db))
  expect breaks(rule, won, Actor { ..ann, now: at_weeks_end.now }, db => force_release(edit db))
  expect breaks("only moves forward", won, ann_on_friday, db => set_status(edit db, :given_up))
  force_out(edit won, 1)
  expect breaks(rule, won, ann_on_friday, db => force_release(edit db))
}

test "giving up is refunded just if a failure entered her, it was drawn late, or the gauge has failed" {
  (is_automatic, is_late) = (each(true, false), each(true, false))
  results: List<Readings> = each([], [good], [good, drifted], [drifted, good])
  var db = State()
  db.entries.put((march_8, "ann"), Entry { is_automatic })
  schedule.draw(edit db, march_8, 0, if is_late { monday } else { monday - 1ms }, _ => 0)
  for readings in results { record(edit db, readings) }

  (is_owed, her) =
    (is_automatic or is_late or results.last() == drifted, Actor { ..ann, now: monday })
  expect is_allowed(db, her, it => force_release(edit it, is_owed))
  expect breaks("just if she's owed it", db, her, it => force_release(edit it, not is_owed))
}

test "giving up is final" {
  var db = won_after([good])
  force_release(edit db)
  expect breaks("is final", db, ann_on_friday, it => force_release(edit it, true))
  expect breaks("is final", db, ann_on_friday, it => it.loans.put(march_8, Loan {
    borrower_id: "ann",
  }))

  status: LoanStatus = each(:out, :in_doubt, :called_off)
  actor = each(at_the_desk, at_weeks_end)
  expect breaks("only moves forward", db, actor, it => set_status(edit it, status))
}

// Ann has given her week up at `now`, and it's offered to Bo. Cy is next.
fn on_offer(now: Moment = friday) -> State {
  var db = ann_and_bo_entered()
  add_entry(edit db, "cy")
  draw(edit db)
  record(edit db, good)
  force_release(edit db, now: now)
  db
}

fn set_fate(edit db: State, fate: Fate) {
  _ = db.loans.update(march_8, loan => { loan.release = Release { is_refunded: false, fate } })
}

const in_turn = "each standby in turn"

test "the first offer is the first standby's, for 24 hours" {
  wrong: Fate = each(
    :untaken,
    :offered(Offer { place: 1, deadline: friday + 24h }),
    :offered(Offer { place: 0, deadline: friday + 23h }),
  )

  expect breaks(in_turn, won_after([good]), ann_on_friday, db => {
    force_release(edit db)
    set_fate(edit db, wrong)
  })
}

test "only its standby ends an offer before its deadline, and only the server from then on" {
  (actor, is_late) = (each(ann, bo, custodian, server, Actor { id: "cy" }), each(true, false))
  now = friday + 24h - (if is_late { 0ms } else { 1ms })
  broken =
    first_broken(on_offer(), Actor { ..actor, now }, db => offers.move_on(edit db, march_8, now))
  if actor == (if is_late { server } else { bo }) {
    expect broken is none
  } else {
    expect broken?.contains(in_turn) == true
  }
}

test "no standby is skipped, and no offer is stretched or comes back" {
  var db = on_offer()
  his = Actor { ..bo, now: friday + 1h }
  wrong: Fate = each(:untaken, :offered(Offer { place: 0, deadline: friday + 25h }))
  expect breaks(in_turn, db, his, it => set_fate(edit it, wrong))
  set_fate(edit db, :untaken)
  expect breaks(in_turn, db, his, it => force_release(edit it, now: his.now))
}

test "no offer outlasts its week" {
  (late, end) = (at_weeks_end.now - 1h, at_weeks_end.now)
  var db = on_offer(late)
  expect db.loans.get(march_8)?.offer()?.deadline == end
  expect breaks(in_turn, db, at_weeks_end, it => {
    set_fate(edit it, :offered(Offer { place: 1, deadline: each(end, end + 24h) }))
  })

  expect is_allowed(db, at_weeks_end, it => offers.move_on(edit it, march_8, end))
}

fn take_as(edit db: State, id: Str) { offers.give_to(edit db, march_8, id) }

const bo_on_friday = Actor { ..bo, now: friday }

test "only the standby whose offer is open takes a week, and only for herself" {
  (db, deadline) = (on_offer(), friday + 24h)
  expect is_allowed(db, Actor { ..bo, now: deadline - 1ms }, it => take_as(edit it, "bo"))
  expect breaks(in_turn, db, Actor { ..bo, now: deadline }, it => take_as(edit it, "bo"))
  expect breaks(in_turn, db, bo_on_friday, it => take_as(edit it, "cy"))

  other = Actor { ..each(ann, custodian, server, Actor { id: "cy" }), now: friday }
  expect breaks(in_turn, db, other, it => take_as(edit it, each("bo", other.id)))
  expect breaks("only to its winner", db, bo_on_friday, it => {
    take_as(edit it, "bo")
    _ = it.loans.update(march_8, loan => { loan.borrower_id = "cy" })
  })
}

test "a standby spends just what she holds, and no failure has entered her for the week" {
  rule = "spends just what she holds"
  wrong = each(
    bos_stake,
    Stake { ..bos_stake, extra_lots: 2 },
    Stake { ..bos_stake, extra_lots: 1, has_priority: true },
  )
  expect breaks(rule, on_offer(), bo_on_friday, db => {
    take_as(edit db, "bo")
    set_fate(edit db, :taken(wrong))
  })

  expect breaks(rule, on_offer(), bo_on_friday, db => {
    take_as(edit db, "bo")
    _ = db.loans.update(march_8, loan => { loan.is_automatic = true })
  })
}

test "a week that has been taken isn't given up again, or taken back by its winner" {
  var db = on_offer()
  expect breaks("only moves forward", db, ann_on_friday, it => set_status(edit it, :reserved))
  take_as(edit db, "bo")
  expect breaks("only moves forward", db, bo_on_friday, it => set_status(edit it, :given_up))
  expect breaks(in_turn, db, bo_on_friday, it => set_fate(edit it, :taken(bos_stake)))
  expect breaks("only to its winner", db, ann_on_friday, it => {
    _ = it.loans.update(march_8, loan => { loan.borrower_id = "ann" })
  })
}

// ## After an outage

test "giving up and taking wait for an overdue draw" {
  now = calendar.closes(march_15) + 1ms
  var won = won_after([good]), offered = on_offer(now - 1h)
  won.entries.put((march_15, "bo"), Entry {})
  offered.entries.put((march_15, "bo"), Entry {})
  expect breaks("overdue", won, Actor { ..ann, now }, db => force_release(edit db, now: now))
  expect breaks("overdue", offered, Actor { ..bo, now }, db => take_as(edit db, "bo"))
}

test "a draw, a lapse, a handover and a check each wait for an earlier draw" {
  rule = "overdue draws and lapses come first"
  var behind = won_after([good]), undrawn = ann_and_bo_entered()
  behind.entries.put((march_15, "bo"), Entry {})
  undrawn.entries.put((march_15, "bo"), Entry {})
  late = Actor { ..custodian, now: calendar.closes(march_15) + 1ms }
  expect breaks(
    rule,
    undrawn,
    at_weeks_end,
    db => schedule.draw(edit db, march_15, 0, at_weeks_end.now, _ => 0),
  )
  expect breaks(rule, behind, at_weeks_end, db => lapses.lapse(edit db, march_8))
  expect breaks(rule, behind, late, db => loans.start(edit db, march_8, late.now))
  expect breaks(rule, behind, late, db => record(edit db, drifted, at: late.now))
}

test "a draw waits for an earlier loan to lapse, since that may be a refund" {
  march_22 = date("2027-03-22")
  late = Actor { ..server, now: calendar.closes(march_22) }
  var behind = won_after([drifted])
  behind.entries.put((march_22, "ann"), Entry {})
  expect breaks(
    "overdue",
    behind,
    late,
    db => schedule.draw(edit db, march_22, 0, late.now, _ => 0),
  )
  lapses.lapse(edit behind, march_8)
  expect is_allowed(behind, late, db => schedule.draw(edit db, march_22, 0, late.now, _ => 0))
}

// ## Rows that no proof covers

// The sample skips the rules, and its rows are tested as those of another build are at a start.
fn fault_in_sample(make_edit: fn(edit State)) -> Text? {
  first_broken(State(), custodian, db => {
    for id in ["ann", "bo"] { add_entry(edit db, id) }
    draw(edit db)
    make_edit(edit db)
    db.has_sample = true
  })
}

test "even the sample can't have a draw without its loan, or a loan without its draw" {
  fault = "the loans are those of the draws' winners, or their takers"
  expect fault_in_sample(_ => {}) is none
  expect fault_in_sample(db => db.loans.remove(march_8)) == fault
  expect fault_in_sample(db => db.draws.remove(march_8)) == fault
  expect fault_in_sample(db => db.loans.put(march_8, Loan { borrower_id: "bo" })) == fault
}

test "even the sample can't have anyone in one draw twice" {
  expect fault_in_sample(db => rig(edit db, [anns_stake, bos_stake, anns_stake], 0))
    == "nobody is in one draw twice"
}

test "even the sample can't spend a lot or a priority that nobody had" {
  overdrawn =
    each(Stake { ..anns_stake, extra_lots: 1 }, Stake { ..anns_stake, has_priority: true })
  expect fault_in_sample(db => rig(edit db, [overdrawn, bos_stake], 0))
    == "nobody has spent what she didn't have"
}

test "even the sample can't skip a check's number, or lend the gauge without a pass" {
  fault = "the checks are numbered from 1, and each loan began after a pass"
  expect fault_in_sample(db => db.checks.put(2, next_check(db, good))) == fault
  expect fault_in_sample(db => {
    record(edit db, drifted)
    force_out(edit db, each(0, 1))
  }) == fault
}

test "even the sample can't leave a loan out of doubt beside a failure or a corrected pass" {
  corrected = each(0..=2)
  expect fault_in_sample(db => {
    record(edit db, good)
    force_out(edit db, 1)
    set_status(edit db, :returned)
    db.checks.put(2, next_check(db, if corrected == 0 { drifted } else { good }))
    force_correction(edit db, corrected)
  }) == "each loan is in doubt unless the checks on both sides are good"
}

test "rows in which a failure left out a week that she kept the gauge into are still accepted" {
  march_1 = calendar.weeks_after(march_8, -1)
  status: LoanStatus = each(:reserved, :called_off)
  expect fault_in_sample(db => {
    record(edit db, good)
    db.entries.put((march_1, "ann"), Entry {})
    schedule.draw(edit db, march_1, 0, calendar.closes(march_1), _ => 0)
    loans.start(edit db, march_1, calendar.starts(march_1))
    loans.finish(edit db, march_1, thursday)
    record(edit db, drifted)
    db.loans.put(march_8, Loan { borrower_id: "ann", status })
  }) is none
}
