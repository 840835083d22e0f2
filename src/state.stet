// What the server saves, and the rules that it follows. Rows are held in memory, and each change is
// synced to a log on disk before the reply is sent.
import server/members
import server/private_rows { Private }
import server/saved_state
import server/store
import ../share/bench { Readings }
import ../share/calendar { Week }
import ./invariants
import ./lottery { Stake }
import ./roles { Role }
import ./rules

// A form shows the message that follows each `where`.
pub type UserName = Text
  where not it.is_blank() and it.char_count() <= 100, "Enter a name of up to 100 characters."

// A member's place in a week that hasn't been drawn yet. It's automatic if a failed check made it.
pub data Entry { is_automatic: Bool = false }

pub data EntryIndexes { closes: store.Due }

pub EntryIndexes is store.Indexes<(Week, Text), Entry> {
  fn add_keys(edit self, key: (Week, Text), _entry: Entry) { @closes.add(calendar.closes(key.0)) }
}

// `standbys` are its losers, in order. A week that was drawn before there were standbys has none.
pub data Draw {
  drawn_at: Moment,
  stakes: List<Stake>,
  lot: Size,
  winner: Stake,
  standbys: List<Stake> = [],
} where lottery.winner(stakes, lot) == winner

pub type LoanStatus = reserved | out | returned | in_doubt | uncollected | called_off | given_up

// `check_number` is that of the last check before the handover, which passed.
pub data Handover { at: Moment, check_number: Int }

// `place` is the standby's in the draw's order, from 0.
pub data Offer { place: Size, deadline: Moment }

// What has become of a week that was given up. A standby who takes it spends the stake that she
// holds then.
pub data Fate = untaken | offered(Offer) | taken(Stake)

// The winner has given her week up. From then on, only `is_refunded` says what she got back.
pub data Release { is_refunded: Bool, fate: Fate }

// Each draw reserves one of these for its winner, and it's reserved again for a standby who takes
// it. One that's in doubt may have another loan's `handover` (see kept_weeks.stet).
pub data Loan {
  borrower_id: Text,
  is_automatic: Bool = false,  // as the winner's entry was, and false once it's taken
  status: LoanStatus = :reserved,
  handover: Handover? = none,
  returned_at: Moment? = none,
  is_notice_read: Bool = false,  // for a loan that's in doubt
  release: Release? = none,
}

pub fn Loan.offer(self) -> Offer? {
  if @status is :given_up and @release?.fate is some(:offered(open)) { open } else { none }
}

pub fn Loan.taken_with(self) -> Stake? {
  if @release?.fate is some(:taken(stake)) { stake } else { none }
}

// Whether she had the gauge from this loan at a past moment, and has since brought it back.
pub fn Loan.was_out_at(self, moment: Moment) -> Bool {
  (some(handover), some(returned_at)) = (@handover, @returned_at) else return false
  handover.at < moment < returned_at
}

// This tells the two due indexes apart.
pub data OfferEnds {}

pub data LoanIndexes {
  out: store.Index<Bool>,
  lent_after: store.Index<Int>,  // by the number of the check before the handover
  reserved: store.Index<Week>,
  lapses: store.Due,
  unread_by: store.Index<Text>,
  offered: store.Index<Week>,
  offer_ends: store.Due<OfferEnds>,
}

pub LoanIndexes is store.Indexes<Week, Loan> {
  fn add_keys(edit self, week: Week, loan: Loan) {
    if loan.status is :reserved {
      @reserved.add(week)
      @lapses.add(calendar.ends(week))
    }

    if loan.offer() is some(offer) {
      @offered.add(week)
      @offer_ends.add(offer.deadline)
    }

    if loan.status is :out { @out.add_unique(true) }  // There's only one gauge.
    if loan.status is :in_doubt and not loan.is_notice_read { @unread_by.add(loan.borrower_id) }
    if loan.handover is some(handover) { @lent_after.add(handover.check_number) }
  }
}

pub type SheetName = Text
  where not it.is_blank() and it.char_count() <= 30,
    "Enter the sheet's number, in up to 30 characters."

pub type Remark = Text where it.char_count() <= 300, "Keep the remark to 300 characters."

pub type Reason = Text
  where not it.is_blank() and it.char_count() <= 300, "Give a reason, in up to 300 characters."

// The true readings of a failure that was mistyped as a pass. `checks_so_far` is how many checks
// there were by then, which says whether it came before a later failure.
pub data Correction {
  readings: Readings,
  reason: Reason,
  custodian_id: Text,
  at: Moment,
  checks_so_far: Int,
}

// `readings` stay as they were first typed, so ask `is_good` whether it counts as a pass.
pub data Check {
  sheet: SheetName,
  readings: Readings,
  remark: Remark,
  custodian_id: Text,
  at: Moment,
  correction: Correction? = none,
}

pub fn Check.is_good(self) -> Bool { @readings.passes() and @correction is none }

pub fn Check.true_readings(self) -> Readings { @correction?.readings else @readings }

pub type NoteText = Text where it.char_count() <= 2_000, "Keep the note to 2,000 characters."

pub data Note { text: NoteText }

// Every member may see all of this but the notes.
pub type State {
  // By user id. Show these to others, and not email addresses.
  pub names: store.Table<Text, UserName> = store.Table(),

  // By week and member.
  pub entries: store.Table<(Week, Text), Entry, store.InMemory, EntryIndexes> = store.Table(),
  pub draws: store.Table<Week, Draw> = store.Table(),
  pub loans: store.Table<Week, Loan, store.InMemory, LoanIndexes> = store.Table(),
  pub checks: store.Table<Int, Check> = store.Table(),              // numbered from 1
  notes: store.Table<(Text, Week), Private<Note>> = store.Table(),  // by member and week
  pub has_sample: Bool = false,
}

pub State is store.Tables

pub fn State.new() -> State { State {} }

// Whether nobody has anything at stake yet.
pub fn State.is_unused(self) -> Bool {
  not @has_sample and @entries.size() == 0 and @draws.size() == 0 and @checks.size() == 0
}

// Other modules reach the notes only by these three, and main.stet says who may read them.
pub fn State.note(self, key: (Text, Week)) -> Private<Note>? { @notes.get(key) }

pub fn State.note_keys(self, member_id: Str) -> List<(Text, Week)> {
  @notes.keys_in(:under(member_id))
}

pub fn State.set_note(edit self, key: (Text, Week), take note: Private<Note>?) {
  if note is some(written) { @notes.put(key, written) } else { @notes.remove(key) }
}

pub spec fn State.differs_only_in_loans(self, was: State) -> Bool {
  identical(self, State { ..was, loans: @loans }) and @loans.has_same_origin(was.loans)
}

pub spec fn State.differs_only_in_entries(self, was: State) -> Bool {
  identical(self, State { ..was, entries: @entries }) and @entries.has_same_origin(was.entries)
}

pub proof fn new_state_is_valid() { claim invariants.is_valid(State {}) }

pub const database = saved_state.Database<State>.new()

// Users sign in with an email address that they've shown is theirs. Their session is in a cookie.
pub const store_options: saved_state.Options = saved_state.Options {
  members: members.Options {
    token_transport: :cookie,
    names: :confirmed_emails,
    // So that an admin who leaves can be removed by another. Any admin can then demote or disable
    // the rest.
    top_role: Role.admin.rank(),
  },
}

pub State is saved_state.Stored {
  keeps_members = true
  keeps_jobs = true
  staff_role = Role.custodian.rank()  // The lowest rank for an export that takes `Staff`.

  // This runs after every change, whichever mutation or job made it, and if a rule is broken,
  // nothing is saved. Those with a `proved require` are also proved of every change.
  fn rules(before: State, after: State, edit tx: saved_state.Tx) {
    // A new table won't compile until it's listed here. Give it rules too.
    State { names: _, entries: _, draws: _, loans: _, checks: _, notes: _, has_sample } = after

    // The sample is twelve past weeks in one change. It's the only change that the other rules
    // don't judge, and it can't happen once there's an entry, a draw or a check for it to disturb.
    if has_sample and before.is_unused() {
      alone = tx.keeps_rule(
        "the sample is never loaded among real members",
        rules.has_no_other_account(before, tx),
      )
      proved require alone
      return
    }

    tx.guard_rule(
      "only a custodian can set someone else's name",
      rules.names_are_own(before, after, tx),
    )

    in_time = tx.keeps_rule(
      "nobody enters or withdraws once a week has closed",
      rules.entries_are_in_time(before, after, tx),
    )
    proved require in_time

    own_entries = tx.keeps_rule(
      "a member enters and withdraws only herself",
      rules.entries_are_own(before, after, tx),
    )
    proved require own_entries

    final_draws = tx.keeps_rule("a week is never redrawn", rules.draws_are_final(before, after))
    proved require final_draws

    by_server = tx.keeps_rule(
      "only the server draws, and only after closing",
      rules.draws_are_by_the_server(before, after, tx),
    )
    proved require by_server

    all_entrants = tx.keeps_rule(
      "a draw has everyone who was entered, once, and nobody else",
      rules.draws_have_the_entrants(before, after),
    )
    proved require all_entrants

    lots_held = tx.keeps_rule(
      "each entrant is drawn with the lots that she holds",
      rules.draws_have_the_lots_held(before, after),
    )
    proved require lots_held

    reserved = tx.keeps_rule(
      "each draw reserves a loan for its winner",
      rules.draws_reserve_loans(before, after),
    )
    proved require reserved

    standbys = tx.keeps_rule(
      "a draw's standbys are its losers, and those with priority come first",
      rules.draws_order_their_losers(before, after),
    )
    proved require standbys

    to_winners = tx.keeps_rule(
      "a week's loan goes only to its winner, or to the standby who takes it",
      rules.loans_go_to_winners(before, after),
    )
    proved require to_winners

    by_winners = tx.keeps_rule(
      "only its winner gives a week up, in time, and she's refunded just if she's owed it",
      rules.weeks_are_given_up_fairly(before, after, tx),
    )
    proved require by_winners

    final_releases = tx.keeps_rule("giving up is final", rules.releases_are_final(before, after))
    proved require final_releases

    offers = tx.keeps_rule(
      "a week is offered to each standby in turn, and only she answers before her deadline",
      rules.offers_go_in_order(before, after, tx),
    )
    proved require offers

    takers_pay = tx.keeps_rule(
      "a standby who takes a week spends just what she holds",
      rules.takers_spend_what_is_held(before, after),
    )
    proved require takers_pay

    in_order = tx.keeps_rule(
      "a loan only moves forward, and only by whoever may move it",
      rules.loans_move_in_order(before, after, tx),
    )
    proved require in_order

    after_a_pass = tx.keeps_rule(
      "no loan starts while the gauge stands failed",
      rules.loans_start_after_a_pass(before, after),
    )
    proved require after_a_pass

    in_turn = tx.keeps_rule(
      "loans start one at a time, in their own weeks, and at most three to a check",
      rules.loans_start_in_turn(before, after, tx),
    )
    proved require in_turn

    final_checks = tx.keeps_rule(
      "only a custodian records a check or corrects it, and what she recorded is never changed",
      rules.checks_are_only_added_to(before, after, tx),
    )
    proved require final_checks

    true_corrections = tx.keeps_rule(
      "only the last pass is corrected, to a failure, and the correction says by whom and when",
      rules.corrections_fail_the_last_pass(before, after, tx),
    )
    proved require true_corrections

    on_bench = tx.keeps_rule(
      "the gauge isn't checked while it's out",
      rules.checks_wait_for_the_gauge(before, after),
    )
    proved require on_bench

    refunds_once = tx.keeps_rule(
      "a failure that's recorded again refunds and enters nobody",
      rules.second_failures_do_nothing(before, after),
    )
    proved require refunds_once

    only_failures = tx.keeps_rule(
      "a failure puts in doubt only the loans since the last good check",
      rules.doubts_follow_a_failure(before, after),
    )
    proved require only_failures

    nobody_missed = tx.keeps_rule(
      "a failure puts in doubt every loan since the last good check",
      rules.failures_miss_nobody(before, after),
    )
    proved require nobody_missed

    kept_weeks = tx.keeps_rule(
      "a loan goes in doubt with each week that she kept the gauge into, and didn't give up",
      rules.kept_weeks_follow_their_loan(before, after),
    )
    proved require kept_weeks

    only_borrowers = tx.keeps_rule(
      "a failure enters only its borrowers, for the next week to close",
      rules.failures_enter_only_borrowers(before, after, tx),
    )
    proved require only_borrowers

    every_borrower = tx.keeps_rule(
      "a failure enters each of its borrowers who hasn't left",
      rules.failures_enter_every_borrower(before, after, tx),
    )
    proved require every_borrower

    new_sheets =
      tx.keeps_rule("a bench sheet is recorded only once", rules.sheets_are_new(before, after))
    proved require new_sheets

    fair_lapses = tx.keeps_rule(
      "a lapsed loan is refunded just if she couldn't have had it, or didn't ask for it",
      rules.lapses_are_fair(before, after, tx),
    )
    proved require fair_lapses

    honest = tx.keeps_rule(
      "nothing that decides a refund is backdated or changed",
      rules.records_are_honest(before, after, tx),
    )
    proved require honest

    caught_up = tx.keeps_rule(
      "overdue draws and lapses come first, and in order",
      rules.overdue_steps_come_first(before, after, tx),
    )
    proved require caught_up

    own_notices = tx.keeps_rule(
      "only its borrower marks a notice as read",
      rules.notices_are_read_by_borrowers(before, after, tx),
    )
    proved require own_notices

    own_notes = tx.keeps_rule(
      "only its author can change a job note",
      rules.notes_are_own(before.notes, after.notes, tx),
    )
    proved require own_notes

    // This rests on what's true of the rows that the change didn't touch.
    if not tx.skips_proof {
      proof invariants.only_a_new_loan_spends(before, after)
      proved require if invariants.is_valid(before) { invariants.is_valid(after) }
    }
  }

  // This runs after the rules. A start runs it too, with an empty `before`, if another build saved
  // the rows.
  fn invariants(before: State, after: State, edit checks: saved_state.Checks) {
    // No proof covers the sample or another build's rows. Both begin with no draws, so every row is
    // read then.
    is_proved = before.draws.size() > 0
    has_loans = is_proved or invariants.loans_match_draws(after)
    checks.guard_rule("the loans are those of the draws' winners, or their takers", has_loans)
    each_once = is_proved or invariants.entrants_are_distinct(after)
    checks.guard_rule("nobody is in one draw twice", each_once)
    is_covered = is_proved or (has_loans and invariants.standings_are_covered(after))
    checks.guard_rule("nobody has spent what she didn't have", is_covered)
    has_passes = is_proved or invariants.checks_cover_loans(after)
    checks.guard_rule(
      "the checks are numbered from 1, and each loan began after a pass",
      has_passes,
    )

    has_doubts = is_proved or invariants.doubts_cover_failures(after)
    checks.guard_rule("each loan is in doubt unless the checks on both sides are good", has_doubts)

    is_sound = has_loans and each_once and is_covered and has_passes and has_doubts
    proved require if invariants.is_valid(before) and checks.have_passed() and is_sound {
      invariants.is_valid(after)
    }
  }
}
