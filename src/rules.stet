// What each of the rules in `State.rules` means. Each compares the State before a change with the
// State after it.
import unicode
import server/private_rows { Private }
import server/saved_state { Tx }
import server/store
import ../share/calendar { Week }
import ./access
import ./checks
import ./roles { Role }
import ./standings
import ./state { Check, Draw, Fate, Loan, LoanIndexes, LoanStatus, Note, Offer, State }

fn is_by_custodian(tx: Tx) -> Bool { tx.role >= Role.custodian.rank() }

// The server's own jobs have no user.
fn is_by_server(tx: Tx) -> Bool { tx.user_id == "" }

pub fn names_are_own(before: State, after: State, tx: Tx) -> Bool {
  is_by_custodian(tx) or after.names.all_changes(before.names, (id, _, _) => id == tx.user_id)
}

// Each account has a name from the moment that it's invited.
pub fn has_no_other_account(db: State, tx: Tx) -> Bool {
  db.names.keys_in(:all).all(id => id == tx.user_id)
}

pub type Notes = store.Table<(Text, Week), Private<Note>>

pub fn notes_are_own(before: Notes, after: Notes, tx: Tx) -> Bool {
  after.all_changes(before, ((member_id, _), _, note) => {
    member_id == tx.user_id and (note is none or note?.owner == tx.user_id)
  })
}

// ## Entries

// A draw takes its week's entries with it, and `draws_have_the_entrants` sees that it has them all.
pub fn entries_are_in_time(before: State, after: State, tx: Tx) -> Bool {
  after.entries.all_changes(before.entries, ((week, _), _, entry) => {
    if after.draws.has(week) { entry is none } else { tx.now < calendar.closes(week) }
  })
}

pub fn entries_are_own(before: State, after: State, tx: Tx) -> Bool {
  after.entries.all_changes(before.entries, ((week, member_id), was, entry) => {
    is_drawn = entry is none and after.draws.has(week)
    is_for_repeat =
      was is none and entry?.is_automatic == true and doubted_since(before, after) is not none
    member_id == tx.user_id or is_drawn or is_for_repeat
  })
}

// An automatic entry can earn a refund, so a member can't make one even for herself.
pub fn failures_enter_only_borrowers(before: State, after: State, tx: Tx) -> Bool {
  after.entries.all_changes(before.entries, ((week, member_id), _, entry) => {
    if entry?.is_automatic != true { return true }

    doubted_since(before, after) is not none
      and week == access.next_open(before.draws, tx.now)
      and is_active(tx, member_id)
      and is_newly_in_doubt(before.loans, after.loans, member_id)
  })
}

pub type Loans = store.Table<Week, Loan, store.InMemory, LoanIndexes>

pub fn is_newly_in_doubt(before: Loans, after: Loans, member_id: Str) -> Bool {
  before.all().to_list().any(((week, loan)) => {
    loan.borrower_id == member_id
      and loan.status is not :in_doubt
      and after.get(week)?.status == :in_doubt
  })
}

pub fn failures_enter_every_borrower(before: State, after: State, tx: Tx) -> Bool {
  after.loans.all_changes(before.loans, (_, was, loan) => {
    if loan?.status != :in_doubt or was?.status == :in_doubt { return true }

    borrower_id = loan?.borrower_id else return false
    week = access.next_open(before.draws, tx.now)
    after.entries.has((week, borrower_id)) or not is_active(tx, borrower_id)
  })
}

fn is_active(tx: Tx, member_id: Str) -> Bool { tx.members.get(member_id)?.disabled == false }

// ## Draws

pub fn draws_are_final(before: State, after: State) -> Bool {
  after.draws.all_old_rows(before.draws, _ => false)
}

pub fn draws_are_by_the_server(before: State, after: State, tx: Tx) -> Bool {
  after.draws.all_changes(before.draws, (week, _, _) => {
    is_by_server(tx) and tx.now >= calendar.closes(week)
  })
}

// This reads the entries itself, so a mistake in `standings.stakes` can't leave anyone out.
pub fn draws_have_the_entrants(before: State, after: State) -> Bool {
  after.draws.all_changes(before.draws, (week, _, draw) => {
    entrants = before.entries.keys_in(:under(week)).map(((_, member_id)) => member_id)
    draw is some(made) and made.stakes.map(stake => stake.member_id) == entrants
  })
}

pub fn draws_have_the_lots_held(before: State, after: State) -> Bool {
  after.draws.all_changes(before.draws, (week, _, draw) => {
    draw is some(made) and made.stakes == standings.stakes(before, week)
  })
}

// Whether a loan is automatic decides a refund, so it has to be as the winner's entry was.
pub fn draws_reserve_loans(before: State, after: State) -> Bool {
  after.draws.all_changes(before.draws, (week, _, draw) => {
    borrower_id = draw?.winner.member_id else return false
    is_automatic = before.entries.get((week, borrower_id))?.is_automatic == true
    after.loans.get(week) == Loan { borrower_id, is_automatic, status: :reserved }
  })
}

pub fn draws_order_their_losers(before: State, after: State) -> Bool {
  after.draws.all_changes(before.draws, (_, _, draw) => {
    Draw { stakes, winner, standbys, .. } = draw else return false
    losers = stakes.filter(stake => stake.member_id != winner.member_id)
    standbys.size == losers.size
      and losers.all(stake => standbys.has(stake))
      and standbys.is_sorted_by(stake => not stake.has_priority)
  })
}

// ## Loans

pub fn loans_go_to_winners(before: State, after: State) -> Bool {
  after.loans.all_changes(before.loans, (week, was, loan) => {
    it = loan else return false
    if is_being_taken(was, loan) { return it.taken_with()?.member_id == it.borrower_id }

    if was is some(earlier) { return earlier.borrower_id == it.borrower_id }

    after.draws.get(week)?.winner.member_id == it.borrower_id
  })
}

fn is_being_taken(was: Loan?, loan: Loan?) -> Bool {
  was?.taken_with() is none and loan?.taken_with() is not none
}

// Who may take a loan from one status to another. The rules for weeks that are given up say who the
// winner and the standby are.
type Mover = custodian | server | winner | standby | nobody

table mover(from: LoanStatus, to: LoanStatus) -> Mover {
  :reserved | :out                        => :custodian
  :out      | :returned                   => :custodian
  :reserved or :returned or :uncollected or :called_off | :in_doubt => :custodian
  :reserved | :uncollected or :called_off => :server
  :reserved | :given_up                   => :winner
  :given_up | :reserved                   => :standby
  _         | _                           => :nobody
}

pub fn loans_move_in_order(before: State, after: State, tx: Tx) -> Bool {
  after.loans.all_changes(before.loans, (_, was, loan) => {
    from = was?.status else :reserved
    to = loan?.status else return false
    match mover(from, to) {
      :custodian => is_by_custodian(tx)
      :server => is_by_server(tx)
      :winner => (was?.release is none) and (loan?.release is not none)
      :standby => is_being_taken(was, loan)
      :nobody => from == to
    }
  })
}

// This reads the check itself, so a mistake in `gauge.hold` can't let a loan through.
pub fn loans_start_after_a_pass(before: State, after: State) -> Bool {
  latest = after.checks.size()
  after.loans.all_changes(before.loans, (_, was, loan) => {
    if is_doubted_as_kept(was, loan) { return true }

    if loan?.status != :out or was?.status == :out { return loan?.handover == was?.handover }
    is_good(after, latest) and loan?.handover?.check_number == latest
  })
}

pub fn loans_start_in_turn(before: State, after: State, tx: Tx) -> Bool {
  after.loans.all_changes(before.loans, (week, was, loan) => {
    if loan?.status != :out or was?.status == :out { return true }

    calendar.starts(week) <= tx.now < calendar.ends(week)
      and after.loans.all().to_list().all(((other, it)) => other == week or it.status != :out)
      and after.loans.count_by(it => it.lent_after, after.checks.size()) <= 3
  })
}

// A notice that anyone else marked, or that was marked early, would never be shown.
pub fn notices_are_read_by_borrowers(before: State, after: State, tx: Tx) -> Bool {
  after.loans.all_changes(before.loans, (_, was, loan) => {
    if loan?.is_notice_read != true or was?.is_notice_read == true { return true }

    was?.status == :in_doubt and was?.borrower_id == tx.user_id
  })
}

// ## Weeks that are given up

pub fn weeks_are_given_up_fairly(before: State, after: State, tx: Tx) -> Bool {
  after.loans.all_changes(before.loans, (week, was, loan) => {
    if was?.release is not none { return true }

    release = loan?.release else return true
    (some(won), some(draw)) = (was, before.draws.get(week)) else return false
    is_owed = won.is_automatic
      or draw.drawn_at >= calendar.starts(week)
      or is_failure(before, before.checks.size())

    draw.winner.member_id == tx.user_id
      and won.status is :reserved
      and tx.now < calendar.ends(week)
      and release.is_refunded == is_owed
      and loan == Loan { ..won, status: :given_up, release }
  })
}

pub fn releases_are_final(before: State, after: State) -> Bool {
  after.loans.all_changes(before.loans, (_, was, loan) => {
    was?.release is none or loan?.release?.is_refunded == was?.release?.is_refunded
  })
}

pub fn offers_go_in_order(before: State, after: State, tx: Tx) -> Bool {
  after.loans.all_changes(before.loans, (week, was, loan) => {
    fate = loan?.release?.fate else return true
    earlier = was?.release?.fate else return fate == offer_made(before, week, 0, tx.now)
    if fate == earlier { return true }

    :offered(offer) = earlier else return false
    is_hers = before.draws.get(week)?.standbys.get(offer.place)?.member_id == tx.user_id
    if fate is :taken(stake) {
      return tx.now < offer.deadline and is_hers and stake.member_id == tx.user_id
    }

    may_end = if tx.now < offer.deadline { is_hers } else { is_by_server(tx) }

    may_end and fate == offer_made(before, week, offer.place + 1, tx.now)
  })
}

// She chose to take it, so her loan isn't automatic, whoever a failure had entered.
pub fn takers_spend_what_is_held(before: State, after: State) -> Bool {
  after.loans.all_changes(before.loans, (_, was, loan) => {
    if not is_being_taken(was, loan) { return true }

    it = loan else return false
    it.status is :reserved
      and not it.is_automatic
      and it.taken_with() == standings.stake_of(before, it.borrower_id)
  })
}

fn offer_made(db: State, week: Week, place: Size, now: Moment) -> Fate {
  has_standby = db.draws.get(week) is some(draw) and place < draw.standbys.size
  if not has_standby or now >= calendar.ends(week) { return :untaken }

  :offered(Offer { place, deadline: min(now + 24h, calendar.ends(week)) })
}

// ## Loans that lapse

// Calling a loan off is a refund, so this says both when it may happen and when it must.
pub fn lapses_are_fair(before: State, after: State, tx: Tx) -> Bool {
  after.loans.all_changes(before.loans, (week, was, loan) => {
    status = loan?.status
    if status == was?.status or status is not some(:uncollected | :called_off) { return true }

    was is some(reserved)
      and tx.now >= calendar.ends(week)
      and (status == :called_off) == is_owed_refund(before, week, reserved)
  })
}

// This and its helpers read the rows themselves. If they called lapses.stet or gauge.stet, a
// mistake there would be in the rule too.
pub fn is_owed_refund(db: State, week: Week, loan: Loan) -> Bool {
  loans = db.loans.all().values()
  if loans.any(other => other.status is :out and other.borrower_id == loan.borrower_id) {
    return false
  }

  (monday, latest) = (calendar.starts(week), db.checks.size())
  needs_check = not is_good(db, latest) or db.loans.count_by(it => it.lent_after, latest) >= 3
  loans.any(other => other.status is :out)
    or needs_check
    or has_failure_from(db.checks.all().values(), monday)
    or (db.draws.get(week) is some(draw) and draw.drawn_at >= monday)
    or loan.is_automatic
    or was_kept_waiting(db, week, loan)
}

// Whether the gauge was with someone else, or awaited a check, after her Thursday had begun. That's
// no excuse if she had it herself that week.
pub fn was_kept_waiting(db: State, week: Week, loan: Loan) -> Bool {
  (loans, monday) = (db.loans.all().values(), calendar.starts(week))
  if loans.any(other => other.borrower_id == loan.borrower_id and was_out_at(other, monday)) {
    return false
  }

  thursday = monday + 72h
  standing =
    db.checks.all().values().find_last_where(check => check.at <= thursday) else return true
  loans.any(other => was_out_at(other, thursday))
    or db.loans.count_by(it => it.lent_after, standing + 1) >= 3
}

fn was_out_at(loan: Loan, moment: Moment) -> Bool {
  loan.handover is some(handover) and loan.returned_at is some(back) and handover.at < moment < back
}

// Whether the check that stood at `moment` failed, or any since. A corrected pass counts, since the
// gauge then stood failed until the next pass, which hadn't come by `moment`.
pub fn has_failure_from(checks: [Check], moment: Moment) -> Bool {
  standing = checks.find_last_where(check => check.at <= moment) else 0
  checks[standing..].any(check => not check.readings.passes() or check.correction is not none)
}

// What a refund is decided by can't be backdated or changed.
pub fn records_are_honest(before: State, after: State, tx: Tx) -> Bool {
  after.draws.all_new_values(before.draws, draw => draw.drawn_at, at => at == tx.now)
    and after.checks.all_new_values(before.checks, check => check.at, at => at == tx.now)
    and after.loans.all_changes(before.loans, (_, was, loan) => {
      (some(from), some(to)) = (was, loan) else return true
      goes_out = from.status is not :out and to.status is :out
      comes_back = from.status is :out and to.status is not :out
      (to.is_automatic == from.is_automatic or is_being_taken(was, loan))
        and (not goes_out or to.handover?.at == tx.now)
        and to.returned_at == (if comes_back { some(tx.now) } else { from.returned_at })
    })
}

// ## Checks

// A check that has been recorded can gain one correction, and nothing else.
pub fn checks_are_only_added_to(before: State, after: State, tx: Tx) -> Bool {
  after.checks.all_changes(before.checks, (number, was, check) => {
    made = check else return false
    is_new = was is none and number == before.checks.size() + 1 and made.correction is none
    is_corrected = was == Check { ..made, correction: none } and made.correction is not none
    is_by_custodian(tx) and (is_new or is_corrected)
  })
}

pub fn corrections_fail_the_last_pass(before: State, after: State, tx: Tx) -> Bool {
  after.checks.all_changes(before.checks, (number, _, check) => {
    correction = check?.correction else return true
    checks.last_pass(before) == number
      and not correction.readings.passes()
      and correction.custodian_id == tx.user_id
      and correction.at == tx.now
      and correction.checks_so_far == before.checks.size()
      and correction.checks_so_far == after.checks.size()
  })
}

// A pass during a loan would keep a later failure from reaching that loan.
pub fn checks_wait_for_the_gauge(before: State, after: State) -> Bool {
  after.checks.all_changes(before.checks, (_, _, _) => {
    before.loans.all().values().all(loan => loan.status != :out)
  })
}

pub fn is_good(db: State, number: Int) -> Bool {
  db.checks.get(number) is some(check) and check.readings.passes() and check.correction is none
}

fn is_failure(db: State, number: Int) -> Bool { db.checks.has(number) and not is_good(db, number) }

fn adds_failure(before: State, after: State) -> Bool {
  number = before.checks.size() + 1
  not before.checks.has(number) and is_failure(after, number)
}

// If a change corrects a pass, or fails a gauge that had passed, this is the last good check's
// number.
fn doubted_since(before: State, after: State) -> Int? {
  if checks.last_pass(before) is some(number)
      and is_good(before, number)
      and not is_good(after, number) {
    return checks.last_good_before(before, number)
  }

  latest = before.checks.size()
  if adds_failure(before, after) and is_good(before, latest) { latest } else { none }
}

pub fn doubts_follow_a_failure(before: State, after: State) -> Bool {
  after.loans.all_changes(before.loans, (week, was, loan) => {
    if loan?.status != :in_doubt or was?.status == :in_doubt { return true }

    doubted_since(before, after) is some(since)
      and was is some(earlier)
      and is_open_to_doubt(before, week, earlier, since)
      and loan?.handover is some(handover)
      and since <= handover.check_number <= before.checks.size()
  })
}

// This looks at every loan, so that it doesn't depend on how the change found them.
pub fn failures_miss_nobody(before: State, after: State) -> Bool {
  since = doubted_since(before, after) else return true
  before.loans.all().to_list().all(((week, loan)) => {
    not is_open_to_doubt(before, week, loan, since) or after.loans.get(week)?.status == :in_doubt
  })
}

// Whether a week's borrower has had the gauge as it has been since check `since`, and isn't in
// doubt for it yet. A kept week counts only while its earlier loan does.
pub fn is_open_to_doubt(db: State, week: Week, loan: Loan, since: Int) -> Bool {
  latest = db.checks.size()
  if loan.status is :in_doubt { return false }
  if loan.handover is some(handover) { return since <= handover.check_number <= latest }

  loan.status is not :given_up and db.loans.all().values().any(earlier => {
    earlier.borrower_id == loan.borrower_id
      and earlier.status is not :in_doubt
      and earlier.handover is some(handover)
      and since <= handover.check_number <= latest
      and was_out_at(earlier, calendar.starts(week))
  })
}

// ## Kept weeks, which kept_weeks.stet explains

// Whether `week` is a kept week, and `earlier` is the loan that she kept the gauge from.
pub fn is_kept_week(earlier: Loan, week: Week, loan: Loan) -> Bool {
  loan.borrower_id == earlier.borrower_id
    and loan.status is not :given_up
    and loan.handover is none
    and was_out_at(earlier, calendar.starts(week))
}

// Whether a change puts a week in doubt that had no handover. `doubts_follow_a_failure` allows that
// only of a kept week, and says which handover it may be given.
fn is_doubted_as_kept(was: Loan?, loan: Loan?) -> Bool {
  was?.handover is none and was?.status != :in_doubt and loan?.status == :in_doubt
}

// This starts from each loan that goes in doubt, so it holds however `is_open_to_doubt` is worded.
pub fn kept_weeks_follow_their_loan(before: State, after: State) -> Bool {
  after.loans.all_changes(before.loans, (_, was, loan) => {
    earlier = was else return true
    if loan?.status != :in_doubt or earlier.status is :in_doubt { return true }

    before.loans.all().to_list().all(((week, later)) => {
      not is_kept_week(earlier, week, later) or after.loans.get(week)?.status == :in_doubt
    })
  })
}

// ## The same failure twice

pub fn sheets_are_new(before: State, after: State) -> Bool {
  after.checks.all_new_values(before.checks, it => it.sheet, sheet => not has_sheet(before, sheet))
}

pub fn has_sheet(db: State, sheet: Str) -> Bool {
  db.checks.all().values().any(check => unicode.name_key(check.sheet) == unicode.name_key(sheet))
}

// This covers a failure that's recorded again under another sheet's name.
pub fn second_failures_do_nothing(before: State, after: State) -> Bool {
  if not (adds_failure(before, after) and is_failure(before, before.checks.size())) { return true }

  after.loans.all_changes(before.loans, (_, was, loan) => loan == was)
    and after.entries.all_changes(before.entries, (_, was, entry) => entry == was)
}

// ## After an outage

// Each draw and lapse changes the lots for the next, and a custodian's work could change either.
pub fn overdue_steps_come_first(before: State, after: State, tx: Tx) -> Bool {
  draws_wait = after.draws.all_changes(before.draws, (week, _, _) => {
    nothing_is_due_before(before, calendar.closes(week))
  })

  checks_wait =
    after.checks.all_changes(before.checks, (_, _, _) => nothing_is_due_before(before, tx.now))

  loans_wait = after.loans.all_changes(before.loans, (week, was, loan) => {
    if was is none or loan?.status == was?.status { return true }

    has_lapsed = loan?.status is some(:uncollected | :called_off)
    nothing_is_due_before(before, if has_lapsed { calendar.ends(week) } else { tx.now })
  })

  draws_wait and checks_wait and loans_wait
}

fn nothing_is_due_before(db: State, moment: Moment) -> Bool {
  claim result == is_settled_until(db, moment)

  db.entries.keys_in(:all).all(((week, _)) => calendar.closes(week) >= moment)
    and db.loans.all()
      .to_list()
      .all(((week, loan)) => loan.status != :reserved or calendar.ends(week) >= moment)
}

pub spec fn is_settled_until(db: State, moment: Moment) -> Bool {
  is_drawn = every key: (Week, Text) {
    db.entries.row(key) is none or calendar.closes(key.0) >= moment
  }

  is_drawn and every week: Week {
    db.loans.row(week)?.status != :reserved or calendar.ends(week) >= moment
  }
}
