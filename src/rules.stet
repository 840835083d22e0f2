// What each of the rules in `State.rules` means. Each compares the State before a change with the
// State after it.
import server/saved_state { Tx }
import ../share/calendar
import ./roles { Role }
import ./standings
import ./state { LoanStatus, State }

fn is_by_custodian(tx: Tx) -> Bool { tx.role >= Role.custodian.rank() }

// The server's own jobs have no user.
fn is_by_server(tx: Tx) -> Bool { tx.user_id == "" }

pub fn names_are_own(before: State, after: State, tx: Tx) -> Bool {
  is_by_custodian(tx) or after.names.all_changes(before.names, (id, _, _) => id == tx.user_id)
}

// ## Entries

// A draw takes its week's entries with it, and `draws_have_the_entrants` sees that it has them all.
pub fn entries_are_in_time(before: State, after: State, tx: Tx) -> Bool {
  after.entries.all_changes(before.entries, ((week, _), _, entry) => {
    if after.draws.has(week) { entry is none } else { tx.now < calendar.closes(week) }
  })
}

pub fn entries_are_own(before: State, after: State, tx: Tx) -> Bool {
  after.entries.all_changes(before.entries, ((week, member_id), _, entry) => {
    member_id == tx.user_id or (entry is none and after.draws.has(week))
  })
}

// ## Draws

pub fn draws_are_final(before: State, after: State) -> Bool {
  after.draws.all_old_rows(before.draws, _ => false)
}

pub fn draws_are_by_the_server(before: State, after: State, tx: Tx) -> Bool {
  after.draws.all_changes(before.draws, (week, _, _) => {
    is_by_server(tx) and tx.now >= calendar.closes(week)
  })
}

pub fn draws_have_the_entrants(before: State, after: State) -> Bool {
  after.draws.all_changes(before.draws, (week, _, draw) => {
    draw is some(made) and made.stakes == standings.stakes(before, week)
  })
}

// ## Loans

pub fn loans_go_to_winners(before: State, after: State) -> Bool {
  after.loans.all_changes(before.loans, (week, was, loan) => {
    borrower_id = loan?.borrower_id else return false
    was?.borrower_id == borrower_id or after.draws.get(week)?.winner.member_id == borrower_id
  })
}

// Who may take a loan from one status to another.
type Mover = custodian | nobody

table mover(from: LoanStatus, to: LoanStatus) -> Mover {
  :reserved | :out      => :custodian
  :out      | :returned => :custodian
  _         | _         => :nobody
}

pub fn loans_move_in_order(before: State, after: State, tx: Tx) -> Bool {
  after.loans.all_changes(before.loans, (_, was, loan) => {
    from = was?.status else :reserved
    to = loan?.status else return false
    match mover(from, to) {
      :custodian => is_by_custodian(tx)
      :nobody => from == to
    }
  })
}

// This reads the check itself, so a mistake in `gauge.hold` can't let a loan through.
pub fn loans_start_after_a_pass(before: State, after: State) -> Bool {
  latest = after.checks.size()
  after.loans.all_changes(before.loans, (_, was, loan) => {
    if loan?.status != :out or was?.status == :out { return loan?.handover == was?.handover }
    after.checks.get(latest) is some(check)
      and check.readings.passes()
      and loan?.handover?.check_number == latest
  })
}

// ## Checks

pub fn checks_are_only_added(before: State, after: State, tx: Tx) -> Bool {
  after.checks.all_changes(before.checks, (number, was, _) => {
    was is none and number == before.checks.size() + 1 and is_by_custodian(tx)
  })
}
