// What each of the rules in `State.rules` means. Each compares the State before a change with the
// State after it.
import server/saved_state { Tx }
import ../share/calendar
import ./roles { Role }
import ./standings
import ./state { State }

fn is_by_custodian(tx: Tx) -> Bool { tx.role >= Role.custodian.rank() }

// The server's own jobs have no user.
fn is_by_server(tx: Tx) -> Bool { tx.user_id == "" }

pub fn names_are_own(before: State, after: State, tx: Tx) -> Bool {
  is_by_custodian(tx) or after.names.all_changes(before.names, (id, _, _) => id == tx.user_id)
}

// ## Entries

// A draw takes its week's entries with it, and `draws_have_the_entrants` sees that it has them all.
pub fn entries_are_in_time(before: State, after: State, tx: Tx) -> Bool {
  after.entries.all_changes(before.entries, ((week, _), _, entry) => {
    if after.draws.has(week) { entry is none } else { tx.now < calendar.closes(week) }
  })
}

pub fn entries_are_own(before: State, after: State, tx: Tx) -> Bool {
  after.entries.all_changes(before.entries, ((week, member_id), _, entry) => {
    member_id == tx.user_id or (entry is none and after.draws.has(week))
  })
}

// ## Draws

pub fn draws_are_final(before: State, after: State) -> Bool {
  after.draws.all_old_rows(before.draws, _ => false)
}

pub fn draws_are_by_the_server(before: State, after: State, tx: Tx) -> Bool {
  after.draws.all_changes(before.draws, (week, _, _) => {
    is_by_server(tx) and tx.now >= calendar.closes(week)
  })
}

pub fn draws_have_the_entrants(before: State, after: State) -> Bool {
  after.draws.all_changes(before.draws, (week, _, draw) => {
    draw is some(made) and made.stakes == standings.stakes(before, week)
  })
}
