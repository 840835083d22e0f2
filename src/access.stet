// Who may see and do what. Every member may see everything but other people's notes, and the
// exports that are only for custodians take `Staff`.
import calls
import server/backend { User }
import server/private_rows { Private }
import server/store
import ../share/calendar { Week }
import ./roles { Role }
import ./state { Draw, Loan, Note, NoteText, Offer, State }

pub fn is_custodian(user: User) -> Bool { user.role >= Role.custodian.rank() }

// Even an invitation that hasn't been accepted is an account, and has a name.
pub fn is_only_account(db: State, user_id: Str) -> Bool {
  db.names.keys_in(:all).all(id => id == user_id)
}

// A week that has been drawn stays closed, even if the server's clock is set back.
fn has_closed(db: State, week: Week, now: Moment) -> Bool {
  now >= calendar.closes(week) or db.draws.has(week)
}

// The first week that can be entered.
pub fn next_open(draws: store.Table<Week, Draw>, now: Moment) -> Week {
  claim now < calendar.closes(result) and draws.row(result) is none
  claim result == calendar.next_to_close(now) or draws.row(calendar.next_to_close(now)) is not none

  var week = calendar.next_to_close(now)
  while now >= calendar.closes(week) or draws.has(week) { week = calendar.weeks_after(week, 1) }
  week
}

// The weeks that can be entered, soonest first. There's always at least one.
pub fn open_weeks(db: State, now: Moment) -> List<Week> {
  calendar.weeks_from(next_open(db.draws, now)).filter(week => not db.draws.has(week))
}

// Refuses unless members may still enter this week, or withdraw from it.
pub fn check_open(db: State, week: Week, now: Moment) {
  if has_closed(db, week, now) { fail calls.invalid("Entries for that week have closed.") }

  if not open_weeks(db, now).has(week) {
    fail calls.invalid("That isn't one of the weeks that are open.")
  }
}

pub fn has_won(db: State, member_id: Str, week: Week) -> Bool {
  db.draws.get(week)?.winner.member_id == member_id
}

// Whose offer of this week is the current one, even if it has only just run out.
pub fn offered_to(db: State, week: Week) -> Text? {
  offer = try db.loans.get(week)?.offer()
  db.draws.get(week)?.standbys.get(offer.place)?.member_id
}

// Returns none unless the offer of this week is hers, and she's in time to answer it.
pub fn own_offer(db: State, member_id: Str, week: Week, now: Moment) -> Offer? {
  offer = try db.loans.get(week)?.offer()
  if offered_to(db, week) == member_id and now < offer.deadline { offer } else { none }
}

// Returns none unless that week's loan is the user's. A week that she gave up isn't.
pub fn own_loan(db: State, user: User, week: Week) -> Loan? {
  loan = try db.loans.get(week)
  if loan.borrower_id == user.id and loan.status is not :given_up { loan } else { none }
}

// Returns none if the note is someone else's, whatever the user's role.
pub fn read_note(user: User, stored: Private<Note>) -> NoteText? {
  claim if result is not none { stored.owner == user.id }

  stored.read(private_rows.read_as(user.id))?.text
}

// The user's note for a week, which is "" if she has none.
pub fn own_note(db: State, user: User, week: Week) -> NoteText {
  stored = db.note((user.id, week)) else return ""
  read_note(user, stored) else panic("a note is kept under its owner's id")
}

// Notes are for weeks that have a draw, which also limits how many one member can save.
pub fn takes_notes(db: State, week: Week, now: Moment) -> Bool {
  db.draws.has(week) or open_weeks(db, now).has(week)
}
