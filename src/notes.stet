// A member's job notes: what she means to use the gauge for in a week, or did use it for.
import calls { Edit }
import server/backend { Tx, User }
import server/private_rows { Private }
import ../share/calendar { Week }
import ./access
import ./state { Note, State }

pub type NoteText = state.NoteText

// `loan` is how her loan stands, if that week is hers.
pub data JobNote { key week: Week, text: NoteText, loan: state.LoanStatus? }

export query one(user: User, db: State, week: Week) -> NoteText { access.own_note(db, user, week) }

// The latest week comes first.
export query mine(user: User, db: State) -> List<JobNote> {
  db.note_keys(user.id).reversed().map(((_, week)) => JobNote {
    week,
    text: access.own_note(db, user, week),
    loan: access.own_loan(db, user, week)?.status,
  })
}

// Saving a blank note removes it.
export mutation save(
  user: User,
  edit db: State,
  edit tx: Tx,
  week: Week,
  change: Edit<NoteText>,
) -> NoteText {
  saved = access.own_note(db, user, week)
  if saved.is_empty() and not access.takes_notes(db, week, tx.now) {
    fail calls.invalid("There's no draw for that week.")
  }

  text = change.over(saved)
  if text.is_blank() {
    db.set_note((user.id, week), none)
    return ""
  }

  db.set_note((user.id, week), Private(user.id, Note { text }))
  text
}
