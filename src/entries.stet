// Entering for a week, and withdrawing from it.
import server/backend { Tx, User }
import ../share/calendar { Week }
import ./access
import ./state { Entry, State }

// This takes the answer and not a toggle, so a screen that's out of date can't do the opposite of
// what its button said.
export mutation set_entered(user: User, edit db: State, edit tx: Tx, week: Week, is_entered: Bool) {
  access.check_open(db, week, tx.now)
  if is_entered {
    db.entries.put((week, user.id), Entry {})
  } else {
    db.entries.remove((week, user.id))
  }
}
