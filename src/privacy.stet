// Proves that what one member writes in a job note, or whether she has one, makes no difference to
// what anyone else is sent. Nothing calls this code.
import calls { Edit }
import server/backend { Now, Staff, Tx, User }
import ../share/calendar { Week }
import ./account
import ./chances
import ./corrections
import ./desk
import ./gauge_report
import ./giving_up
import ./lots
import ./notes { NoteText }
import ./notices
import ./offers
import ./recall_sheet
import ./sample
import ./state { State }
import ./weeks

// One call that writes, changes or removes a note.
pub data Saving { user: User, week: Week, change: Edit<NoteText> }

fn Saving.send(self, edit db: State, edit tx: Tx) -> NoteText {
  notes.save(@user, edit db, edit tx, @week, @change)
}

// A refusal can give a note away too.
type Outcome<T, E> = replied(T) | refused(E)

fn outcome<T, E>(call: fn() -> T fails E) -> Outcome<T, E> {
  :replied(call() catch refusal { return :refused(refusal) })
}

// Each query that's handed the State, but for `notes.mine`, whose proof takes steps of its own.
pub type Query =
  | one_note(Week)
  | my_name
  | my_chances
  | bench_state(Staff)
  | correction_preview(Staff, Int)
  | gauge_status
  | gauge_checks
  | terms_for_giving_up(Week)
  | everyones_lots
  | my_statement
  | unread_notices
  | my_offers
  | one_recall_sheet(Int)
  | is_setting_up
  | may_load_sample
  | one_week(Week)
  | results

fn agree<T, E>(a: State, b: State, ask: fn(State) -> T fails E) -> ProofOnly<Bool> fails nothing {
  (from_a, from_b) = (outcome(() => ask(a)), outcome(() => ask(b)))
  proof_only(identical(from_a, from_b))
}

pub fn no_query_tells(
  edit db: State,
  edit tx: Tx,
  secret: Saving,
  user: User,
  now: Now,
  query: Query,
) -> ProofOnly<Bool> fails nothing {
  claim result

  if secret.user.id == user.id { return proof_only(true) }

  before = copy db
  _ = outcome(() => secret.send(edit db, edit tx))
  match query {
    :one_note(week) => agree(before, db, it => notes.one(user, it, week))
    :my_name => agree(before, db, it => account.my_name(user, it))
    :my_chances => agree(before, db, it => chances.mine(user, it, now))
    :bench_state(staff) => agree(before, db, it => desk.bench_state(staff, it))
    :correction_preview(staff, number) =>
      agree(before, db, it => corrections.preview(staff, it, number))
    :gauge_status => agree(before, db, it => gauge_report.status(user, it, now))
    :gauge_checks => agree(before, db, it => gauge_report.checks(user, it))
    :terms_for_giving_up(week) => agree(before, db, it => giving_up.terms(user, it, now, week))
    :everyones_lots => agree(before, db, it => lots.everyone(user, it))
    :my_statement => agree(before, db, it => lots.my_statement(user, it))
    :unread_notices => agree(before, db, it => notices.unread(user, it))
    :my_offers => agree(before, db, it => offers.mine(user, it, now))
    :one_recall_sheet(number) => agree(before, db, it => recall_sheet.one(it, now, number))
    :is_setting_up => agree(before, db, it => sample.is_setting_up(user, it))
    :may_load_sample => agree(before, db, it => sample.may_load(user, it))
    :one_week(week) => agree(before, db, it => weeks.one(user, it, now, week))
    :results => agree(before, db, it => weeks.results(user, it))
  }
}

pub fn no_list_tells(edit db: State, edit tx: Tx, secret: Saving, user: User) -> ProofOnly<Bool>
    fails nothing {
  claim result

  if secret.user.id == user.id { return proof_only(true) }

  before = copy db
  _ = outcome(() => secret.send(edit db, edit tx))

  // A proof doesn't know by itself that a walk of the changed table finds the same keys.
  (had, has) = (before.note_keys(user.id), db.note_keys(user.id))
  prove every key in had { has.has(key) }
  prove every key in has { had.has(key) }
  proof same_members_sorted(had, has, (a, b) => a < b)
  agree(before, db, it => notes.mine(user, it))
}

pub fn no_save_tells(
  edit db: State,
  edit tx: Tx,
  edit secret_tx: Tx,
  secret: Saving,
  own: Saving,
) -> ProofOnly<Bool> fails nothing {
  claim result

  if secret.user.id == own.user.id { return proof_only(true) }

  var before = copy db
  _ = outcome(() => secret.send(edit db, edit secret_tx))

  // allow(lost-edit): only the replies are compared.
  without = outcome(() => own.send(edit before, edit tx))
  with_secret = outcome(() => own.send(edit db, edit tx))
  proof_only(identical(without, with_secret))
}
