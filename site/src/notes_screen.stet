// All of a member's job notes.
import ../../src/notes
import ./layout { Shell }
import ./loan_badge { LoanBadge }
import ./words

view NotesScreen() at "/notes" in Shell {
  live mine = await Server.notes.mine()

  <title>"Your job notes"</title>
  <hgroup>
    <h1>"Your job notes"</h1>
    <p>"Only you can see these. Not even the custodian can."</p>
  </hgroup>
  if @mine.is_empty() {
    <p class="empty">"You have no notes yet. Open any week to write one."</p>
  }
  <div class="stack">
    for note in @mine {
      <a class="card stack note" href="/weeks/{note.week}">
        <div class="row">
          <h2>{words.week_with_year(note.week)}</h2>
          if note.loan is some(status) { <span class="end"><LoanBadge status={status}/></span> }
        </div>
        <p class="note-text">{note.text}</p>
      </a>
    }
  </div>
}
