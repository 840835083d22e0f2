// A member's own job note for one week.
import editing { Draft }
import icons { Icon }
import widgets/toasts
import ../../share/calendar { Week }
import ../../src/notes { NoteText }

pub view NoteForm(week: Week, saved: NoteText) {
  var draft = Draft.of(saved)

  <form
    edits={edit @draft}
    key={week}
    on.submit={
      await Server.notes.save(week, form)
      toasts.show("Your note is saved.", kind: :success)
    }
  >
    <hgroup>
      <h2>"Your job note"</h2>
      <p>
        <Icon name={icons.lock}/>
        " Only you can see this. If the gauge drifts, it tells you which work to redo."
      </p>
    </hgroup>
    <div>
      <textarea
        aria-label="Job note"
        rows="3"
        placeholder="Site, instruments, certificate numbers"
        value={edit @draft}
      ></textarea>
    </div>
    <footer><button class="glove">"Save note"</button></footer>
  </form>
}
