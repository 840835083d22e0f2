// A member's own job note for one week.
import editing { Draft }
import icons { Icon }
import ../../share/calendar { Week }
import ../../src/notes { NoteText }
import ./layout { SavedLine }

pub view NoteForm(week: Week, saved: NoteText) {
  var draft = Draft.of(saved)
  var has_saved = false

  <form
    edits={edit @draft}
    key={week}
    on.submit={
      @has_saved = false
      await Server.notes.save(week, form)
      @has_saved = true
    }
  >
    <hgroup>
      <h2>"Your job note"</h2>
      <p>
        <Icon name={icons.lock}/>
        " Only you can see this. If the gauge drifts, it tells you which work to redo."
      </p>
    </hgroup>
    <div>
      <textarea
        aria-label="Job note"
        rows="3"
        placeholder="Site, instruments, certificate numbers"
        value={edit @draft}
      ></textarea>
      <SavedLine text="Your note is saved." is_shown={@has_saved and @draft.text() == saved}/>
    </div>
    <footer><button class="glove">"Save note"</button></footer>
  </form>
}
