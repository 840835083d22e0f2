// What a custodian sees until the draw is in use.
import widgets/dialog
import ../../src/sample
import ./layout { Field }

pub view FirstSteps() {
  var is_asking = false
  live may_load = Server.sample.may_load()

  <div class="card stack">
    <hgroup>
      <h2>"Set up the draw"</h2>
      <p>
        "Invite the members, and record a first bench check so that loans can start."
        if @may_load == true { " Or look around with sample data." }
      </p>
    </hgroup>
    <div class="row">
      <a class="button glove" href="/people">"Invite members"</a>
      <a class="button glove" href="/gauge/check">"Record the first check"</a>
      if @may_load == true {
        <button class="glove" on.click={@is_asking = true}>"Try sample data"</button>
      }
    </div>
  </div>
  if @is_asking {
    <dialog.Dialog aria-label="Sample data" on.close={@is_asking = false}>
      <form on.submit={await Server.sample.load(form)}>
        <h2>"Load the sample?"</h2>
        <p>
          "This adds seven made-up members, and twelve weeks in which the gauge drifts. Draws can't be removed, so it's only for a trial server."
        </p>
        <p>"You can then sign in as any of them, such as ines@sample.example."</p>
        <Field
          label="A password for the sample members"
          name="password"
          type="password"
          required
          autocomplete="new-password"
        />
        <footer>
          <button class="glove primary">"Load the sample"</button>
          <button class="glove" type="button" on.click={@is_asking = false}>"Cancel"</button>
        </footer>
      </form>
    </dialog.Dialog>
  }
}
