// The custodian's form for a failure that was mistyped as a pass.
import calls
import router
import widgets/dialog
import widgets/toasts
import ../../share/bench { Readings }
import ../../share/wording
import ../../src/corrections { Reason, TrueSheet }
import ./layout { Field, Shell }
import ./reading_fields { ReadingFields, TypedReadings }
import ./words

view CorrectionScreen(number: Int) at "/gauge/correct/{number}" in Shell {
  live preview = await Server.corrections.preview(number)
  live decision = calls.deciding_on(@preview)

  fn correct(readings: TypedReadings, reason: Reason) {
    written = TrueSheet { readings: readings.in_bar(), reason }
    if written.readings.passes() { fail calls.invalid(wording.correction_must_fail) }

    if not await confirm_failure(written.readings, @preview.borrowers) { return }
    await Server.corrections.correct(@decision.seen, written)
    toasts.show("The pass is corrected.", kind: :success)
    router.push("/gauge")
  }

  <title>"Correct check {number}"</title>
  <hgroup>
    <h1>"Correct check {number}"</h1>
    <p>"Sheet {@preview.sheet} was typed as {words.readings(@preview.typed)}."</p>
  </hgroup>
  if @preview.refusal is some(why) {
    <p class="alert">{why}</p>
    <a class="button glove" href="/gauge">"Go to the gauge"</a>
  } else {
    <form class="card" on.submit={await correct(form)}>
      <p>
        "Enter the true readings. At least one has to be out by more than {bench.tolerance} bar."
      </p>
      <ReadingFields/>
      <Field label="Reason, which every member can read" name="reason" required autocomplete="off"/>
      <footer>
        <button class="glove primary">"Review the correction"</button>
        <button class="glove" type="button" on.click={router.push("/gauge")}>"Cancel"</button>
      </footer>
    </form>
  }
}

fn confirm_failure(readings: Readings, borrowers: List<Text>) -> Bool {
  worst = words.worst_error(readings)
  told =
    words.who_will_be_told(borrowers) else "It puts no more work in doubt, so nobody will be told."
  await dialog.confirm(
    "The gauge will stand failed",
    detail: "{worst} {told} This can't be undone.",
    accept: "Record the correction",
    is_destructive: true,
  )
}
