// The custodian's form for a bench check.
import calls
import router
import widgets/dialog
import widgets/toasts
import ../../share/bench { Readings }
import ../../src/desk { Bench, BenchSheet, Remark, SheetName }
import ./layout { Field, Shell }
import ./reading_fields { ReadingFields, TypedReadings }
import ./words

view CheckScreen() at "/gauge/check" in Shell {
  live on_bench = await Server.desk.bench_state()
  live decision = calls.deciding_on(@on_bench)

  fn record(sheet: SheetName, readings: TypedReadings, remark: Remark) {
    written = BenchSheet { sheet, readings: readings.in_bar(), remark }
    if not await confirm_verdict(written.readings, @on_bench) { return }
    await Server.desk.record_check(@decision.seen, written)
    toasts.show("The check is recorded.", kind: :success)
    router.push("/gauge")
  }

  <title>"Record a bench check"</title>
  <hgroup>
    <h1>"Record a bench check"</h1>
    <p>
      "Enter what the gauge reads at each test pressure. It passes if all three are within {bench.tolerance} bar."
    </p>
  </hgroup>
  <form class="card" on.submit={await record(form)}>
    <Field label="Bench sheet number" name="sheet" required autocomplete="off"/>
    <ReadingFields/>
    <Field label="Remark, which every member can read" name="remark" autocomplete="off"/>
    <footer>
      <button class="glove primary">"Review the verdict"</button>
      <button class="glove" type="button" on.click={router.push("/gauge")}>"Cancel"</button>
    </footer>
  </form>
}

// Only the last pass can be corrected afterward, so a slip of the finger should be caught here.
fn confirm_verdict(readings: Readings, on_bench: Bench) -> Bool {
  worst = words.worst_error(readings)
  if readings.passes() {
    return await dialog.confirm("The gauge passes", detail: worst, accept: "Record the pass")
  }

  await dialog.confirm(
    "The gauge fails",
    detail: "{worst} {consequence(on_bench)} This can't be undone.",
    accept: "Record the failure",
    is_destructive: true,
  )
}

fn consequence(on_bench: Bench) -> Text {
  if on_bench.is_corrected {
    return "It already stands failed, so nobody will be told again."
  }

  words.who_will_be_told(on_bench.borrowers) else "Nobody has borrowed it since its last check."
}
