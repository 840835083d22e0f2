// The bench checks so far, and whose work each failure put in doubt.
import locale
import ../../share/bench { Readings }
import ../../src/gauge_report { CheckRow, CorrectionRow }
import ./drift_chart { DriftChart }
import ./words

const checks_at_first = 5

pub view CheckHistory(checks: List<CheckRow>) {
  var limit = checks_at_first

  <div class="halves">
    <div class="stack">
      <hgroup>
        <h2>"Bench checks"</h2>
        <p>
          "It passes if it reads within {bench.tolerance} bar at every test pressure. The chart has each check's worst error."
        </p>
      </hgroup>
      if not checks.is_empty() { <DriftChart checks={checks}/> }
    </div>
    <div class="stack">
      if checks.is_empty() { <p class="empty">"No check has been recorded yet."</p> }
      for check in checks[..min(@limit, checks.size)] { <CheckCard check={check}/> }
      if checks.size > @limit {
        <button class="glove" on.click={@limit = checks.size}>"Show earlier checks"</button>
      }
    </div>
  </div>
}

view CheckCard(check: CheckRow) {
  live passes = check.readings.passes()

  <div class="card stack check">
    <div class="row">
      <h3>"Check {check.number} · {locale.moment_date(check.at)}"</h3>
      <span class="badge end" class.success={@passes} class.danger={not @passes}>
        if @passes {
          "Passed"
        } else if check.correction is none {
          "Failed"
        } else {
          "Corrected: failed"
        }
      </span>
    </div>
    <Errors readings={check.readings}/>
    if not check.remark.is_blank() { <p class="note-text">{check.remark}</p> }
    if check.correction is some(correction) {
      <Corrected correction={correction} true_readings={check.readings}/>
    }
    if not @passes and not check.loans.is_empty() { <Doubted check={check}/> }
    <small class="muted">"Sheet {check.sheet}, recorded by {check.custodian}"</small>
    if not @passes {
      <a
        class="button glove"
        href="/gauge/recall/{check.number}"
        aria-label="Recall sheet for {check.sheet}"
      >
        "Recall sheet"
      </a>
    }
    if check.may_correct {
      <a class="button glove" href="/gauge/correct/{check.number}">"Correct this pass"</a>
    }
  </div>
}

pub view Errors(readings: Readings) {
  <dl>
    for index, error in readings.errors() key index {
      <div>
        <dt>"At {bench.test_pressures[index]} bar"</dt>
        <dd class.danger={not bench.is_within_tolerance(error)}>{words.error(error)}</dd>
      </div>
    }
  </dl>
}

view Corrected(correction: CorrectionRow, true_readings: Readings) {
  <div class="corrected">
    <h4>"Corrected by {correction.custodian} on {locale.date_time(correction.at)}"</h4>
    <p>"First typed as a pass: {words.readings(correction.first_typed)}"</p>
    <p>"True readings: {words.readings(true_readings)}"</p>
    <p class="note-text">"Reason: {correction.reason}"</p>
  </div>
}

view Doubted(check: CheckRow) {
  <h4>"Work in doubt"</h4>
  <ul class="list doubted">
    for loan in check.loans {
      <li>
        <div>
          <span class.mine={loan.is_mine}>{loan.borrower}</span> <small>
            {words.loan_span(loan.week, loan.kept_until)}
          </small>
        </div>
        <span class="badge end" class.warning={not loan.is_notice_read}>
          {words.notice_status(loan.is_notice_read)}
        </span>
      </li>
    }
  </ul>
}
