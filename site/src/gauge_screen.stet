// Where the gauge is and how it has done on the bench. A custodian gets her buttons here too.
import widgets/dialog
import ../../share/bench
import ../../src/account
import ../../src/desk
import ../../src/gauge_report { LoanRow, Status }
import ./check_history { CheckHistory }
import ./layout { Shell }
import ./words

view GaugeScreen() at "/gauge" in Shell {
  live status = await Server.gauge_report.status()
  live checks = await Server.gauge_report.checks()
  live is_custodian = await Server.account.is_custodian()

  <title>"The gauge"</title>
  <header>
    <hgroup>
      <h1 class.danger={@status.hold == :failed}>{headline(@status)}</h1>
      <p class="condition">{condition(@status)}</p>
    </hgroup>
    if @is_custodian and @status.out is none {
      <a class="button glove" class.primary={@status.hold is not none} href="/gauge/check">
        "Record a bench check"
      </a>
    }
  </header>
  <Loans status={@status} is_custodian={@is_custodian}/>
  <section><CheckHistory checks={@checks}/></section>
}

fn headline(status: Status) -> Text {
  if status.out is some(loan) { return "The gauge is with {loan.borrower}" }
  match status.hold {
    none => "The gauge is ready to lend"
    some(:failed) => "The gauge stands failed"
    else => "The gauge is due for a check"
  }
}

fn condition(status: Status) -> Text {
  if status.hold is some(:unchecked | :failed | :check_due) {
    return "No loan starts until it passes a bench check."
  }

  "It has had {status.since_check.size} of the {bench.loans_per_check} loans that are allowed between checks."
}

view Loans(status: Status, is_custodian: Bool) {
  if status.out is some(loan) {
    <LoanCard key={loan.week} loan={loan} caption="Out on loan">
      if is_custodian {
        <button class="glove primary" on.click={await take_back(loan)}>"Take back"</button>
      }
    </LoanCard>
  }
  if status.to_collect is some(loan) {
    <LoanCard key="{loan.week} {loan.borrower_id}" loan={loan} caption="This week's {title(loan)}">
      if status.hold is not none {
        <span class="badge warning">"Waiting for the gauge"</span>
      } else if is_custodian {
        <button class="glove primary" on.click={await hand_over(loan)}>"Hand over"</button>
      }
    </LoanCard>
  }
  if status.upcoming is some(loan) {
    <LoanCard loan={loan} caption="Next week's {title(loan)}">
      <span class="badge">"From Monday"</span>
    </LoanCard>
  }
}

fn title(loan: LoanRow) -> Str {
  if loan.is_taken { "standby" } else { "winner" }
}

view LoanCard(loan: LoanRow, caption: Str, children: view()) {
  <div class="card callout">
    <hgroup>
      <p>"{caption} · {words.week_span(loan.week)}"</p>
      <h2>{loan.borrower}</h2>
    </hgroup>
    children()
  </div>
}

// Neither step can be undone, so each asks first.
fn hand_over(loan: LoanRow) {
  if await dialog.confirm("Hand the gauge to {loan.borrower}?", accept: "Start the loan") {
    await Server.desk.hand_over(loan.week, loan.borrower_id)
  }
}

fn take_back(loan: LoanRow) {
  if await dialog.confirm("Has {loan.borrower} brought the gauge back?", accept: "End the loan") {
    await Server.desk.take_back(loan.week)
  }
}
