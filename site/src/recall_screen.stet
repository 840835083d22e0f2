// A failed check's recall sheet, for the quality file and for its borrowers' customers.
import locale
import extra/data_table { Query }
import ../../src/recall_sheet { Line, RecallSheet }
import ../../share/bench
import ./check_history { Errors }
import ./layout { Shell }
import ./words

view RecallScreen(number: Int) at "/gauge/recall/{number}" in Shell {
  live recall = await Server.recall_sheet.one(number)

  <title>"Recall sheet for {@recall.sheet}"</title>
  <article class="stack recall">
    <header class="row">
      <hgroup>
        <h1>"Recall sheet"</h1>
        <p>"The reference gauge, as things stand on {locale.moment_date(@recall.as_of)}"</p>
      </hgroup>
    </header>
    <Findings recall={@recall}/>
    <h2>"Work in doubt"</h2>
    if @recall.lines.is_empty() {
      <p>"This check put no work in doubt."</p>
    } else {
      <Lines lines={@recall.lines}/>
    }
  </article>
}

view Findings(recall: RecallSheet) {
  <div class="card stack findings">
    <h2>"Sheet {recall.sheet} of {locale.moment_date(recall.at)}"</h2>
    <p>"Recorded by {recall.custodian}"</p>
    <Errors readings={recall.readings}/>
    <p>"Errors are in bar. The tolerance is {bench.tolerance} bar."</p>
    if recall.correction is some(correction) {
      <p class="note-text">
        "Corrected on {locale.moment_date(correction.at)}. Reason: {correction.reason}"
      </p>
    }
    <p>
      "Last good check: "
      if recall.last_good is some(good) {
        "{good.sheet} of {locale.moment_date(good.at)}"
      } else {
        "None"
      }
    </p>
  </div>
}

view Lines(lines: List<Line>) {
  live columns = [
    data_table.column("week", "Week", sortable: false),
    data_table.column("borrower", "Borrower", sortable: false, cell_class: "wrap"),
    data_table.column("days", "Handover and return", cell_class: "wrap", has_data: false),
    data_table.column("is_notice_read", "Notice", sortable: false),
  ]

  // They're all on one page, so that a printout has every line.
  live table =
    data_table.table(lines, line => "{line.week}", @columns, Query { page_size: lines.size })

  <data_table.Table table={@table} label="Work in doubt">
    view cell(line, field) {
      match field {
        "week" => "{words.week_with_year(line.week)}"
        "borrower" => "{line.borrower}"
        "days" => "{days(line)}"
        else => "{words.notice_status(line.is_notice_read)}"
      }
    }
  </data_table.Table>
}

fn days(line: Line) -> Text {
  held = line.held else return "Kept from an earlier loan"
  "{locale.moment_date(held.from)} to {locale.moment_date(held.until)}"
}
