// A failed check's recall sheet, for the quality file and for its borrowers' customers.
import locale
import extra/data_table { Query }
import ../../share/bench
import ../../src/notes { JobNote }
import ../../src/recall_sheet { Line, RecallSheet }
import ./check_history { Errors }
import ./layout { Shell }
import ./words

view RecallScreen(number: Int) at "/gauge/recall/{number}" in Shell {
  live recall = await Server.recall_sheet.one(number)
  live my_notes = await Server.notes.mine()

  <title>"Recall sheet for {@recall.sheet}"</title>
  <article class="stack recall">
    <header class="row">
      <hgroup>
        <h1>"Recall sheet"</h1>
        <p>"The reference gauge, as things stand on {locale.moment_date(@recall.as_of)}"</p>
      </hgroup>
      <button class="glove primary end" on.click={Window.print()}>"Print"</button>
    </header>
    <Findings recall={@recall}/>
    <h2>"Work in doubt"</h2>
    if @recall.lines.is_empty() {
      <p>"This check put no work in doubt."</p>
    } else {
      <Lines lines={@recall.lines} my_notes={@my_notes}/>
      <small class="muted">"Job notes are private, so only a borrower's own copy has hers."</small>
    }
  </article>
}

view Findings(recall: RecallSheet) {
  <div class="card stack findings">
    <h2>"Failed check: {recall.sheet} of {locale.moment_date(recall.at)}"</h2>
    <p>"Recorded by {recall.custodian}"</p>
    <Errors readings={recall.readings}/>
    <p>"Errors are in bar. The tolerance is {bench.tolerance} bar."</p>
    if recall.correction is some(correction) {
      <p class="note-text">
        "Corrected on {locale.moment_date(correction.at)}. Reason: {correction.reason}"
      </p>
    }
    <p>
      "Last good check: "
      if recall.last_good is some(good) {
        "{good.sheet} of {locale.moment_date(good.at)}"
      } else {
        "None"
      }
    </p>
  </div>
}

view Lines(lines: List<Line>, my_notes: List<JobNote>) {
  live columns = [
    data_table.column("week", "Week", sortable: false),
    data_table.column("borrower", "Borrower", sortable: false, cell_class: "wrap"),
    data_table.column("days", "Handover and return", cell_class: "wrap", has_data: false),
    data_table.column("is_notice_read", "Notice", sortable: false),
  ]

  // They're all on one page, so that a printout has every line.
  live table =
    data_table.table(lines, line => "{line.week}", @columns, Query { page_size: lines.size })

  <data_table.Table table={@table} label="Work in doubt">
    view row(index, row) {
      <data_table.TableRow table={@table} index={index} row={row} cell={Cell}/>

      // She may have a note for a week that she lost or gave up, which isn't about that loan.
      if my_notes.first_where(it => it.week == row.record.week and it.loan is not none)
          is some(note) {
        <tr class="job-note">
          <td colspan={@columns.size} class="note-text">"Job note: {note.text}"</td>
        </tr>
      }
    }
  </data_table.Table>
}

view Cell(line: Line, field: Text) {
  match field {
    "week" => "{words.week_with_year(line.week)}"
    "borrower" => "{line.borrower}"
    "days" => "{days(line)}"
    else => "{words.notice_status(line.is_notice_read)}"
  }
}

fn days(line: Line) -> Text {
  held = line.held else return "Kept from an earlier loan"
  "{locale.moment_date(held.from)} to {locale.moment_date(held.until)}"
}
