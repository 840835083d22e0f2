// Every draw so far.
import extra/data_table
import ../../src/weeks
import ./layout { Shell }
import ./loan_badge { LoanBadge }
import ./words

view ResultsScreen() at "/results" in Shell {
  live results = await Server.weeks.results()
  live columns = [
    data_table.column("week", "Week"),
    data_table.column("winner", "Winner"),
    data_table.column("percent", "Chance"),
    data_table.column("entrants", "Entered", cell_class: "wide-only"),
    data_table.column("loan", "Loan", cell_class: "card-top"),
  ]
  live table =
    data_table.table(@results, result => "{result.week}", @columns, default_sort: "-week")

  <title>"Results"</title>
  <hgroup>
    <h1>"Results"</h1>
    <p>"The server draws each week once, as it closes. Nobody can redraw it."</p>
  </hgroup>
  <data_table.Table table={@table} label="Results" empty="No week has been drawn yet.">
    view cell(result, field) {
      match field {
        "week" => <a class="row-link" href="/weeks/{result.week}">
          {words.week_with_year(result.week)}
        </a>
        "winner" => {
          <span class.mine={result.is_mine}>{result.winner}</span>
          if result.is_priority_draw { <span class="muted">" · priority"</span> }
        }
        "percent" => "{result.percent}%"
        "entrants" => "{result.entrants}"
        else => <LoanBadge status={result.loan}/>
      }
    }
  </data_table.Table>
  if @table.page_count > 1 { <data_table.Footer table={@table}/> }
}
