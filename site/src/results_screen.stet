// Every draw so far.
import extra/data_table
import ../../src/weeks { GivenUp }
import ./layout { Shell }
import ./loan_badge { LoanBadge }
import ./words

view ResultsScreen() at "/results" in Shell {
  live results = await Server.weeks.results()
  live columns = [
    data_table.column("week", "Week"),
    data_table.column("winner", "Winner", cell_class: "wrap"),
    data_table.column("percent", "Chance"),
    data_table.column("entrants", "Entered", cell_class: "wide-only"),
    data_table.column("loan", "Loan", cell_class: "card-top"),
  ]
  live table =
    data_table.table(@results, result => "{result.week}", @columns, default_sort: "-week")

  <title>"Results"</title>
  <hgroup>
    <h1>"Results"</h1>
    <p>"The server draws each week once, as it closes. Nobody can redraw it."</p>
  </hgroup>
  <data_table.Table table={@table} label="Results" empty="No week has been drawn yet.">
    view cell(result, field) {
      match field {
        "week" => <a class="row-link" href="/weeks/{result.week}">
          {words.week_with_year(result.week)}
        </a>
        "winner" => {
          <span class.mine={result.is_mine}>{result.winner}</span>
          if result.is_priority_draw { <span class="muted">" · priority"</span> }
          if result.given_up is some(given_up) {
            <span class="muted">" · {sequel(given_up)}"</span>
          }
        }
        "percent" => "{result.percent}%"
        "entrants" => "{result.entrants}"
        else => <LoanBadge status={result.loan} given_up={result.given_up}/>
      }
    }
  </data_table.Table>
  if @table.page_count > 1 { <data_table.Footer table={@table}/> }
}

fn sequel(given_up: GivenUp) -> Text {
  match given_up {
    :untaken => "gave it up"
    :offered(standby, _) => "gave it up, and it's offered to {standby.name}"
    :taken(standby) => "gave it up, and {standby.name} took it"
  }
}
