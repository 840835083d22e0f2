// A member's own lots and how she came by them, beside everyone else's.
import extra/data_table
import ../../src/lots { Event, Holding, Line }
import ./layout { Shell }
import ./words

view LotsScreen() at "/lots" in Shell {
  live everyone = await Server.lots.everyone()
  live statement = await Server.lots.my_statement()
  live mine = @everyone.first_where(holding => holding.is_me)?.lots else 1

  <title>"Lots"</title>
  <hgroup>
    <h1>"You hold {words.lots(@mine)}"</h1>
    <p>"Everyone has one. Each lost draw earns another, and winning spends those."</p>
  </hgroup>
  <div class="halves">
    <div class="stack"><h2>"Everyone"</h2> <Holdings everyone={@everyone}/></div>
    <div class="stack"><h2>"Your statement"</h2> <Statement lines={@statement}/></div>
  </div>
}

view Holdings(everyone: List<Holding>) {
  live columns = [
    data_table.column("name", "Member", cell_class: "wrap"),
    data_table.column("lots", "Lots"),
  ]
  live table = data_table.table(everyone, it => copy it.id, @columns, default_sort: "-lots")

  <data_table.Table table={@table} label="Everyone's lots" cards={false}>
    view cell(holding, field) {
      if field == "lots" {
        <span class="big-figure">{holding.lots}</span>
      } else {
        <span class.mine={holding.is_me}>"{holding.name} "</span>
        if holding.repeats_owed > 0 {
          <span class="badge warning">
            "Owed {holding.repeats_owed.with_noun("repeat loan", "repeat loans")}"
          </span>
        }
      }
    }
  </data_table.Table>
  if @table.page_count > 1 { <data_table.Footer table={@table}/> }
}

const lines_at_first = 12

view Statement(lines: List<Line>) {
  var limit = lines_at_first

  if lines.is_empty() { <p class="empty">"Your first draw will be listed here."</p> }
  <ul class="list statement">
    for index, line in lines[..min(@limit, lines.size)] key index {
      <li>
        <div>
          <span>{describe(line.event)}</span> <small>{words.week_with_year(line.week)}</small>
        </div>
        <span class="big-figure end">"{words.sign(line.lots)}{line.lots.abs()}"</span>
      </li>
    }
  </ul>
  if lines.size > @limit {
    <button class="glove" on.click={@limit = lines.size}>"Show earlier weeks"</button>
  }
}

table describe(event: Event) -> Str {
  :lost                  => "Lost the draw"
  :won                   => "Won the draw"
  :took                  => "Took the week as a standby"
  :refunded(:in_doubt)   => "Refund: the gauge had drifted"
  :refunded(:given_up)   => "Refund: you gave the week up"
  :refunded(:called_off) => "Refund: the loan was called off"
}
