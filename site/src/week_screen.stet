// One week: everyone's odds, and the result once it's drawn.
import extra/data_table
import ../../share/calendar { Week }
import ../../src/giving_up
import ../../src/notes
import ../../src/weeks { Entrant, GivenUp, Outcome, Standby }
import ./give_up_card { GiveUpCard }
import ./layout { Shell }
import ./loan_badge { LoanBadge }
import ./note_form { NoteForm }
import ./words

view WeekScreen(week: Week) at "/weeks/{week}" in Shell {
  live odds = await Server.weeks.one(week)
  live note = await Server.notes.one(week)
  live terms = await Server.giving_up.terms(week)
  live closing = words.day_and_time(calendar.closes(week))
  live drawn_lot = if @odds.stage is :drawn(outcome) { some(outcome.lot) } else { none }
  live is_unsettled = @odds.entrants.any(entrant => entrant.percent is none)

  <title>{words.week_span(week)}</title>
  <hgroup>
    <h1>{words.week_with_year(week)}</h1>
    <p>
      match @odds.stage {
        :open => "Entries close {@closing}. These odds are as things stand."
        :closed => "Entries closed {@closing}."
        :drawn(outcome) => "Drawn by the server on {words.day_and_time(outcome.drawn_at)}."
      }
    </p>
  </hgroup>
  if @odds.stage is :drawn(outcome) { <Winner outcome={outcome}/> }
  if @terms is some(terms) { <GiveUpCard terms={terms}/> }
  if @is_unsettled {
    <p class="alert">
      "Those who are owed a repeat loan may have won it before this week is drawn. If they all have, it's an ordinary draw."
    </p>
  } else if @odds.entrants.any(entrant => entrant.has_priority) {
    <p class="alert">
      "A priority draw: only those who are owed a repeat loan have lots in it. The others earn an extra lot."
    </p>
  }
  <Entrants entrants={@odds.entrants} drawn_lot={@drawn_lot} shows_lots={not @is_unsettled}/>
  if @odds.stage is :drawn(outcome) and not outcome.standbys.is_empty() {
    <section><Standbys outcome={outcome}/></section>
  }
  if @odds.stage is not :closed or not @note.is_empty() {
    <section><NoteForm week={week} saved={@note}/></section>
  }
}

view Winner(outcome: Outcome) {
  <div class="card winner">
    <span class="lot is-drawn" aria-hidden="true">{outcome.lot}</span>
    <p>"{if outcome.is_mine { "You" } else { outcome.winner }} won, with lot {outcome.lot}."</p>
    <LoanBadge status={outcome.loan} given_up={outcome.given_up}/>
    if outcome.given_up is some(given_up) {
      <p class="given-up">
        "{if outcome.is_mine { "You" } else { outcome.winner }} gave it up. {sequel(given_up)}"
      </p>
    }
  </div>
}

fn sequel(given_up: GivenUp) -> Text {
  match given_up {
    :untaken => "Nobody took it."
    :taken(standby) => "{if standby.is_me { "You" } else { standby.name }} took it."
    :offered(standby, deadline) => "It's offered to {if standby.is_me { "you" } else { standby.name }} until {words.day_and_time(deadline)}."
  }
}

view Standbys(outcome: Outcome) {
  <hgroup>
    <h2>"Standbys"</h2>
    <p>"Drawn with the week. If the winner gives it up, it's offered to them in this order."</p>
  </hgroup>
  <ol class="standbys">
    for standby in outcome.standbys {
      <li>
        <span class.mine={standby.is_me}>{standby.name}</span>
        if badge_for(standby, outcome.given_up) is some(label) {
          " " <span class="badge primary">{label}</span>
        }
      </li>
    }
  </ol>
}

fn badge_for(standby: Standby, given_up: GivenUp?) -> Text? {
  match given_up {
    some(:offered(other, _)) if other == standby => "Has the offer"
    some(:taken(other)) if other == standby => "Took it"
    else => none
  }
}

view Entrants(entrants: List<Entrant>, drawn_lot: Int?, shows_lots: Bool) {
  live columns = [
    data_table.column("name", "Member"),
    data_table.column("lots", "Lots", cell_class: "wrap"),
    data_table.column("percent", "Chance", cell_class: "card-top"),
  ].filter(column => shows_lots or column.field != "lots")
  live table = data_table.table(entrants, entrant => copy entrant.id, @columns)

  <data_table.Table table={@table} label="Entrants" empty="There are no entries for this week.">
    view cell(entrant, field) {
      match field {
        "name" => <span class.mine={entrant.is_me}>{entrant.name}</span>
        "lots" => <LotTags entrant={entrant} drawn_lot={drawn_lot}/>
        else => if entrant.percent is some(percent) {
          <span class="big-figure">"{percent}%"</span>
        } else {
          <span>{words.depends_on_earlier_draw}</span>
        }
      }
    }
  </data_table.Table>
  if @table.page_count > 1 { <data_table.Footer table={@table}/> }
}

// Her lots by number, like the brass tags in a drum.
view LotTags(entrant: Entrant, drawn_lot: Int?) {
  <span class="lots">
    for number in entrant.first_lot..entrant.first_lot + entrant.lots {
      <span class="lot" class.is-drawn={drawn_lot == number}>{number}</span>
    }
    if entrant.lots == 0 { <span class="muted">"None in this draw"</span> }
  </span>
}
