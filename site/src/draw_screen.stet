// The first screen, made to be read at arm's length and pressed with a glove.
import ../../share/calendar
import ../../src/chances { Chance }
import ../../src/entries
import ../../src/gauge_report
import ../../src/notices
import ../../src/offers
import ../../src/sample
import ./dial { Dial }
import ./first_steps { FirstSteps }
import ./layout { Shell }
import ./news { DoubtNotice, GaugeNews, OfferCard }
import ./words

view DrawScreen() at "/" in Shell {
  live mine = await Server.chances.mine()
  live unread = await Server.notices.unread()
  live offered = await Server.offers.mine()
  live status = await Server.gauge_report.status()
  live is_new = await Server.sample.is_setting_up()

  if @is_new { <FirstSteps/> }
  for notice in @unread { <DoubtNotice notice={notice}/> }
  for offer in @offered { <OfferCard offer={offer}/> }
  <GaugeNews status={@status}/>
  <div class="halves">
    <NextDraw key={@mine.next.week} chance={@mine.next}/>
    <div class="stack">
      <hgroup>
        <h2>"Later weeks"</h2>
        <p>"As things stand. Open one for everyone's odds."</p>
      </hgroup>
      <ul class="weeks">
        for chance in @mine.later { <WeekRow chance={chance}/> }
      </ul>
      if @mine.last_loss is some(loss) {
        <a class="last-loss" href="/weeks/{loss.week}">
          if loss.is_given_up {
            "{loss.winner} won {words.week_span(loss.week)} and gave it up. Losing earned you one more lot."
          } else {
            "{words.week_span(loss.week)} went to {loss.winner}, so you earned one more lot."
          }
        </a>
      }
    </div>
  </div>
}

view NextDraw(chance: Chance) {
  <div class="card next-draw">
    <hgroup>
      <p>
        if chance.is_priority_draw and chance.is_entered {
          "Next: a priority draw for"
        } else {
          "Next draw, for"
        }
      </p>
      <h1>{words.week_span(chance.week)}</h1>
    </hgroup>
    if chance.percent is some(percent) {
      <Dial
        percent={percent}
        caption={if chance.is_entered { "You're in" } else { "if you enter" }}
        is_live={chance.is_entered}
      />
    }
    <p class="odds">{explanation(chance)}</p>
    if chance.is_automatic {
      <p>
        "The failed check entered you. If you can't use this week, withdraw"
        if chance.has_priority { ", and you'll keep your priority." } else { "." }
      </p>
    }
    <EntryButton chance={chance} is_main={true}/>
    <p class="muted">"Closes {words.day_and_time(calendar.closes(chance.week))}"</p>
    <a class="more" href="/weeks/{chance.week}">"Everyone's odds, and your note"</a>
  </div>
}

fn explanation(chance: Chance) -> Text {
  if chance.percent is none { return words.depends_on_earlier_draw }
  if chance.others == 0 { return "Nobody else has entered yet." }
  if chance.lots == 0 {
    return "A repeat loan comes first. Entering still earns you one more lot."
  }

  if chance.lots == chance.total { return "You're owed a repeat loan, so you come first." }
  if chance.is_entered { return "You hold {chance.lots} of the {chance.total} lots." }
  "You'd hold {chance.lots} of {chance.total} lots."
}

view WeekRow(chance: Chance) {
  <li class="week-row" class.is-entered={chance.is_entered}>
    <a class="about" href="/weeks/{chance.week}">
      <h3>{words.week_span(chance.week)}</h3>
      if chance.percent is some(percent) {
        <span class="figure">"{percent}%"</span>
      } else {
        <span class="unsettled">{words.depends_on_earlier_draw}</span>
      }
      <small>
        "{if chance.is_entered { "You're in" } else { "If you enter" }}: {summary(chance)}"
      </small>
    </a>
    <EntryButton chance={chance} is_main={false}/>
  </li>
}

fn summary(chance: Chance) -> Text {
  if chance.percent is none {
    return chance.others.with_noun("other entrant", "other entrants")
  }

  if chance.others == 0 { return "nobody else yet" }
  if chance.lots == 0 { return "a priority draw for others" }
  "{chance.lots} of {chance.total} {if chance.is_priority_draw { "priority lots" } else { "lots" }}"
}

view EntryButton(chance: Chance, is_main: Bool) {
  live span = words.week_span(chance.week)

  <button
    class="glove"
    class.primary={is_main and not chance.is_entered}
    aria-label={if chance.is_entered { "Withdraw from {@span}" } else { "Enter for {@span}" }}
    on.click={await Server.entries.set_entered(chance.week, not chance.is_entered)}
  >
    if chance.is_entered { "Withdraw" } else { "Enter" }
  </button>
}
