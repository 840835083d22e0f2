// Each week as members see it: everyone's odds while it's open, and its result once it's drawn.
import calls
import server/backend { Now, User }
import ../share/calendar { Week }
import ./account
import ./lottery { Stake }
import ./standings
import ./state { State }

pub data Entrant { name: Text, is_me: Bool, lots: Size, has_priority: Bool }

// `lot` counts from 1, as people do.
pub data Outcome { drawn_at: Moment, lot: Int, winner: Text, is_mine: Bool }

// A week is `closed` for the moment until it's drawn, and for good if nobody entered.
pub data Stage = open | closed | drawn(Outcome)

pub data WeekOdds { key week: Week, stage: Stage, entrants: List<Entrant> }

export query one(user: User, db: State, now: Now, week: Week) -> WeekOdds {
  if db.draws.get(week) is some(draw) {
    outcome = Outcome {
      drawn_at: draw.drawn_at,
      lot: draw.lot + 1,
      winner: account.name_of(db, draw.winner.member_id),
      is_mine: draw.winner.member_id == user.id,
    }

    return WeekOdds { week, stage: :drawn(outcome), entrants: entrants(db, user, draw.stakes) }
  }

  has_closed = calendar.is_week(week) and now >= calendar.closes(week)
  if not has_closed and not calendar.open_weeks(now).has(week) {
    fail calls.not_found("There's no draw for that date.")
  }

  stage: Stage = if has_closed { :closed } else { :open }
  WeekOdds { week, stage, entrants: entrants(db, user, standings.stakes(db, week)) }
}

fn entrants(db: State, user: User, stakes: [Stake]) -> List<Entrant> {
  is_priority_draw = lottery.is_priority_draw(stakes)
  stakes.map(stake => Entrant {
    name: account.name_of(db, stake.member_id),
    is_me: stake.member_id == user.id,
    lots: stake.lots(is_priority_draw),
    has_priority: stake.has_priority,
  })
}
