// Each week as members see it: everyone's odds while it's open, and its result once it's drawn.
import calls
import fields
import server/backend { Now, User }
import ../share/calendar { Week }
import ../share/odds
import ./access
import ./account
import ./loans
import ./lottery { Stake }
import ./standings { Standings }
import ./state { State }

pub type LoanStatus = state.LoanStatus

// On the page, lots are numbered from 1. `percent` is none if it depends on an earlier draw.
pub data Entrant {
  id: Text,
  name: Text,
  is_me: Bool,
  has_priority: Bool,
  first_lot: Int,
  lots: Int,
  percent: Int?,
}

pub Entrant is fields.Fields

pub data Standby { key id: Text, name: Text, is_me: Bool }

// What has become of a week that its winner gave up.
pub data GivenUp = untaken | offered(standby: Standby, deadline: Moment) | taken(Standby)

pub data Outcome {
  drawn_at: Moment,
  lot: Int,
  winner: Text,
  is_mine: Bool,
  loan: LoanStatus,
  standbys: List<Standby>,
  given_up: GivenUp?,
}

// A week is `closed` for the moment until it's drawn, and for good if nobody entered.
pub data Stage = open | closed | drawn(Outcome)

pub data WeekOdds { key week: Week, stage: Stage, entrants: List<Entrant> }

export query one(user: User, db: State, now: Now, week: Week) -> WeekOdds {
  if db.draws.get(week) is some(draw) {
    outcome = Outcome {
      drawn_at: draw.drawn_at,
      lot: draw.lot + 1,
      winner: account.name_of(db, draw.winner.member_id),
      is_mine: draw.winner.member_id == user.id,
      loan: loans.loan_of(db, week).status,
      standbys: draw.standbys.map(stake => standby(db, user, stake.member_id)),
      given_up: given_up(db, user, week),
    }

    return WeekOdds { week, stage: :drawn(outcome), entrants: entrants(db, user, draw.stakes) }
  }

  has_closed = calendar.is_week(week) and now >= calendar.closes(week)
  if not has_closed and not access.open_weeks(db, now).has(week) {
    fail calls.not_found("There's no draw for that date.")
  }

  stage: Stage = if has_closed { :closed } else { :open }
  held = Standings(db)
  stakes = held.stakes_in(db, week)
  is_unsettled = held.depends_on_earlier_draw(db, week, stakes)
  WeekOdds { week, stage, entrants: entrants(db, user, stakes, is_unsettled) }
}

fn standby(db: State, user: User, id: Str) -> Standby {
  Standby { id, name: account.name_of(db, id), is_me: id == user.id }
}

fn given_up(db: State, user: User, week: Week) -> GivenUp? {
  match (try loans.loan_of(db, week).release).fate {
    :untaken => :untaken
    :taken(stake) => :taken(standby(db, user, stake.member_id))
    :offered(offer) => {
      id = access.offered_to(db, week) else panic("an offer is made to a standby")
      :offered(standby(db, user, id), offer.deadline)
    }
  }
}

fn entrants(db: State, user: User, stakes: [Stake], is_unsettled: Bool = false) -> List<Entrant> {
  lots = lottery.drum(stakes)
  List.filled_by(stakes.size, at => Entrant {
    id: stakes[at].member_id,
    name: account.name_of(db, stakes[at].member_id),
    is_me: stakes[at].member_id == user.id,
    has_priority: stakes[at].has_priority,
    first_lot: lots[..at].sum() + 1,
    lots: lots[at],
    percent: if is_unsettled { none } else { odds.percent(lots[at], lots.sum()) },
  })
}

// `percent` is the chance that the winner had.
pub data WeekResult {
  week: Week,
  winner: Text,
  is_mine: Bool,
  is_priority_draw: Bool,
  percent: Int,
  entrants: Int,
  loan: LoanStatus,
  given_up: GivenUp?,
}

pub WeekResult is fields.Fields

export query results(user: User, db: State) -> List<WeekResult> {
  db.draws.all().to_list().map(((week, draw)) => {
    is_priority_draw = lottery.is_priority_draw(draw.stakes)
    WeekResult {
      week,
      winner: account.name_of(db, draw.winner.member_id),
      is_mine: draw.winner.member_id == user.id,
      is_priority_draw,
      percent: odds.percent(draw.winner.lots(is_priority_draw), lottery.drum(draw.stakes).sum()),
      entrants: draw.stakes.size,
      loan: loans.loan_of(db, week).status,
      given_up: given_up(db, user, week),
    }
  })
}
