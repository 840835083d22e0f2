// A member's own chances in each of the open weeks.
import server/backend { Now, User }
import ../share/calendar { Week }
import ../share/odds
import ./access
import ./account
import ./loans
import ./lottery
import ./standings { Standings }
import ./state { State }

// The figures are for the draw with her in it, so if she hasn't entered, they're what she'd get.
// `percent` is none if it depends on an earlier draw.
pub data Chance {
  key week: Week,
  is_entered: Bool,
  is_automatic: Bool,
  has_priority: Bool,
  lots: Size,
  total: Size,
  percent: Int?,
  others: Size,
  is_priority_draw: Bool,
}

pub data Loss { week: Week, winner: Text, is_given_up: Bool }

pub data Chances { next: Chance, later: List<Chance>, last_loss: Loss? }

export query mine(user: User, db: State, now: Now) -> Chances {
  held = Standings(db)
  chances = access.open_weeks(db, now).map(week => chance(db, held, user.id, week))
  Chances { next: chances[0], later: chances[1..], last_loss: last_loss(db, user.id) }
}

fn chance(db: State, held: Standings, member_id: Str, week: Week) -> Chance {
  entry = db.entries.get((week, member_id))
  hers = held.stake(member_id)
  others = held.stakes_in(db, week).filter(stake => stake.member_id != member_id)
  stakes = others + [hers]
  is_priority_draw = lottery.is_priority_draw(stakes)
  is_unsettled = held.depends_on_earlier_draw(db, week, stakes)
  (lots, total) = (hers.lots(is_priority_draw), lottery.drum(stakes).sum())
  Chance {
    week,
    is_entered: entry is not none,
    is_automatic: entry?.is_automatic == true,
    has_priority: hers.has_priority,
    lots,
    total,
    percent: if is_unsettled { none } else { odds.percent(lots, total) },
    others: others.size,
    is_priority_draw,
  }
}

// The latest draw, if she entered it and lost, and hasn't taken its week since.
fn last_loss(db: State, member_id: Str) -> Loss? {
  [(week, draw)] = db.draws.all().reversed().limit(1).to_list() else return none
  has_entered = draw.stakes.any(stake => stake.member_id == member_id)
  loan = loans.loan_of(db, week)
  if not has_entered or member_id == draw.winner.member_id or member_id == loan.borrower_id {
    return none
  }

  Loss {
    week,
    winner: account.name_of(db, draw.winner.member_id),
    is_given_up: loan.release is not none,
  }
}
