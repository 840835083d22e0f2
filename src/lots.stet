// Everyone's lots, and the statement that shows a member how she came by hers.
import fields
import server/backend { User }
import ../share/calendar { Week }
import ./standings
import ./standings { Standings }
import ./state { LoanStatus, State }

pub data Holding { key id: Text, name: Text, is_me: Bool, lots: Int, repeats_owed: Int }

pub Holding is fields.Fields

export query everyone(user: User, db: State) -> List<Holding> {
  held = Standings(db)
  db.names.all().to_list().sorted_by(((_, name)) => copy name).map(((id, name)) => Holding {
    id,
    name,
    is_me: id == user.id,
    lots: 1 + held.of(id).extra_lots,
    repeats_owed: held.of(id).repeats_owed,
  })
}

pub data Event = lost | won | took | refunded(LoanStatus)
pub data Line { week: Week, event: Event, lots: Int }

// The latest week comes first. A refund is listed under the week that it's for.
export query my_statement(user: User, db: State) -> List<Line> {
  var lines = List<Line>()
  for row in db.draws.all() {
    (week, draw) = (row.key(), row.value())
    stake = draw.stakes.first_where(it => it.member_id == user.id) else continue
    loan = standings.loan_of(db, week)
    if draw.winner.member_id == user.id {
      lines.push(Line { week, event: :won, lots: -Int(stake.extra_lots) })
      if loan.release?.is_refunded == true {
        lines.push(Line { week, event: :refunded(:given_up), lots: stake.extra_lots })
      }
    } else {
      lines.push(Line { week, event: :lost, lots: 1 })
    }

    if loan.borrower_id != user.id { continue }

    spent = Int((loan.taken_with() else stake).extra_lots)
    if loan.taken_with() is not none { lines.push(Line { week, event: :took, lots: -spent }) }
    if loan.status.is_refunded {
      lines.push(Line { week, event: :refunded(loan.status), lots: spent })
    }
  }

  lines.reversed()
}
