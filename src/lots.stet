// Everyone's lots, and the statement that shows a member how she came by hers.
import fields
import server/backend { User }
import ../share/calendar { Week }
import ./loans
import ./spending { Refund, Spending }
import ./standings { Standings }
import ./state { State }

pub data Holding { key id: Text, name: Text, is_me: Bool, lots: Int, repeats_owed: Int }

pub Holding is fields.Fields

export query everyone(user: User, db: State) -> List<Holding> {
  held = Standings(db)
  db.names.all().to_list().sorted_by(((_, name)) => copy name).map(((id, name)) => Holding {
    id,
    name,
    is_me: id == user.id,
    lots: 1 + held.of(id).extra_lots,
    repeats_owed: held.of(id).repeats_owed,
  })
}

pub data Event = lost | won | took | refunded(Refund)
pub data Line { week: Week, event: Event, lots: Int }

// The latest week comes first. A refund is listed under the week that it's for.
export query my_statement(user: User, db: State) -> List<Line> {
  var lines = List<Line>()
  for row in db.draws.all() {
    (week, draw) = (row.key(), row.value())
    if not draw.stakes.any(it => it.member_id == user.id) { continue }

    loan = loans.loan_of(db, week)
    if draw.winner.member_id == user.id {
      add_spending(edit lines, week, :won, spending.by_winner(draw, loan))
    } else {
      lines.push(Line { week, event: :lost, lots: 1 })
    }

    if loan.borrower_id == user.id and spending.by_standby(loan) is some(spent) {
      add_spending(edit lines, week, :took, spent)
    }
  }

  lines.reversed()
}

fn add_spending(edit lines: List<Line>, week: Week, event: Event, spent: Spending) {
  lots = Int(spent.stake.extra_lots)
  lines.push(Line { week, event, lots: -lots })
  if spent.refund is some(why) { lines.push(Line { week, event: :refunded(why), lots }) }
}
