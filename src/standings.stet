// What each member holds. No balance is saved: it's counted from the record of draws each time, so
// it can't disagree with that record.
import ../share/calendar { Week }
import ./lottery { Stake }
import ./state { State }

pub data Standing { extra_lots: Int = 0, repeats_owed: Int = 0 }

// What one week has done to the standing of a member who brought `stake` to its draw.
pub fn effect(stake: Stake, has_won: Bool) -> Standing {
  if has_won { Standing { extra_lots: -Int(stake.extra_lots) } } else { Standing { extra_lots: 1 } }
}

pub type Standings { by_member: Map<Text, Standing> }

pub fn Standings.new(db: State) -> Standings {
  var by_member = Map<Text, Standing>()
  for row in db.draws.all() {
    draw = row.value()
    for stake in draw.stakes {
      change = effect(stake, stake.member_id == draw.winner.member_id)
      edit standing = by_member.get_or_insert(stake.member_id, Standing {})
      standing.extra_lots += change.extra_lots
      standing.repeats_owed += change.repeats_owed
    }
  }

  Standings { by_member }
}

pub fn Standings.of(self, member_id: Str) -> Standing { @by_member.get(member_id) else Standing {} }

// What she would bring to a draw that was made now.
pub fn Standings.stake(self, member_id: Str) -> Stake {
  standing = @of(member_id)
  extra_lots = u32.of(standing.extra_lots) else panic("a win spends only the lots that she had")
  Stake { member_id, extra_lots, has_priority: standing.repeats_owed > 0 }
}

// What each of a week's entrants would bring to its draw, if that were made now.
pub fn stakes(db: State, week: Week) -> List<Stake> {
  everyone = Standings(db)
  db.entries.all().under(week).keys().map(((_, member_id)) => everyone.stake(member_id))
}
