// What each member holds. No balance is saved: it's counted from the record of draws and loans each
// time, so it can't disagree with that record, and there's no refund that could be paid twice.
import ../share/calendar { Week }
import ./invariants
import ./ledger
import ./loans
import ./lottery { Stake }
import ./spending { Spending }
import ./state { Draw, Loan, State }

pub data Standing { extra_lots: Int = 0, repeats_owed: Int = 0 }

// What one week has done to the standing of a member who won it or took it. `spent` is none if she
// lost its draw.
fn effect(spent: Spending?) -> Standing {
  claim if spent is none { result.extra_lots == 1 and result.repeats_owed == 0 }
  claim if spent is some(it) and it.refund is none { it.stake.extra_lots + result.extra_lots == 0 }
  claim if spent?.refund is some(:called_off | :given_up) { result == Standing {} }
  claim if spent is some(it) and it.refund == :in_doubt {
    result.extra_lots == 0 and result.repeats_owed == (if it.stake.has_priority { 0 } else { 1 })
  }

  Spending { stake, refund } = spent else return Standing { extra_lots: 1 }
  repeats_used = if stake.has_priority { 1 } else { 0 }
  match refund {
    none => Standing { extra_lots: -Int(stake.extra_lots), repeats_owed: -repeats_used }
    some(:called_off | :given_up) => Standing {}
    some(:in_doubt) => Standing { repeats_owed: 1 - repeats_used }
  }
}

pub type Standings { by_member: Map<Text, Standing> }

pub fn Standings.new(db: State) -> Standings {
  claim if invariants.nobody_is_drawn_twice(db) {
    every id: Text {
      result.of(id).extra_lots == ledger.extra_lots(db, id)
        and result.of(id).repeats_owed == ledger.repeats_owed(db, id)
    }
  }

  claim if invariants.is_valid(db) {
    every id: Text { 0 <= result.of(id).extra_lots <= u32.max_value() }
  }

  var held = Standings { by_member: Map() }
  weeks = db.draws.all().keys()
  spec draws = db.draws.entries()
  spec listed = draws.map(row => row.0)
  prove every week in weeks { listed.has(week) }
  prove every week in listed { weeks.has(week) }
  proof same_members_sorted(weeks, listed, (a, b) => a < b)
  prove weeks == listed

  // This reads one draw at a time, which is quicker than copying them all.
  for done, week in weeks {
    invariant if invariants.nobody_is_drawn_twice(db) {
      every id: Text {
        held.of(id).extra_lots == ledger.lots_over(draws[..done], db, id)
          and held.of(id).repeats_owed == ledger.repeats_over(draws[..done], db, id)
      }
    }

    draw = db.draws.get(week) else panic("it was just listed")
    prove identical(draws[done], (week, draw))
    loan = loans.loan_of(db, week)
    prove identical(db.loans.row(week), some(loan))
    held.add_week(draw, loan)
  }

  prove draws.size <= u32.max_value()
  prove every id: Text { ledger.extra_lots(db, id) <= draws.size } by {
    ledger.refunds_make_nothing(db, id)
  }

  held
}

fn Standings.add_week(edit self, draw: Draw, loan: Loan) {
  claim if draw.stakes.all_distinct(stake => stake.member_id) {
    every id: Text {
      @of(id).extra_lots == (old self).of(id).extra_lots + ledger.lots_from(draw, loan, id)
        and @of(id).repeats_owed
          == (old self).of(id).repeats_owed + ledger.repeats_from(draw, loan, id)
    }
  }

  @add_draw(draw, loan)
  if spending.by_standby(loan) is some(spent) { @add(spent.stake.member_id, effect(spent)) }
}

fn Standings.add_draw(edit self, draw: Draw, loan: Loan) {
  spec is_each_once = draw.stakes.all_distinct(stake => stake.member_id)
  claim if is_each_once {
    every id: Text { has_added(old self, self, draw, loan, id) }
  }

  (winning, losing) = (effect(spending.by_winner(draw, loan)), effect(none))
  for done, stake in draw.stakes {
    invariant if is_each_once {
      every id: Text {
        is_done = any earlier in draw.stakes[..done] { earlier.member_id == id }
        if is_done {
          has_added(old self, self, draw, loan, id)
        } else {
          @of(id) == (old self).of(id)
        }
      }
    }

    @add(stake.member_id, if stake.member_id == draw.winner.member_id { winning } else { losing })
  }
}

fn Standings.add(edit self, member_id: Str, change: Standing) {
  edit standing = @by_member.get_or_insert(member_id, Standing {})
  standing.extra_lots += change.extra_lots
  standing.repeats_owed += change.repeats_owed
}

spec fn has_added(was: Standings, now: Standings, draw: Draw, loan: Loan, id: Text) -> Bool {
  now.of(id).extra_lots == was.of(id).extra_lots + ledger.lots_from_draw(draw, loan, id)
    and now.of(id).repeats_owed
      == was.of(id).repeats_owed + ledger.repeats_from_draw(draw, loan, id)
}

pub fn Standings.of(self, member_id: Str) -> Standing { @by_member.get(member_id) else Standing {} }

pub fn Standings.has_nothing_below_zero(self) -> Bool {
  claim if result {
    every id: Text { @of(id).extra_lots >= 0 and @of(id).repeats_owed >= 0 }
  }

  @by_member.all((_, standing) => standing.extra_lots >= 0 and standing.repeats_owed >= 0)
}

// What she would bring to a draw that was made now.
pub fn Standings.stake(self, member_id: Str) -> Stake {
  claim result.member_id == member_id
  claim result.extra_lots == @of(member_id).extra_lots
  claim result.has_priority == (@of(member_id).repeats_owed > 0)

  standing = @of(member_id)
  extra_lots = u32.of(standing.extra_lots) else panic("a win spends only the lots that she had")
  Stake { member_id, extra_lots, has_priority: standing.repeats_owed > 0 }
}

// What each of a week's entrants would bring to its draw, if that were made now.
pub fn Standings.stakes_in(self, db: State, week: Week) -> List<Stake> {
  claim result.map(stake => stake.member_id) == db.entries.keys_in(:under(week)).map(key => key.1)
  claim result.all_distinct(stake => stake.member_id)

  keys = db.entries.keys_in(:under(week))
  prove every key in keys { key.0 == week }
  prove keys.all_distinct(key => key.1)
  keys.map(((_, member_id)) => @stake(member_id))
}

// Whether everyone who has priority among a week's `entrants` could have used it up by then. If so,
// a 0% or a 100% as things stand would mislead.
pub fn Standings.depends_on_earlier_draw(self, db: State, week: Week, entrants: [Stake]) -> Bool {
  if entrants.size < 2 or not lottery.is_priority_draw(entrants) { return false }

  // A draw takes its week's entries with it, so these are all for undrawn weeks.
  earlier = db.entries.keys_in(:all).filter(key => key.0 < week)
  entrants.filter(stake => stake.has_priority).all(stake => {
    earlier.count(key => key.1 == stake.member_id) >= @of(stake.member_id).repeats_owed
  })
}

pub fn stakes(db: State, week: Week) -> List<Stake> {
  claim result.map(stake => stake.member_id) == db.entries.keys_in(:under(week)).map(key => key.1)
  claim result.all_distinct(stake => stake.member_id)
  claim if invariants.nobody_is_drawn_twice(db) {
    every stake in result { ledger.is_held(db, stake) }
  }

  Standings(db).stakes_in(db, week)
}

// What she would spend on a week that she took now.
pub fn stake_of(db: State, member_id: Str) -> Stake {
  claim result.member_id == member_id
  claim if invariants.nobody_is_drawn_twice(db) { ledger.is_held(db, result) }

  Standings(db).stake(member_id)
}

// No saved rows can reach either of these two panics, which would stop every later draw.
pub proof fn valid_rows_reach_no_panic(db: State, week: Week, id: Text) {
  require invariants.is_valid(db)
  claim if db.draws.row(week) is not none { loans.loan_of(db, week) returns _ }
  claim if Standings(db) returns held { held.stake(id) returns _ }
}
