// What each member ought to hold, in the brief's own terms. None of this is built. standings.stet
// is proved to agree with it, so don't have the two share any code.
import ../share/calendar { Week }
import ./lottery { Stake }
import ./state { Draw, Loan, State }

pub spec fn extra_lots(db: State, id: Text) -> Int { lots_over(db.draws.entries(), db, id) }
pub spec fn repeats_owed(db: State, id: Text) -> Int { repeats_over(db.draws.entries(), db, id) }

// Whether this is what its member should bring to the next draw.
pub spec fn is_held(db: State, stake: Stake) -> Bool {
  stake.extra_lots == extra_lots(db, stake.member_id)
    and stake.has_priority == (repeats_owed(db, stake.member_id) > 0)
}

pub spec fn lots_over(draws: [(Week, Draw)], db: State, id: Text) -> Int {
  draws.sum(((week, draw)) => lots_from(draw, db.loans.row(week), id))
}

pub spec fn repeats_over(draws: [(Week, Draw)], db: State, id: Text) -> Int {
  draws.sum(((week, draw)) => repeats_from(draw, db.loans.row(week), id))
}

pub spec fn has_lost(draw: Draw, id: Text) -> Bool {
  draw.winner.member_id != id and any stake in draw.stakes { stake.member_id == id }
}

pub spec fn lots_from(draw: Draw, loan: Loan?, id: Text) -> Int {
  lots_from_draw(draw, loan, id) + lots_from_taking(loan, id)
}

pub spec fn repeats_from(draw: Draw, loan: Loan?, id: Text) -> Int {
  repeats_from_draw(draw, loan, id) + repeats_from_taking(loan, id)
}

// A lost draw earns a lot. A win spends her extra ones, and a refund gives back just those.
pub spec fn lots_from_draw(draw: Draw, loan: Loan?, id: Text) -> Int {
  earned = if has_lost(draw, id) { 1 } else { 0 }
  spent = if draw.winner.member_id == id { Int(draw.winner.extra_lots) } else { 0 }
  is_back = loan?.release?.is_refunded else (loan?.status is some(:in_doubt | :called_off))
  refunded = if is_back { spent } else { 0 }
  earned - spent + refunded
}

// A loan in doubt earns a repeat loan. A win with priority uses one, unless it's called off, or
// refunded as she gives it up.
pub spec fn repeats_from_draw(draw: Draw, loan: Loan?, id: Text) -> Int {
  if draw.winner.member_id != id { return 0 }

  earned = if loan?.release is none and loan?.status == :in_doubt { 1 } else { 0 }
  is_back = loan?.release?.is_refunded else (loan?.status == :called_off)
  used = if draw.winner.has_priority and not is_back { 1 } else { 0 }
  earned - used
}

// Taking a week spends her extra lots, and a refund gives back just those.
pub spec fn lots_from_taking(loan: Loan?, id: Text) -> Int {
  some(:taken(stake)) = loan?.release?.fate else return 0
  is_back = loan?.status is some(:in_doubt | :called_off)
  if stake.member_id == id and not is_back { -Int(stake.extra_lots) } else { 0 }
}

pub spec fn repeats_from_taking(loan: Loan?, id: Text) -> Int {
  some(:taken(stake)) = loan?.release?.fate else return 0
  earned = if loan?.status == :in_doubt { 1 } else { 0 }
  used = if stake.has_priority and loan?.status != :called_off { 1 } else { 0 }
  if stake.member_id == id { earned - used } else { 0 }
}

// Whose loan a week is. Once its winner has given it up, it's nobody's until a standby takes it.
pub spec fn is_borrower(draw: Draw, loan: Loan?, id: Text) -> Bool {
  fate = loan?.release?.fate else return draw.winner.member_id == id
  fate is :taken(stake) and stake.member_id == id
}

// However the loans stand, she never has more extra lots than the draws that she has lost, and is
// never owed more repeats than she has loans in doubt.
pub proof fn refunds_make_nothing(db: State, id: Text) {
  claim extra_lots(db, id) <= db.draws.entries().count(((_, draw)) => has_lost(draw, id))
  claim repeats_owed(db, id) <= db.draws.entries().count(((week, draw)) => {
    is_borrower(draw, db.loans.row(week), id) and db.loans.row(week)?.status == :in_doubt
  })
}

// Whatever becomes of a week, it leaves nobody better off in lots than losing it would have, and a
// member who neither won it nor took it just where losing leaves her.
pub proof fn refunds_go_to_who_spent(draw: Draw, loan: Loan, id: Text) {
  spec earned = if has_lost(draw, id) { 1 } else { 0 }
  claim lots_from(draw, loan, id) <= earned
  claim if draw.winner.member_id != id and not is_borrower(draw, loan, id) {
    lots_from(draw, loan, id) == earned and repeats_from(draw, loan, id) == 0
  }
}

// A week that was called off has already given back what she spent. If it then goes in doubt, she
// gets no more lots, and a repeat loan only if that refund didn't include one.
pub proof fn a_called_off_week_is_refunded_once(draw: Draw, loan: Loan, id: Text) {
  require loan.status is :called_off

  spec doubted = Loan { ..loan, status: :in_doubt }
  spec had_priority = (loan.taken_with() else draw.winner).has_priority
  spec earned = if is_borrower(draw, loan, id) and not had_priority { 1 } else { 0 }
  claim lots_from(draw, doubted, id) == lots_from(draw, loan, id)
  claim repeats_from(draw, doubted, id) == repeats_from(draw, loan, id) + earned
}

// Once she has given a week up, nothing that becomes of its loan changes what the winner holds.
pub proof fn giving_up_settles_it(draw: Draw, loan: Loan, later: Loan) {
  require loan.release is not none and later.release?.is_refunded == loan.release?.is_refunded

  spec id = draw.winner.member_id
  claim if not is_borrower(draw, loan, id) and not is_borrower(draw, later, id) {
    lots_from(draw, later, id) == lots_from(draw, loan, id)
      and repeats_from(draw, later, id) == repeats_from(draw, loan, id)
  }
}
