// One week's lottery: how many lots each entrant has in the drum, whose a drawn lot is, and the
// order of its standbys.

// What one entrant brings to a draw. She has priority if she's owed a repeat loan.
pub data Stake { member_id: Text, extra_lots: u32 = 0, has_priority: Bool = false }

pub fn is_priority_draw(stakes: [Stake]) -> Bool { stakes.any(stake => stake.has_priority) }

// Her own lot and her extra ones, unless she's left out of a priority draw.
pub fn Stake.lots(self, is_priority_draw: Bool) -> Size {
  if is_priority_draw and not @has_priority { 0 } else { 1 + Int(@extra_lots) }
}

// How many lots each entrant has in the draw.
pub fn drum(stakes: [Stake]) -> List<Size> {
  claim result.size == stakes.size
  claim every at in 0..stakes.size {
    is_passed_over = not stakes[at].has_priority and any other in stakes { other.has_priority }
    result[at] == (if is_passed_over { 0 } else { 1 + stakes[at].extra_lots })
  }

  is_priority = is_priority_draw(stakes)
  stakes.map(stake => stake.lots(is_priority))
}

// Lots are numbered from 0, in the entrants' order. This gives the position of the one who holds
// `lot`, or none if there's no such lot.
pub fn holder(lots: [Size], lot: Size) -> Size? {
  claim (result is not none) == (lot < lots.sum())

  // Each entrant wins on a run of numbers that's exactly as long as her count of lots.
  claim if result is some(at) {
    at < lots.size and lots[..at].sum() <= lot < lots[..at].sum() + lots[at]
  }

  var left: Size = lot
  for at, count in lots {
    if left < count { return at }
    left -= count
  }

  none
}

pub fn winner(stakes: [Stake], lot: Size) -> Stake? {
  // Nobody wins without entering, or ahead of someone who is owed a repeat loan.
  claim if result is some(won) { stakes.has(won) }
  claim if result is some(won) {
    every other in stakes { won.has_priority or not other.has_priority }
  }

  // Each lot in the drum wins for the entrant who holds it.
  claim (result is not none) == (lot < drum(stakes).sum())
  claim if holder(drum(stakes), lot) is some(at) { result == stakes[at] }

  stakes[try holder(drum(stakes), lot)]
}

// Puts a draw's losers in order, by drawing each place as the week was drawn, among those who are
// left. `pick` is given a count of lots, and chooses one of them.
pub fn standby_order(losers: [Stake], pick: fn(Size) -> Size) -> List<Stake> {
  claim result.size == losers.size
  claim every stake in losers { result.has(stake) }
  claim every place in 1..result.size {
    result[place - 1].has_priority or not result[place].has_priority
  }

  var left: List<Stake> = losers, order = List<Stake>()
  while not left.is_empty() {
    invariant every stake in losers { order.has(stake) or left.has(stake) }
    invariant if order.last()?.has_priority == false { not is_priority_draw(left) }

    lots = drum(left)
    at = holder(lots, pick(lots.sum())) else panic("the lot is one of those in the drum")
    order.push(left.remove(at))
  }

  order
}
