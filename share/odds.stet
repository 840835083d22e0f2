// A chance as a whole percentage. It's the nearest one, unless that would claim a certainty.
pub fn percent(lots: Size, total: Size) -> Int {
  require lots <= total and total > 0
  claim (result == 0) == (lots == 0) and (result == 100) == (lots == total)
  claim (result - 1) * total < lots * 100 < (result + 1) * total

  nearest = (Int(lots) * 100 + total / 2) / total
  if 0 < lots < total { nearest.clamp(1, 99) } else { nearest }
}

expect percent(1, 3) == 33 and percent(2, 3) == 67 and percent(1, 8) == 13
expect percent(1, 500) == 1 and percent(499, 500) == 99
