// Who wins on each lot in the drum.
fn winners(stakes: [Stake]) -> List<Text> {
  List.filled_by(drum(stakes).sum(), lot => Text(winner(stakes, lot)?.member_id else "nobody"))
}

test "everyone has her own lot and her extra ones" {
  stakes = [Stake { member_id: "ann", extra_lots: 2 }, Stake { member_id: "bo" }]
  expect winners(stakes) == ["ann", "ann", "ann", "bo"]
  expect winner(stakes, 4) is none and winner([], 0) is none
}

test "a priority draw is among those who are owed a repeat loan, by their lots" {
  stakes = [
    Stake { member_id: "ann", extra_lots: 9 },
    Stake { member_id: "bo", has_priority: true },
    Stake { member_id: "cy" },
    Stake { member_id: "di", extra_lots: 1, has_priority: true },
  ]

  expect winners(stakes) == ["bo", "di", "di"]
}

// The losers' names in order, if each place goes to the lot with this number.
fn order_by(losers: [Stake], lots: [Size]) -> Text {
  var left = lots.reversed()
  standby_order(losers, _ => left.pop() else 0).map(stake => stake.member_id).join(" ")
}

test "each standby's place is drawn among those left, by their own and extra lots" {
  losers = [
    Stake { member_id: "ann", extra_lots: 2 },
    Stake { member_id: "bo", extra_lots: 1 },
    Stake { member_id: "cy" },
  ]

  expect List.filled_by(6, lot => order_by(losers, [lot]))
    == ["ann bo cy", "ann bo cy", "ann bo cy", "bo ann cy", "bo ann cy", "cy ann bo"]
  expect List.filled_by(4, lot => order_by(losers, [3, lot]))
    == ["bo ann cy", "bo ann cy", "bo ann cy", "bo cy ann"]
  expect order_by([], []) == ""
}

test "standbys with priority come first, and the rest then have their lots again" {
  losers = [
    Stake { member_id: "ann", extra_lots: 8 },
    Stake { member_id: "bo", has_priority: true },
    Stake { member_id: "cy" },
    Stake { member_id: "di", extra_lots: 1, has_priority: true },
  ]

  var counts = List<Size>()
  order = standby_order(losers, count => {
    counts.push(count)
    count - 1
  })

  expect order.map(stake => stake.member_id) == ["di", "bo", "cy", "ann"]
  expect counts == [3, 1, 10, 9]
}
