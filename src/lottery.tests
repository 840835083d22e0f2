// Who wins on each lot in the drum.
fn winners(stakes: [Stake]) -> List<Text> {
  List.filled_by(drum(stakes).sum(), lot => Text(winner(stakes, lot)?.member_id else "nobody"))
}

test "everyone has her own lot and her extra ones" {
  stakes = [Stake { member_id: "ann", extra_lots: 2 }, Stake { member_id: "bo" }]
  expect winners(stakes) == ["ann", "ann", "ann", "bo"]
  expect winner(stakes, 4) is none and winner([], 0) is none
}

test "a priority draw is among those who are owed a repeat loan, by their lots" {
  stakes = [
    Stake { member_id: "ann", extra_lots: 9 },
    Stake { member_id: "bo", has_priority: true },
    Stake { member_id: "cy" },
    Stake { member_id: "di", extra_lots: 1, has_priority: true },
  ]

  expect winners(stakes) == ["bo", "di", "di"]
}
