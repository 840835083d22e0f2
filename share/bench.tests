pub const good = Readings { at_0: 0.002, at_100: 100.011, at_200: 199.980 }
pub const drifted = Readings { at_0: 0.010, at_100: 100.044, at_200: 200.083 }

test "an error of exactly the tolerance passes, and any more fails, at each pressure" {
  edge = Readings { at_0: -0.050, at_100: 100.050, at_200: 199.950 }
  expect edge.passes()
  expect not Readings { ..edge, at_0: -0.051 }.passes()
  expect not Readings { ..edge, at_100: 100.051 }.passes()
  expect not Readings { ..edge, at_200: 199.949 }.passes()
}

test "the worst error keeps its sign" {
  expect good.worst_error() == -0.020 and drifted.worst_error() == 0.083
}
