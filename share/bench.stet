// What a bench check measures, and what counts as drift.

pub type Bar = Decimal(3)

pub type Reading = Bar where -10 <= it <= 250, "Enter what the gauge shows, from -10 to 250 bar."

// What the gauge showed at each of the three test pressures.
pub data Readings { at_0: Reading, at_100: Reading, at_200: Reading }

pub const test_pressures = [0, 100, 200]
pub const tolerance: Bar = 0.050
pub const loans_per_check = 3

pub fn is_within_tolerance(error: Bar) -> Bool { error.abs() <= tolerance }

// How far the gauge read above each test pressure.
pub fn Readings.errors(self) -> [Bar; 3] { [@at_0, @at_100 - 100, @at_200 - 200] }

// The error that's furthest from zero, with its sign.
pub fn Readings.worst_error(self) -> Bar {
  @errors().max_by(error => error.abs()) else panic("there are three")
}

pub fn Readings.passes(self) -> Bool {
  claim result
    == (-0.050 <= @at_0 <= 0.050 and 99.950 <= @at_100 <= 100.050 and 199.950 <= @at_200 <= 200.050)

  @errors().all(is_within_tolerance)
}
