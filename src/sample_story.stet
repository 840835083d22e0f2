// Twelve made-up weeks, in which the gauge slowly drifts, fails and is mended.
import ../share/bench { Readings }

pub table Technician | full_name: Str | job: Str {
  ines               | "Ines Duarte"  | "Northgate Dairy: pasteurizer transmitters PT-101 to PT-108."
  tomas              | "Tomas Berg"   | "Harbor fuel depot: relief valve test rig, and both loading arms."
  amara              | "Amara Okafor" | "Riverside Brewery: CO2 line gauges. Certificates 2211 to 2226."
  wei                | "Wei Chen"     | "County hospital: autoclaves and the medical air manifold."
  ruth               | "Ruth Adler"   | "Stone Hill quarry: hydraulic press gauges. Gate code from Sam."
  joel               | "Joel Mensah"  | "Paper mill: boiler house, during the shutdown."
  sofia              | "Sofia Rossi"  | "Waterworks: pump stations 3 and 4."
}

pub data PastWeek { winner: Technician, losers: List<Technician>, check: PastCheck? = none }

// It's made on the Saturday of its week.
pub data PastCheck { readings: Readings, remark: Text = "" }

pub const first_check = PastCheck {
  readings: Readings { at_0: 0.001, at_100: 100.003, at_200: 200.006 },
  remark: "Back from its yearly calibration.",
}

const steady = PastCheck { readings: Readings { at_0: 0.002, at_100: 100.009, at_200: 200.017 } }

const creeping = PastCheck {
  readings: Readings { at_0: 0.006, at_100: 100.021, at_200: 200.038 },
  remark: "Creeping up at full scale.",
}

const drifted = PastCheck {
  readings: Readings { at_0: 0.012, at_100: 100.044, at_200: 200.081 },
  remark: "Sent to the lab to be adjusted.",
}

const mended = PastCheck {
  readings: Readings { at_0: 0.000, at_100: 99.998, at_200: 199.995 },
  remark: "Adjusted by the lab.",
}

// The last of these is the week that closed most recently.
pub const past: List<PastWeek> = [
  PastWeek { winner: :tomas, losers: [:ines, :amara, :wei] },
  PastWeek { winner: :wei, losers: [:ines, :ruth, :joel, :sofia] },
  PastWeek { winner: :joel, losers: [:amara, :ruth], check: steady },
  PastWeek { winner: :sofia, losers: [:ines, :tomas, :amara] },
  PastWeek { winner: :ruth, losers: [:tomas, :wei] },
  PastWeek { winner: :joel, losers: [:tomas, :sofia, :wei], check: creeping },
  PastWeek { winner: :amara, losers: [:ines, :ruth, :sofia] },
  PastWeek { winner: :wei, losers: [:joel] },
  PastWeek { winner: :ines, losers: [:ruth, :amara], check: drifted },
  PastWeek { winner: :tomas, losers: [:sofia], check: mended },
  PastWeek { winner: :amara, losers: [:ines, :wei, :ruth] },
  PastWeek { winner: :wei, losers: [:tomas] },
]

// Who has entered each of the open weeks. Ines is still owed her repeat loan.
pub const coming: List<List<Technician>> = [
  [:tomas, :amara, :ruth, :joel],
  [:sofia, :joel],
  [:ines, :ruth],
  [:tomas, :sofia, :wei],
]
