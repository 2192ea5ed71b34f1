// The rules, vehicles and helpers that several modules' tests share.
import ./depot { DiameterRange, Rules }
import ./length { Length }
import ./matching { Limits }
import ./rules_file
import ./spares_file
import ./stock { Spare }
import ./wear { Row }
import ./wheel { Figures, Position, Wheel }
import ./wheels_file

pub const largest_size: Length = 92_233_720_368_547_758.07

pub fn usual_rules() -> Rules {
  Rules {
    minimum: 840,
    replacement: 920,
    limits: Limits { axle: 1, bogie: 5, vehicle: 12 },
    wear_table: [Row { up_to: 1, loss: 0 }, Row { up_to: 3, loss: 6 }, Row { up_to: 6, loss: 14 }],
  }
}

// Lays wheels out two to an axle, and two axles to a bogie.
pub fn position_at(index: Int) -> Position {
  Position {
    bogie: "{index / 4 + 1}",
    axle: "{index / 2 % 2 + 1}",
    side: if index % 2 == 0 { :left } else { :right },
  }
}

// Takes each wheel's diameter and wear.
pub fn vehicle(measurements: [(Length, Length)]) -> List<Wheel> {
  List.filled_by(measurements.size, i => {
    (diameter, wear) = measurements[i]
    Wheel { position: position_at(i), figures: Figures { diameter, wear } }
  })
}

// Takes each wheel's diameter, wear and skim.
pub fn skimmed_vehicle(measurements: [(Length, Length, Length)]) -> List<Wheel> {
  List.filled_by(measurements.size, i => {
    (diameter, wear, skim) = measurements[i]
    Wheel { position: position_at(i), figures: Figures { diameter, wear, skim } }
  })
}

// Takes each spare's left wheel and then its right, and names them W1, W2 and so on.
pub fn stock_of(measurements: [(Length, Length)]) -> List<Spare> {
  wheels = measurements.map(((diameter, wear)) => Figures { diameter, wear })
  List.filled_by(wheels.size / 2, i => Spare {
    name: "W{i + 1}",
    left: wheels[2 * i],
    right: wheels[2 * i + 1],
  })
}

// The same as `usual_rules`, as a file.
pub const usual_rules_text = """
  minimum diameter 840
  replacement diameter 920
  axle limit 1
  bogie limit 5
  vehicle limit 12
  wear 1 loses 0
  wear 3 loses 6
  wear 6 loses 14
  """

pub type InputFile = rules | wheels | spares

// Returns what this file's reader says is wrong with the text.
pub fn mistake_in(file: InputFile, text: Str, range: DiameterRange? = none) -> Text {
  match file {
    :rules => _ = rules_file.parse(text) catch mistake { return "{mistake}" }
    :wheels => _ = wheels_file.parse(text, range) catch mistake { return "{mistake}" }
    :spares => _ = spares_file.parse(text, range) catch mistake { return "{mistake}" }
  }

  "no mistake"
}

pub const ditto_message =
  "a cell holds a line break and a comma, so ditto marks (\") may have joined rows together"

pub const comment_message = "the stock can't have a comment, so remove this row or its #"

pub fn csv_of(wheels: [Wheel]) -> Text {
  var text = "bogie,axle,side,diameter,wear\n"
  for wheel in wheels {
    (at, figures) = (wheel.position, wheel.figures)
    text.add("{at.bogie},{at.axle},{at.side.name},{figures.diameter},{figures.wear}\n")
  }

  text
}

pub fn all_chars() -> List<Char> {
  List.filled_by(0x11_0000, code => u32(code)).filter_map(code => Char.of(code))
}
