// A wheel as it was measured, and where it is on the vehicle.
import ./length { Length }

pub type Side = left | right

// An axle's name only has to be unique within its bogie.
pub data Position { bogie: Text, axle: Text, side: Side }

pub Position is Shown {
  fn text(self) -> Text { "bogie {@bogie} axle {@axle} {@side.name}" }
}

// The other end of the same axle.
pub fn Position.partner(self) -> Position {
  Position { ..self, side: if @side is :left { :right } else { :left } }
}

// What's measured of a wheel, on the vehicle or in the stock. The wear is its flange's, and the
// skim is what has to come off the diameter to clear a flat from its tread.
pub data Figures { diameter: Length, wear: Length, skim: Length = 0 }

pub data Wheel { position: Position, figures: Figures }

// Returns each bogie's count of axles, given that each axle has one left wheel.
pub fn axle_counts(wheels: [Wheel]) -> Map<Text, Int> {
  claim every _, axles in result { axles >= 1 }
  claim every bogie: Text {
    (result.get(bogie) else 0)
      == wheels.count(wheel => wheel.position.bogie == bogie and wheel.position.side is :left)
  }

  var counts = Map<Text, Int>()
  for wheel in wheels {
    if wheel.position.side is :left { counts.increment(wheel.position.bogie) }
  }

  counts
}

// There's at least one axle, and each has exactly one wheel on each side.
pub spec fn has_whole_axles(wheels: [Wheel]) -> Bool {
  wheels.size > 0
    and every i, a in wheels {
      every j, b in wheels { i == j or a.position != b.position }
    }
    and every a in wheels {
      any b in wheels { are_partners(a.position, b.position) }
    }
}

pub spec fn are_partners(a: Position, b: Position) -> Bool {
  a.bogie == b.bogie and a.axle == b.axle and a.side != b.side
}
