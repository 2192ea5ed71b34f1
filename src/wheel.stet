// A wheel as it was measured, and where it is on the vehicle.
import ./length { Length }

pub type Side = left | right

// An axle's name only has to be unique within its bogie.
pub data Position { bogie: Text, axle: Text, side: Side }

pub Position is Shown {
  fn text(self) -> Text { "bogie {@bogie} axle {@axle} {@side.name}" }
}

pub data Wheel { position: Position, diameter: Length, wear: Length }
