// The depot's spare wheelsets, as they were measured.
import ./length { Length }
import ./wheel { Side }

pub const max_spares = 200

pub data SpareWheel { diameter: Length, wear: Length, skim: Length = 0 }

// A spare is fitted the way round that it's listed.
pub data Spare { name: Text, left: SpareWheel, right: SpareWheel }

pub fn Spare.on(self, side: Side) -> SpareWheel {
  if side is :left { @left } else { @right }
}

// The spares are in the order in which they first appear in their file.
pub type Stock = List<Spare> where it.size <= max_spares
