// The depot's spare wheelsets, as they were measured.
import ./wheel { Figures, Side }

pub const max_spares = 200

// The largest vehicle that spares are chosen for.
pub const max_axles = 6

// A spare is fitted the way round that it's listed.
pub data Spare { name: Text, left: Figures, right: Figures }

pub fn Spare.on(self, side: Side) -> Figures {
  if side is :left { @left } else { @right }
}

// The spares are in the order in which they first appear in their file.
pub type Stock = List<Spare> where it.size <= max_spares

// The wheelset that an axle ends up with. A spare is given by its index in the stock.
pub type Choice = keep | spare(Size) | new
