// The depot's spare wheelsets, as they were measured.
import ./wheel { Figures, Side }

pub const max_spares = 200

// A spare is fitted the way round that it's listed.
pub data Spare { name: Text, left: Figures, right: Figures }

pub fn Spare.on(self, side: Side) -> Figures {
  if side is :left { @left } else { @right }
}

// The spares are in the order in which they first appear in their file.
pub type Stock = List<Spare> where it.size <= max_spares
