// Finds the largest diameters that keep every axle, every bogie and the vehicle within its limit.
//
// A cut can force another, but there's no need to repeat until nothing changes. Axles nest in
// bogies, and bogies in the vehicle, so if A holds B down and B holds C down, A's own limit with C
// is at least as tight. Comparing each wheel with the ceiling of each other wheel therefore follows
// every chain to its end, and names the wheel that began it.
import ./length { Length }
import ./wheel { Position }

pub type Scope = axle | bogie | vehicle

// The largest difference in diameter that's allowed in each scope.
pub data Limits { axle: Length, bogie: Length, vehicle: Length }

// A wheel, and the largest diameter that it could have if it had no neighbors.
pub data Slot { position: Position, ceiling: Length }

// The index of the wheel that holds another down, and the limit by which it does.
pub data Cause { neighbor: Size, scope: Scope }

// There's no cause if the wheel stays at its own ceiling.
pub data Match { diameter: Length, cause: Cause? }

pub fn Limits.of(self, scope: Scope) -> Length {
  match scope {
    :axle => @axle
    :bogie => @bogie
    :vehicle => @vehicle
  }
}

// Returns the scope with the smallest limit among those that hold both wheels. That's usually the
// narrowest one, but nothing stops a depot from making a wider scope's limit tighter.
fn tightest_scope(limits: Limits, a: Position, b: Position) -> Scope {
  if a.bogie != b.bogie { return :vehicle }
  if a.axle == b.axle and limits.axle <= min(limits.bogie, limits.vehicle) { return :axle }
  if limits.bogie <= limits.vehicle { :bogie } else { :vehicle }
}

fn match_one(limits: Limits, slots: [Slot], slot: Slot) -> Match {
  var best = Match { diameter: slot.ceiling, cause: none }
  for neighbor, other in slots {
    scope = tightest_scope(limits, slot.position, other.position)

    // Subtracting can't overflow, however large the limit is.
    if best.diameter - other.ceiling > limits.of(scope) {
      best = Match { diameter: other.ceiling + limits.of(scope), cause: Cause { neighbor, scope } }
    }
  }

  best
}

// Returns a match for each slot, in the same order.
pub fn match_all(limits: Limits, slots: [Slot]) -> List<Match> {
  slots.map(slot => match_one(limits, slots, slot))
}
