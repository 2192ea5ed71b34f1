// Finds the largest diameters that keep every axle, every bogie and the vehicle within its limit.
//
// A cut can force another, but there's no need to repeat until nothing changes. Axles nest in
// bogies, and bogies in the vehicle, so if A holds B down and B holds C down, A's own limit with C
// is at least as tight. Comparing each wheel with the ceiling of each other wheel therefore follows
// every chain to its end, and names the wheel that began it.
import ./length { Length, Millimeters }
import ./wheel { Position }

pub type Scope = axle | bogie | vehicle

// The largest difference in diameter that's allowed in each scope.
pub data Limits { axle: Length, bogie: Length, vehicle: Length }

// A wheel, and the largest diameter that it could have if it had no neighbors.
pub data Slot { position: Position, ceiling: Length }

// The index of the wheel that holds another down, and the limit by which it does.
pub data Cause { neighbor: Size, scope: Scope }

// There's no cause if the wheel stays at its own ceiling.
pub data Match { diameter: Length, cause: Cause? }

pub fn Limits.of(self, scope: Scope) -> Length {
  match scope {
    :axle => @axle
    :bogie => @bogie
    :vehicle => @vehicle
  }
}

pub spec fn holds_both(scope: Scope, a: Position, b: Position) -> Bool {
  match scope {
    :axle => a.bogie == b.bogie and a.axle == b.axle
    :bogie => a.bogie == b.bogie
    :vehicle => true
  }
}

// Whether the wheel at `a` may be larger than the wheel at `b` by this much.
pub spec fn is_allowed(limits: Limits, a: Position, b: Position, excess: Millimeters) -> Bool {
  excess <= limits.vehicle
    and (not holds_both(:bogie, a, b) or excess <= limits.bogie)
    and (not holds_both(:axle, a, b) or excess <= limits.axle)
}

// Whether the wheel at `a` is as far above the wheel at `b` as this scope allows.
pub spec fn is_at_limit(
  limits: Limits,
  scope: Scope,
  a: Position,
  b: Position,
  excess: Millimeters,
) -> Bool {
  holds_both(scope, a, b) and match scope {
    :axle => excess == limits.axle
    :bogie => excess == limits.bogie
    :vehicle => excess == limits.vehicle
  }
}

// Of two causes that are both true, this is the one to give: the earlier neighbor, and then the
// narrower scope.
pub spec fn wins_tie(cause: Cause, neighbor: Int, scope: Scope) -> Bool {
  if cause.neighbor != neighbor { return cause.neighbor < neighbor }
  cause.scope == scope or cause.scope is :axle or scope is :vehicle
}

// A wheel is at its own ceiling, or else it's below that and exactly a limit above another's.
spec fn is_explained(limits: Limits, slots: [Slot], slot: Slot, matched: Match) -> Bool {
  cause = matched.cause else return matched.diameter == slot.ceiling
  other = slots.get(cause.neighbor) else return false
  excess = matched.diameter - other.ceiling
  matched.diameter < slot.ceiling
    and is_at_limit(limits, cause.scope, slot.position, other.position, excess)
}

spec fn has_first_cause(limits: Limits, slots: [Slot], slot: Slot, matched: Match) -> Bool {
  cause = matched.cause else return true
  every j, other in slots {
    every scope: Scope {
      excess = matched.diameter - other.ceiling
      if is_at_limit(limits, scope, slot.position, other.position, excess) {
        wins_tie(cause, j, scope)
      }
    }
  }
}

// Returns the scope with the smallest limit among those that hold both wheels. That's usually the
// narrowest one, but nothing stops a depot from making a wider scope's limit tighter.
fn tightest_scope(limits: Limits, a: Position, b: Position) -> Scope {
  if a.bogie != b.bogie { return :vehicle }
  if a.axle == b.axle and limits.axle <= min(limits.bogie, limits.vehicle) { return :axle }
  if limits.bogie <= limits.vehicle { :bogie } else { :vehicle }
}

fn match_one(limits: Limits, slots: [Slot], slot: Slot) -> Match {
  claim is_explained(limits, slots, slot, result)
  claim has_first_cause(limits, slots, slot, result)
  claim every other in slots {
    is_allowed(limits, slot.position, other.position, result.diameter - other.ceiling)
  }

  var best = Match { diameter: slot.ceiling, cause: none }
  for neighbor, other in slots {
    scope = tightest_scope(limits, slot.position, other.position)

    // Subtracting can't overflow, however large the limit is.
    if best.diameter - other.ceiling > limits.of(scope) {
      best = Match { diameter: other.ceiling + limits.of(scope), cause: Cause { neighbor, scope } }
    }
  }

  best
}

// Returns a match for each slot, in the same order.
pub fn match_all(limits: Limits, slots: [Slot]) -> List<Match> {
  claim result.size == slots.size
  claim every i in 0..slots.size { is_explained(limits, slots, slots[i], result[i]) }
  claim every i in 0..slots.size { has_first_cause(limits, slots, slots[i], result[i]) }
  claim every i in 0..slots.size {
    every j in 0..slots.size {
      is_allowed(
        limits,
        slots[i].position,
        slots[j].position,
        result[i].diameter - result[j].diameter,
      )
    }
  }

  // The wheel that's named as a cause began the chain: nothing holds it down in turn.
  claim every matched in result {
    if matched.cause is some(cause) { result[cause.neighbor].cause is none }
  }

  slots.map(slot => match_one(limits, slots, slot))
}
