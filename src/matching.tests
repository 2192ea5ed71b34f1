import ./fixtures { largest_size, position_at }

const usual = Limits { axle: 1, bogie: 5, vehicle: 12 }

fn slots_of(ceilings: [Length]) -> List<Slot> {
  List.filled_by(ceilings.size, i => Slot { position: position_at(i), ceiling: ceilings[i] })
}

fn diameters(limits: Limits, ceilings: [Length]) -> List<Length> {
  match_all(limits, slots_of(ceilings)).map(matched => matched.diameter)
}

test "one small wheel pulls down its axle, its bogie and the vehicle" {
  matches = match_all(usual, slots_of([900, 870, 900, 874, 900, 881.5]))
  expect matches == [
    Match { diameter: 871, cause: Cause { neighbor: 1, scope: :axle } },
    Match { diameter: 870, cause: none },
    Match { diameter: 875, cause: Cause { neighbor: 1, scope: :bogie } },
    Match { diameter: 874, cause: none },
    Match { diameter: 882, cause: Cause { neighbor: 1, scope: :vehicle } },
    Match { diameter: 881.5, cause: none },
  ]
}

test "a difference that's exactly the limit needs no cut" {
  expect match_all(usual, slots_of([900, 899]))[0] == Match { diameter: 900, cause: none }
  expect diameters(usual, [900.01, 899]) == [900, 899]
}

test "a wider scope's limit applies on an axle, if it's tighter" {
  expect match_all(Limits { axle: 9, bogie: 2, vehicle: 3 }, slots_of([900, 890]))[0]
    == Match { diameter: 892, cause: Cause { neighbor: 1, scope: :bogie } }
  expect match_all(Limits { axle: 9, bogie: 4, vehicle: 3 }, slots_of([900, 890]))[0]
    == Match { diameter: 893, cause: Cause { neighbor: 1, scope: :vehicle } }
}

test "of equal limits, the narrowest scope that holds both wheels is named" {
  (axle, bogie, vehicle, expected): (Length, Length, Length, [Scope; 3]) = each(
    (2, 2, 2, [:axle, :bogie, :vehicle]),
    (2, 2, 3, [:axle, :bogie, :vehicle]),
    (2, 3, 2, [:axle, :vehicle, :vehicle]),
    (3, 2, 2, [:bogie, :bogie, :vehicle]),
  )
  matches = match_all(Limits { axle, bogie, vehicle }, slots_of([890, 900, 900, 900, 900, 900]))
  for i, wheel in [1, 2, 4] {
    expect matches[wheel].cause == Cause { neighbor: 0, scope: expected[i] }
  }
}

test "of two neighbors that force the same cut, the earlier is named, whatever its scope" {
  expect match_all(usual, slots_of([890, 890, 900, 894]))[2]
    == Match { diameter: 895, cause: Cause { neighbor: 0, scope: :bogie } }
  expect match_all(usual, slots_of([900, 894, 890, 890]))[0]
    == Match { diameter: 895, cause: Cause { neighbor: 1, scope: :axle } }
}

test "a neighbor that's held down itself isn't named, even if it's earlier" {
  expect match_all(Limits { ..usual, axle: 0 }, slots_of([900, 890, 900, 900]))[2]
    == Match { diameter: 895, cause: Cause { neighbor: 1, scope: :bogie } }
}

test "the largest limits don't overflow" {
  huge = largest_size
  expect diameters(Limits { axle: huge, bogie: huge, vehicle: huge }, [huge, 0, 900])
    == [huge, 0, 900]
}

type SmallLength = Length where it <= 0.4

// Shaves 0.01 mm off any wheel that breaks a limit, until none does.
fn shave_until_matched(limits: Limits, ceilings: [Length]) -> List<Length> {
  var sizes = copy ceilings, changed = true
  while changed {
    changed = false
    for a in 0..sizes.size {
      for b in 0..sizes.size {
        excess = sizes[a] - sizes[b]
        if excess > limits.vehicle
            or (a / 4 == b / 4 and excess > limits.bogie)
            or (a / 2 == b / 2 and excess > limits.axle) {
          sizes[a] -= 0.01
          changed = true
        }
      }
    }
  }

  sizes
}

test "one pass gives the same diameters as following each cut through" (
  axle: SmallLength,
  bogie: SmallLength,
  vehicle: SmallLength,
  sizes: List<SmallLength>,
) {
  limits = Limits { axle, bogie, vehicle }
  ceilings: List<Length> = sizes.map(size => size + 900)
  expect diameters(limits, ceilings) == shave_until_matched(limits, ceilings)
}
