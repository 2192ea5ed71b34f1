import ./fixtures { largest_size, skimmed_vehicle, stock_of, usual_rules, vehicle }

// Returns what happens to each wheel, and the cut on the wheel that ends up in its place.
fn actions(
  measurements: [(Length, Length)],
  rules: Rules = usual_rules(),
) -> List<(Action, Length)> {
  plan(rules, vehicle(measurements)).map(entry => (entry.action, entry.cut))
}

test "a worn flange forces cuts on healthy neighbors" {
  expect actions([(900, 6), (900, 0), (900, 0), (890, 0), (900, 0), (898, 1)])
    == [(:keep, 14), (:keep, 13), (:keep, 9), (:keep, 0), (:keep, 2), (:keep, 0)]
}

test "if a flange and a neighbor ask for the same cut, the flange is the reason" {
  expect plan(usual_rules(), vehicle([(893, 0), (900, 3)]))[1]
    is Entry { action: :keep, cut: 6, cause: none, .. }
}

test "a wheel may end exactly on the minimum, and no lower" {
  expect actions([(846, 3), (846, 0)]) == [(:keep, 6), (:keep, 5)]
  expect actions([(845.99, 3), (846, 0)]) == [(:condemn, 73), (:keep, 0)]
}

test "a wheel that's already too small is condemned, even with no wear" {
  expect actions([(839.99, 0), (840, 0)]) == [(:condemn, 79), (:keep, 0)]
}

test "a flange that needs more than the whole wheel condemns it" {
  expect actions([(5, 6), (900, 0)]) == [(:condemn, 19), (:keep, 0)]
}

test "a condemned wheel forces no cut on its neighbors" {
  expect actions([(841, 6), (850, 0), (850, 0), (850, 0)])
    == [(:condemn, 69), (:keep, 0), (:keep, 0), (:keep, 0)]
}

test "if every wheel is condemned, the replacements go on uncut" {
  expect actions([(800, 0), (841, 6)]) == [(:condemn, 0), (:condemn, 0)]
}

test "a small replacement holds its neighbors down" {
  rules = Rules { ..usual_rules(), replacement: 845 }
  expect actions([(841, 6), (850, 0)], rules) == [(:condemn, 0), (:keep, 4)]
}

test "wear beyond the table gives no plan, if the wheel might be worth keeping" {
  wheels = vehicle([(900, 0), (900, 6.01)])
  expect plan(usual_rules(), wheels) fails WearBeyondTable {
    wheel: Wheel { figures: Figures { wear: 6.01, .. }, .. },
  }
}

test "wear beyond the table condemns a wheel only if the last row would" {
  expect actions([(853.99, 6.01), (900, 0)]) == [(:condemn, 19), (:keep, 0)]
  expect actions([(854, 6.01), (900, 0)]) fails WearBeyondTable { .. }
}

fn actions_with(
  spares: [(Length, Length)],
  measurements: [(Length, Length)],
) -> List<(Action, Length)> {
  plan(usual_rules(), vehicle(measurements), stock_of(spares))
    .map(entry => (entry.action, entry.cut))
}

test "a spare is turned like any other wheel, the way round that it's listed" {
  expect actions_with([(860, 3), (857, 0)], [(839, 0), (900, 0), (860, 0), (859, 0)])
    == [(:condemn, 6), (:remove, 2), (:keep, 1), (:keep, 0)]
}

test "with a stock, wear beyond the table gives no plan unless the wheel or its partner is scrap" {
  expect actions_with([], [(900, 6.01), (839, 0)]) == [(:remove, 0), (:condemn, 0)]
  expect actions([(900, 6.01), (839, 0)]) fails WearBeyondTable { .. }

  rules = Rules { ..usual_rules(), change_cost: 0 }
  expect plan(
    rules,
    vehicle([(900, 6.01), (900, 0), (839, 0), (839, 0)]),
    stock_of([]),
  ) fails WearBeyondTable { .. }
}

test "with a stock, a vehicle may have six axles and no more, whatever its wear" {
  expect actions_with([], List.filled(12, (900, 0))).size == 12
  expect actions_with([], List.filled(14, (900, 7))) fails TooManyAxles { count: 7 }
}

fn skimmed_actions(
  measurements: [(Length, Length, Length)],
  stock: Stock? = none,
) -> List<(Action, Length)> {
  plan(usual_rules(), skimmed_vehicle(measurements), stock).map(entry => (entry.action, entry.cut))
}

test "one cut restores the flange and clears the tread" {
  expect skimmed_actions([(900, 3, 5.99), (900, 3, 6.01), (900, 0, 0.5), (890, 0, 0)])
    == [(:keep, 6), (:keep, 6.01), (:keep, 9), (:keep, 0)]
}

test "a skim may take a wheel exactly to the minimum, and any more condemns it" {
  expect skimmed_actions([(842, 0, 2), (842, 0, 0)]) == [(:keep, 2), (:keep, 1)]
  skim: Length = each(2.01, largest_size)
  expect skimmed_actions([(842, 0, skim), (842, 0, 0)]) == [(:condemn, 77), (:keep, 0)]
  expect skimmed_actions([(842, 0, skim), (842, 0, 1)], stock_of([]))
    == [(:condemn, 0), (:remove, 0)]
}

test "a skim settles wear beyond the table only by condemning the wheel or its wheelset" {
  expect skimmed_actions([(900, 6.01, 60), (900, 0, 0)]) fails WearBeyondTable { .. }
  expect skimmed_actions([(900, 6.01, 60.01), (900, 0, 0)]) == [(:condemn, 19), (:keep, 0)]
  expect skimmed_actions([(900, 6.01, 0), (900, 0, 60.01)], stock_of([]))
    == [(:remove, 0), (:condemn, 0)]
}
