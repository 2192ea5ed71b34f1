fn pick_of(axle: AxleNumber, choice: Choice, cost: Cost = 0) -> Pick {
  Pick { axle, choice, left: 900, right: 900, cost }
}

fn singles(axle: AxleNumber, offers: [(Choice, Cost)]) -> List<Selection> {
  offers.map(((choice, cost)) => Selection([pick_of(axle, choice, cost)]))
}

fn choices_in(selection: Selection?) -> List<Choice> {
  (selection else panic("there's no selection")).picks.map(pick => pick.choice)
}

test "cost comes first, then fewer changes, and then each axle's preference in turn" {
  // The second axle's pick is listed first, as it is if bogies are interleaved in the file.
  worst_first: List<(Choice, Choice, Cost)> = [
    (:keep, :keep, 1),
    (:new, :spare(0), 0),
    (:spare(1), :spare(0), 0),
    (:spare(0), :new, 0),
    (:spare(0), :spare(199), 0),
    (:spare(0), :keep, 0),
    (:keep, :new, 0),
    (:keep, :keep, 0),
  ]
  selections = worst_first.map(((a, b, cost)) => Selection([pick_of(1, b), pick_of(0, a, cost)]))
  for i, later in selections {
    for j, earlier in selections { expect later.beats(earlier) == (i > j) }
  }
}

test "an axle gives up its best spare to one that needs it more" {
  first = singles(0, [(:spare(0), 0), (:spare(1), 1), (:new, 50)])
  second = singles(1, [(:spare(0), 0), (:spare(1), 9), (:new, 50)])
  expect choices_in(best(combine(first, second, 2), [])) == [:spare(1), :spare(0)]
}

test "new wheelsets never run out" {
  both = combine(singles(0, [(:new, 0)]), singles(1, [(:new, 0)]), 2)
  expect choices_in(best(both, [])) == [:new, :new]
}

test "one axle's shortlist has a spare for each axle of the vehicle" {
  offers = List.filled_by(200, i => (Choice.spare(i), Cost(199 - i)))
  expect shortlist(singles(0, offers), 3).map(kept => kept.picks[0].choice)
    == [:spare(199), :spare(198), :spare(197)]
}

type SpareNumber = Int where 0 <= it <= 5
type Taken = List<SpareNumber> where it.size <= 4

test "whatever the other axles take, a shortlist has the best selection that's left" (
  pairs: List<(SpareNumber, SpareNumber, u8)>,
  others: Taken,
) {
  selections = pairs.map(((a, b, cost)) => {
    Selection([pick_of(0, :spare(a), cost % 4), pick_of(1, :spare(b))])
  })

  taken = others.map(index => pick_of(2, :spare(index)))
  expect best(shortlist(selections, 2 + taken.size), taken) == best(selections, taken)
}
