import random
import ./fixtures { largest_size }
import ./wheel

const usual = Limits { axle: 1, bogie: 5, vehicle: 12 }

fn even(choice: Choice, diameter: Length) -> Candidate {
  Candidate { choice, left: diameter, right: diameter }
}

fn choices_for(problem: Problem) -> List<Choice>? {
  (try problem.cheapest()).sorted_by(pick => pick.axle).map(pick => pick.choice)
}

test "a spare goes to the bogie that it matches, and not to the first that could use it" {
  spares: List<Candidate> = [even(:spare(0), 866), even(:spare(1), 875), even(:new, 920)]
  axles: List<Axle> = [
    Axle { bogie: "A", candidates: spares },
    Axle { bogie: "B", candidates: spares },
    Axle { bogie: "A", candidates: [even(:keep, 870)] },
    Axle { bogie: "B", candidates: [even(:keep, 862)] },
  ]
  expect choices_for(Problem { limits: usual, change_cost: 0, axles })
    == [:spare(1), :spare(0), :keep, :keep]
}

test "two axles are changed together, though changing either alone saves nothing" {
  small = Axle { bogie: "A", candidates: [even(:keep, 850), even(:new, 920)] }
  large = Axle { bogie: "B", candidates: [even(:keep, 920)] }
  axles: List<Axle> = [small, small, large]
  expect choices_for(Problem { limits: usual, change_cost: 57.99, axles }) == [:new, :new, :keep]
  expect choices_for(Problem { limits: usual, change_cost: 58, axles }) == [:keep, :keep, :keep]
}

test "two axles can't share the only spare" {
  axle = Axle { bogie: "A", candidates: [even(:spare(0), 900)] }
  expect choices_for(Problem { limits: usual, change_cost: 0, axles: [axle, axle] }) is none
}

test "the largest sizes don't overflow" {
  huge = largest_size
  limits = Limits { axle: each(0, huge), bogie: each(0, huge), vehicle: each(0, huge) }
  axles: List<Axle> = [
    Axle { bogie: "A", candidates: [even(:keep, 0)] },
    Axle { bogie: "A", candidates: [even(:spare(0), huge), even(:new, 0)] },
    Axle { bogie: "B", candidates: [even(:new, huge)] },
  ]
  is_free = limits.bogie == huge and limits.vehicle == huge
  expect choices_for(Problem { limits, change_cost: huge, axles })
    == [:keep, if is_free { :spare(0) } else { :new }, :new]
}

// The matching that the planner does, on one candidate for each axle.
fn cost_and_changes(problem: Problem, chosen: [Candidate]) -> (Int, Int) {
  var slots = List<matching.Slot>()
  for i, candidate in chosen {
    for (side, ceiling) in [
      (wheel.Side.left, candidate.left),
      (wheel.Side.right, candidate.right),
    ] {
      position = wheel.Position { bogie: problem.axles[i].bogie, axle: "{i}", side }
      slots.push(matching.Slot { position, ceiling })
    }
  }

  left_on = matching.match_all(problem.limits, slots).sum(matched => matched.diameter.units)
  changes = chosen.count(candidate => candidate.choice is not :keep)
  (slots.sum(slot => slot.ceiling.units) - left_on + changes * problem.change_cost.units, changes)
}

// The combinations are made in order of preference, and `min_by` takes the first of equals.
fn try_everything(problem: Problem) -> List<Choice>? {
  var combinations: List<List<Candidate>> = [[]]
  for axle in problem.axles {
    combinations = combinations.flat_map(chosen => {
      axle.candidates
        .filter(next => next.choice is not :spare(_) or not chosen.has(next))
        .map(next => chosen + [next])
    })
  }

  (try combinations.min_by(chosen => cost_and_changes(problem, chosen))).map(
    candidate => candidate.choice
  )
}

fn below(edit rng: random.Rng, count: Int) -> Length { length.Millimeters.units(rng.below(count)) }

fn random_candidate(edit rng: random.Rng, choice: Choice, spread: Int) -> Candidate {
  base = below(edit rng, spread)
  Candidate { choice, left: base + below(edit rng, 4), right: base + below(edit rng, 4) }
}

// Sizes are few hundredths apart, so ties are common. Fewer axles leave time for more spares.
fn random_problem(seed: u32) -> Problem {
  var rng = random.new(seed)
  axle_count = 1 + rng.below(6)
  bogie_count = 1 + rng.below(axle_count)
  spread = [1, 4, 10, 30][rng.below(4)]
  spare_count = [30, 20, 10, 6, 5, 4][axle_count - 1] - rng.below(3)
  others = List.filled_by(spare_count, i => random_candidate(edit rng, :spare(i), spread))
    + [even(:new, below(edit rng, 2 * spread + 8))]
  Problem {
    limits: Limits {
      axle: below(edit rng, 4),
      bogie: below(edit rng, 6),
      vehicle: below(edit rng, 12),
    },
    change_cost: below(edit rng, 5),
    axles: List.filled_by(axle_count, _ => {
      kept: List<Candidate> = [random_candidate(edit rng, :keep, spread)]
      candidates = [kept, others, kept + others][rng.below(3)]
      Axle { bogie: "{rng.below(bogie_count)}", candidates }
    }),
  }
}

test "the choice is the one that trying every combination finds" (seed: u32) {
  problem = random_problem(seed)
  expect choices_for(problem) == try_everything(problem)
}

test "it's the same on 1,000 vehicles of every shape" {
  set_time_limit(120s)
  for seed in 0..1000 {
    problem = random_problem(u32(seed))
    expect choices_for(problem) == try_everything(problem)
  }
}
