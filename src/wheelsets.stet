// Decides which of a vehicle's wheelsets to change, and what to fit in their place.
import ./choosing { Axle, Candidate, Problem }
import ./depot { Rules }
import ./selection { Choice, max_axles }
import ./stock { Spare }
import ./wheel { Wheel, has_whole_axles }

// Where an axle's two wheels are in the measurements.
data Pair { left: Size, right: Size }

// Returns the axles in the order in which they first appear.
fn pair_up(wheels: [Wheel]) -> List<Pair> {
  var pairs = List<Pair>()
  for i, wheel in wheels {
    partner = wheel.position.partner()
    j = wheels.find_where(other => other.position == partner) else panic("every axle is whole")
    if i < j {
      pairs.push(
        if partner.side is :right { Pair { left: i, right: j } } else { Pair { left: j, right: i } }
      )
    }
  }

  pairs
}

// Returns none if the spare can never be fitted.
fn spare_candidate(rules: Rules, spare: Spare, index: Size) -> Candidate? {
  if not rules.covers(spare.left.wear) or not rules.covers(spare.right.wear) { return none }
  Candidate {
    choice: :spare(index),
    left: try rules.restored(spare.left.diameter, spare.left.wear),
    right: try rules.restored(spare.right.diameter, spare.right.wear),
  }
}

fn replacements(rules: Rules, spares: [Spare]) -> List<Candidate> {
  var candidates: List<Candidate> = [
    Candidate { choice: :new, left: rules.replacement, right: rules.replacement },
  ]
  for index, spare in spares {
    if spare_candidate(rules, spare, index) is some(candidate) { candidates.push(candidate) }
  }

  candidates
}

// Returns none if either wheel is condemned.
fn kept_candidate(rules: Rules, left: Wheel, right: Wheel) -> Candidate? {
  Candidate {
    choice: :keep,
    left: try rules.restored(left.diameter, left.wear),
    right: try rules.restored(right.diameter, right.wear),
  }
}

fn candidates_for(rules: Rules, spares: [Spare], left: Wheel, right: Wheel) -> List<Candidate> {
  kept = kept_candidate(rules, left, right) else return replacements(rules, spares)
  if rules.change_cost is none { [kept] } else { [kept] + replacements(rules, spares) }
}

fn problem_for(rules: Rules, spares: [Spare], wheels: [Wheel], pairs: [Pair]) -> Problem {
  axles = pairs.map(pair => {
    (left, right) = (wheels[pair.left], wheels[pair.right])
    Axle { bogie: left.position.bogie, candidates: candidates_for(rules, spares, left, right) }
  })

  Problem { limits: rules.limits, change_cost: rules.change_cost else 0, axles }
}

// Returns the choice for each wheel's axle, in the order of the wheels.
pub fn choose(rules: Rules, spares: [Spare], wheels: [Wheel]) -> List<Choice> {
  proved require has_whole_axles(wheels) and wheels.size <= 2 * max_axles

  pairs = pair_up(wheels)
  picks = problem_for(rules, spares, wheels, pairs).cheapest()
    else panic("any axle can be kept or given a new wheelset")
  var choices = List.filled(wheels.size, Choice.keep)
  for pick in picks {
    choices[pairs[pick.axle].left] = pick.choice
    choices[pairs[pick.axle].right] = pick.choice
  }

  choices
}
