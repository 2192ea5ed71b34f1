// Decides which of a vehicle's wheelsets to change, and what to fit in their place.
//
// This pairs the wheels into axles, and lists each axle's candidates. It builds on wheelset_search,
// which finds the cheapest of those, and that in turn builds on search_shortlists.
import ./depot { Rules, is_scrap }
import ./length { Length, Millimeters }
import ./likeness { are_like_stocks, are_like_vehicles }
import ./matching { is_allowed }
import ./search_shortlists { Pick, are_same_spare, changes_in, cost_of, is_no_worse }
import ./stock { Choice, Spare, max_axles }
import ./wear
import ./wheel { Figures, Wheel, are_partners, has_whole_axles }
import ./wheelset_search {
  Axle, Candidate, Problem, are_matched, has_axle, is_offered, is_rival, is_sound, is_turned_from,
}

part proofs/wheelsets

// Where an axle's two wheels are in the measurements.
data Pair { left: Size, right: Size }

// Returns the axles in the order in which they first appear.
fn pair_wheels(wheels: [Wheel]) -> List<Pair> {
  proved require has_whole_axles(wheels)
  claim are_the_axles(wheels, result)

  // This fixes the pairs' order too. `same_choice` needs that, to show that a skim which the
  // flange's cut covers can't change how a tie is broken.
  claim result == pairs_before(wheels, wheels.size)

  var pairs = List<Pair>()
  for i, wheel in wheels {
    invariant every pair in pairs { is_axle(wheels, pair) and (pair.left < i or pair.right < i) }
    invariant are_separate(pairs)
    invariant every k in 0..i { is_paired(pairs, k) }

    partner = wheel.position.partner()
    j = wheels.find_where(other => other.position == partner) else panic("every axle is whole")
    if i < j {
      pairs.push(
        if partner.side is :right { Pair { left: i, right: j } } else { Pair { left: j, right: i } }
      )
    }
  }

  pairs
}

// Returns none if the spare can never be fitted.
fn spare_candidate(rules: Rules, spare: Spare, index: Size) -> Candidate? {
  claim (result is not none)
    == (can_be_fitted(rules, spare.left) and can_be_fitted(rules, spare.right))

  if not rules.covers(spare.left.wear) or not rules.covers(spare.right.wear) { return none }
  Candidate {
    choice: :spare(index),
    left: try rules.restored(spare.left),
    right: try rules.restored(spare.right),
  }
}

fn replacements(rules: Rules, spares: [Spare]) -> List<Candidate> {
  claim are_replacements(rules, spares, spares.size, result)

  // This fixes the exact list. `same_choice` needs that, to show that a spare's skim changes
  // nothing if its flange's cut covers it.
  claim result == replacements_before(rules, spares, spares.size)

  var candidates: List<Candidate> = [
    Candidate { choice: :new, left: rules.replacement, right: rules.replacement },
  ]
  for index, spare in spares {
    if spare_candidate(rules, spare, index) is some(candidate) { candidates.push(candidate) }
  }

  candidates
}

// Returns none if either wheel is condemned.
fn kept_candidate(rules: Rules, left: Wheel, right: Wheel) -> Candidate? {
  claim (result is none) == (is_scrap(rules, left) or is_scrap(rules, right))

  Candidate {
    choice: :keep,
    left: try rules.restored(left.figures),
    right: try rules.restored(right.figures),
  }
}

fn candidates_for(rules: Rules, spares: [Spare], left: Wheel, right: Wheel) -> List<Candidate> {
  proved require left.position.side is :left and right.position.side is :right
  claim are_candidates(rules, spares, left, right, result)

  kept = kept_candidate(rules, left, right) else return replacements(rules, spares)
  if rules.change_cost is none { [kept] } else { [kept] + replacements(rules, spares) }
}

fn problem_for(rules: Rules, spares: [Spare], wheels: [Wheel], pairs: [Pair]) -> Problem {
  proved require are_the_axles(wheels, pairs) and pairs.size <= max_axles
  claim is_problem_for(rules, spares, wheels, pairs, result)
  claim every k, pair in pairs {
    (left, right) = (wheels[pair.left], wheels[pair.right])
    result.axles[k].candidates == candidates_for(rules, spares, left, right)
  }

  axles = pairs.map(pair => {
    (left, right) = (wheels[pair.left], wheels[pair.right])
    Axle { bogie: left.position.bogie, candidates: candidates_for(rules, spares, left, right) }
  })

  Problem { limits: rules.limits, change_cost: rules.change_cost else 0, axles }
}

fn by_wheel(wheels: [Wheel], pairs: [Pair], picks: [Pick]) -> List<Choice> {
  proved require are_the_axles(wheels, pairs) and has_each_axle_once(pairs, picks)
  claim result.size == wheels.size and has_choices(pairs, picks, result)

  var choices = List.filled(wheels.size, Choice.keep)
  for pick in picks {
    choices[pairs[pick.axle].left] = pick.choice
    choices[pairs[pick.axle].right] = pick.choice
  }

  choices
}

// Returns the choice for each wheel's axle, in the order of the wheels.
pub fn choose(rules: Rules, spares: [Spare], wheels: [Wheel]) -> List<Choice> {
  proved require has_whole_axles(wheels) and wheels.size <= 2 * max_axles
  claim terminates
  claim never panics
  claim is_allowed_choice(rules, spares, wheels, result)

  // Once the wheels are turned no more than they have to be, no other plan is cheaper.
  claim every diameters: List<Length> {
    if wastes_nothing(rules, spares, wheels, result, diameters) {
      is_cheapest(rules, spares, wheels, result, diameters)
    }
  }

  pairs = pair_wheels(wheels)
  proof two_wheels_to_an_axle(wheels, pairs)
  problem = problem_for(rules, spares, wheels, pairs)
  proof some_plan_exists(rules, spares, wheels, pairs, problem)
  picks = problem.cheapest() else panic("any axle can be kept or given a new wheelset")
  choices = by_wheel(wheels, pairs, picks)
  proof picks_are_a_plan(rules, spares, wheels, pairs, problem, picks, choices)
  proof picks_are_cheapest(rules, spares, wheels, pairs, problem, picks, choices)
  choices
}

// The terms that `choose`'s claims use. A plan has a choice and a final diameter for each wheel.

pub spec fn can_be_fitted(rules: Rules, figures: Figures) -> Bool {
  wear.diameter_lost(rules.wear_table, figures.wear) is some(loss)
    and figures.diameter - loss >= rules.minimum
    and figures.diameter - figures.skim >= rules.minimum
}

// Whether the axle with these two wheels may have this wheelset.
pub spec fn may_have(rules: Rules, spares: [Spare], a: Wheel, b: Wheel, choice: Choice) -> Bool {
  must_change = is_scrap(rules, a) or is_scrap(rules, b)
  may_change = must_change or rules.change_cost is not none
  match choice {
    :keep => not must_change
    :new => may_change
    :spare(index) => may_change
      and index < spares.size
      and can_be_fitted(rules, spares[index].left)
      and can_be_fitted(rules, spares[index].right)
  }
}

// Wheelsets are changed whole, and no spare is fitted twice.
pub spec fn is_allowed_choice(
  rules: Rules,
  spares: [Spare],
  wheels: [Wheel],
  choices: [Choice],
) -> Bool {
  choices.size == wheels.size and every i, a in wheels {
    every j, b in wheels {
      if are_partners(a.position, b.position) {
        choices[i] == choices[j] and may_have(rules, spares, a, b, choices[i])
      } else {
        i == j or not are_same_spare(choices[i], choices[j])
      }
    }
  }
}

// The diameter of what ends up in this wheel's place, less what its flange or its tread needs.
pub spec fn restored_size(
  rules: Rules,
  spares: [Spare],
  wheel: Wheel,
  choice: Choice,
) -> Millimeters {
  match choice {
    :keep => wheel.figures.diameter - max(rules.flange_loss(wheel.figures.wear), wheel.figures.skim)
    :new => rules.replacement
    :spare(index) => {
      spare = spares.get(index) else return 0
      fitted = if wheel.position.side is :left { spare.left } else { spare.right }
      fitted.diameter - max(rules.flange_loss(fitted.wear), fitted.skim)
    }
  }
}

// These diameters restore every flange, clear every tread, and keep every limit.
pub spec fn is_sound_turning(
  rules: Rules,
  spares: [Spare],
  wheels: [Wheel],
  choices: [Choice],
  diameters: [Length],
) -> Bool {
  choices.size == wheels.size and diameters.size == wheels.size and every i, a in wheels {
    diameters[i] <= restored_size(rules, spares, a, choices[i]) and every j, b in wheels {
      is_allowed(rules.limits, a.position, b.position, diameters[i] - diameters[j])
    }
  }
}

pub spec fn wastes_nothing(
  rules: Rules,
  spares: [Spare],
  wheels: [Wheel],
  choices: [Choice],
  diameters: [Length],
) -> Bool {
  diameters.size == wheels.size and every rival: List<Length> {
    if is_sound_turning(rules, spares, wheels, choices, rival) {
      every i in 0..wheels.size { rival[i] <= diameters[i] }
    }
  }
}

// An axle's change is counted at its left wheel.
pub spec fn change_at(wheels: [Wheel], choices: [Choice], i: Int) -> Int {
  if wheels.get(i) is some(wheel) and wheel.position.side is :left and choices.get(i) != :keep {
    1
  } else {
    0
  }
}

// The metal that's cut for matching in one wheel's place, and the cost of any change, in
// hundredths.
pub spec fn cost_at(
  rules: Rules,
  spares: [Spare],
  wheels: [Wheel],
  choices: [Choice],
  diameters: [Length],
  i: Int,
) -> Int {
  if not (0 <= i < wheels.size and i < choices.size and i < diameters.size) { return 0 }
  work = if change_at(wheels, choices, i) == 1 { (rules.change_cost else 0).units } else { 0 }
  restored_size(rules, spares, wheels[i], choices[i]).units - diameters[i].units + work
}

pub spec fn total_cost(
  rules: Rules,
  spares: [Spare],
  wheels: [Wheel],
  choices: [Choice],
  diameters: [Length],
) -> Int {
  range_list(0, wheels.size).sum(i => cost_at(rules, spares, wheels, choices, diameters, i))
}

pub spec fn total_changes(wheels: [Wheel], choices: [Choice]) -> Int {
  range_list(0, wheels.size).sum(i => change_at(wheels, choices, i))
}

// Every allowed plan costs more than this one, or else the same with at least as many changes.
pub spec fn is_cheapest(
  rules: Rules,
  spares: [Spare],
  wheels: [Wheel],
  choices: [Choice],
  diameters: [Length],
) -> Bool {
  opaque
  cost = total_cost(rules, spares, wheels, choices, diameters)
  every rival: List<Choice> {
    every turned: List<Length> {
      if is_allowed_choice(rules, spares, wheels, rival)
          and is_sound_turning(rules, spares, wheels, rival, turned) {
        rival_cost = total_cost(rules, spares, wheels, rival, turned)
        cost < rival_cost
          or (cost == rival_cost and total_changes(wheels, choices) <= total_changes(wheels, rival))
      }
    }
  }
}
