// Why a plan for each wheel and a pick for each axle are the same thing, at the same cost.
part of wheelsets

spec fn is_axle(wheels: [Wheel], pair: Pair) -> Bool {
  pair.left < wheels.size
    and pair.right < wheels.size
    and wheels[pair.left].position.side is :left
    and are_partners(wheels[pair.left].position, wheels[pair.right].position)
}

spec fn holds_wheel(pair: Pair, i: Int) -> Bool { pair.left == i or pair.right == i }

spec fn is_paired(pairs: [Pair], i: Int) -> Bool {
  any pair in pairs { holds_wheel(pair, i) }
}

spec fn are_separate(pairs: [Pair]) -> Bool {
  every i, a in pairs {
    a.left != a.right and every j, b in pairs {
      i == j or not (holds_wheel(a, b.left) or holds_wheel(a, b.right))
    }
  }
}

spec fn are_the_axles(wheels: [Wheel], pairs: [Pair]) -> Bool {
  has_whole_axles(wheels)
    and every pair in pairs { is_axle(wheels, pair) }
    and are_separate(pairs)
    and every i in 0..wheels.size { is_paired(pairs, i) }
}

// A sum over the wheels can be added up axle by axle.
proof fn sum_by_pairs(pairs: [Pair], by_pair: [Int], by_wheel: [Int]) {
  require are_separate(pairs) and by_pair.size == pairs.size
  require every k, pair in pairs {
    pair.left < by_wheel.size
      and pair.right < by_wheel.size
      and by_pair[k] == by_wheel[pair.left] + by_wheel[pair.right]
  }

  require every i in 0..by_wheel.size { by_wheel[i] == 0 or is_paired(pairs, i) }
  claim by_pair.sum() == by_wheel.sum()
  decreases pairs.size

  if pairs.last() is some(last) {
    rest = by_wheel.with_item_at(last.left, 0).with_item_at(last.right, 0)
    sum_by_pairs(pairs[..pairs.size - 1], by_pair[..pairs.size - 1], rest)
  }
}

proof fn two_wheels_to_an_axle(wheels: [Wheel], pairs: [Pair]) {
  require are_the_axles(wheels, pairs)
  claim 2 * pairs.size == wheels.size

  sum_by_pairs(pairs, pairs.map(_ => 2), wheels.map(_ => 1))
}

// The problem that's given to the search.

spec fn is_replacement(rules: Rules, spares: [Spare], candidate: Candidate) -> Bool {
  match candidate.choice {
    :keep => false
    :new => candidate.left == rules.replacement and candidate.right == rules.replacement
    :spare(index) => spares.get(index) is some(spare)
      and can_be_fitted(rules, spare.left)
      and can_be_fitted(rules, spare.right)
      and candidate.left == spare.left.diameter - rules.own_cut(spare.left)
      and candidate.right == spare.right.diameter - rules.own_cut(spare.right)
  }
}

spec fn offers(candidates: [Candidate], choice: Choice) -> Bool {
  any candidate in candidates { candidate.choice == choice }
}

spec fn are_replacements(
  rules: Rules,
  spares: [Spare],
  count: Int,
  candidates: [Candidate],
) -> Bool {
  every candidate in candidates { is_replacement(rules, spares, candidate) }
    and offers(candidates, :new)
    and every index: Size {
      if index < count
          and spares.get(index) is some(spare)
          and can_be_fitted(rules, spare.left)
          and can_be_fitted(rules, spare.right) {
        offers(candidates, :spare(index))
      }
    }
}

spec fn are_candidates(
  rules: Rules,
  spares: [Spare],
  left: Wheel,
  right: Wheel,
  candidates: [Candidate],
) -> Bool {
  every candidate in candidates {
    may_have(rules, spares, left, right, candidate.choice)
      and candidate.left == restored_size(rules, spares, left, candidate.choice)
      and candidate.right == restored_size(rules, spares, right, candidate.choice)
  }
    and every choice: Choice {
      if may_have(rules, spares, left, right, choice) { offers(candidates, choice) }
    }
}

spec fn is_problem_for(
  rules: Rules,
  spares: [Spare],
  wheels: [Wheel],
  pairs: [Pair],
  problem: Problem,
) -> Bool {
  are_the_axles(wheels, pairs)
    and problem.limits == rules.limits
    and problem.change_cost == (rules.change_cost else 0)
    and problem.axles.size == pairs.size
    and every k, pair in pairs {
      problem.axles[k].bogie == wheels[pair.left].position.bogie
        and are_candidates(
          rules,
          spares,
          wheels[pair.left],
          wheels[pair.right],
          problem.axles[k].candidates,
        )
    }
}

// Picks and plans that say the same thing.

spec fn has_each_axle_once(pairs: [Pair], picks: [Pick]) -> Bool {
  every i, a in picks {
    a.axle < pairs.size and every j, b in picks { i == j or a.axle != b.axle }
  } and every axle in 0..pairs.size { has_axle(picks, axle) }
}

spec fn pair_of(pairs: [Pair], pick: Pick) -> Pair {
  pairs.get(pick.axle) else Pair { left: 0, right: 0 }
}

spec fn has_choices(pairs: [Pair], picks: [Pick], choices: [Choice]) -> Bool {
  every pick in picks {
    pair = pair_of(pairs, pick)
    choices.get(pair.left) == pick.choice and choices.get(pair.right) == pick.choice
  }
}

spec fn has_diameters(pairs: [Pair], picks: [Pick], diameters: [Length]) -> Bool {
  every pick in picks {
    pair = pair_of(pairs, pick)
    diameters.get(pair.left) == pick.left and diameters.get(pair.right) == pick.right
  }
}

proof fn picks_cover_wheels(wheels: [Wheel], pairs: [Pair], picks: [Pick]) {
  require are_the_axles(wheels, pairs) and has_each_axle_once(pairs, picks)
  claim are_the_axles(wheels, picks.map(pick => pair_of(pairs, pick)))

  picked = picks.map(pick => pair_of(pairs, pick))
  prove every k, pick in picks { picked[k] == pairs[pick.axle] }
}

proof fn same_score(
  rules: Rules,
  spares: [Spare],
  wheels: [Wheel],
  pairs: [Pair],
  problem: Problem,
  picks: [Pick],
  choices: [Choice],
  diameters: [Length],
) {
  require is_problem_for(rules, spares, wheels, pairs, problem) and has_each_axle_once(pairs, picks)
  require every pick in picks { is_offered(problem, pick) }
  require choices.size == wheels.size and diameters.size == wheels.size
  require has_choices(pairs, picks, choices) and has_diameters(pairs, picks, diameters)
  claim cost_of(picks) == total_cost(rules, spares, wheels, choices, diameters)
  claim changes_in(picks) == total_changes(wheels, choices)

  picked = picks.map(pick => pair_of(pairs, pick))
  picks_cover_wheels(wheels, pairs, picks)

  sum_by_pairs(
    picked,
    picks.map(pick => exact_cost(pick)),
    range_list(0, wheels.size).map(i => cost_at(rules, spares, wheels, choices, diameters, i)),
  )
  sum_by_pairs(
    picked,
    picks.map(pick => if pick.choice is :keep { 0 } else { 1 }),
    range_list(0, wheels.size).map(i => change_at(wheels, choices, i)),
  )
}

spec fn exact_cost(pick: Pick) -> Int { pick.cost }

// From a plan to picks.

spec fn is_plan(
  rules: Rules,
  spares: [Spare],
  wheels: [Wheel],
  choices: [Choice],
  diameters: [Length],
) -> Bool {
  is_allowed_choice(rules, spares, wheels, choices)
    and is_sound_turning(rules, spares, wheels, choices, diameters)
}

spec fn picks_for(
  rules: Rules,
  spares: [Spare],
  wheels: [Wheel],
  pairs: [Pair],
  problem: Problem,
  choices: [Choice],
  diameters: [Length],
  count: Int,
) -> [Pick] {
  require is_problem_for(rules, spares, wheels, pairs, problem)
    and is_plan(rules, spares, wheels, choices, diameters)
  require 0 <= count <= pairs.size
  claim result.size == count
    and every i, pick in result { pick.axle == i and is_offered(problem, pick) }
  claim has_choices(pairs, result, choices) and has_diameters(pairs, result, diameters)
  decreases count

  if count == 0 { return [] }
  picks_for(rules, spares, wheels, pairs, problem, choices, diameters, count - 1)
    + [pick_for(rules, spares, wheels, pairs, problem, choices, diameters, count - 1)]
}

spec fn pick_for(
  rules: Rules,
  spares: [Spare],
  wheels: [Wheel],
  pairs: [Pair],
  problem: Problem,
  choices: [Choice],
  diameters: [Length],
  axle: Int,
) -> Pick {
  opaque

  require is_problem_for(rules, spares, wheels, pairs, problem)
    and is_plan(rules, spares, wheels, choices, diameters)
  require 0 <= axle < pairs.size
  claim result.axle == axle and is_offered(problem, result)
  claim result.choice == choices[pairs[axle].left] and result.choice == choices[pairs[axle].right]
  claim result.left == diameters[pairs[axle].left] and result.right == diameters[pairs[axle].right]

  pair = pairs[axle]
  prove is_axle(wheels, pair) and offers(problem.axles[axle].candidates, choices[pair.left])
  Pick {
    axle,
    choice: choices[pair.left],
    left: diameters[pair.left],
    right: diameters[pair.right],
    cost: cost_at(rules, spares, wheels, choices, diameters, pair.left)
      + cost_at(rules, spares, wheels, choices, diameters, pair.right),
  }
}

proof fn other_axle(wheels: [Wheel], pairs: [Pair], a: Int, b: Int) {
  require are_the_axles(wheels, pairs) and 0 <= a < pairs.size and 0 <= b < pairs.size and a != b
  claim wheels[pairs[a].left].position.bogie != wheels[pairs[b].left].position.bogie
    or wheels[pairs[a].left].position.axle != wheels[pairs[b].left].position.axle
}

proof fn plan_is_a_rival(
  rules: Rules,
  spares: [Spare],
  wheels: [Wheel],
  pairs: [Pair],
  problem: Problem,
  choices: [Choice],
  diameters: [Length],
) {
  require is_problem_for(rules, spares, wheels, pairs, problem)
    and is_plan(rules, spares, wheels, choices, diameters)
  claim any rival: List<Pick> {
    is_rival(problem, rival)
      and cost_of(rival) == total_cost(rules, spares, wheels, choices, diameters)
      and changes_in(rival) == total_changes(wheels, choices)
  }

  picks = picks_for(rules, spares, wheels, pairs, problem, choices, diameters, pairs.size)
  prove is_paired(pairs, 0)
  prove every i, a in picks {
    every j, b in picks {
      are_matched(problem, a, b) and (i == j or not are_same_spare(a.choice, b.choice))
    }
  } by {
    prove is_axle(wheels, pairs[i]) and is_axle(wheels, pairs[j])
    if i != j { other_axle(wheels, pairs, i, j) }
  }

  prove is_rival(problem, picks)
  prove every axle in 0..pairs.size { has_axle(picks, axle) } by { prove picks[axle].axle == axle }
  same_score(rules, spares, wheels, pairs, problem, picks, choices, diameters)
}

// Keeping what can be kept is allowed, and turning every wheel down to nothing keeps every limit.
proof fn some_plan_exists(
  rules: Rules,
  spares: [Spare],
  wheels: [Wheel],
  pairs: [Pair],
  problem: Problem,
) {
  require is_problem_for(rules, spares, wheels, pairs, problem)
  claim any rival: List<Pick> { is_rival(problem, rival) }

  choices = wheels.map(wheel => least_change(rules, wheels, wheel))
  diameters = wheels.map(_ => nothing)

  plan_is_a_rival(rules, spares, wheels, pairs, problem, choices, diameters)
}

const nothing: Length = 0

spec fn least_change(rules: Rules, wheels: [Wheel], wheel: Wheel) -> Choice {
  has_scrap_partner = any other in wheels {
    are_partners(wheel.position, other.position) and is_scrap(rules, other)
  }

  if is_scrap(rules, wheel) or has_scrap_partner { :new } else { :keep }
}

// From picks to a plan.

spec fn place_of(pairs: [Pair], picks: [Pick], i: Int) -> Int {
  picks.find_where(pick => holds_wheel(pair_of(pairs, pick), i)) else 0
}

spec fn diameter_at(pairs: [Pair], picks: [Pick], i: Int) -> Length {
  pick = picks.get(place_of(pairs, picks, i)) else return 0
  if pair_of(pairs, pick).left == i { pick.left } else { pick.right }
}

spec fn diameters_in(wheels: [Wheel], pairs: [Pair], picks: [Pick]) -> [Length] {
  range_list(0, wheels.size).map(i => diameter_at(pairs, picks, i))
}

proof fn wheel_has_a_pick(wheels: [Wheel], pairs: [Pair], picks: [Pick], i: Int) {
  require are_the_axles(wheels, pairs) and has_each_axle_once(pairs, picks) and 0 <= i < wheels.size
  claim 0 <= place_of(pairs, picks, i) < picks.size
  claim holds_wheel(pair_of(pairs, picks[place_of(pairs, picks, i)]), i)

  picks_cover_wheels(wheels, pairs, picks)
}

proof fn two_wheels_agree(
  rules: Rules,
  spares: [Spare],
  wheels: [Wheel],
  pairs: [Pair],
  problem: Problem,
  picks: [Pick],
  choices: [Choice],
  i: Int,
  j: Int,
) {
  require is_problem_for(rules, spares, wheels, pairs, problem) and is_sound(problem, picks)
  require choices.size == wheels.size and has_choices(pairs, picks, choices)
  require 0 <= i < wheels.size and 0 <= j < wheels.size
  claim if are_partners(wheels[i].position, wheels[j].position) {
    choices[i] == choices[j] and may_have(rules, spares, wheels[i], wheels[j], choices[i])
  } else {
    i == j or not are_same_spare(choices[i], choices[j])
  }

  claim diameter_at(pairs, picks, i) <= restored_size(rules, spares, wheels[i], choices[i])
  claim is_allowed(
    rules.limits,
    wheels[i].position,
    wheels[j].position,
    diameter_at(pairs, picks, i) - diameter_at(pairs, picks, j),
  )

  wheel_has_a_pick(wheels, pairs, picks, i)
  wheel_has_a_pick(wheels, pairs, picks, j)
  (a, b) = (picks[place_of(pairs, picks, i)], picks[place_of(pairs, picks, j)])
  prove is_offered(problem, a) and are_matched(problem, a, b)
  prove is_axle(wheels, pairs[a.axle]) and is_axle(wheels, pairs[b.axle])
  prove choices[i] == a.choice and choices[j] == b.choice
}

proof fn picks_are_a_plan(
  rules: Rules,
  spares: [Spare],
  wheels: [Wheel],
  pairs: [Pair],
  problem: Problem,
  picks: [Pick],
  choices: [Choice],
) {
  require is_problem_for(rules, spares, wheels, pairs, problem) and is_sound(problem, picks)
  require choices.size == wheels.size and has_choices(pairs, picks, choices)
  claim is_plan(rules, spares, wheels, choices, diameters_in(wheels, pairs, picks))

  prove every i, a in wheels {
    every j, b in wheels {
      diameter_at(pairs, picks, i) <= restored_size(rules, spares, a, choices[i])
        and is_allowed(
          rules.limits,
          a.position,
          b.position,
          diameter_at(pairs, picks, i) - diameter_at(pairs, picks, j),
        )
        and if are_partners(a.position, b.position) {
          choices[i] == choices[j] and may_have(rules, spares, a, b, choices[i])
        } else {
          i == j or not are_same_spare(choices[i], choices[j])
        }
    }
  } by {
    two_wheels_agree(rules, spares, wheels, pairs, problem, picks, choices, i, j)
  }
}

proof fn picks_have_diameters(wheels: [Wheel], pairs: [Pair], picks: [Pick]) {
  require are_the_axles(wheels, pairs) and has_each_axle_once(pairs, picks)
  claim has_diameters(pairs, picks, diameters_in(wheels, pairs, picks))
}

proof fn larger_costs_less(
  rules: Rules,
  spares: [Spare],
  wheels: [Wheel],
  choices: [Choice],
  smaller: [Length],
  larger: [Length],
) {
  require smaller.size == wheels.size and larger.size == wheels.size
  require every i in 0..wheels.size { smaller[i] <= larger[i] }
  claim total_cost(rules, spares, wheels, choices, larger)
    <= total_cost(rules, spares, wheels, choices, smaller)
}

proof fn picks_are_cheapest(
  rules: Rules,
  spares: [Spare],
  wheels: [Wheel],
  pairs: [Pair],
  problem: Problem,
  picks: [Pick],
  choices: [Choice],
) {
  require is_problem_for(rules, spares, wheels, pairs, problem) and is_sound(problem, picks)
  require choices.size == wheels.size and has_choices(pairs, picks, choices)
  require every rival: List<Pick> {
    if is_rival(problem, rival) { is_no_worse(picks, rival) }
  }

  claim every diameters: List<Length> {
    if wastes_nothing(rules, spares, wheels, choices, diameters) {
      is_cheapest(rules, spares, wheels, choices, diameters)
    }
  }

  picked = diameters_in(wheels, pairs, picks)
  picks_are_a_plan(rules, spares, wheels, pairs, problem, picks, choices)
  picks_have_diameters(wheels, pairs, picks)
  same_score(rules, spares, wheels, pairs, problem, picks, choices, picked)
  prove every rival: List<Choice> {
    every turned: List<Length> {
      if is_plan(rules, spares, wheels, rival, turned) {
        rival_cost = total_cost(rules, spares, wheels, rival, turned)
        cost_of(picks) < rival_cost
          or (cost_of(picks) == rival_cost and changes_in(picks) <= total_changes(wheels, rival))
      }
    }
  } by {
    plan_is_a_rival(rules, spares, wheels, pairs, problem, rival, turned)
  }

  prove every diameters: List<Length> {
    if wastes_nothing(rules, spares, wheels, choices, diameters) {
      is_cheapest(rules, spares, wheels, choices, diameters)
    }
  } by {
    larger_costs_less(rules, spares, wheels, choices, picked, diameters)
  }
}

// Skims that the flanges' cuts cover make no difference to the choice.

// What `pair_wheels` has made of the first `count` wheels. Two runs of a loop can't be compared
// directly, but this and `replacements_before` can be, by induction.
spec fn pairs_before(wheels: [Wheel], count: Int) -> [Pair] {
  decreases count

  i = count - 1
  wheel = wheels.get(i) else return []
  earlier = pairs_before(wheels, i)
  partner = wheel.position.partner()
  j = wheels.find_where(other => other.position == partner) else return earlier

  // A list in the program has at most 2^48 items, so no real `j` is beyond that. But a spec's lists
  // have no limit, and the indexes have to fit in a Pair.
  if j <= i or j > 1 << 48 { return earlier }
  earlier
    + [if partner.side is :right { Pair { left: i, right: j } } else { Pair { left: j, right: i } }]
}

proof fn same_pairs(rules: Rules, a: [Wheel], b: [Wheel], count: Int) {
  require are_like_vehicles(rules, a, b)
  claim pairs_before(a, count) == pairs_before(b, count)
  decreases count

  if count > 0 { same_pairs(rules, a, b, count - 1) }
}

// What `replacements` has made of the first `count` spares.
spec fn replacements_before(rules: Rules, spares: [Spare], count: Size) -> [Candidate] {
  decreases count

  spare = spares.get(count - 1)
    else return [Candidate { choice: :new, left: rules.replacement, right: rules.replacement }]

  earlier = replacements_before(rules, spares, count - 1)
  candidate = spare_candidate(rules, spare, count - 1) else return earlier
  earlier + [candidate]
}

proof fn same_replacements(rules: Rules, a: [Spare], b: [Spare], count: Size) {
  require are_like_stocks(rules, a, b)
  claim replacements_before(rules, a, count) == replacements_before(rules, b, count)
  decreases count

  if count > 0 { same_replacements(rules, a, b, count - 1) }
}

pub proof fn same_choice(
  rules: Rules,
  a: [Wheel],
  b: [Wheel],
  spares_a: [Spare],
  spares_b: [Spare],
) {
  require are_like_vehicles(rules, a, b) and are_like_stocks(rules, spares_a, spares_b)
  require has_whole_axles(a) and has_whole_axles(b) and a.size <= 2 * max_axles
  claim choose(rules, spares_a, a) == choose(rules, spares_b, b)

  same_pairs(rules, a, b, a.size)
  same_replacements(rules, spares_a, spares_b, spares_a.size)
  pairs = pair_wheels(a)
  prove pairs == pair_wheels(b)
  two_wheels_to_an_axle(a, pairs)
  prove every pair in pairs {
    candidates_for(rules, spares_a, a[pair.left], a[pair.right])
      == candidates_for(rules, spares_b, b[pair.left], b[pair.right])
  }

  problem_a = problem_for(rules, spares_a, a, pairs)
  problem_b = problem_for(rules, spares_b, b, pairs)

  prove every k in 0..pairs.size { problem_a.axles[k] == problem_b.axles[k] }
  if problem_a.cheapest() is some(picks) {
    prove every i in 0..a.size { by_wheel(a, pairs, picks)[i] == by_wheel(b, pairs, picks)[i] } by {
      wheel_has_a_pick(a, pairs, picks, i)
    }
  }
}
