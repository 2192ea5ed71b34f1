// Why the search finds a sound plan, and misses no cheaper one.
part of wheelset_search

spec fn spread_of(problem: Problem) -> Length {
  if problem.limits.bogie < problem.limits.vehicle {
    problem.limits.bogie
  } else {
    problem.limits.vehicle
  }
}

spec fn is_on_floor(problem: Problem, pick: Pick, floor: Length) -> Bool {
  low_of(pick) >= floor and high_of(pick) - floor <= spread_of(problem)
}

spec fn is_in_reach(problem: Problem, floor: Length, lowest: Length) -> Bool {
  lowest <= floor and floor - lowest <= problem.limits.vehicle - spread_of(problem)
}

// One axle's offers.

spec fn is_offer(problem: Problem, offer: Selection, axle: Int, floor: Length) -> Bool {
  offer.picks.size == 1
    and offer.picks[0].axle == axle
    and is_offered(problem, offer.picks[0])
    and is_on_floor(problem, offer.picks[0], floor)
}

// The rival's wheels may have been cut below the floor, so long as they needn't have been.
spec fn could_be_on_floor(
  problem: Problem,
  rival: Pick,
  candidate: Candidate,
  floor: Length,
) -> Bool {
  is_turned_from(problem, rival, candidate)
    and candidate.left >= floor
    and candidate.right >= floor
    and high_of(rival) - floor <= spread_of(problem)
}

spec fn has_offer_for(offers: [Selection], rival: Pick) -> Bool {
  any offer in offers {
    offer.picks.size == 1
      and offer.picks[0].choice == rival.choice
      and offer.picks[0].cost <= rival.cost
  }
}

spec fn has_offers(
  problem: Problem,
  offers: [Selection],
  floor: Length,
  candidates: [Candidate],
) -> Bool {
  every rival: Pick {
    every candidate in candidates {
      if could_be_on_floor(problem, rival, candidate, floor) { has_offer_for(offers, rival) }
    }
  }
}

proof fn offers_stand_in(offers: [Selection], rival: Pick, axle_count: Int) {
  require has_offer_for(offers, rival) and every offer in offers { offer.picks.size == 1 }
  claim stands_in(offers, [rival], axle_count)
}

// One bogie at one floor, as far as its axles among the first `count`.

spec fn part_of(problem: Problem, picks: [Pick], bogie: Str) -> [Pick] {
  picks.filter(pick => bogie_of(problem, pick) == bogie)
}

spec fn fills_bogie(
  problem: Problem,
  bogie: Str,
  floor: Length,
  count: Int,
  picks: [Pick],
) -> Bool {
  opaque
  0 <= count <= problem.axles.size
    and fit_together(problem, picks)
    and picks.size == problem.axles[..count].count(axle => axle.bogie == bogie)
    and every pick in picks {
      pick.axle < count and bogie_of(problem, pick) == bogie and is_on_floor(problem, pick, floor)
    }
    and every axle in 0..count {
      if problem.axles[axle].bogie == bogie { has_axle(picks, axle) }
    }
}

spec fn suits_floor(problem: Problem, rival: [Pick], bogie: Str, floor: Length) -> Bool {
  every pick in rival {
    if pick.axle < problem.axles.size and bogie_of(problem, pick) == bogie {
      any candidate in problem.axles[pick.axle].candidates {
        could_be_on_floor(problem, pick, candidate, floor)
      }
    }
  }
}

spec fn is_level(
  problem: Problem,
  bogie: Str,
  floor: Length,
  count: Int,
  selections: [Selection],
) -> Bool {
  opaque
  0 <= count <= problem.axles.size
    and every selection in selections { fills_bogie(problem, bogie, floor, count, selection.picks) }
    and every rival: List<Pick> {
      if is_rival(problem, rival) and suits_floor(problem, rival, bogie, floor) {
        stands_in(selections, part_of(problem, rival[..count], bogie), problem.axles.size)
      }
    }
}

proof fn part_grows(problem: Problem, rival: [Pick], bogie: Str, count: Int) {
  require is_rival(problem, rival) and 0 <= count < rival.size
  claim part_of(problem, rival[..count + 1], bogie)
    == if problem.axles[count].bogie == bogie {
      part_of(problem, rival[..count], bogie) + [rival[count]]
    } else {
      part_of(problem, rival[..count], bogie)
    }

  claim are_apart(part_of(problem, rival[..count], bogie), [rival[count]])
}

proof fn axle_is_skipped(
  problem: Problem,
  bogie: Str,
  floor: Length,
  count: Int,
  selections: [Selection],
) {
  require is_level(problem, bogie, floor, count, selections)
  require 0 <= count < problem.axles.size and problem.axles[count].bogie != bogie
  claim is_level(problem, bogie, floor, count + 1, selections)
}

proof fn offer_fills(
  problem: Problem,
  bogie: Str,
  floor: Length,
  count: Int,
  picks: [Pick],
  offer: Selection,
) {
  require 0 <= count < problem.axles.size and problem.axles[count].bogie == bogie
  require fills_bogie(problem, bogie, floor, count, picks)
  require is_offer(problem, offer, count, floor) and are_apart(offer.picks, picks)
  claim fills_bogie(problem, bogie, floor, count + 1, picks + offer.picks)
}

spec fn is_combined(
  combined: [Selection],
  firsts: [Selection],
  seconds: [Selection],
  axle_count: Int,
) -> Bool {
  are_pairs(combined, firsts, seconds) and every a: List<Pick> {
    every b: List<Pick> {
      if stands_in(firsts, a, axle_count)
          and stands_in(seconds, b, axle_count)
          and are_apart(a, b) {
        stands_in(combined, a + b, axle_count)
      }
    }
  }
}

proof fn axle_joins_level(
  problem: Problem,
  bogie: Str,
  floor: Length,
  count: Int,
  selections: [Selection],
  offers: [Selection],
  combined: [Selection],
) {
  require 0 <= count < problem.axles.size and problem.axles[count].bogie == bogie
  require is_level(problem, bogie, floor, count, selections)
  require every offer in offers { is_offer(problem, offer, count, floor) }
  require has_offers(problem, offers, floor, problem.axles[count].candidates)
  require is_combined(combined, selections, offers, problem.axles.size)
  claim is_level(problem, bogie, floor, count + 1, combined)

  prove every first in selections {
    every offer in offers {
      if are_apart(offer.picks, first.picks) {
        fills_bogie(problem, bogie, floor, count + 1, first.picks + offer.picks)
      }
    }
  } by {
    offer_fills(problem, bogie, floor, count, first.picks, offer)
  }

  prove every rival: List<Pick> {
    if is_rival(problem, rival) and suits_floor(problem, rival, bogie, floor) {
      stands_in(combined, part_of(problem, rival[..count + 1], bogie), problem.axles.size)
    }
  } by {
    part_grows(problem, rival, bogie, count)
    offers_stand_in(offers, rival[count], problem.axles.size)
  }
}

// The whole vehicle, as far as its first `count` bogies.

spec fn has_true_levels(problem: Problem, bogie: Bogie) -> Bool {
  every level in bogie.levels {
    is_level(problem, bogie.name, level.floor, problem.axles.size, level.selections)
  }
}

spec fn has_levels_at(bogie: Bogie, floors: [Length]) -> Bool {
  every floor in floors {
    any level in bogie.levels { level.floor == floor }
  }
}

spec fn has_bogie(bogies: [Bogie], name: Str) -> Bool {
  any bogie in bogies { bogie.name == name }
}

spec fn are_all_bogies(problem: Problem, bogies: [Bogie]) -> Bool {
  every bogie in bogies { has_true_levels(problem, bogie) }
    and every i, a in bogies {
      every j, b in bogies { i == j or a.name != b.name }
    }
    and every axle in problem.axles { has_bogie(bogies, axle.bogie) }
}

spec fn are_within_reach(
  problem: Problem,
  levels: [Level],
  lowest: Length,
  selections: [Selection],
) -> Bool {
  every selection in selections {
    any level in levels {
      is_in_reach(problem, level.floor, lowest) and level.selections.has(selection)
    }
  }
    and every level in levels {
      if is_in_reach(problem, level.floor, lowest) {
        every selection in level.selections { selections.has(selection) }
      }
    }
}

spec fn suits_level(problem: Problem, bogie: Bogie, lowest: Length, rival: [Pick]) -> Bool {
  any level in bogie.levels {
    is_in_reach(problem, level.floor, lowest)
      and suits_floor(problem, rival, bogie.name, level.floor)
  }
}

spec fn is_reached(problem: Problem, bogies: [Bogie], lowest: Length, rival: [Pick]) -> Bool {
  opaque
  every bogie in bogies { suits_level(problem, bogie, lowest, rival) }
}

spec fn parts_of(problem: Problem, picks: [Pick], bogies: [Bogie]) -> [Pick] {
  picks.filter(pick => has_bogie(bogies, bogie_of(problem, pick)))
}

spec fn fills_bogies(problem: Problem, bogies: [Bogie], lowest: Length, picks: [Pick]) -> Bool {
  opaque
  fit_together(problem, picks)
    and every pick in picks {
      has_bogie(bogies, bogie_of(problem, pick))
        and low_of(pick) >= lowest
        and high_of(pick) - lowest <= problem.limits.vehicle
    }
    and every i, axle in problem.axles {
      if has_bogie(bogies, axle.bogie) { has_axle(picks, i) }
    }
}

spec fn is_progress(
  problem: Problem,
  bogies: [Bogie],
  count: Int,
  lowest: Length,
  selections: [Selection],
) -> Bool {
  opaque
  0 <= count <= bogies.size
    and every selection in selections {
      fills_bogies(problem, bogies[..count], lowest, selection.picks)
    }
    and every rival: List<Pick> {
      if is_rival(problem, rival) and is_reached(problem, bogies, lowest, rival) {
        stands_in(selections, parts_of(problem, rival, bogies[..count]), problem.axles.size)
      }
    }
}

proof fn bogie_fills(
  problem: Problem,
  done: [Bogie],
  bogie: Bogie,
  lowest: Length,
  floor: Length,
  firsts: [Pick],
  seconds: [Pick],
) {
  require fills_bogies(problem, done, lowest, firsts) and not has_bogie(done, bogie.name)
  require fills_bogie(problem, bogie.name, floor, problem.axles.size, seconds)
  require is_in_reach(problem, floor, lowest) and are_apart(seconds, firsts)
  claim fills_bogies(problem, done + [bogie], lowest, firsts + seconds)
}

proof fn one_more_bogie(done: [Bogie], bogie: Bogie) {
  claim every name: Text {
    has_bogie(done + [bogie], name) == (has_bogie(done, name) or name == bogie.name)
  }
}

proof fn part_size(problem: Problem, rival: [Pick], bogie: Str, count: Int) {
  require is_rival(problem, rival) and 0 <= count <= rival.size
  claim part_of(problem, rival[..count], bogie).size
    == problem.axles[..count].count(axle => axle.bogie == bogie)

  if count > 0 { part_size(problem, rival, bogie, count - 1) }
}

proof fn more_stand_in(some_of: [Selection], all_of: [Selection], rival: [Pick], axle_count: Int) {
  require stands_in(some_of, rival, axle_count)
    and every selection in some_of { all_of.has(selection) }
  require every selection in all_of { selection.picks.size == rival.size }
  claim stands_in(all_of, rival, axle_count)
}

proof fn reachable_stand_in(
  problem: Problem,
  bogie: Bogie,
  lowest: Length,
  reachable: [Selection],
  rival: [Pick],
) {
  require has_true_levels(problem, bogie)
    and are_within_reach(problem, bogie.levels, lowest, reachable)
  require is_rival(problem, rival) and suits_level(problem, bogie, lowest, rival)
  claim stands_in(reachable, part_of(problem, rival, bogie.name), problem.axles.size)

  part_size(problem, rival, bogie.name, rival.size)
  prove every level in bogie.levels {
    every selection in level.selections {
      fills_bogie(problem, bogie.name, level.floor, rival.size, selection.picks)
        and selection.picks.size == part_of(problem, rival, bogie.name).size
    }
  }

  if bogie.levels.first_where(
    level => is_in_reach(problem, level.floor, lowest)
      and suits_floor(problem, rival, bogie.name, level.floor)
  ) is some(level) {
    more_stand_in(level.selections, reachable, part_of(problem, rival, bogie.name), rival.size)
  }
}

spec fn is_reordered(a: [Pick], b: [Pick]) -> Bool {
  a.size == b.size and cost_of(a) == cost_of(b) and changes_in(a) == changes_in(b)
}

proof fn parts_add_up(problem: Problem, picks: [Pick], done: [Bogie], bogie: Bogie) {
  require not has_bogie(done, bogie.name)
  claim is_reordered(
    parts_of(problem, picks, done) + part_of(problem, picks, bogie.name),
    parts_of(problem, picks, done + [bogie]),
  )

  if picks.last() is some(last) {
    parts_add_up(problem, picks[..picks.size - 1], done, bogie)
    prove picks == picks[..picks.size - 1] + [last]
    prove has_bogie(done + [bogie], bogie_of(problem, last))
      == (has_bogie(done, bogie_of(problem, last)) or bogie_of(problem, last) == bogie.name)
  }
}

proof fn reordered_stands_in(selections: [Selection], a: [Pick], b: [Pick], axle_count: Int) {
  require stands_in(selections, a, axle_count)
    and is_reordered(a, b)
    and every pick in a { b.has(pick) }
  claim stands_in(selections, b, axle_count)
}

proof fn rival_bogie_joins(
  problem: Problem,
  done: [Bogie],
  bogie: Bogie,
  rival: List<Pick>,
  selections: [Selection],
  reachable: [Selection],
  combined: [Selection],
) {
  require is_rival(problem, rival) and not has_bogie(done, bogie.name)
  require stands_in(selections, parts_of(problem, rival, done), problem.axles.size)
  require stands_in(reachable, part_of(problem, rival, bogie.name), problem.axles.size)
  require is_combined(combined, selections, reachable, problem.axles.size)
  claim stands_in(combined, parts_of(problem, rival, done + [bogie]), problem.axles.size)

  (firsts, seconds) = (parts_of(problem, rival, done), part_of(problem, rival, bogie.name))
  prove are_apart(firsts, seconds)
  parts_add_up(problem, rival, done, bogie)
  one_more_bogie(done, bogie)
  reordered_stands_in(
    combined,
    firsts + seconds,
    parts_of(problem, rival, done + [bogie]),
    problem.axles.size,
  )
}

proof fn bogie_joins_vehicle(
  problem: Problem,
  bogies: [Bogie],
  count: Int,
  lowest: Length,
  selections: [Selection],
  reachable: [Selection],
  combined: [Selection],
) {
  require 0 <= count < bogies.size and are_all_bogies(problem, bogies)
  require is_progress(problem, bogies, count, lowest, selections)
  require are_within_reach(problem, bogies[count].levels, lowest, reachable)
  require is_combined(combined, selections, reachable, problem.axles.size)
  claim is_progress(problem, bogies, count + 1, lowest, combined)

  (done, bogie) = (bogies[..count], bogies[count])
  prove bogies[..count + 1] == done + [bogie] and not has_bogie(done, bogie.name)
  prove every first in selections {
    every level in bogie.levels {
      every second in level.selections {
        if is_in_reach(problem, level.floor, lowest) and are_apart(second.picks, first.picks) {
          fills_bogies(problem, done + [bogie], lowest, first.picks + second.picks)
        }
      }
    }
  } by {
    bogie_fills(problem, done, bogie, lowest, level.floor, first.picks, second.picks)
  }

  prove every rival: List<Pick> {
    if is_rival(problem, rival) and is_reached(problem, bogies, lowest, rival) {
      stands_in(combined, parts_of(problem, rival, done + [bogie]), problem.axles.size)
    }
  } by {
    reachable_stand_in(problem, bogie, lowest, reachable, rival)
    rival_bogie_joins(problem, done, bogie, rival, selections, reachable, combined)
  }
}

proof fn all_bogies_done(
  problem: Problem,
  bogies: [Bogie],
  lowest: Length,
  selections: [Selection],
) {
  require are_all_bogies(problem, bogies)
    and is_progress(problem, bogies, bogies.size, lowest, selections)
  claim every selection in selections { is_sound(problem, selection.picks) }
  claim every rival: List<Pick> {
    if is_rival(problem, rival) and is_reached(problem, bogies, lowest, rival) {
      can_replace(selections, rival, [])
    }
  }
}

// The floors that are tried include the rival's.

spec fn smaller_wheel(candidate: Candidate) -> Length {
  if candidate.left < candidate.right { candidate.left } else { candidate.right }
}

spec fn has_floors_for(problem: Problem, floors: [Length], candidate: Candidate) -> Bool {
  low = smaller_wheel(candidate)
  highest = low.units + problem.limits.vehicle.units - spread_of(problem).units
  floors.has(low) and (highest > Int.max_value() or any floor in floors { floor.units == highest })
}

spec fn has_all_floors(problem: Problem, floors: [Length]) -> Bool {
  every axle in problem.axles {
    every candidate in axle.candidates { has_floors_for(problem, floors, candidate) }
  }
}

spec fn candidate_for(problem: Problem, pick: Pick) -> Candidate {
  claim if is_offered(problem, pick) {
    problem.axles[pick.axle].candidates.has(result) and is_turned_from(problem, pick, result)
  }

  unknown = Candidate { choice: :new, left: 0, right: 0 }
  axle = problem.axles.get(pick.axle) else return unknown
  axle.candidates.first_where(candidate => is_turned_from(problem, pick, candidate)) else unknown
}

// The size of the pick's smaller wheel, before any cut for matching.
spec fn ceiling_of(problem: Problem, pick: Pick) -> Length {
  smaller_wheel(candidate_for(problem, pick))
}

spec fn smallest(problem: Problem, picks: [Pick]) -> Pick {
  require picks.size > 0
  claim picks.has(result)
    and every pick in picks { ceiling_of(problem, result) <= ceiling_of(problem, pick) }

  if picks.size == 1 { return picks[0] }
  (earlier, last) = (smallest(problem, picks[..picks.size - 1]), picks[picks.size - 1])
  if ceiling_of(problem, earlier) <= ceiling_of(problem, last) { earlier } else { last }
}

proof fn floor_suits(problem: Problem, rival: [Pick], bogie: Str, floor: Length) {
  require is_rival(problem, rival)
  require every pick in rival {
    if bogie_of(problem, pick) == bogie {
      floor <= ceiling_of(problem, pick) and high_of(pick) - floor <= spread_of(problem)
    }
  }

  claim suits_floor(problem, rival, bogie, floor)
}

proof fn some_level_suits(
  problem: Problem,
  floors: [Length],
  bogie: Bogie,
  rival: [Pick],
  least: Pick,
) {
  require is_rival(problem, rival)
    and has_all_floors(problem, floors)
    and has_levels_at(bogie, floors)
  require rival.has(least)
    and every pick in rival { ceiling_of(problem, least) <= ceiling_of(problem, pick) }
  claim suits_level(problem, bogie, ceiling_of(problem, least), rival)

  lowest = ceiling_of(problem, least)
  picks = part_of(problem, rival, bogie.name)
  prove has_floors_for(problem, floors, candidate_for(problem, least))
  if picks.size > 0 {
    own = smallest(problem, picks)
    prove rival.has(own) and bogie_of(problem, own) == bogie.name

    prove has_floors_for(problem, floors, candidate_for(problem, own))
    if is_in_reach(problem, ceiling_of(problem, own), lowest) {
      floor_suits(problem, rival, bogie.name, ceiling_of(problem, own))
    } else {
      // The vehicle limit holds this bogie down, so the highest floor in reach suits it.
      floor_suits(
        problem,
        rival,
        bogie.name,
        lowest + (problem.limits.vehicle - spread_of(problem)),
      )
    }
  }
}

proof fn some_floor_is_reached(problem: Problem, floors: [Length], bogies: [Bogie], rival: [Pick]) {
  require is_rival(problem, rival) and has_all_floors(problem, floors)
  require every bogie in bogies { has_levels_at(bogie, floors) }
  claim any floor in floors { is_reached(problem, bogies, floor, rival) }

  least = smallest(problem, rival)
  prove has_floors_for(problem, floors, candidate_for(problem, least))
  prove every bogie in bogies {
    suits_level(problem, bogie, ceiling_of(problem, least), rival)
  } by {
    some_level_suits(problem, floors, bogie, rival, least)
  }
}
