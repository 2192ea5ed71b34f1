// The search behind wheelsets.stet. It finds the cheapest candidates for a whole vehicle, without
// trying every combination.
//
// Give each bogie a floor. Its wheels have to reach that, and are turned down to at most the bogie
// limit above it. What a wheelset costs on an axle then doesn't depend on the other axles, so all
// that's left is to share out the spares, which search_shortlists does. The vehicle limit holds if
// the floors are close enough together, and only a few hundred floors are worth trying.
import ./length { Length }
import ./matching { Limits }
import ./search_shortlists {
  AxleNumber, Pick, Selection, combine, are_apart, are_pairs, are_same_spare, is_no_worse, is_pair,
  stands_in, can_replace, cost_of, changes_in,
}
import ./stock { Choice, max_axles }

part proofs/wheelset_search

// A wheelset that an axle may have, and its diameters once its flanges and treads are restored.
pub data Candidate { choice: Choice, left: Length, right: Length }

pub data Axle { bogie: Text, candidates: List<Candidate> }

pub data Problem { limits: Limits, change_cost: Length, axles: List<Axle> }
  where axles.size <= max_axles

// A shortlist for one bogie's axles, at one floor.
data Level { floor: Length, selections: List<Selection> }

data Bogie { name: Text, levels: List<Level> }

// How far above its floor a bogie's wheels may be. The vehicle limit applies within a bogie too.
fn Problem.bogie_spread(self) -> Length { min(@limits.bogie, @limits.vehicle) }

// How far apart two bogies' floors may be.
fn Problem.floor_spread(self) -> Length { @limits.vehicle - @bogie_spread() }

// Subtracting can't overflow, however large the limit is.
fn lowered(diameter: Length, base: Length, limit: Length) -> Length {
  if diameter - base > limit { base + limit } else { diameter }
}

// Returns none if the wheelset doesn't reach the floor.
fn Problem.turn(self, axle: AxleNumber, candidate: Candidate, floor: Length) -> Pick? {
  claim (result is none) == (candidate.left < floor or candidate.right < floor)
  claim if result is some(pick) {
    pick.axle == axle and is_turned_from(self, pick, candidate) and is_on_floor(self, pick, floor)
  }

  claim if result is some(pick) {
    every rival: Pick {
      if is_turned_from(self, rival, candidate) and high_of(rival) - floor <= spread_of(self) {
        pick.cost <= rival.cost
      }
    }
  }

  low = min(candidate.left, candidate.right)
  if low < floor { return none }
  left = lowered(lowered(candidate.left, low, @limits.axle), floor, @bogie_spread())
  right = lowered(lowered(candidate.right, low, @limits.axle), floor, @bogie_spread())
  work: Length = if candidate.choice is :keep { 0 } else { @change_cost }
  cost = i128((candidate.left - left).units) + (candidate.right - right).units + work.units
  Pick { axle, choice: candidate.choice, left, right, cost }
}

fn Problem.offers(self, axle: AxleNumber, floor: Length) -> List<Selection> {
  proved require axle < @axles.size
  claim every offer in result { is_offer(self, offer, axle, floor) }
  claim has_offers(self, result, floor, @axles[axle].candidates)

  var offers = List<Selection>()
  for candidate in @axles[axle].candidates {
    if @turn(axle, candidate, floor) is some(pick) { offers.push(Selection([pick])) }
  }

  offers
}

fn Problem.level(self, bogie: Str, floor: Length) -> Level {
  claim result.floor == floor and is_level(self, bogie, floor, @axles.size, result.selections)

  var selections: List<Selection> = [Selection([])]
  for number, axle in @axles {
    // For the bogie's axles so far, the shortlist can stand in for any rival that suits this floor.
    invariant is_level(self, bogie, floor, number, selections)

    if axle.bogie == bogie {
      offers = @offers(number, floor)
      combined = combine(selections, offers, @axles.size)
      proof axle_joins_level(self, bogie, floor, number, selections, offers, combined)
      selections = combined
    } else {
      proof axle_is_skipped(self, bogie, floor, number, selections)
    }
  }

  Level { floor, selections }
}

// A bogie's floor is best at its own smallest wheel, or else as far above the vehicle's smallest
// wheel as it may be. If that's too large to be a Length, no wheel could reach it.
fn Problem.floors(self) -> List<Length> {
  claim has_all_floors(self, result)

  var floors = List<Length>()
  for axle in @axles {
    for candidate in axle.candidates {
      low = min(candidate.left, candidate.right)
      floors.push_unique(low)
      if low.checked_add(@floor_spread()) is some(highest) { floors.push_unique(highest) }
    }
  }

  floors
}

// Returns the selections for one bogie that can share a vehicle with a floor of `lowest`.
fn Problem.within_reach(self, levels: [Level], lowest: Length) -> List<Selection> {
  claim are_within_reach(self, levels, lowest, result)

  var selections = List<Selection>()
  for level in levels {
    if 0 <= level.floor - lowest <= @floor_spread() { selections.extend(level.selections) }
  }

  selections
}

// Returns a shortlist for the whole vehicle, with no floor below `lowest`.
fn Problem.whole_vehicle(self, bogies: [Bogie], lowest: Length) -> List<Selection> {
  proved require are_all_bogies(self, bogies)
  claim every selection in result { is_sound(self, selection.picks) }
  claim every rival: List<Pick> {
    if is_rival(self, rival) and is_reached(self, bogies, lowest, rival) {
      can_replace(result, rival, [])
    }
  }

  var selections: List<Selection> = [Selection([])]
  for at, bogie in bogies {
    // For the bogies so far, the shortlist can stand in for any rival whose floors are in reach.
    invariant is_progress(self, bogies, at, lowest, selections)

    reachable = @within_reach(bogie.levels, lowest)
    combined = combine(selections, reachable, @axles.size)
    proof bogie_joins_vehicle(self, bogies, at, lowest, selections, reachable, combined)
    selections = combined
  }

  proof all_bogies_done(self, bogies, lowest, selections)
  selections
}

fn Problem.bogie(self, name: Str, floors: [Length]) -> Bogie {
  claim result.name == name and has_true_levels(self, result) and has_levels_at(result, floors)

  Bogie { name, levels: floors.map(floor => @level(name, floor)) }
}

fn Problem.bogies(self, floors: [Length]) -> List<Bogie> {
  claim are_all_bogies(self, result) and every bogie in result { has_levels_at(bogie, floors) }

  var bogies = List<Bogie>()
  for at, axle in @axles {
    invariant every earlier in @axles[..at] { has_bogie(bogies, earlier.bogie) }

    if not bogies.any(bogie => bogie.name == axle.bogie) { bogies.push(@bogie(axle.bogie, floors)) }
  }

  bogies
}

// Returns a pick for each axle, in no particular order, or none if they can't all have a wheelset.
pub fn Problem.cheapest(self) -> List<Pick>? {
  claim terminates
  claim never panics
  claim if result is some(picks) { is_sound(self, picks) }
  claim every rival: List<Pick> {
    if is_rival(self, rival) { result is some(picks) and is_no_worse(picks, rival) }
  }

  floors = @floors()
  bogies = @bogies(floors)
  var finalists = List<Selection>()
  for at, lowest in floors {
    invariant every finalist in finalists { is_sound(self, finalist.picks) }
    invariant every rival: List<Pick> {
      every floor in floors[..at] {
        if is_rival(self, rival) and is_reached(self, bogies, floor, rival) {
          can_replace(finalists, rival, [])
        }
      }
    }

    finalists.append(@whole_vehicle(bogies, lowest))
  }

  prove every rival: List<Pick> {
    if is_rival(self, rival) { can_replace(finalists, rival, []) }
  } by {
    some_floor_is_reached(self, floors, bogies, rival)
  }

  search_shortlists.best(finalists, [])?.picks
}

// The terms that `cheapest`'s claims use.

// The pick is no larger than the candidate, keeps the axle limit, and has the cost of doing so.
pub spec fn is_turned_from(problem: Problem, pick: Pick, candidate: Candidate) -> Bool {
  work = if pick.choice is :keep { 0 } else { problem.change_cost.units }
  pick.choice == candidate.choice
    and pick.left <= candidate.left
    and pick.right <= candidate.right
    and high_of(pick) - low_of(pick) <= problem.limits.axle
    and pick.cost
      == candidate.left.units - pick.left.units + candidate.right.units - pick.right.units + work
}

pub spec fn low_of(pick: Pick) -> Length {
  if pick.left < pick.right { pick.left } else { pick.right }
}

pub spec fn high_of(pick: Pick) -> Length {
  if pick.left < pick.right { pick.right } else { pick.left }
}

pub spec fn is_offered(problem: Problem, pick: Pick) -> Bool {
  pick.axle < problem.axles.size and any candidate in problem.axles[pick.axle].candidates {
    is_turned_from(problem, pick, candidate)
  }
}

pub spec fn bogie_of(problem: Problem, pick: Pick) -> Str {
  if pick.axle < problem.axles.size { problem.axles[pick.axle].bogie } else { "" }
}

pub spec fn are_matched(problem: Problem, a: Pick, b: Pick) -> Bool {
  excess = high_of(a) - low_of(b)
  excess <= problem.limits.vehicle
    and (bogie_of(problem, a) != bogie_of(problem, b) or excess <= problem.limits.bogie)
}

// No axle has two picks, no spare is picked twice, and every limit holds.
pub spec fn fit_together(problem: Problem, picks: [Pick]) -> Bool {
  every pick in picks { is_offered(problem, pick) } and every i, a in picks {
    every j, b in picks {
      are_matched(problem, a, b)
        and (i == j or (a.axle != b.axle and not are_same_spare(a.choice, b.choice)))
    }
  }
}

pub spec fn has_axle(picks: [Pick], axle: Int) -> Bool {
  any pick in picks { pick.axle == axle }
}

pub spec fn is_sound(problem: Problem, picks: [Pick]) -> Bool {
  fit_together(problem, picks) and every axle in 0..problem.axles.size { has_axle(picks, axle) }
}

// Any sound way to fit out and turn the vehicle, written in the order of its axles.
pub spec fn is_rival(problem: Problem, picks: [Pick]) -> Bool {
  picks.size == problem.axles.size
    and picks.size > 0
    and every i, pick in picks { pick.axle == i }
    and fit_together(problem, picks)
}
