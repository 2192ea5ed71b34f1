// Finds the cheapest wheelsets for a whole vehicle, without trying every combination.
//
// Give each bogie a floor. Its wheels have to reach that, and are turned down to at most the bogie
// limit above it. What a wheelset costs on an axle then doesn't depend on the other axles, so all
// that's left is to share out the spares. The vehicle limit holds if the floors are close enough
// together, and only a few hundred floors are worth trying.
import ./length { Length }
import ./matching { Limits }
import ./selection { AxleNumber, Choice, Pick, Selection, combine, max_axles }

// A wheelset that an axle may have, and its diameters once its flanges are restored.
pub data Candidate { choice: Choice, left: Length, right: Length }

pub data Axle { bogie: Text, candidates: List<Candidate> }

pub data Problem { limits: Limits, change_cost: Length, axles: List<Axle> }
  where axles.size <= max_axles

// A shortlist for one bogie's axles, at one floor.
data Level { floor: Length, selections: List<Selection> }

// How far above its floor a bogie's wheels may be. The vehicle limit applies within a bogie too.
fn Problem.bogie_spread(self) -> Length { min(@limits.bogie, @limits.vehicle) }

// How far apart two bogies' floors may be.
fn Problem.floor_spread(self) -> Length { @limits.vehicle - @bogie_spread() }

// Subtracting can't overflow, however large the limit is.
fn lowered(diameter: Length, base: Length, limit: Length) -> Length {
  if diameter - base > limit { base + limit } else { diameter }
}

// Returns none if the wheelset doesn't reach the floor.
fn Problem.turn(self, axle: AxleNumber, candidate: Candidate, floor: Length) -> Pick? {
  low = min(candidate.left, candidate.right)
  if low < floor { return none }
  left = lowered(lowered(candidate.left, low, @limits.axle), floor, @bogie_spread())
  right = lowered(lowered(candidate.right, low, @limits.axle), floor, @bogie_spread())
  work: Length = if candidate.choice is :keep { 0 } else { @change_cost }
  cost = i128((candidate.left - left).units) + (candidate.right - right).units + work.units
  Pick { axle, choice: candidate.choice, left, right, cost }
}

fn Problem.offers(self, axle: AxleNumber, floor: Length) -> List<Selection> {
  var offers = List<Selection>()
  for candidate in @axles[axle].candidates {
    if @turn(axle, candidate, floor) is some(pick) { offers.push(Selection([pick])) }
  }

  offers
}

fn Problem.level(self, bogie: Str, floor: Length) -> Level {
  var selections: List<Selection> = [Selection([])]
  for number, axle in @axles {
    if axle.bogie == bogie {
      selections = combine(selections, @offers(number, floor), @axles.size)
    }
  }

  Level { floor, selections }
}

// A bogie's floor is best at its own smallest wheel, or else as far above the vehicle's smallest
// wheel as it may be. If that's too large to be a Length, no wheel could reach it.
fn Problem.floors(self) -> List<Length> {
  var floors = List<Length>()
  for axle in @axles {
    for candidate in axle.candidates {
      low = min(candidate.left, candidate.right)
      floors.push_unique(low)
      if low.checked_add(@floor_spread()) is some(highest) { floors.push_unique(highest) }
    }
  }

  floors
}

// Returns the selections for one bogie that can share a vehicle with a floor of `lowest`.
fn Problem.within_reach(self, levels: [Level], lowest: Length) -> List<Selection> {
  var selections = List<Selection>()
  for level in levels {
    if 0 <= level.floor - lowest <= @floor_spread() { selections.extend(level.selections) }
  }

  selections
}

// Returns a shortlist for the whole vehicle, with no floor below `lowest`.
fn Problem.whole_vehicle(self, bogies: [List<Level>], lowest: Length) -> List<Selection> {
  var selections: List<Selection> = [Selection([])]
  for levels in bogies {
    selections = combine(selections, @within_reach(levels, lowest), @axles.size)
  }

  selections
}

fn Problem.bogie_names(self) -> List<Text> {
  var names = List<Text>()
  for axle in @axles { names.push_unique(axle.bogie) }
  names
}

// Returns a pick for each axle, in no particular order, or none if they can't all have a wheelset.
pub fn Problem.cheapest(self) -> List<Pick>? {
  floors = @floors()
  bogies = @bogie_names().map(bogie => floors.map(floor => @level(bogie, floor)))
  var finalists = List<Selection>()
  for lowest in floors { finalists.append(@whole_vehicle(bogies, lowest)) }
  selection.best(finalists, [])?.picks
}
