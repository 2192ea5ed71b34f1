// Choices of wheelsets for some of a vehicle's axles, and how to keep few enough of them to try.
//
// Axles compete for spares, so the best selection for some axles may not be part of the best for
// all of them. But if it isn't, that's because another axle has taken one of its spares, and the
// others can only take one each. So a short list is enough: the best selection, the best without
// each of its spares, and so on, once for each other axle.
import ./length { Length }

pub const max_axles = 6

// Axles are numbered as they first appear in the measurements, and spares as they do in the stock.
pub type AxleNumber = Int where 0 <= it < max_axles
pub type Choice = keep | spare(Size) | new

// In hundredths of a millimeter. Two cuts and a change may come to more than a Length can hold.
pub type Cost = i128 where 0 <= it <= 3 * i128(Int.max_value())

// An axle's wheelset, and the diameters that it would be turned to.
pub data Pick { axle: AxleNumber, choice: Choice, left: Length, right: Length, cost: Cost }

pub type Selection {
  pub readonly picks: List<Pick>,
  cost: i128,
  changes: Int,
  ranks: [Int; max_axles],
}

// If selections tie on cost and changes, each axle in turn prefers the lower rank.
fn rank(choice: Choice) -> Int {
  match choice {
    :keep => 0
    :spare(index) => 1 + index
    :new => Int.max_value()
  }
}

pub fn Selection.new(take picks: List<Pick>) -> Selection {
  var ranks = [0; max_axles], cost: i128 = 0
  for pick in picks {
    ranks[pick.axle] = rank(pick.choice)
    cost += pick.cost
  }

  changes = picks.count(pick => pick.choice is not :keep)
  Selection { picks, cost, changes, ranks }
}

// The two have to be for the same axles.
fn Selection.beats(self, other: Selection) -> Bool {
  if @cost != other.cost { return @cost < other.cost }
  if @changes != other.changes { return @changes < other.changes }
  @ranks[..] < other.ranks[..]
}

fn Selection.leaves_free(self, taken: [Pick]) -> Bool {
  @picks.all(
    pick => pick.choice is not :spare(_) or taken.all(other => other.choice != pick.choice)
  )
}

// Returns the best of the selections that use none of the spares in `taken`.
pub fn best(selections: [Selection], taken: [Pick]) -> Selection? {
  var found: Size? = none
  for i, selection in selections {
    if found is some(leader) and not selection.beats(selections[leader]) { continue }
    if selection.leaves_free(taken) { found = i }
  }

  selections[try found]
}

// Whichever spares the vehicle's other axles take, the best selection that's left is in the result.
fn shortlist(selections: [Selection], axle_count: Int) -> List<Selection> {
  first = selections.first() else return []
  var kept = List<Selection>(), cases: List<List<Pick>> = [[]]
  for _ in first.picks.size..axle_count + 1 {
    var next_cases = List<List<Pick>>()
    for taken in cases {
      found = best(selections, taken) else continue
      for pick in found.picks {
        if pick.choice is :spare(_) { next_cases.push(taken + [pick]) }
      }

      kept.push_unique(found)
    }

    cases = next_cases
  }

  kept
}

fn pair_up(firsts: [Selection], seconds: [Selection]) -> List<Selection> {
  var pairs = List<Selection>()
  for first in firsts {
    for second in seconds {
      if second.leaves_free(first.picks) { pairs.push(Selection(first.picks + second.picks)) }
    }
  }

  pairs
}

// Takes the selections for two separate groups of a vehicle's axles, and returns a shortlist for
// both groups together.
pub fn combine(firsts: [Selection], seconds: [Selection], axle_count: Int) -> List<Selection> {
  shortlist(pair_up(firsts, shortlist(seconds, axle_count)), axle_count)
}
