// The shortlists that wheelset_search works with. A selection is a choice of wheelsets for some of
// a vehicle's axles, and a shortlist keeps few enough of them to try.
//
// Axles compete for spares, so the best selection for some axles may not be part of the best for
// all of them. But if it isn't, that's because another axle has taken one of its spares, and the
// others can only take one each. So a short list is enough: the best selection, the best without
// each of its spares, and so on, once for each other axle.
import ./length { Length }
import ./stock { Choice, max_axles }

part proofs/search_shortlists

// Axles are numbered as they first appear in the measurements.
pub type AxleNumber = Int where 0 <= it < max_axles
pub type AxleCount = Int where 0 <= it <= max_axles

// In hundredths of a millimeter. Two cuts and a change may come to more than a Length can hold.
pub type Cost = i128 where 0 <= it <= 3 * i128(Int.max_value())

// An axle's wheelset, and the diameters that it would be turned to.
pub data Pick { axle: AxleNumber, choice: Choice, left: Length, right: Length, cost: Cost }

pub type Selection {
  pub readonly picks: List<Pick>,
  cost: i128,
  changes: Int,
  ranks: [Int; max_axles],
}
  claim @cost == cost_of(@picks) and @changes == changes_in(@picks)

// If selections tie on cost and changes, each axle in turn prefers the lower rank.
fn rank(choice: Choice) -> Int {
  match choice {
    :keep => 0
    :spare(index) => 1 + index
    :new => Int.max_value()
  }
}

pub fn Selection.new(take picks: List<Pick>) -> Selection {
  claim result.picks == old picks

  var ranks = [0; max_axles], cost: i128 = 0
  for at, pick in picks {
    invariant cost == cost_of(picks[..at]) and 0 <= cost <= at * 3 * Int.max_value()

    ranks[pick.axle] = rank(pick.choice)
    cost += pick.cost
  }

  changes = picks.count(pick => pick.choice is not :keep)
  Selection { picks, cost, changes, ranks }
}

// The two have to be for the same axles.
fn Selection.beats(self, other: Selection) -> Bool {
  claim if result { is_no_worse(@picks, other.picks) } else { is_no_worse(other.picks, @picks) }

  if @cost != other.cost { return @cost < other.cost }
  if @changes != other.changes { return @changes < other.changes }
  @ranks[..] < other.ranks[..]
}

fn Selection.leaves_free(self, taken: [Pick]) -> Bool {
  claim result == are_apart(@picks, taken)

  @picks.all(
    pick => pick.choice is not :spare(_) or taken.all(other => other.choice != pick.choice)
  )
}

// Returns the best of the selections that use none of the spares in `taken`.
pub fn best(selections: [Selection], taken: [Pick]) -> Selection? {
  claim if result is some(found) { selections.has(found) and are_apart(found.picks, taken) }
  claim every rival in selections {
    if are_apart(rival.picks, taken) {
      result is some(found) and is_no_worse(found.picks, rival.picks)
    }
  }

  var found: Size? = none
  for i, selection in selections {
    invariant every j in 0..i {
      if are_apart(selections[j].picks, taken) {
        found is some(leader) and is_no_worse(selections[leader].picks, selections[j].picks)
      }
    }

    if found is some(leader) and not selection.beats(selections[leader]) { continue }
    if selection.leaves_free(taken) { found = i }
  }

  selections[try found]
}

// What `shortlist` has kept so far, and the cases for its next round. A case is some spares that
// other axles might have taken.
data Round { kept: List<Selection>, cases: List<List<Pick>> }

// Keeps the best selection for this case, and adds a case for each way that it could be ruled out.
fn Round.try_case(edit self, selections: [Selection], taken: [Pick]) {
  claim every kept in @kept { selections.has(kept) or (old @kept).has(kept) }
  claim every others: List<Pick> {
    every left: Int {
      if is_on_track(selections, old @kept, old @cases, others, left)
          or leads_to(taken, others, left + 1) {
        is_on_track(selections, @kept, @cases, others, left)
      }
    }
  }

  found = best(selections, taken) else return
  for pick in found.picks {
    if pick.choice is :spare(_) { @cases.push(taken + [pick]) }
  }

  spec chosen = found
  @kept.push_unique(found)

  prove every others: List<Pick> {
    every left: Int {
      if leads_to(taken, others, left + 1) { is_on_track(selections, @kept, @cases, others, left) }
    }
  } by {
    settles_or_leads(selections, @kept, @cases, taken, chosen, others, left)
  }
}

// Whichever spares the vehicle's other axles take, the best selection that's left is in the result.
fn shortlist(selections: [Selection], axle_count: AxleCount) -> List<Selection> {
  claim every kept in result { selections.has(kept) }
  claim every others: List<Pick> {
    if selections.size > 0 and selections[0].picks.size + others.size <= axle_count {
      is_settled(selections, result, others)
    }
  }

  first = selections.first() else return []
  var round = Round { kept: [], cases: [[]] }
  for depth in 0..axle_count - first.picks.size + 1 {
    cases = replace(edit round.cases, [])
    for at, taken in cases {
      // Each round takes one more of the others' spares, so the rounds can't outlast them.
      invariant every others: List<Pick> {
        is_on_track(selections, round.kept, round.cases, others, others.size - depth - 1)
          or any k in at..cases.size { leads_to(cases[k], others, others.size - depth) }
      }

      round.try_case(selections, taken)
    }
  }

  round.kept
}

fn pair_with(first: Selection, seconds: [Selection]) -> List<Selection> {
  claim every pair in result {
    any second in seconds { is_pair(pair, first, second) }
  }

  claim every second in seconds {
    if are_apart(second.picks, first.picks) {
      any pair in result { is_pair(pair, first, second) }
    }
  }

  var pairs = List<Selection>()
  for second in seconds {
    if second.leaves_free(first.picks) { pairs.push(Selection(first.picks + second.picks)) }
  }

  pairs
}

fn pair_selections(firsts: [Selection], seconds: [Selection]) -> List<Selection> {
  claim are_pairs(result, firsts, seconds)
  claim has_all_pairs(result, firsts, seconds)

  var pairs = List<Selection>()
  for first in firsts { pairs.append(pair_with(first, seconds)) }

  pairs
}

// Takes the selections for two separate groups of a vehicle's axles, and returns a shortlist for
// both groups together.
pub fn combine(
  firsts: [Selection],
  seconds: [Selection],
  axle_count: AxleCount,
) -> List<Selection> {
  claim are_pairs(result, firsts, seconds)
  claim every a: List<Pick> {
    every b: List<Pick> {
      if stands_in(firsts, a, axle_count)
          and stands_in(seconds, b, axle_count)
          and are_apart(a, b) {
        stands_in(result, a + b, axle_count)
      }
    }
  }

  short_seconds = shortlist(seconds, axle_count)
  pairs = pair_selections(firsts, short_seconds)
  short_pairs = shortlist(pairs, axle_count)
  prove every a: List<Pick> {
    every b: List<Pick> {
      if stands_in(firsts, a, axle_count)
          and stands_in(seconds, b, axle_count)
          and are_apart(a, b) {
        stands_in(short_pairs, a + b, axle_count)
      }
    }
  } by {
    shortlist_stands_in(seconds, short_seconds, b, axle_count)
    pairs_stand_in(pairs, firsts, short_seconds, a, b, axle_count)
  }

  short_pairs
}

// The terms that the claims use.

pub spec fn cost_of(picks: [Pick]) -> Int { picks.sum(pick => pick.cost) }

pub spec fn changes_in(picks: [Pick]) -> Int { picks.count(pick => pick.choice is not :keep) }

// These picks cost less than the rival's, or else the same with no more changes.
pub spec fn is_no_worse(picks: [Pick], rival: [Pick]) -> Bool {
  cost_of(picks) < cost_of(rival)
    or (cost_of(picks) == cost_of(rival) and changes_in(picks) <= changes_in(rival))
}

pub spec fn are_same_spare(a: Choice, b: Choice) -> Bool { a is :spare(_) and a == b }

pub spec fn are_apart(picks: [Pick], others: [Pick]) -> Bool {
  every a in picks {
    every b in others { not are_same_spare(a.choice, b.choice) }
  }
}

pub spec fn is_pair(pair: Selection, first: Selection, second: Selection) -> Bool {
  pair.picks == first.picks + second.picks and are_apart(second.picks, first.picks)
}

pub spec fn are_pairs(pairs: [Selection], firsts: [Selection], seconds: [Selection]) -> Bool {
  every pair in pairs {
    any first in firsts {
      any second in seconds { is_pair(pair, first, second) }
    }
  }
}

// One of the selections is as good as the rival, and leaves the others their spares.
pub spec fn can_replace(selections: [Selection], rival: [Pick], others: [Pick]) -> Bool {
  any selection in selections {
    are_apart(selection.picks, others) and is_no_worse(selection.picks, rival)
  }
}

// Whatever the rest of the vehicle has, one of the selections can take the rival's place.
pub spec fn stands_in(selections: [Selection], rival: [Pick], axle_count: Int) -> Bool {
  opaque
  every selection in selections { selection.picks.size == rival.size }
    and every others: List<Pick> {
      if rival.size + others.size <= axle_count and are_apart(rival, others) {
        can_replace(selections, rival, others)
      }
    }
}
