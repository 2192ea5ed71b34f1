// Why a shortlist loses nothing.
part of search_shortlists

// If the other axles take `others`, nothing that's left is better than the best that was kept.
spec fn is_settled(selections: [Selection], kept: [Selection], others: [Pick]) -> Bool {
  every rival in selections {
    if are_apart(rival.picks, others) { can_replace(kept, rival.picks, others) }
  }
}

spec fn has_choice(picks: [Pick], choice: Choice) -> Bool {
  any pick in picks { pick.choice == choice }
}

// All that's taken is among `others`, of which at most `left` aren't taken yet.
spec fn leads_to(taken: [Pick], others: [Pick], left: Int) -> Bool {
  every pick in taken { has_choice(others, pick.choice) }
    and others.count(other => not has_choice(taken, other.choice)) <= left
}

spec fn is_on_track(
  selections: [Selection],
  kept: [Selection],
  cases: [List<Pick>],
  others: [Pick],
  left: Int,
) -> Bool {
  is_settled(selections, kept, others) or any taken in cases { leads_to(taken, others, left) }
}

spec fn has_all_pairs(pairs: [Selection], firsts: [Selection], seconds: [Selection]) -> Bool {
  every first in firsts {
    every second in seconds {
      if are_apart(second.picks, first.picks) {
        any pair in pairs { is_pair(pair, first, second) }
      }
    }
  }
}

// The best selection that's left either suits the others too, or has another of their spares.
proof fn settles_or_leads(
  selections: [Selection],
  kept: [Selection],
  cases: [List<Pick>],
  taken: [Pick],
  found: Selection,
  others: [Pick],
  left: Int,
) {
  require leads_to(taken, others, left + 1)
  require kept.has(found) and are_apart(found.picks, taken)
  require every rival in selections {
    if are_apart(rival.picks, taken) { is_no_worse(found.picks, rival.picks) }
  }

  require every pick in found.picks {
    if pick.choice is :spare(_) { cases.has(taken + [pick]) }
  }

  claim is_on_track(selections, kept, cases, others, left)

  if found.picks.first_where(pick => pick.choice is :spare(_) and has_choice(others, pick.choice))
      is some(pick) {
    prove leads_to(taken + [pick], others, left)
  }
}

proof fn shortlist_stands_in(
  selections: [Selection],
  kept: [Selection],
  rival: [Pick],
  axle_count: AxleCount,
) {
  require stands_in(selections, rival, axle_count)
  require every selection in kept { selections.has(selection) }
  require every others: List<Pick> {
    if selections.size > 0 and selections[0].picks.size + others.size <= axle_count {
      is_settled(selections, kept, others)
    }
  }

  claim stands_in(kept, rival, axle_count)
}

// The first group's stand-in avoids the second's rival, and the second's then avoids the first's.
proof fn pair_can_replace(
  pairs: [Selection],
  firsts: [Selection],
  seconds: [Selection],
  a: [Pick],
  b: [Pick],
  others: [Pick],
  axle_count: AxleCount,
) {
  require has_all_pairs(pairs, firsts, seconds)
  require stands_in(firsts, a, axle_count) and stands_in(seconds, b, axle_count)
  require are_apart(a, b)
    and are_apart(a + b, others)
    and a.size + b.size + others.size <= axle_count
  claim can_replace(pairs, a + b, others)

  first = replacement(firsts, a, b + others, axle_count)
  second = replacement(seconds, b, first.picks + others, axle_count)
  prove are_apart(second.picks, first.picks)
  prove are_apart(first.picks + second.picks, others)
}

spec fn replacement(
  selections: [Selection],
  rival: [Pick],
  others: [Pick],
  axle_count: AxleCount,
) -> Selection {
  require stands_in(selections, rival, axle_count)
  require rival.size + others.size <= axle_count and are_apart(rival, others)
  claim selections.has(result) and result.picks.size == rival.size
  claim are_apart(result.picks, others) and is_no_worse(result.picks, rival)

  prove can_replace(selections, rival, others)

  selections.first_where(s => are_apart(s.picks, others) and is_no_worse(s.picks, rival)) else never
}

proof fn pairs_stand_in(
  pairs: [Selection],
  firsts: [Selection],
  seconds: [Selection],
  a: [Pick],
  b: [Pick],
  axle_count: AxleCount,
) {
  require are_pairs(pairs, firsts, seconds) and has_all_pairs(pairs, firsts, seconds)
  require stands_in(firsts, a, axle_count) and stands_in(seconds, b, axle_count) and are_apart(a, b)
  claim stands_in(pairs, a + b, axle_count)

  prove every others: List<Pick> {
    if a.size + b.size + others.size <= axle_count and are_apart(a + b, others) {
      can_replace(pairs, a + b, others)
    }
  } by {
    pair_can_replace(pairs, firsts, seconds, a, b, others, axle_count)
  }
}
