// Proves that the best pick among some offers gives the best set of their nodes. This is only about
// weights and ties, and combining.stet applies it to a level.
//
// Each node has a home, which is the place in the ranking of the child that it's in.

part of modular

spec fn gathered(places: [Int], sets: [List<Int>]) -> List<Int> {
  places.flat_map(place => sets.get(place) else [])
}

spec fn share_of(nodes: [Int], place: Int, homes: [Int]) -> List<Int> {
  nodes.filter(node => homes.get(node) == place)
}

spec fn homes_met(nodes: [Int], homes: [Int], size: Int) -> List<Int> {
  claim is_set(result) and result.size <= max(size, 0)
  claim every place in result {
    0 <= place < size and any node in nodes { homes.get(node) == place }
  }

  claim every node in nodes {
    if homes.get(node) is some(home) and 0 <= home < size { result.has(home) }
  }

  if size <= 0 { return [] }
  earlier = homes_met(nodes, homes, size - 1)
  if nodes.any(node => homes.get(node) == size - 1) { earlier + [size - 1] } else { earlier }
}

// The ranked offers of one level.
spec data Contest { sets: List<List<Int>>, totals: List<Int>, homes: List<Int>, weights: List<Int> }

spec fn Contest.is_valid(self) -> Bool {
  @totals.size == @sets.size and every place, set in @sets {
    is_set(set)
      and @totals[place] == total_of(set, @weights)
      and every node in set { @homes.get(node) == place }
  }
}

proof fn offers_add_up(contest: Contest, places: [Int]) {
  require contest.is_valid(),
    is_set(places),
    every place in places { 0 <= place < contest.sets.size }
  decreases places.size

  nodes = gathered(places, contest.sets)
  claim every node: Int {
    nodes.has(node) == any place in places { contest.sets[place].has(node) }
  }

  claim is_set(nodes) and total_of(nodes, contest.weights) == total_of(places, contest.totals)

  if places.last() is some(last) {
    rest = places[..places.size - 1]
    offers_add_up(contest, rest)
    prove nodes == gathered(rest, contest.sets) + contest.sets[last]
    prove every node in gathered(rest, contest.sets) { contest.homes.get(node) != last }
  }
}

proof fn shares_add_up(nodes: [Int], places: [Int], homes: [Int], weights: [Int]) {
  require is_set(places), every node in nodes { homes.get(node) is some(home) and places.has(home) }
  decreases nodes.size
  claim total_of(nodes, weights)
    == places.sum(place => total_of(share_of(nodes, place, homes), weights))

  if nodes.last() is some(last) {
    rest = nodes[..nodes.size - 1]
    shares_add_up(rest, places, homes, weights)

    sum_differs_at(
      places,
      places.find_where(place => homes.get(last) == place) else 0,
      place => total_of(share_of(nodes, place, homes), weights),
      place => total_of(share_of(rest, place, homes), weights),
    )
  }
}

proof fn equal_sums_match(items: [Int], lower: fn(Int) -> Int, upper: fn(Int) -> Int) {
  require every item in items { lower(item) <= upper(item) }
  decreases items.size
  claim items.sum(lower) <= items.sum(upper)
  claim if items.sum(lower) == items.sum(upper) {
    every item in items { lower(item) == upper(item) }
  }

  if items.size > 0 { equal_sums_match(items[..items.size - 1], lower, upper) }
}

// `met` has the homes of the rival's nodes. Each offer is no worse than the rival's share of its
// child, and the pick is no worse than `met`.
proof fn pick_is_no_worse(contest: Contest, picked: [Int], met: [Int], rival: [Int]) {
  (sets, homes, weights) = (contest.sets, contest.homes, contest.weights)

  require contest.is_valid()
  require every j in 0..sets.size {
    every i in 0..j { starts_before(sets[i], sets[j]) }
  }

  require is_set(picked), every place in picked { 0 <= place < sets.size }
  require is_set(met), every node in rival { homes.get(node) is some(home) and met.has(home) }
  require every place in met {
    0 <= place < sets.size and is_no_worse(sets[place], share_of(rival, place, homes), weights)
  }

  require is_no_worse(picked, met, contest.totals)

  nodes = gathered(picked, sets)
  claim is_no_worse(nodes, rival, weights)

  offers_add_up(contest, picked)
  shares_add_up(rival, met, homes, weights)
  equal_sums_match(
    met,
    place => total_of(share_of(rival, place, homes), weights),
    place => weight_of(place, contest.totals),
  )
  if total_of(nodes, weights) == total_of(rival, weights) {
    prove wins_tie(picked, met)
    prove every that in rival {
      nodes.has(that) or any this in nodes { this < that and not rival.has(this) }
    } by {
      home = homes[that]
      prove met.has(home) and share_of(rival, home, homes).has(that)
      prove wins_tie(sets[home], share_of(rival, home, homes))
      prove sets[home].has(that) or any this in sets[home] { this < that and not rival.has(this) }
      if not picked.has(home) {
        earlier = picked.first_where(place => place < home and not met.has(place)) else -1
        prove picked.has(earlier) and earlier < home and not met.has(earlier)
        prove starts_before(sets[earlier], sets[home])
        prove any this in sets[earlier] { this < that and not rival.has(this) }
      }
    }
  }
}
