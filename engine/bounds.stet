// Bounds the weight of a pool's heaviest set without branching. A set that fits is a bound from
// below, and paying off the weights gives one from above. Where they meet, the pool is solved.

part of search

// It's quicker to branch on a smaller pool than to ask whether it's a timetable.
const least_timetable = 12

// Returns a heaviest set if the pool is a timetable, which branching can take minutes over.
fn Puzzle.solve_timetable(self, pool: [Int]) -> Selection? {
  proved require @is_valid(), @is_pool(pool)
  claim if result is some(best) { @is_heaviest(pool, best) }

  if pool.size < least_timetable { return none }
  found = try Timetable.of(pool, marks(@weights.size, pool), @clash_lists)
  plan = found.plan(@weights)
  best = @first_fit(pool, plan.nodes)
  if @falls_short(pool, best.total + 1, plan.prices) { best } else { none }
}

// Takes each candidate that's in the pool, and doesn't clash with one that was taken before it.
fn Puzzle.first_fit(self, pool: [Int], candidates: [Int]) -> Selection {
  proved require @is_valid(), @is_pool(pool)
  claim @allows(pool, result.nodes) and result.total == total_of(result.nodes, @weights)

  var is_free = marks(@weights.size, pool), nodes = List<Int>()
  for node in candidates {
    invariant @allows(pool, nodes)
    invariant every b, mark in is_free {
      if mark {
        pool.has(b) and every a in nodes { a != b and not @clash(a, b) }
      }
    }

    if not is_free[node] { continue }
    nodes.push(node)
    is_free[node] = false
    row = @clash_table[node]
    nearby = @nearby(node, pool)
    spec was_free = is_free
    for at, other in nearby {
      invariant every b, mark in is_free {
        if mark { was_free[b] }
      }

      invariant every b in nearby[..at] { not (is_free.get(b) == true and @clash(node, b)) }

      is_free[other] &= not row[other]
    }
  }

  Selection.of(nodes, @weights)
}

// Returns true if it can show that no set from the pool reaches the floor. It pays off the nodes'
// weights in groups that all clash with each other. A set has at most one of a group, so none
// weighs more than the sum of the payments. Any prices that it's given are paid first.
fn Puzzle.falls_short(self, pool: [Int], floor: Int, prices: [Price] = []) -> Bool {
  proved require @is_valid(), @is_pool(pool)
  claim if result { @is_lighter_than(pool, floor) }

  var unpaid = List.filled(@weights.size, 0), paid = 0, scratch = List<Int>()
  for node in pool { unpaid[node] = @weights[node] }
  for price in prices {
    paid += price.amount
    @pay_group(price.nodes[0], price.nodes, price.amount, edit unpaid, edit scratch)
  }

  for at, first in pool {
    // No set weighs more than what's been paid, and what its own nodes are still owed.
    invariant @is_paid(pool, paid, unpaid)

    payment = unpaid[first]
    if payment == 0 { continue }
    paid += payment
    if paid >= floor { return false }
    @pay_group(first, @nearby(first, pool[at..]), payment, edit unpaid, edit scratch)
  }

  proof all_is_paid(self, pool, paid, unpaid)
  paid < floor
}

// Pays the first node, and each candidate that's still owed and clashes with all those paid so far.
// It lists those in `others`, which is passed in only to save allocating it for each group.
fn Puzzle.pay_group(
  self,
  first: Int,
  candidates: [Int],
  payment: Int,
  edit unpaid: [Int],
  edit others: List<Int>,
) {
  proved require @is_valid(), payment >= 0, every amount in unpaid { amount >= 0 }
  claim unpaid.get(first) == max((old unpaid)[first] - payment, 0)
    and every node, amount in unpaid { 0 <= amount <= (old unpaid)[node] }
  claim every set: List<Int> {
    if @has_no_clash(set) { total_of(set, old unpaid) <= total_of(set, unpaid) + payment }
  }

  others.clear()
  row = @clash_table[first]
  unpaid[first] = max(unpaid[first] - payment, 0)
  for node in candidates {
    // The cheap tests are joined by `&`, since `and` would add a branch that's hard to predict.
    if ((unpaid[node] > 0) & row[node]) and others.all(other => @clash_table[other][node]) {
      others.push(node)
      unpaid[node] = max(unpaid[node] - payment, 0)
    }
  }

  prove every set: List<Int> {
    if @has_no_clash(set) { total_of(set, old unpaid) <= total_of(set, unpaid) + payment }
  } by {
    group_is_met_once(self, set, [first] + others, payment, old unpaid, unpaid)
  }
}
