// Graphs of any size whose only modules are the single nodes and the whole.

import random
import ./model

// A path and a staircase come apart just a node or two at a time. Near twins differ by one edge.
pub type Pattern = path | staircase | spider | sparse | dense | near_twins

// The graph's edges, or as often those of its complement, which has the same modules.
pub fn edges(pattern: Pattern, size: Size, edit rng: random.Rng) -> List<(Int, Int)> {
  require size >= 4

  var rows = regular_rows(pattern, size)
  while rows.size < size {
    row = proposed_row(pattern, rows, edit rng)
    if not stays_irreducible(rows, row) { continue }
    for node, is_linked in row { rows[node].push(is_linked) }
    rows.push(row + [false])
  }

  wanted = rng.below(2) == 0
  var found = List<(Int, Int)>()
  for b in 0..size {
    for a in 0..b {
      if rows[a][b] == wanted { found.push((a, b)) }
    }
  }

  found
}

// As much of the graph as follows a formula. The random patterns grow from a path of four.
fn regular_rows(pattern: Pattern, size: Size) -> List<List<Bool>> {
  match pattern {
    :path => rows_of(size, (a, b) => b == a + 1)
    :staircase => rows_of(size - size % 2, (a, b) => a % 2 == 0 and b % 2 == 1)
    :spider => rows_of(size - size % 2, (a, b) => a % 2 == 0 and (b % 2 == 0 or b == a + 1))
    :sparse | :dense | :near_twins => rows_of(4, (a, b) => b == a + 1)
  }
}

fn rows_of(size: Size, are_linked: fn(Int, Int) -> Bool) -> List<List<Bool>> {
  List.filled_by(size, a => List.filled_by(size, b => a != b and are_linked(min(a, b), max(a, b))))
}

fn proposed_row(pattern: Pattern, rows: [List<Bool>], edit rng: random.Rng) -> List<Bool> {
  if pattern is :near_twins {
    var row = copy rows[rng.below(rows.size)]
    flipped = rng.below(row.size)
    row[flipped] = not row[flipped]
    return row
  }

  List.filled_by(rows.size, _ => rng.below(if pattern is :sparse { rows.size } else { 2 }) == 0)
}

// A new node can only make a module of all the old nodes, or of itself and one of them.
fn stays_irreducible(rows: [List<Bool>], row: [Bool]) -> Bool {
  row.has(true) and row.has(false) and every old_node in 0..rows.size {
    any other in 0..rows.size { other != old_node and rows[old_node][other] != row[other] }
  }
}

test "the model finds no other module in a small one" (pattern: Pattern, seed: u32) {
  var rng = random.new(seed)
  for size in 4..=8 {
    small = model.Model { node_count: size, edges: edges(pattern, size, edit rng) }
    expect small.modules().size == size + 1
  }
}
