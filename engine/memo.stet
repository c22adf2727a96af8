// Remembers the pools that have been searched. Along a chain of nodes, the same few keep coming
// back.

part of search

// One of a pool's heaviest sets, or else a floor that all of its sets fall short of.
type Finding = heaviest(Selection) | short_of(Int)

type Memo { findings: Map<List<Int>, Finding> = Map() }

// A memo is emptied at this size, so that a long search doesn't fill the memory.
const memo_capacity = 250_000

// If a pool of up to this size splits, it's quicker to remember only its pieces.
const small_pool = 64

// What was found before, if that's enough to answer for this floor.
fn Memo.recall(self, pool: [Int], floor: Int) -> read Finding? {
  known = try @findings.get(pool)
  if known is :short_of(tried) and tried > floor { none } else { known }
}

fn Memo.remember(edit self, pool: [Int], finding: Finding, was_split: Bool) {
  if was_split and pool.size <= small_pool { return }
  if @findings.size >= memo_capacity { @findings.clear() }
  @findings[pool] = finding
}

// What a search with this floor has shown.
fn Finding.of(take found: Selection?, floor: Int) -> Finding {
  :heaviest(found else return :short_of(floor))
}

// The heaviest set, if it's known and reaches the floor.
fn Finding.reaching(take self, floor: Int) -> Selection? {
  match take self {
    :heaviest(best) if best.total >= floor => best
    else => none
  }
}

spec fn Finding.is_right_about(self, pool: [Int], puzzle: Puzzle) -> Bool {
  match self {
    :heaviest(best) => puzzle.is_heaviest(pool, best)
    :short_of(floor) => puzzle.is_lighter_than(pool, floor)
  }
}

spec fn Memo.is_right_about(self, puzzle: Puzzle) -> Bool {
  every pool, finding in @findings { finding.is_right_about(pool, puzzle) }
}
