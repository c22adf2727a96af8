// Checks that a tree's levels really nest. The check reads only spans, so it takes O(n) time.

part of modular

// The root holds each node once, each level is divided among its children, and each level but the
// root is a child of an earlier one.
pub spec fn Tree.is_nested(self) -> Bool {
  @has_true_root()
    and @has_no_node_twice()
    and every index in 0..@levels.size { @is_divided(index) and (index == 0 or @has_parent(index)) }
}

pub spec fn Tree.has_true_root(self) -> Bool {
  (@levels.size > 0) == (@node_count() >= 2) and match @root {
    none => @node_count() == 0
    some(root) => root == (if @levels.size > 0 { Part.level(0) } else { Part.node(0) })
      and every node: Int { @holds(root, node) == (0 <= node < @node_count()) }
  }
}

pub spec fn Tree.has_no_node_twice(self) -> Bool {
  opaque

  @row.all_distinct(node => node)
}

pub spec fn Tree.has_parent(self, index: Int) -> Bool {
  any parent in 0..min(index, @levels.size) { @levels[parent].children.has(:level(index)) }
}

pub spec fn Tree.is_divided(self, index: Int) -> Bool {
  opaque

  require 0 <= index < @levels.size

  children = @levels[index].children
  representatives = @levels[index].representatives

  // The level's members are exactly those of its children.
  (every node: Int {
    @holds(:level(index), node) == any child in children { @holds(child, node) }
  })
    // No two children share a node.
    and (every j in 0..children.size {
      every i in 0..j {
        every node: Int {
          not (@holds(children[i], node) and @holds(children[j], node))
        }
      }
    })
    // Each child has its representative, and is a node or a later level.
    and every i, child in children {
      @is_below(child, index)
        and @holds(child, representatives[i])
        and @passes_up(child, representatives[i])
    }
}

// A child that's a level is represented as its own first child is.
pub spec fn Tree.passes_up(self, part: Part, representative: Int) -> Bool {
  if part is :level(index) {
    @levels.get(index) is some(level) and level.representatives[0] == representative
  }
}

pub spec fn Tree.is_below(self, part: Part, index: Int) -> Bool {
  match part {
    :node(node) => 0 <= node < @node_count()
    :level(later) => index < later < @levels.size
  }
}

// Levels are in the order of their parents, and those with one parent are in its order.
pub spec fn Tree.is_breadth_first(self) -> Bool {
  opaque

  @is_numbered_in_order(@levels.size, 0)
}

// Up to this child of this level, each child that's a level has a higher number than all before it.
pub spec fn Tree.is_numbered_in_order(self, index: Int, at: Int) -> Bool {
  every parent, level in @levels {
    every i, child in level.children {
      if (parent, i) < (index, at) and child is :level(number) {
        @is_numbered_below(parent, i, number)
      }
    }
  }
}

pub spec fn Tree.is_numbered_below(self, index: Int, at: Int, limit: Int) -> Bool {
  every parent, level in @levels {
    every i, child in level.children {
      if (parent, i) < (index, at) and child is :level(number) { number < limit }
    }
  }
}

fn Tree.passes_nesting_check(self) -> Bool {
  claim if result { @is_nested() and @is_breadth_first() }

  places = places_in(@row) else return false
  if not @passes_root_check(places) { return false }
  for index in 0..@levels.size {
    invariant every done in 0..index { @is_divided(done) }

    if not @passes_division_check(index, places) { return false }
  }

  @passes_parent_check()
}

// Where each node is in the row, or none unless the row has each of its nodes once.
fn places_in(row: [Int]) -> List<Int>? {
  claim if result is some(places) { are_inverse(row, places) }

  var places = List.filled(row.size, 0)
  for place, node in row {
    if not 0 <= node < row.size { return none }
    places[node] = place
  }

  if not (every at in 0..row.size { places[row[at]] == at and row[places[at]] == at }) {
    return none
  }

  places
}

fn Tree.passes_root_check(self, places: [Int]) -> Bool {
  proved require are_inverse(@row, places)
  claim if result { @has_true_root() }

  match @node_count() {
    0 => @root is none and @levels.is_empty()
    1 => @root == :node(0) and @levels.is_empty()
    else => @root == :level(0)
      and not @levels.is_empty()
      and @spans.first() == Span { start: 0, end: @node_count() }
  }
}

// The children's spans have to follow one another from the start of the level's span to its end,
// and each has to begin with its representative.
fn Tree.passes_division_check(self, index: Int, places: [Int]) -> Bool {
  require 0 <= index < @levels.size
  proved require are_inverse(@row, places)
  claim if result { @is_divided(index) }

  level = @levels[index]
  whole = @span_below(:level(index), -1, places) else return false
  var end = whole.start
  for done, child in level.children {
    invariant whole.start <= end <= @row.size
    invariant every node: Int {
      (any each in level.children[..done] { @holds(each, node) })
        == is_placed(node, places, whole.start, end)
    }

    invariant every j in 0..done {
      every i in 0..j {
        every node: Int {
          not (@holds(level.children[i], node) and @holds(level.children[j], node))
        }
      }
    }

    invariant every i in 0..done {
      @holds(level.children[i], level.representatives[i])
        and @is_below(level.children[i], index)
        and @passes_up(level.children[i], level.representatives[i])
    }

    span = @span_below(child, index, places) else return false
    representative = level.representatives[done]
    if span.start != end or @row[span.start] != representative { return false }
    if child is :level(later) and @levels[later].representatives[0] != representative {
      return false
    }

    end = span.end
  }

  end == whole.end
}

// Where a part's nodes are in the row, or none unless it's a node or a level after this index.
fn Tree.span_below(self, part: Part, index: Int, places: [Int]) -> Span? {
  proved require are_inverse(@row, places)
  claim if result is some(span) {
    @is_below(part, index) and span.start < span.end <= @row.size and every node: Int {
      @holds(part, node) == is_placed(node, places, span.start, span.end)
    }
  }

  match part {
    :node(node) => {
      place = try places.get(node)
      Span { start: place, end: place + 1 }
    }
    :level(later) => {
      span = try @spans.get(later)
      if index < later < @levels.size and span.start < span.end <= @row.size { span } else { none }
    }
  }
}

// Levels are numbered breadth first, so they turn up as children in the order of their numbers.
fn Tree.passes_parent_check(self) -> Bool {
  claim if result {
    @is_breadth_first() and every index in 1..@levels.size { @has_parent(index) }
  }

  var next = 1
  for index, level in @levels {
    invariant every found in 1..next { @has_parent(found) }

    for at, child in level.children {
      invariant @is_numbered_in_order(index, at) and @is_numbered_below(index, at, next)

      :level(number) = child else continue
      if number != next or number <= index { return false }
      next += 1
    }
  }

  @levels.size <= next
}

// Each list has the numbers below its size once each, and says where they are in the other.
pub spec fn are_inverse(row: [Int], places: [Int]) -> Bool {
  places.size == row.size and every at in 0..row.size {
    0 <= row[at] < row.size
      and places[row[at]] == at
      and 0 <= places[at] < row.size
      and row[places[at]] == at
  }
}

spec fn is_placed(node: Int, places: [Int], start: Int, end: Int) -> Bool {
  0 <= node < places.size and start <= places[node] < end
}
