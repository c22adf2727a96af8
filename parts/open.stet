// Works out which nodes are still open to choose, once some are required or barred. It goes by
// whole children and not by pairs of nodes, so each required node adds only a constant cost.

part of modular

// Which nodes weigh more than zero, are neither required nor barred, and go together with every
// required node. It fails if the required nodes don't go together themselves.
fn Tree.open_nodes(
  self,
  weights: [Int],
  together: Together,
  required: [Int],
  barred: [Int],
) -> List<Bool> fails Refusal {
  claim if fails {
    fails :not_together(a, b) and required.has(a) and required.has(b)
  }

  claim every question: Question {
    if succeeds
        and @is_tree_of(question.graph)
        and question.asks(weights, together, required, barred) {
      question.graph.goes_together(required, together) and question.has_open_nodes(result)
    }
  }

  claim if fails :not_together(first, second) {
    every graph: Graph {
      if @is_tree_of(graph) {
        first < second and graph.clash(first, second, together) and every a in required {
          every b in required {
            if graph.clash(a, b, together) { (first, second) <= (a, b) }
          }
        }
      }
    }
  }

  proof clashes_are_real(self, together)
  is_clashing = @clashing_with(required, together)
  if required.filter(node => is_clashing[node]).min() is some(first) {
    is_partner = @clashing_with([first], together)
    second = required.filter(node => is_partner[node]).min() else panic("a clash goes both ways")
    fail :not_together(first, second)
  }

  is_listed = marks(@node_count(), required + barred)
  List.filled_by(
    @node_count(),
    node => weights[node] > 0 and not is_listed[node] and not is_clashing[node],
  )
}

fn Tree.check_widths(self, is_open: [Bool], limit: Int) fails Refusal {
  claim if fails { fails :too_wide(_, _) }
  claim if @is_nested() and fails :too_wide(index, width) {
    @levels.get(index) is some(level)
      and level.kind is :irreducible(_)
      and width == @marked_width(level, is_open)
      and width > limit
  }

  claim if @is_nested() {
    every index, level in @levels {
      if level.kind is :irreducible(_) and @marked_width(level, is_open) > limit {
        fails :too_wide(first, _) and first <= index
      }
    }
  }

  holders = @holders_of(is_open)
  for index, level in @levels {
    if level.kind is not :irreducible(_) { continue }
    width = level.children.count(child => holders.has(child))
    proof if @is_nested() { width_is_counted(self, holders, index) }
    if width > limit { fail :too_wide(index, width) }
  }
}

// Which nodes fail to go together with one of these.
fn Tree.clashing_with(self, nodes: [Int], together: Together) -> List<Bool> {
  claim result.size == @node_count() and every node in nodes { 0 <= node < @node_count() }
  claim if @is_nested() {
    every node in 0..@node_count() {
      result[node] == any other in nodes { @clash(node, other, together) }
    }
  }

  holders = @holders_of(marks(@node_count(), nodes))
  var parts = List<Part>()
  for done, level in @levels {
    invariant if @is_nested() {
      every node in 0..@node_count() {
        @is_in_any(node, parts)
          == any each in @levels[..done] { @clash_with_any(each, node, nodes, together) }
      }
    }

    is_held = level.children.map(child => holders.has(child))
    positions = level.clashing_with(is_held, together)
    clashing = positions.map(at => level.children[at])
    proof if @is_nested() {
      clashing_children_are_found(self, holders, done, nodes, together, is_held, positions)
    }

    parts.append(clashing)
  }

  @marks_within(parts)
}

// The positions of the children that fail to go together with one of those that are marked.
fn Level.clashing_with(self, is_held: [Bool], together: Together) -> List<Int> {
  claim every at in result { 0 <= at < @children.size }
  claim every at in 0..@children.size {
    result.has(at) == any other in 0..@children.size {
      is_held.get(other) == true and @quotient.clash(at, other, together)
    }
  }

  positions = List.filled_by(@children.size, at => at)
  held = positions.filter(at => is_held[at])
  if @is_all_together(together) {
    []
  } else if together is :unlinked and @kind is :irreducible(_) {
    positions.filter(at => @quotient.neighbors(at).any(other => is_held[other]))
  } else {
    // This stops at the first clash, so it gets past no more than the child's own neighbors.
    positions.filter(at => held.any(other => @children_clash(at, other, together)))
  }
}

// Which nodes are in a set, and which levels hold one of those.
data Holders { nodes: List<Bool>, levels: List<Bool> }

fn Holders.has(self, part: Part) -> Bool {
  claim result == @lists(part)

  match part {
    :node(node) => @nodes[node]
    :level(index) => @levels[index]
  }
}

fn Tree.holders_of(self, is_member: [Bool]) -> Holders {
  claim result.nodes == is_member
  claim if @is_nested() { @has_holders(result, 0) }

  var holders = Holders { nodes: is_member, levels: List.filled(@levels.size, false) }
  for index, level in reverse @levels {
    invariant holders.nodes == is_member and holders.levels.size == @levels.size
    invariant if @is_nested() { @has_holders(holders, index) }

    proof if @is_nested() { children_are_held(self, holders, index) }
    holders.levels[index] = level.children.any(child => holders.has(child))
  }

  holders
}

// Which nodes are in any of the parts. It reads the row once, however the parts overlap.
fn Tree.marks_within(self, parts: [Part]) -> List<Bool> {
  require every part in parts {
    part is not :level(index) or @spans[index].end <= @node_count()
  }

  claim result.size == @node_count()
  claim every node in 0..@node_count() { result[node] == @is_in_any(node, parts) }

  var is_inside = List.filled(@node_count(), false), ends = List.filled(@node_count(), 0)
  for done, part in parts {
    invariant every each in parts[..done] {
      if each is :level(index) {
        @spans.get(index) is some(span) and span.start < ends.size and span.end <= ends[span.start]
      }
    }

    invariant every start in 0..ends.size {
      ends[start] == 0 or any each in parts[..done] {
        each is :level(index)
          and @spans.get(index) is some(span)
          and span.start == start
          and span.end == ends[start]
      }
    }

    match part {
      :node(node) => is_inside[node] = true
      :level(index) => {
        span = @spans[index]
        ends[span.start] = max(ends[span.start], span.end)
      }
    }
  }

  var end = 0
  for place, node in @row {
    invariant (every start in 0..place { ends[start] <= end })
      and (end == 0 or any start in 0..place { ends[start] == end })
    invariant every each in 0..@node_count() {
      if is_inside[each] { @is_in_any(each, parts) }
    }

    invariant every part in parts {
      match part {
        :node(only) => is_inside.get(only) == true
        :level(index) => @spans.get(index) is some(span)
          and every at in span.start..min(span.end, place) { is_inside.get(@row[at]) == true }
      }
    }

    end = max(end, ends[place])
    if place < end { is_inside[node] = true }
  }

  is_inside
}
