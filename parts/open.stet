// Works out which nodes are still open to choose, once some are required or barred. It goes by
// whole children and not by pairs of nodes, so long lists take no longer than short ones.

part of modular

// Which nodes weigh more than zero, are neither required nor barred, and go together with every
// required node. It fails if the required nodes don't go together themselves.
fn Tree.open_nodes(
  self,
  weights: [Int],
  together: Together,
  required: [Int],
  barred: [Int],
) -> List<Bool> fails Refusal {
  is_clashing = @clashing_with(required, together)
  if required.filter(node => is_clashing[node]).min() is some(first) {
    is_partner = @clashing_with([first], together)
    second = required.filter(node => is_partner[node]).min() else panic("a clash goes both ways")
    fail :not_together(first, second)
  }

  is_listed = marks(@node_count(), required + barred)
  List.filled_by(
    @node_count(),
    node => weights[node] > 0 and not is_listed[node] and not is_clashing[node],
  )
}

fn Tree.check_widths(self, is_open: [Bool], limit: Int) fails Refusal {
  holders = @holders_of(is_open)
  for index, level in @levels {
    if level.kind is not :irreducible(_) { continue }
    width = level.children.count(child => holders.has(child))
    if width > limit { fail :too_wide(index, width) }
  }
}

// Which nodes fail to go together with one of these.
fn Tree.clashing_with(self, nodes: [Int], together: Together) -> List<Bool> {
  holders = @holders_of(marks(@node_count(), nodes))
  var parts = List<Part>()
  for level in @levels {
    is_held = level.children.map(child => holders.has(child))
    for at in level.clashing_with(is_held, together) { parts.push(level.children[at]) }
  }

  @marks_within(parts)
}

// The positions of the children that fail to go together with one of those that are marked.
fn Level.clashing_with(self, is_held: [Bool], together: Together) -> List<Int> {
  positions = List.filled_by(@children.size, at => at)
  held = positions.filter(at => is_held[at])
  if @is_all_together(together) {
    []
  } else if together is :unlinked and @kind is :irreducible(_) {
    positions.filter(at => @quotient.neighbors(at).any(other => is_held[other]))
  } else {
    // This stops at the first clash, so it gets past no more than the child's own neighbors.
    positions.filter(at => held.any(other => @children_clash(at, other, together)))
  }
}

// Which nodes are in a set, and which levels hold one of those.
data Holders { nodes: List<Bool>, levels: List<Bool> }

fn Holders.has(self, part: Part) -> Bool {
  match part {
    :node(node) => @nodes[node]
    :level(index) => @levels[index]
  }
}

fn Tree.holders_of(self, is_member: [Bool]) -> Holders {
  var holders = Holders { nodes: is_member, levels: List.filled(@levels.size, false) }
  for index, level in reverse @levels {
    holders.levels[index] = level.children.any(child => holders.has(child))
  }

  holders
}

// Which nodes are in any of the parts. It reads the row once, however the parts overlap.
fn Tree.marks_within(self, parts: [Part]) -> List<Bool> {
  var is_inside = List.filled(@node_count(), false), ends = List.filled(@node_count(), 0)
  for part in parts {
    match part {
      :node(node) => is_inside[node] = true
      :level(index) => {
        span = @spans[index]
        ends[span.start] = max(ends[span.start], span.end)
      }
    }
  }

  var end = 0
  for place, node in @row {
    end = max(end, ends[place])
    if place < end { is_inside[node] = true }
  }

  is_inside
}
