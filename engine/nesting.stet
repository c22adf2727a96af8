// Finds which of a graph's modules nest in which, in O((n + m) log n) time and with no recursion.
//
// Refining a module around a center shows all the groups that have that center. Every other group
// is inside one of the remaining parts, and those are modules too, so each is refined in turn. This
// is the scheme of Ehrenfeucht, Gabow, McConnell and Sullivan (1994).

import ../modular { Graph }
import ./partition { Partition, Span }
import ./refine { Refiner }

// The groups are the modules of two or more nodes that cut across no other module. A parent is the
// index of the smallest group around something, and is none at the top.
pub data Nesting { groups: List<Group>, node_parents: List<Size?> }

pub data Group { parent: Size?, size: Size, shape: Shape }

pub type Shape = linked | unlinked | irreducible

// A module that has yet to be refined.
data Pending { span: Span, parent: Size? }

pub fn Nesting.of(graph: Graph) -> Nesting {
  node_count = graph.node_count()
  var nesting = Nesting { groups: [], node_parents: List.filled(node_count, none) }
  var refiner = Refiner(node_count), pending = List<Pending>()
  if node_count > 0 {
    pending.push(Pending { span: Span { start: 0, end: node_count }, parent: none })
  }

  while pending.pop() is some(next) {
    if next.span.size() == 1 {
      nesting.node_parents[refiner.partition.row[next.span.start]] = next.parent
      continue
    }

    center = refiner.refine(graph, next.span)
    rings = rings_around(graph, refiner.partition, next.span, center)
    var parent = next.parent
    for at in reverse 1..rings.size {
      (outer, inner) = (rings[at], rings[at - 1])
      parent = nesting.add_group(parent, outer.size(), shape_of(refiner.partition, outer, inner))
      add_parts(edit pending, refiner.partition, Span { ..outer, end: inner.start }, parent)
      add_parts(edit pending, refiner.partition, Span { ..outer, start: inner.end }, parent)
    }

    nesting.node_parents[refiner.partition.row[center]] = parent
  }

  nesting
}

// Returns the group's index. Refining leaves all the other children of a linked or unlinked group
// in one part, so a group of the same shape in that part is just more of its parent.
fn Nesting.add_group(edit self, parent: Size?, size: Size, shape: Shape) -> Size {
  if parent is some(index) and shape != :irreducible and @groups[index].shape == shape {
    return index
  }

  @groups.push(Group { parent, size, shape })
  @groups.size - 1
}

// A ring that adds just one part is linked to all of it or to none, and its side says which.
fn shape_of(partition: Partition, outer: Span, inner: Span) -> Shape {
  if outer.end == inner.end and partition.part_at(outer.start).end == inner.start {
    :unlinked
  } else if outer.start == inner.start and partition.part_at(inner.end).end == outer.end {
    :linked
  } else {
    :irreducible
  }
}

fn add_parts(edit pending: List<Pending>, partition: Partition, region: Span, parent: Size?) {
  var place = region.start
  while place < region.end {
    span = partition.part_at(place)
    pending.push(Pending { span, parent })
    place = span.end
  }
}

// The center alone, and then the span of each group that has it, out to the whole module.
fn rings_around(graph: Graph, partition: Partition, whole: Span, center: Size) -> List<Span> {
  var ring = partition.part_at(center), rings: List<Span> = [ring]
  while ring != whole {
    ring = next_ring(graph, partition, whole, ring)
    rings.push(ring)
  }

  rings
}

// Takes in one more part, and then every part that tells one that was taken in from the center.
fn next_ring(graph: Graph, partition: Partition, whole: Span, inner: Span) -> Span {
  var ring = inner, done = inner
  if is_left_next(graph, partition, whole, inner) { ring.start -= 1 } else { ring.end += 1 }

  while done != ring and ring != whole {
    part = partition.part_at(if done.start > ring.start { done.start - 1 } else { done.end })
    done = cover(done, part)
    ring = cover(ring, part)

    // This node will be its own part's center, so each node's edges are read here only once.
    node = partition.row[part.start]

    // The center is linked to nothing on its left, so a neighbor there tells the two apart.
    for neighbor in graph.neighbors(node) {
      place = partition.place_of(neighbor)
      if whole.start <= place < ring.start { ring.start = place }
    }

    // It's linked to everything on its right, so there it takes a part that isn't a neighbor.
    var end = whole.end
    while end > ring.end and graph.are_linked(node, partition.row[end - 1]) {
      end = partition.part_at(end - 1).start
    }

    ring.end = max(ring.end, end)
  }

  ring
}

// Whether the next ring is sure to have the part on the left. Otherwise it has the one on the
// right. If just one of the two is outside it, that one sees the other as it sees the center.
fn is_left_next(graph: Graph, partition: Partition, whole: Span, inner: Span) -> Bool {
  if inner.start == whole.start { return false }
  inner.end == whole.end
    or graph.are_linked(partition.row[inner.start - 1], partition.row[inner.end])
}

fn cover(a: Span, b: Span) -> Span {
  Span { start: min(a.start, b.start), end: max(a.end, b.end) }
}
