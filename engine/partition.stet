// Keeps nodes in a row that's divided into parts, and splits those parts.
//
// A part only ever splits where it stands, so a span that once covered a part holds the same nodes
// for good.

// The places start..end in a row.
pub data Span { start: Size, end: Size }

pub fn Span.size(self) -> Size { @end - @start }

pub fn Span.has(self, place: Int) -> Bool { @start <= place < @end }

pub type Side = left | right

// Two sets of nodes that have just been put in different parts.
pub data Cut { left: Span, right: Span }

pub type Partition {
  pub readonly row: List<Int>,
  // Where each node is.
  seats: List<Seat>,
  parts: List<Part>,
  // The parts whose nodes the current split has moved. It's kept to save an allocation.
  touched: List<Size> = [],
}

type Seat { place: Size, part: Size }

// `moved` counts the nodes that the current split has gathered at one side of the part.
type Part { span: Span, moved: Size = 0 }

// One part that has the nodes 0..node_count.
pub fn Partition.new(node_count: Size) -> Partition {
  Partition {
    row: List.filled_by(node_count, node => node),
    seats: List.filled_by(node_count, place => Seat { place, part: 0 }),
    parts: [Part { span: Span { start: 0, end: node_count } }],
  }
}

pub fn Partition.place_of(self, node: Int) -> Size { @seats[node].place }

// Parts are numbered from 0 as they're made. In a split, the nodes that were listed get a new
// number.
pub fn Partition.part_of(self, node: Int) -> Size { @seats[node].part }

pub fn Partition.part_count(self) -> Size { @parts.size }

// The span of the part that covers a place.
pub fn Partition.part_at(self, place: Size) -> Span { @parts[@seats[@row[place]].part].span }

// Splits each part in `region` that has some of `nodes` but not only those, puts them on the given
// side, and adds the cut to `cuts`. No node may be listed twice. The time that this takes depends
// on the number of nodes, and not on the sizes of their parts.
pub fn Partition.split(edit self, nodes: [Int], region: Span, side: Side, edit cuts: List<Cut>) {
  for node in nodes {
    if region.has(@place_of(node)) { @gather(node, side) }
  }

  while @touched.pop() is some(part) {
    if @detach_moved(part, side) is some(cut) { cuts.push(cut) }
  }
}

fn Partition.gather(edit self, node: Int, side: Side) {
  seat = @seats[node]
  edit part = @parts[seat.part]
  if part.span.size() == 1 { return }  // It can't be split, and most parts end up like this.
  if part.moved == 0 { @touched.push(seat.part) }
  place = match side {
    :left => part.span.start + part.moved
    :right => part.span.end - 1 - part.moved
  }

  part.moved += 1
  @seats[@row[place]].place = seat.place
  @seats[node].place = place
  @row.swap(seat.place, place)
}

// Makes a new part of the nodes that were gathered, unless they're the whole part.
fn Partition.detach_moved(edit self, part: Size, side: Side) -> Cut? {
  span = @parts[part].span
  moved = replace(edit @parts[part].moved, 0)
  if moved == span.size() { return none }

  middle = if side is :left { span.start + moved } else { span.end - moved }
  cut = Cut { left: Span { ..span, end: middle }, right: Span { ..span, start: middle } }
  (detached, rest) = if side is :left { (cut.left, cut.right) } else { (cut.right, cut.left) }
  @parts[part].span = rest
  for place in detached.start..detached.end { @seats[@row[place]].part = @parts.size }
  @parts.push(Part { span: detached })
  cut
}
