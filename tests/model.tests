// A slow, plain model for small graphs, written from the definitions. It uses none of the package's
// code. A set of nodes is a number, with one bit for each member.

pub data Model { node_count: Size, edges: List<(Int, Int)> }

// The graph that has the edges whose bits are set in `choice`.
pub fn Model.numbered(node_count: Size, choice: Int) -> Model {
  var edges = List<(Int, Int)>(), bit = 0
  for b in 0..node_count {
    for a in 0..b {
      if has(choice, bit) { edges.push((a, b)) }
      bit += 1
    }
  }

  Model { node_count, edges }
}

pub fn each_graph<E>(max_nodes: Size, visit: fn(Model) fails E) fails E {
  for node_count in 0..=max_nodes {
    for choice in 0..1 << (node_count * (node_count - 1) / 2) {
      visit(Model.numbered(node_count, choice))
    }
  }
}

pub fn has(set: Int, node: Int) -> Bool { (set >> node) & 1 == 1 }

pub fn Model.members(self, set: Int) -> List<Int> {
  List.filled_by(@node_count, node => node).filter(node => has(set, node))
}

pub fn Model.are_linked(self, a: Int, b: Int) -> Bool { @edges.has((a, b)) or @edges.has((b, a)) }

pub fn Model.is_module(self, set: Int) -> Bool {
  members = @members(set)
  @members(~set).all(outsider => {
    links = members.count(member => @are_linked(outsider, member))
    links == 0 or links == members.size
  })
}

// Two nodes are interchangeable if swapping them leaves every edge an edge.
pub fn Model.can_swap(self, a: Int, b: Int) -> Bool {
  @edges.all(((from, to)) => @are_linked(swapped(from, a, b), swapped(to, a, b)))
}

fn swapped(node: Int, a: Int, b: Int) -> Int {
  if node == a { b } else if node == b { a } else { node }
}

pub fn set_of(nodes: [Int]) -> Int { nodes.sum(node => 1 << node) }

// Every module but the empty set, in ascending order.
pub fn Model.modules(self) -> List<Int> {
  List.filled_by(1 << @node_count, set => set).filter(set => set != 0 and @is_module(set))
}

// The modules that cut across no other, in ascending order. They're what the hierarchy is made of.
pub fn Model.strong_modules(self) -> List<Int> {
  modules = @modules()
  modules.filter(a => modules.all(b => a & b == 0 or a & b == a or a & b == b))
}
