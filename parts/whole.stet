// What it means for the hierarchy to be whole, and the last check that this needs. The proof is in
// proofs/whole.stet.

part of modular

// Each level is a strong module, and each strong module of two or more nodes is a level.
pub spec fn Tree.is_whole(self, graph: Graph) -> Bool {
  opaque

  every members: List<Int> {
    if graph.is_group(members) { graph.is_strong(members) == @has_level(members) }
  }
}

// No module is missing from the tree, and it shows no set that isn't one.
pub spec fn Tree.shows_all_modules(self, graph: Graph) -> Bool {
  opaque

  every members: List<Int> {
    if graph.is_group(members) { graph.is_module(members) == @shows(members) }
  }
}

// A module that cuts across no other.
pub spec fn Graph.is_strong(self, members: [Int]) -> Bool {
  opaque

  @is_module(members) and every other: List<Int> {
    if @is_group(other) and @is_module(other) { not cut_across(members, other) }
  }
}

// The sets share a node, and each has one that the other lacks.
pub spec fn cut_across(these: [Int], those: [Int]) -> Bool {
  (any node in these { those.has(node) })
    and (any node in these { not those.has(node) })
    and any node in those { not these.has(node) }
}

pub spec fn Tree.has_level(self, members: [Int]) -> Bool {
  any index in 0..@levels.size { @is_exactly(:level(index), members) }
}

pub spec fn Tree.is_exactly(self, part: Part, members: [Int]) -> Bool {
  every node: Int { @holds(part, node) == members.has(node) }
}

// No linked level has a linked child, and no unlinked level has an unlinked one.
pub spec fn Tree.alternates(self) -> Bool {
  every level in @levels {
    every child in level.children { not @repeats_mark(level, child) }
  }
}

pub spec fn Tree.repeats_mark(self, level: Level, child: Part) -> Bool {
  child is :level(index)
    and @levels.get(index) is some(inner)
    and inner.kind == level.kind
    and level.kind is not :irreducible(_)
}

pub spec fn Tree.meets(self, part: Part, members: [Int]) -> Bool {
  any node in members { @holds(part, node) }
}

pub spec fn Tree.surrounds(self, index: Int, members: [Int]) -> Bool {
  every node in members { @holds(:level(index), node) }
}

pub spec fn Tree.is_union_of_children(self, index: Int, members: [Int]) -> Bool {
  @levels.get(index) is some(level)
    and @surrounds(index, members)
    and every child in level.children {
      if @meets(child, members) { @is_taken_in(child, members) }
    }
}

// The set is a level, or some of the children of a linked or unlinked level.
pub spec fn Tree.shows(self, members: [Int]) -> Bool {
  @has_level(members) or any index, level in @levels {
    level.kind is not :irreducible(_) and @is_union_of_children(index, members)
  }
}

pub spec fn Tree.is_taken_in(self, part: Part, members: [Int]) -> Bool {
  every node: Int {
    if @holds(part, node) { members.has(node) }
  }
}

fn Tree.passes_alternation_check(self) -> Bool {
  claim if result { @alternates() }

  @levels.all(level => {
    level.kind is :irreducible(_)
      or level.children.all(
        child => child is not :level(index) or @levels[index].kind != level.kind
      )
  })
}
