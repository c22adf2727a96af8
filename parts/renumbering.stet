// Proves that the numbering of the nodes changes only the order of siblings. It follows from the
// hierarchy being whole, since what's a module doesn't depend on the numbers.

part of modular

// Each level of either tree is in the other, with the same members, children and mark.
pub proof fn numbering_is_ignored(this: Graph, that: Graph, numbers: [Int], back: [Int]) {
  require is_renumbered(this, that, numbers, back)
  claim if decompose(this) returns these and decompose(that) returns those {
    these.is_matched_in(those, numbers) and those.is_matched_in(these, back)
  }

  if decompose(this) returns these and decompose(that) returns those {
    levels_are_matched(this, that, these, those, numbers, back)
    levels_are_matched(that, this, those, these, back, numbers)
  }
}

// Node a of this graph is node numbers[a] of that one, and `back` undoes that.
pub spec fn is_renumbered(this: Graph, that: Graph, numbers: [Int], back: [Int]) -> Bool {
  numbers.size == this.node_count()
    and numbers.size == that.node_count()
    and are_inverse(numbers, back)
    and this.is_induced(that, numbers)
}

pub spec fn Tree.is_matched_in(self, other: Tree, numbers: [Int]) -> Bool {
  every index, level in @levels {
    any at, counterpart in other.levels {
      @has_same_members(index, other, at, numbers)
        and @has_same_children(index, other, at, numbers)
        and (level.kind is :linked) == (counterpart.kind is :linked)
        and (level.kind is :unlinked) == (counterpart.kind is :unlinked)
    }
  }
}

pub spec fn Tree.has_same_members(self, index: Int, other: Tree, at: Int, numbers: [Int]) -> Bool {
  every node in 0..numbers.size {
    @holds(:level(index), node) == other.holds(:level(at), numbers[node])
  }
}

pub spec fn Tree.has_same_children(self, index: Int, other: Tree, at: Int, numbers: [Int]) -> Bool {
  every a in 0..numbers.size {
    every b in 0..numbers.size {
      @separates(index, a, b) == other.separates(at, numbers[a], numbers[b])
    }
  }
}
