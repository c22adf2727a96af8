// Puts nested groups in one standard order, so that a tree shows no trace of how it was found.

import ../modular { Part }
import ./nesting { Nesting }
import ./partition { Span }

// A level's children in order of their smallest nodes, and those nodes.
pub data Family { children: List<Part> = [], representatives: List<Int> = [] }

// The families are numbered breadth first, and each has a span of the row that holds its nodes.
pub data Outline { root: Part?, families: List<Family>, spans: List<Span>, row: List<Int> }

pub fn Outline.of(nesting: Nesting) -> Outline {
  node_count = nesting.node_parents.size
  var outline = Outline { root: none, families: [], spans: [], row: List.filled(node_count, 0) }
  var (root, unplaced) = families_of(nesting)

  // The group that each level comes from. It's also the queue of the search.
  var groups = List<Int>()
  if root is some(part) { outline.root = outline.place(part, 0, nesting, edit groups) }
  while groups.get(outline.families.size) is some(group) {
    var family = replace(edit unplaced[group], Family {})
    var start = outline.spans[outline.families.size].start
    for edit child in family.children {
      size = size_of(child, nesting)
      child = outline.place(child, start, nesting, edit groups)
      start += size
    }

    outline.families.push(family)
  }

  outline
}

// Gives a part its place in the row. A group joins the queue, and is returned with its new number.
fn Outline.place(
  edit self,
  part: Part,
  start: Size,
  nesting: Nesting,
  edit groups: List<Int>,
) -> Part {
  match part {
    :node(node) => {
      @row[start] = node
      part
    }
    :level(group) => {
      @spans.push(Span { start, end: start + size_of(part, nesting) })
      groups.push(group)
      :level(groups.size - 1)
    }
  }
}

fn size_of(part: Part, nesting: Nesting) -> Size {
  match part {
    :node(_) => 1
    :level(group) => nesting.groups[group].size
  }
}

// The root and each group's family, with levels still numbered as the groups are. Each node in turn
// climbs through the groups that it's the first to reach, so it's the smallest node of those.
fn families_of(nesting: Nesting) -> (Part?, List<Family>) {
  var root: Part? = none, families = List.filled(nesting.groups.size, Family {})
  for node, first_parent in nesting.node_parents {
    var child = Part.node(node), parent = first_parent
    while parent is some(group) {
      families[group].children.push(child)
      families[group].representatives.push(node)
      if families[group].children.size > 1 { break }
      (child, parent) = (:level(group), nesting.groups[group].parent)
    }

    if parent is none { root = child }
  }

  (root, families)
}
