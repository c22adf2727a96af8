// The example in README.md.
import modular { Graph }

fn main() {
  exams = ["Art", "French", "Math", "Physics", "German"]
  students = [5, 3, 4, 4, 3]

  // Nodes are numbered from 0, and two exams are linked if they clash.
  graph = Graph.from_edges(5, [(0, 1), (1, 2), (2, 3), (0, 4), (2, 4)])
  tree = modular.decompose(graph)
  for level in tree.levels {
    Console.print("{level.kind}: {level.children.map(child => tree.members(child))}")
  }

  // The unlinked exams can share a sitting. Which sitting has the most students?
  best = tree.choose(students, :unlinked)
  Console.print("{best.nodes.map(node => exams[node]).join(", ")}: {best.total} students")
}
