// Chooses which exams to hold in one sitting, to examine the most students.
import modular { Graph }

fn main() {
  exams = ["Art", "French", "Math", "Physics", "German"]
  students = [5, 3, 4, 4, 3]

  // Two exams are linked if they clash, so it's the unlinked ones that go together.
  tree = modular.decompose(Graph.from_edges(5, [(0, 1), (1, 2), (2, 3), (0, 4), (2, 4)]))

  best = tree.choose(students, :unlinked)
  Console.print("{best.nodes.map(node => exams[node]).join(", ")}: {best.total} students")

  with_art = tree.choose(students, :unlinked, required: [0], barred: [2])
  Console.print("{with_art.nodes}: {with_art.total} students")

  _ = tree.choose(students, :unlinked, required: [2, 3]) catch refusal {
    Console.print("{refusal}")
  }
}
