// Drops an exam that was cancelled, and chooses the sitting from the rest.
import modular { Graph }

fn main() {
  exams = ["Art", "French", "Math", "Physics", "German"]
  students = [5, 3, 4, 4, 3]
  tree = modular.decompose(Graph.from_edges(5, [(0, 1), (1, 2), (2, 3), (0, 4), (2, 4)]))

  left = tree.drop([1])
  Console.print("{left.old_numbers}")

  // The new tree goes by the new numbers, so carry the names and weights over.
  names = left.old_numbers.map(node => exams[node])
  weights = left.old_numbers.map(node => students[node])

  best = left.tree.choose(weights, :unlinked)
  Console.print("{best.nodes.map(node => names[node]).join(", ")}: {best.total} students")

  _ = tree.drop([7, 2, 5]) catch problem { Console.print("{problem}") }
}
