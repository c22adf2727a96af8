// A program that uses the package. Two exams clash if some student takes both, and the hierarchy
// shows which exams the rest of a timetable can treat as one.
import modular { Graph, Part, Tree }

data Exam { name: Text, students: List<Text> }

const exams: List<Exam> = [
  Exam { name: "Art", students: ["Ada"] },
  Exam { name: "French", students: ["Ada", "Bo"] },
  Exam { name: "German", students: ["Ada", "Bo"] },
  Exam { name: "Math", students: ["Bo", "Cy", "Di"] },
  Exam { name: "Biology", students: ["Cy"] },
  Exam { name: "Physics", students: ["Di"] },
  Exam { name: "Music", students: ["Eve"] },
]

fn names(nodes: [Int], separator: Str = ", ") -> Text {
  nodes.map(node => exams[node].name).join(separator)
}

fn print_part(tree: Tree, part: Part, indent: Str) {
  match part {
    :node(node) => Console.print("{indent}{exams[node].name}")
    :level(index) => {
      level = tree.levels[index]
      heading = match level.kind {
        :linked => "all of these clash"
        :unlinked => "none of these clash"
        :irreducible(path) => "irreducible, with the path {names(path, " - ")}"
      }

      Console.print("{indent}{heading}:")
      for child in level.children { print_part(tree, child, "{indent}  ") }
    }
  }
}

fn print_verdict(graph: Graph, set: [Int]) {
  if graph.find_splitter(set) is some(splitter) {
    outsider = exams[splitter.outsider].name
    (linked, missed) = (exams[splitter.linked].name, exams[splitter.missed].name)
    Console.print("Not a module: {names(set)}. {outsider} clashes with {linked} but not {missed}.")
  } else {
    Console.print("A module: {names(set)}.")
  }
}

fn main() {
  graph = Graph.from_rule(
    exams.size,
    (a, b) => exams[a].students.any(name => exams[b].students.has(name)),
  )
  tree = modular.decompose(graph)
  if tree.root is some(root) { print_part(tree, root, "") }

  for twins in graph.twins() { Console.print("Interchangeable: {names(twins.nodes)}.") }
  print_verdict(graph, [4, 5])
  print_verdict(graph, [0, 1])
  Console.print("The tree expands to {tree.expand().edge_count()} of {graph.edge_count()} clashes.")
}
