// A program that uses the package. Two exams clash if some student takes both, and the hierarchy
// shows which exams the rest of a timetable can treat as one.
import modular { Graph, Kind, Part, Tree }

data Exam { name: Text, students: List<Text> }

const exams: List<Exam> = [
  Exam { name: "Art", students: ["Ada"] },
  Exam { name: "French", students: ["Ada", "Bo"] },
  Exam { name: "German", students: ["Ada", "Bo"] },
  Exam { name: "Math", students: ["Bo", "Cy", "Di"] },
  Exam { name: "Biology", students: ["Cy"] },
  Exam { name: "Physics", students: ["Di"] },
  Exam { name: "Music", students: ["Eve"] },
]

fn names(nodes: [Int], separator: Str = ", ") -> Text {
  nodes.map(node => exams[node].name).join(separator)
}

// A tree can be very deep, so this keeps its own stack and doesn't recurse.
fn print_tree(tree: Tree) {
  root = tree.root else return
  var stack: List<(Part, Int)> = [(root, 0)]
  while stack.pop() is some((part, depth)) {
    indent = "  ".repeat(depth)
    match part {
      :node(node) => Console.print("{indent}{exams[node].name}")
      :level(index) => {
        level = tree.levels[index]
        Console.print("{indent}{heading(level.kind)}:")
        for child in reverse level.children { stack.push((child, depth + 1)) }
      }
    }
  }
}

fn heading(kind: Kind) -> Text {
  match kind {
    :linked => "all of these clash"
    :unlinked => "none of these clash"
    :irreducible(path) => "irreducible, with the path {names(path, " - ")}"
  }
}

fn print_verdict(graph: Graph, set: [Int]) {
  if graph.find_splitter(set) is some(splitter) {
    outsider = exams[splitter.outsider].name
    (linked, missed) = (exams[splitter.linked].name, exams[splitter.missed].name)
    Console.print("Not a module: {names(set)}. {outsider} clashes with {linked} but not {missed}.")
  } else {
    Console.print("A module: {names(set)}.")
  }
}

fn main() {
  graph = Graph.from_rule(
    exams.size,
    (a, b) => exams[a].students.any(name => exams[b].students.has(name)),
  )
  tree = modular.decompose(graph)
  print_tree(tree)

  for twins in graph.twins() { Console.print("Interchangeable: {names(twins.nodes)}.") }
  print_verdict(graph, [4, 5])
  print_verdict(graph, [0, 1])
  Console.print("The tree expands to {tree.expand().edge_count()} of {graph.edge_count()} clashes.")
}
