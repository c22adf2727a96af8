// Compares `choose` with a slow, plain model that's written from the rules. The model reads the
// graph, and only looks at the tree to measure its levels.

import modular { Choice, Graph, Refusal, Together, Tree }
import random
import ../test/booking { random_bookings }
import ./model
import ./planted

data Question {
  graph: Graph,
  weights: List<Int>,
  together: Together,
  required: List<Int> = [],
  barred: List<Int> = [],
  limit: Int = 64,
}

type Answer = chosen(Choice) | refused(Refusal)

fn Question.ask(self, tree: Tree) -> Answer {
  Answer.chosen(tree.choose(@weights, @together, @required, @barred, @limit)) catch refusal {
    :refused(refusal)
  }
}

fn Question.plain_answer(self, tree: Tree) -> Answer {
  if @plain_refusal(tree) is some(refusal) { :refused(refusal) } else { :chosen(@plain_choice()) }
}

fn Question.nodes(self) -> List<Int> { List.filled_by(@graph.node_count(), node => node) }

fn Question.goes_with(self, node: Int, others: [Int]) -> Bool {
  others.all(other => other == node or @graph.are_linked(node, other) == (@together is :linked))
}

fn Question.is_open(self, node: Int) -> Bool {
  @weights[node] > 0
    and not @required.has(node)
    and not @barred.has(node)
    and @goes_with(node, @required)
}

fn Question.plain_refusal(self, tree: Tree) -> Refusal? {
  nodes = @nodes()
  if @weights.size != nodes.size { return :wrong_weight_count(nodes.size, @weights.size) }
  for node in nodes {
    if @weights[node].abs() > 1_000_000_000 { return :weight_out_of_range(node) }
  }

  for node in (@required + @barred).sorted() {
    if not nodes.has(node) { return :no_such_node(node) }
  }

  for node in nodes {
    if @required.has(node) and @barred.has(node) { return :required_and_barred(node) }
  }

  for a in @required.sorted() {
    for b in @required.sorted() {
      if a < b and not @goes_with(a, [b]) { return :not_together(a, b) }
    }
  }

  for index, level in tree.levels {
    width = level.children.count(child => tree.members(child).any(node => @is_open(node)))
    if level.kind is :irreducible(_) and width > max(@limit, 0) { return :too_wide(index, width) }
  }

  none
}

// Lists every set that's allowed, and then keeps the best.
fn Question.plain_choice(self) -> Choice {
  var sets: List<List<Int>> = [@nodes().filter(node => @required.has(node))]
  for node in @nodes() {
    if @weights[node] <= 0 or @required.has(node) or @barred.has(node) { continue }
    sets.append(sets.filter(set => @goes_with(node, set)).map(set => set + [node]))
  }

  choices = sets.map(set => Choice { nodes: set.sorted(), total: set.sum(node => @weights[node]) })
  var best = 0
  for at, choice in choices {
    differing = @nodes().filter(node => choice.nodes.has(node) != choices[best].nodes.has(node))
    wins_tie = differing.first() is some(node) and choice.nodes.has(node)
    if choice.total > choices[best].total or (choice.total == choices[best].total and wins_tie) {
      best = at
    }
  }

  choices[best]
}

// Most can be answered, and the rest may have several faults at once.
fn random_question(graph: Graph, edit rng: random.Rng) -> Question {
  (low, high) = [(1, 1), (0, 2), (-2, 4), (1, 50), (-1_000_000_000, 1_000_000_000)][rng.below(5)]
  weights = List.filled_by(graph.node_count(), _ => low + rng.below(high - low + 1))
  var question = Question { graph, weights, together: Together.all[rng.below(2)] }
  if rng.below(4) == 0 { question.limit = rng.below(9) - 2 }
  if weights.is_empty() { return question }

  is_careless = rng.below(5) == 0
  for _ in 0..rng.below(7) {
    node = rng.below(weights.size)
    if rng.below(2) == 0 {
      if is_careless or not question.required.has(node) { question.barred.push(node) }
    } else if is_careless
        or (question.goes_with(node, question.required) and not question.barred.has(node)) {
      question.required.push(node)
    }

    match if is_careless { rng.below(30) } else { -1 } {
      0 => question.weights.push(1)
      1 => question.weights[node] = [-1_000_000_001, 1_000_000_001][rng.below(2)]
      2 => question.required.push(weights.size + node)
      3 => question.barred.push([-1 - node, weights.size + node][rng.below(2)])
      else => {}
    }
  }

  question
}

fn expect_plain_answers(graph: Graph, count: Size, edit rng: random.Rng) {
  tree = modular.decompose(graph)
  for _ in 0..count {
    question = random_question(graph, edit rng)
    expect question.ask(tree) == question.plain_answer(tree)
  }
}

test "every graph of up to five nodes gets the model's answers" {
  set_time_limit(120s)
  var rng = random.new(1)
  model.each_graph(5, plain => {
    expect_plain_answers(Graph.from_edges(plain.node_count, plain.edges), 30, edit rng)
  })
}

test "a planted hierarchy gets the model's answers" (seed: u32) {
  set_time_limit(120s)
  var rng = random.new(seed)
  node_count = 6 + rng.below(11)
  expect_plain_answers(
    Graph.from_edges(node_count, planted.plant(node_count, edit rng).edges),
    10,
    edit rng,
  )
}

test "a level that's wider than the usual limit gets the model's answer" (seed: u32) {
  set_time_limit(120s)
  var rng = random.new(seed)
  (node_count, together) = (65 + rng.below(15), Together.all[rng.below(2)])
  graph = Graph.from_rule(node_count, (_, _) => (rng.below(4) == 0) == (together is :linked))
  weights = List.filled_by(node_count, _ => 1 + rng.below(3))
  (tree, question) = (modular.decompose(graph), Question { graph, weights, together, limit: 80 })
  expect question.ask(tree) == :chosen(question.plain_choice())
}

test "a timetable in any order gets the model's answers" (seed: u32) {
  set_time_limit(120s)
  var rng = random.new(seed)
  rooms = [4, 6, 9][rng.below(3)]
  bookings = random_bookings(36 / rooms, rooms, 26 + rng.below(5), edit rng)
  graph = Graph.from_rule(bookings.size, (a, b) => bookings[a].clashes_with(bookings[b]))
  weights = List.filled_by(graph.node_count(), _ => 1 + rng.below(3))
  (tree, question) = (modular.decompose(graph), Question { graph, weights, together: :unlinked })
  expect question.ask(tree) == :chosen(question.plain_choice())
  expect_plain_answers(graph, 3, edit rng)
}
