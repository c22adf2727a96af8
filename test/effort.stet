// Holds `choose` to little work on questions that are easy. Like growth.stet, it uses the counts of
// `stet eval --cost`, which are the same on a slow or busy machine.

import exec
import json
import modular { Graph }
import random

// How the nodes are numbered. Apart from the last, each takes every so many in turn, so that
// `evens_first` is 0, 2, 4 and so on, and then 1, 3, 5.
pub table Order | stride: Int {
  in_order      | 1
  evens_first   | 2
  by_threes     | 3
  by_fours      | 4
  shuffled      | 1
}

// What each node weighs, by its place in the shape.
pub type Weighing = equal | nearly_equal | few | scattered | rising | peaked

fn Weighing.weight(self, place: Int, width: Int, edit rng: random.Rng) -> Int {
  match self {
    :equal => 1
    :nearly_equal => 1000 + rng.below(5)
    :few => 1 + rng.below(2)
    :scattered => 1 + rng.below(1_000_000_000)
    :rising => 20 + place / 10
    :peaked => 1 + min(place, width - place)
  }
}

// Chooses from a shape that's given by the places that clash.
fn choose(width: Size, order: Order, weighing: Weighing, clash: fn(Int, Int) -> Bool) {
  var rng = random.new(1), places = List.filled_by(width, place => place)
  places.sort_by_int(place => place % order.stride)
  if order is :shuffled { rng.shuffle(edit places) }
  graph = Graph.from_rule(width, (a, b) => clash(places[a], places[b]))
  weights = places.map(place => weighing.weight(place, width, edit rng))
  _ = modular.decompose(graph).choose(weights, :unlinked, limit: width)
}

const chain_length = 1000

// The work that's allowed for the square of the length. Cubic time takes ten times as much.
const chain_work = 1000.0

// The lines of `stet eval` call this.
pub fn chain(is_ring: Bool, order: Order, weighing: Weighing) {
  choose(chain_length, order, weighing, (a, b) => {
    (a - b).abs() == 1 or (is_ring and (a - b).abs() == chain_length - 1)
  })
}

// Runs each case of a line, and panics if one takes more work than the limit.
fn hold_to(limit: F64, line: Str) {
  output =
    exec.output("stet eval test/effort.stet --cost --json --for 5m {exec.any_argument(line)}")
  report = json.parse(output)
  run = report.at("lines").item(0)
  if run.at("outcome").text() != "ran" or not run.at("is_complete").bool() {
    panic("each case is tried")
  }

  for case in run.at("cases").items() {
    choices = case.at("choices").items().map(choice => "{choice.text()}").join(", ")
    (ending, work) = (case.at("ending").text(), case.at("work").float())
    Console.print("{choices}: {ending} after {(100.0 * work / limit).to_fixed(0)}% of the limit")
    if ending != "finished" or work > limit { panic("the last choice took too much work") }
  }
}

fn main() {
  hold_to(
    chain_work * F64(chain_length * chain_length),
    "chain(each(false, true), each(Order.all), each(Weighing.all))",
  )
}
