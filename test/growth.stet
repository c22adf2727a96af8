// Holds the package to the time and memory that README.md promises. It uses the counts of
// `stet eval --cost`, which are the same on a slow or busy machine, as a clock's readings aren't.

import exec
import json
import modular
import ./shapes { Numbering, Shape }

// The large size is 64 times the small one, so a dense shape has 8 times the nodes.
const small_size = 1_000
const large_size = 64_000

// Work for each (n + m) log n, and bytes for each n + m.
data Rates { work: F64, bytes: F64 }

// These are about half as much again as the costliest shape takes.
const limits = Rates { work: 150.0, bytes: 330.0 }

// The lines of `stet eval` call this. It returns whether the tree had the right number of levels.
pub fn exercise(shape: Shape, numbering: Numbering, size: Size) -> Bool {
  sample = shapes.sample(shape, numbering, size)
  graph = modular.Graph.from_edges(sample.node_count, sample.edges)
  modular.decompose(graph).levels.size == sample.level_count
}

fn measure(shape: Shape, numbering: Numbering, size: Size) -> Rates {
  line = "exercise(:{shape}, :{numbering}, {size})"
  report =
    json.parse(exec.output("stet eval test/growth.stet --cost --json {exec.any_argument(line)}"))
  run = report.at("lines").item(0).at("cases").item(0)
  if run.at("ending").text() != "finished" or run.at("results").item(0).text() != "true" {
    Log.line("{line} didn't return true")
    panic("each graph is decomposed in good time")
  }

  sample = shapes.sample(shape, numbering, size)
  items = F64(sample.node_count + sample.edges.size)
  Rates {
    work: run.at("work").float() / (items * F64(sample.node_count).log2()),
    bytes: run.at("peak_bytes").float() / items,
  }
}

// If the bounds hold, neither rate rises with the size. Memory is allowed a little, since a list's
// room grows in steps.
fn is_within_bounds(small: Rates, large: Rates) -> Bool {
  large.work <= min(small.work, limits.work)
    and large.bytes <= min(1.25 * small.bytes, limits.bytes)
}

fn Rates.text(self) -> Text { "{@work.to_fixed(0)} work, {@bytes.to_fixed(0)} bytes" }

fn main() {
  for shape in Shape.all {
    for numbering in Numbering.all {
      small = measure(shape, numbering, small_size)
      large = measure(shape, numbering, large_size)
      Console.print("{shape}, {numbering}: {small.text()}, and then {large.text()}")
      if not is_within_bounds(small, large) { panic("the last graph cost too much") }
    }
  }
}
