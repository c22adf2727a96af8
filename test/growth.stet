// Holds the package to the time and memory that README.md promises, by counts and not the clock.

import modular
import ./measure
import ./shapes { Numbering, Shape }

// The large size is 64 times the small one, so a dense shape has 8 times the nodes.
const small_size = 1_000
const large_size = 64_000

// Work for each (n + m) log n, and bytes for each n + m.
data Rates { work: F64, bytes: F64 }

// These are about half as much again as the costliest shape takes.
const limits = Rates { work: 150.0, bytes: 330.0 }

// The lines of `stet eval` call this. It returns whether the tree had the right number of levels.
pub fn exercise(shape: Shape, numbering: Numbering, size: Size) -> Bool {
  sample = shapes.sample(shape, numbering, size)
  modular.decompose(sample.graph()).levels.size == sample.level_count
}

fn rates_of(shape: Shape, numbering: Numbering, size: Size) -> Rates {
  line = "exercise(:{shape}, :{numbering}, {size})"
  [cost] = measure.costs("test/growth.stet", line) else panic("the line has one case")
  if cost.results[0] != "true" {
    Log.line("{line} didn't return true")
    panic("each tree has the right number of levels")
  }

  sample = shapes.sample(shape, numbering, size)
  items = F64(sample.node_count + sample.edges.size)
  Rates {
    work: cost.work / (items * F64(sample.node_count).log2()),
    bytes: cost.peak_bytes / items,
  }
}

// If the bounds hold, neither rate rises with the size. Memory is allowed a little, since a list's
// room grows in steps.
fn is_within_bounds(small: Rates, large: Rates) -> Bool {
  large.work <= min(small.work, limits.work)
    and large.bytes <= min(1.25 * small.bytes, limits.bytes)
}

fn Rates.text(self) -> Text { "{@work.to_fixed(0)} work, {@bytes.to_fixed(0)} bytes" }

fn main() {
  for shape in Shape.all {
    for numbering in Numbering.all {
      small = rates_of(shape, numbering, small_size)
      large = rates_of(shape, numbering, large_size)
      Console.print("{shape}, {numbering}: {small.text()}, and then {large.text()}")
      if not is_within_bounds(small, large) { panic("the last graph cost too much") }
    }
  }
}
