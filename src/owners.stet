// An index from each step to the innermost range that has it.

import ./geometry { Span }

// The steps that a range was given, which are at least one.
pub data Holding { range: Int, parent: Int?, steps: Span }

// The owner of the steps from `first_step` up to the next run's.
data Run { first_step: Int, owner: Int? }

pub type Owners { runs: List<Run> }

// The holdings have to nest, with parents before their children.
pub fn Owners.new(holdings: [Holding]) -> Owners {
  var owner_from = Map<Int, Int?>()
  for holding in holdings {
    // Of those that start at a step, the innermost owns it, and that comes last. If none does, it
    // goes to the parent of the outermost that ends there, and that comes first.
    owner_from[holding.steps.start] = holding.range
    if not owner_from.has(holding.steps.end) { owner_from[holding.steps.end] = holding.parent }
  }

  var runs = owner_from.map((first_step, owner) => Run { first_step, owner })
  runs.sort_by_int(run => run.first_step)
  Owners { runs }
}

pub fn Owners.at(self, step: Int) -> Int? {
  started = @runs.partition_point(run => run.first_step <= step)
  if started == 0 { none } else { @runs[started - 1].owner }
}
