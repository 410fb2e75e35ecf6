// An index from each step to the innermost range that has it.

part proofs/owners

import ./geometry { Span }

// The steps that a range was given, which are at least one.
pub data Holding { range: Int, parent: Int?, steps: Span }

// The owner of the steps from `first_step` up to the next run's.
data Run { first_step: Int, owner: Int? }

pub type Owners { runs: List<Run> }

// Parents come before their children, and a holding only overlaps those that it's nested with.
pub spec fn form_a_tree(holdings: [Holding]) -> Bool {
  (every holding in holdings { holding.steps.start < holding.steps.end })
    and (every j in 0..holdings.size {
      every i in 0..j { can_precede(holdings[i], holdings[j]) }
    })
    and every j in 0..holdings.size {
      if holdings[j].parent is some(parent) {
        any i in 0..j {
          holdings[i].range == parent and holdings[i].steps.encloses(holdings[j].steps)
        }
      }
    }
}

pub spec fn can_precede(early: Holding, late: Holding) -> Bool {
  early.range < late.range
    and (early.steps.end <= late.steps.start
      or late.steps.end <= early.steps.start
      or (early.steps.encloses(late.steps)
        and late.parent is some(parent)
        and early.range <= parent))
}

// Of the ranges that hold a step, the owner comes last, and so is the innermost.
pub spec fn is_owner(holdings: [Holding], step: Int, owner: Int?) -> Bool {
  (every holding in holdings {
    if holding.steps.has(step) { owner is some(range) and holding.range <= range }
  })
    and if owner is some(range) {
      any holding in holdings { holding.range == range and holding.steps.has(step) }
    }
}

internal fn Owners.new(holdings: [Holding]) -> Owners {
  proved require form_a_tree(holdings)
  claim never panics
  claim every step: Int { is_owner(holdings, step, result.at(step)) }

  var owner_from = Map<Int, Int?>()
  for i, holding in holdings {
    invariant every step, owner in owner_from { is_owner(holdings[..i], step, owner) }
    invariant every done in holdings[..i] {
      owner_from.has(done.steps.start) and owner_from.has(done.steps.end)
    }

    invariant every step, _ in owner_from { is_an_end(holdings[..i], step) }

    prove every step, owner in owner_from {
      step == holding.steps.start or is_owner(holdings[..i + 1], step, owner)
    } by {
      other_ends_keep_their_owners(holdings, i, step, owner)
    }

    proof owners_at_the_ends(holdings, i)

    // Of those that start at a step, the innermost owns it, and that comes last. If none does, it
    // goes to the parent of the outermost that ends there, and that comes first.
    owner_from[holding.steps.start] = holding.range
    if not owner_from.has(holding.steps.end) { owner_from[holding.steps.end] = holding.parent }
  }

  var runs = owner_from.map((first_step, owner) => Run { first_step, owner })
  runs.sort_by_int(run => run.first_step)
  prove every run in runs { owner_from.get(run.first_step) == some(run.owner) }
  prove every step, _ in owner_from {
    any run in runs { run.first_step == step }
  }

  prove are_runs_of(holdings, runs)
  owners = Owners { runs }
  prove every step: Int { is_owner(holdings, step, owners.at(step)) } by {
    runs_reach_every_step(holdings, owners, step)
  }

  owners
}

pub fn Owners.at(self, step: Int) -> Int? {
  claim never panics

  started = @runs.partition_point(run => run.first_step <= step)
  if started == 0 { none } else { @runs[started - 1].owner }
}
