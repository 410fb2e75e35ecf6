// Why it's enough to note the owner at each end of each holding.

part of owners

spec fn is_an_end(holdings: [Holding], step: Int) -> Bool {
  any holding in holdings { holding.steps.start == step or holding.steps.end == step }
}

// No earlier holding starts or ends in the middle of this one.
proof fn other_ends_keep_their_owners(holdings: [Holding], index: Int, step: Int, owner: Int?) {
  require form_a_tree(holdings) and 0 <= index < holdings.size
  require is_an_end(holdings[..index], step) and is_owner(holdings[..index], step, owner)
  claim step == holdings[index].steps.start or is_owner(holdings[..index + 1], step, owner)
}

proof fn owners_at_the_ends(holdings: [Holding], index: Int) {
  require form_a_tree(holdings) and 0 <= index < holdings.size

  spec holding = holdings[index]
  claim is_owner(holdings[..index + 1], holding.steps.start, holding.range)
  claim is_an_end(holdings[..index], holding.steps.end)
    or is_owner(holdings[..index + 1], holding.steps.end, holding.parent)
}

spec fn are_runs_of(holdings: [Holding], runs: [Run]) -> Bool {
  runs.sorted((a, b) => a.first_step < b.first_step)
    and (every run in runs { is_owner(holdings, run.first_step, run.owner) })
    and (every holding in holdings {
      any run in runs { run.first_step == holding.steps.start }
    })
    and every holding in holdings {
      any run in runs { run.first_step == holding.steps.end }
    }
}

// No holding starts or ends inside a run, so all of its steps have one owner.
proof fn runs_reach_every_step(holdings: [Holding], owners: Owners, step: Int) {
  require are_runs_of(holdings, owners.runs)
  claim is_owner(holdings, step, owners.at(step))
}
