// Laws about several calls. This file is only here for its proofs.

import ./dipstick { Plan, Range, Sampler, Source }

// Whatever bytes a caller replies with, the ranges that it's asked for fit in the budget.
pub fn log_ranges(source: Source, plan: Plan, replies: [List<u8>], edit asked: List<Range>) {
  require asked.is_empty()

  claim asked.size <= plan.budget.reads
  claim asked.sum(range => range.size) <= plan.budget.bytes

  var sampler = Sampler.new(source, plan)
  for reply in replies {
    invariant sampler.plan == plan
    invariant sampler.spent.reads == asked.size
    invariant sampler.spent.bytes == asked.sum(range => range.size)

    asked.push(sampler.next_range() else return)
    sampler.supply(reply)
  }
}
