// Generated draws with many ranges out, whose replies come in any order.

import dipstick { Budget, Outcome, Plan, Record, Request, Sample, Source, Step, WideSampler }
import random
import ./generated { Generated, Tiny }
import ./helpers { ample, any_sample, bytes_in, draw_from }

// The minimum may be false. With no limit of its own, a part of the budget is ample.
pub data Setup {
  input: Generated,
  has_header: Bool,
  min_length: Tiny,
  count: Tiny,
  reach: Tiny,
  max_reads: u8?,
  max_bytes: u8?,
  seed: Int,
}

pub fn Setup.contents(self) -> List<u8> { @input.contents() }

pub fn Setup.source(self) -> Source { @input.source(@min_length, @has_header) }

pub fn Setup.rows(self) -> List<Record> {
  @input.records().filter(record => record.offset > 0 or not @has_header)
}

pub fn Setup.rows_start(self) -> Size { @rows().first()?.offset else @contents().size }

pub fn Setup.plan(self) -> Plan {
  budget = Budget {
    reads: @max_reads.map(reads => Int(reads)) else ample.reads,
    bytes: @max_bytes.map(bytes => Int(bytes) * 4) else ample.bytes,
  }

  Plan { count: @count, budget, seed: @seed, reach: @reach }
}

// What one range at a time draws with an ample budget.
pub fn Setup.full_sample(self) -> Sample {
  any_sample(draw_from(@contents(), @source(), Plan { ..@plan(), budget: ample }))
}

pub type Event = took(Step) | answered(Request)

// Takes ranges and answers them in a random order until it's told that it's done, and then answers
// the rest. It calls `observe` with the sampler before and after each step or reply.
pub fn run_in_any_order(
  setup: Setup,
  width: Size,
  order: Int,
  observe: fn(WideSampler, Event, WideSampler),
) -> Outcome {
  contents = setup.contents()
  var sampler = WideSampler.new(setup.source(), setup.plan(), width)
  var rng = random.new(order), out = List<Request>()
  loop {
    before = copy sampler
    if out.is_empty() or rng.below(3) > 0 {
      step = sampler.next_step()
      observe(before, :took(step), sampler)
      if step is :read(request) { out.push(request) }
      if step is :done and out.is_empty() { return sampler.finish() }
      expect not out.is_empty()
    } else {
      request = out.remove(rng.below(out.size))
      sampler.supply(request, bytes_in(contents, request.range))
      observe(before, :answered(request), sampler)
    }
  }
}
