// Draws that ask for more records than there are, at width 2, with one reply late.

import dipstick { Budget, Plan, Range, Record, Request, Sample, WideSampler }
import ./support/helpers { ample, answer, any_sample, draw_lines, lines, plan_for }

const short_line = "{"x".repeat(99)}\n"
const long_line = "{"x".repeat(1999)}\n"
const long_among_short = "{short_line.repeat(10)}{long_line}{short_line.repeat(9)}"
const long_pair_among_short = "{short_line.repeat(5)}{long_line.repeat(2)}{short_line.repeat(5)}"

// Answers each request at once, except the first that `is_late`, which is answered on `:wait`.
fn draw_late(contents: [u8], count: Size, reads: Size, is_late: fn(Request) -> Bool) -> Sample {
  plan = Plan { ..plan_for(count), budget: Budget { ..ample, reads } }
  var sampler = WideSampler.new(lines(contents, 99), plan, 2)
  var held = List<Request>(), was_late = false
  loop {
    match sampler.next_step() {
      :read(request) if not was_late and is_late(request) => {
        held.push(request)
        was_late = true
      }
      :read(request) => answer(edit sampler, contents, [request])
      :wait => answer(edit sampler, contents, [held.remove(0)])
      :done => break
    }
  }

  outcome = sampler.finish()
  expect was_late and outcome is :uniform(_)
  any_sample(outcome)
}

test "a late reply in the middle of a long line doesn't use up the budget" {
  late = Range { offset: 1330, size: 513 }
  sample = draw_late(long_among_short, 21, 1000, request => request.range == late)
  expect sample.total == :exactly(20)
  expect sample.records.map(record => record.offset) == [
    500, 200, 3300, 3600, 3700, 3400, 300, 100, 800, 3800,
    0, 900, 3200, 3500, 700, 3100, 600, 1000, 400, 3000,
  ]

  expect draw_late(long_among_short, 21, 100_000, request => request.range == late) == sample
}

test "nor does one in a source's only line" {
  late = Range { offset: 347, size: 347 }
  sample = draw_late(long_line, 2, 5000, request => request.range == late)
  expect sample.records == [Record { offset: 0, bytes: long_line.bytes[..1999] }]
  expect sample.total == :exactly(1)
}

test "whichever request is late, the sample is complete, and more budget isn't spent" {
  (contents, size, reads) =
    each((long_among_short[..], 20, 1000), (long_pair_among_short[..], 12, 5000))
  narrow = any_sample(draw_lines(contents, 99, plan_for(size + 1)))
  for late in 0..narrow.spent.reads {
    sample = draw_late(contents, size + 1, reads, request => request.id == late)
    expect sample.records == narrow.records and sample.total == :exactly(size)
    expect draw_late(contents, size + 1, 100_000, request => request.id == late) == sample
  }
}
