// A late reply holds up no other, and doesn't make a draw spend more of a larger budget.

import dipstick { Budget, Plan, Range, Record, Request, Sample, Source, WideSampler }
import random
import ./support/any_order { Setup }
import ./support/generated { Tiny }
import ./support/helpers {
  ample, answer, any_sample, bytes_in, digits, draw_from, draw_lines, fruit, lines, offsets,
  plan_for, uniform_sample,
}

const short_line = "{"x".repeat(99)}\n"
const long_line = "{"x".repeat(1999)}\n"
const long_among_short = "{short_line.repeat(10)}{long_line}{short_line.repeat(9)}"
const long_pair_among_short = "{short_line.repeat(5)}{long_line.repeat(2)}{short_line.repeat(5)}"

// Draws at width 2. It answers each request at once, except the first that `is_late`, which is
// answered on `:wait`.
fn draw_late(
  contents: [u8],
  count: Size,
  reads: Size,
  is_late: fn(Request) -> Bool,
  has_header: Bool = false,
) -> Sample {
  plan = Plan { ..plan_for(count), budget: Budget { ..ample, reads } }
  var sampler = WideSampler.new(Source { ..lines(contents, 99), has_header }, plan, 2)
  var held = List<Request>(), was_late = false
  loop {
    match sampler.next_step() {
      :read(request) if not was_late and is_late(request) => {
        held.push(request)
        was_late = true
      }
      :read(request) => answer(edit sampler, contents, [request])
      :wait => answer(edit sampler, contents, [held.remove(0)])
      :done => break
    }
  }

  outcome = sampler.finish()
  expect was_late and outcome is :uniform(_)
  any_sample(outcome)
}

test "a late reply in the middle of a long line doesn't use up the budget" {
  late = Range { offset: 1330, size: 513 }
  sample = draw_late(long_among_short, 21, 1000, request => request.range == late)
  expect sample.total == :exactly(20)
  expect sample.records.map(record => record.offset) == [
    500, 200, 3300, 3600, 3700, 3400, 300, 100, 800, 3800,
    0, 900, 3200, 3500, 700, 3100, 600, 1000, 400, 3000,
  ]

  expect draw_late(long_among_short, 21, 100_000, request => request.range == late) == sample
}

test "a late reply in a source's only line doesn't use up the budget" {
  late = Range { offset: 347, size: 347 }
  sample = draw_late(long_line, 2, 5000, request => request.range == late)
  expect sample.records == [Record { offset: 0, bytes: long_line.bytes[..1999] }]
  expect sample.total == :exactly(1)
}

test "whichever request is late, the sample is complete, and more budget isn't spent" {
  (contents, size, reads) =
    each((long_among_short[..], 20, 1000), (long_pair_among_short[..], 12, 5000))
  narrow = any_sample(draw_lines(contents, 99, plan_for(size + 1)))
  for late in 0..narrow.spent.reads {
    sample = draw_late(contents, size + 1, reads, request => request.id == late)
    expect sample.records == narrow.records and sample.total == :exactly(size)
    expect draw_late(contents, size + 1, 100_000, request => request.id == late) == sample
  }
}

test "whichever request is late, even the header's, the rows take few more reads" {
  contents = "id\n{long_among_short}"
  source = Source { ..lines(contents, 99), has_header: true }
  narrow = uniform_sample(draw_from(contents, source, plan_for(21)))
  expect narrow.header == "id".bytes and narrow.spent.reads == 121
  expect narrow.records.size == 20 and narrow.total == :exactly(20)
  expect offsets(narrow)[..3] == [503, 203, 3303]

  for late in 0..121 {
    sample = draw_late(contents, 21, ample.reads, request => request.id == late, has_header: true)
    expect sample == Sample { ..narrow, spent: sample.spent } and sample.spent.reads <= 141
  }
}

test "a late reply doesn't hold up the others, which stop once they show enough records" {
  (contents, min_length, count) = each((digits[..], 9, 100), (fruit, 3, 20))
  var sampler = WideSampler.new(lines(contents, min_length), plan_for(count), 2)
  :read(late) = sampler.next_step() else panic("no range was offered")
  while sampler.next_step() is :read(request) { answer(edit sampler, contents, [request]) }
  expect sampler.next_step() == :wait and sampler.spent.reads < 150
  expect any_sample((copy sampler).finish()).records == []

  answer(edit sampler, contents, [late])
  expect sampler.next_step() == :done and sampler.finish() is :uniform(_)
}

// Answers each range at once, except for up to `max_late` that are held back until it's told to
// wait.
fn draw_with_many_late(
  setup: Setup,
  reads: Size,
  width: Size,
  max_late: Size,
  order: Int,
) -> Sample {
  contents = setup.contents()
  plan = Plan { ..setup.plan(), budget: Budget { ..ample, reads } }
  var sampler = WideSampler.new(setup.source(), plan, width)
  var rng = random.new(order), late = List<Request>()
  loop {
    match sampler.next_step() {
      :read(request) if late.size < max_late and rng.chance(0.5) => late.push(request)
      :read(request) => sampler.supply(request, bytes_in(contents, request.range))
      :wait => {
        request = late.remove(rng.below(late.size))
        sampler.supply(request, bytes_in(contents, request.range))
      }
      :done => return any_sample(sampler.finish())
    }
  }
}

test "however late some replies are, an ample budget is enough, and a larger one isn't spent" (
  setup: Setup,
  extra_width: Tiny,
  max_late: Tiny,
  order: Int,
) {
  full = setup.full_sample()

  // That's enough to try every offset a hundred times.
  reads = 100 * setup.source().offset_count()
  sample = draw_with_many_late(setup, reads, 1 + extra_width, max_late, order)
  expect sample == Sample { ..full, spent: sample.spent }
  expect draw_with_many_late(setup, 2 * reads, 1 + extra_width, max_late, order) == sample
}
