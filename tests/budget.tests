// What a draw reads, and what it gives when the budget runs out.

import dipstick { Budget, Plan, Range, WideSampler }
import ./support/any_order { Setup, run_in_any_order }
import ./support/generated { Small, Tiny }
import ./support/helpers {
  Batched, ample, answer, any_sample, bytes_in, digit_lines, digits, draw_batches, draw_lines,
  lines, lines_of_x, offsets, plan_for, ranges_at, take_ranges, uniform_sample,
}

test "an empty source, or a count of 0, needs no reads" {
  (contents, count) = each(("", 5), ("a\nb\n", 0))
  nothing = Budget { reads: 0, bytes: 0 }
  sample =
    uniform_sample(draw_lines(contents, 1, Plan { count, budget: each(nothing, ample), seed: 1 }))
  expect sample.records == [] and sample.spent == nothing
}

test "a huge record is read once, however often it's hit" {
  contents = "{"x".repeat(100_000)}\n" + "{"y".repeat(1000)}\n".repeat(20)
  plan = Plan { count: 21, budget: ample, seed: each(0..3) }
  var times_read = 0
  _ = dipstick.draw(lines(contents, 1000), plan, range => {
    holds_its_end = range.offset <= 100_000 < range.offset + range.size
    if holds_its_end and range.size > 10_000 { times_read += 1 }
    bytes_in(contents, range)
  })

  expect times_read == 1
}

test "a budget is kept to, and only cuts the sample short" (
  reads: u8,
  bytes: u16,
  reach: Small,
  seed: Int,
) {
  contents = "one\n{"long".repeat(50)}\nthree\nfour\n{"x".repeat(30)}"
  plan = Plan { count: 4, budget: Budget { reads, bytes }, seed, reach }
  var asked = List<Range>()
  outcome = dipstick.draw(lines(contents, 3), plan, range => {
    asked.push(range)
    bytes_in(contents, range)
  })

  spent = Budget { reads: asked.size, bytes: asked.sum(range => range.size) }
  expect spent.reads <= reads and spent.bytes <= bytes
  expect asked.all(range => range.size > 0)

  full = uniform_sample(draw_lines(contents, 3, Plan { ..plan, budget: ample }))
  if full.spent.reads <= reads and full.spent.bytes <= bytes {
    expect outcome == :uniform(full)
  } else {
    :partial(sample) = outcome else panic("the sample isn't partial")
    expect sample.records == full.records[..sample.records.size] and sample.spent == spent
  }
}

test "a budget can be spent to the last read and the last byte" {
  contents = "one\ntwo\nthree\n"
  plan = Plan { count: 2, budget: ample, seed: 1 }
  Budget { reads, bytes } = uniform_sample(draw_lines(contents, 3, plan)).spent
  expect draw_lines(contents, 3, Plan { ..plan, budget: Budget { reads, bytes } }) is :uniform(_)

  less = each(Budget { reads: reads - 1, bytes }, Budget { reads, bytes: bytes - 1 })
  expect draw_lines(contents, 3, Plan { ..plan, budget: less }) is :partial(_)
}

test "a batch stops at the first range that doesn't fit the budget" {
  plan = Plan { ..plan_for(10), budget: Budget { ..ample, bytes: 2000 } }
  Batched { outcome, batches } = draw_batches(digits, 9, plan, 8)
  expect batches == [ranges_at([6772, 4947, 5484], 513)]
  expect outcome is :partial(sample) and sample.records == digit_lines([702, 520, 574])
  expect any_sample(outcome).spent == Budget { reads: 3, bytes: 1539 }
}

test "a draw that just fits at width 1 can be partial at a larger width" {
  // A record takes several reads, and other offsets spend the budget for the later ones.
  contents = "{"x".repeat(4999)}\n".repeat(100)
  budget = any_sample(draw_batches(contents, 999, plan_for(1), 1).outcome).spent
  plan = Plan { ..plan_for(1), budget }
  expect draw_batches(contents, 999, plan, 1).outcome is :uniform(_)
  expect draw_batches(contents, 999, plan, 4).outcome is :partial(_)
}

test "ranges that are out count toward the budget, and are still waited for once it's spent" {
  budget = each(Budget { ..ample, bytes: 2000 }, Budget { ..ample, reads: 3 })
  var sampler = WideSampler.new(lines(digits, 9), Plan { ..plan_for(10), budget }, 8)
  requests = take_ranges(edit sampler)
  expect requests.map(request => request.range.offset) == [6772, 4947, 5484]
  for request in requests {
    expect sampler.next_step() == :wait
    answer(edit sampler, digits, [request])
  }

  expect sampler.next_step() == :done
  :partial(sample) = sampler.finish() else panic("the sample isn't partial")
  expect sample.records == digit_lines([702, 520, 574])
  expect sample.spent == Budget { reads: 3, bytes: 1539 }
}

// The first offset of each of these seeds accepts the first line. The second accepts the same line,
// or the other one.
const two_long_lines = "{"x".repeat(499)}\n".repeat(2)
const same_line_seed = 2492
const other_line_seed = 1477

test "a long record isn't read on for an offset that's known not to be needed" {
  plan = Plan { ..plan_for(1), seed: each(same_line_seed, other_line_seed), reach: 0 }
  var sampler = WideSampler.new(lines(two_long_lines, 9), plan, 2)
  var requests = take_ranges(edit sampler)
  if each(false, true) { requests.reverse() }
  while not requests.is_empty() {
    answer(edit sampler, two_long_lines, requests)
    requests = take_ranges(edit sampler)
    expect requests.size <= 1
  }

  expect sampler.finish() is :uniform(sample) and sample.records[0].offset == 0
}

test "once a range hasn't fitted the budget, earlier offsets are read on but no new one is tried" {
  plan = Plan { count: 2, budget: Budget { ..ample, bytes: 250 }, seed: same_line_seed, reach: 0 }
  var sampler = WideSampler.new(lines(two_long_lines, 9), plan, 2)
  requests = take_ranges(edit sampler)
  answer(edit sampler, two_long_lines, requests[1..])
  while sampler.next_step() is :read(request) { answer(edit sampler, two_long_lines, [request]) }
  expect sampler.spent.bytes == 191

  // This leaves room in the width and the budget for a new offset's 21 bytes.
  answer(edit sampler, two_long_lines, requests[..1])
  expect take_ranges(edit sampler).map(request => request.range) == [Range { offset: 15, size: 15 }]
}

test "every range is charged as it's handed out, within the budget and the width" (
  setup: Setup,
  extra_width: Tiny,
  order: Int,
) {
  budget = setup.plan().budget
  var spent = Budget { reads: 0, bytes: 0 }, out = 0
  _ = run_in_any_order(setup, 1 + extra_width, order, (_, event, sampler) => {
    match event {
      :took(:read(request)) => {
        expect request.range.size > 0
        spent = Budget { reads: spent.reads + 1, bytes: spent.bytes + request.range.size }
        out += 1
      }
      :took(_) => {}
      :answered(_) => out -= 1
    }

    expect out <= 1 + extra_width and spent.reads <= budget.reads and spent.bytes <= budget.bytes
    expect any_sample((copy sampler).finish()).spent == spent
  })
}

test "a larger count can leave batches fewer records, but not one range at a time" {
  contents = lines_of_x([99, 1999]).repeat(5000)
  ten = Plan { ..plan_for(10), budget: Budget { ..ample, reads: 200 } }
  twenty = Plan { ..ten, count: 20 }
  complete = uniform_sample(draw_batches(contents, 99, ten, 64).outcome)
  expect complete.records.size == 10 and complete.spent.reads == 139

  :partial(wide) = draw_batches(contents, 99, twenty, 64).outcome else panic("it isn't partial")
  expect wide.records == complete.records[..6] and wide.spent.reads == 200
  expect offsets(wide) == [10_050_700, 5_191_200, 7_196_700, 6_583_500, 8_599_500, 8_975_400]

  :partial(narrow) = draw_lines(contents, 99, twenty) else panic("it isn't partial")
  expect narrow.records.size == 15 and narrow.records[..10] == complete.records
}
