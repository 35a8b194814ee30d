import dipstick { Budget, NotOut, Plan, Range, Sample, Total, WideSampler }
import random
import ./support/helpers {
  ample, answer, digit_lines, digits, four_digit_lines, fruit, lines, plan_for, take_ranges,
}

test "ranges are handed out until the width is full, and can be answered last to first" {
  var sampler = WideSampler.new(lines(digits, 9), plan_for(4), 4)
  requests = take_ranges(edit sampler)
  expect requests.map(request => request.range)
    == [6772, 4947, 5484, 3656].map(offset => Range { offset, size: 513 })
  expect sampler.next_step() == :wait

  answer(edit sampler, digits, requests.reversed())
  expect sampler.next_step() == :done
  expect sampler.finish() == :uniform(four_digit_lines())
}

test "a draw that's cut short has only the records before the missing reply" {
  (missing, numbers, total) = each((1, 1, Total.about(1000)), (0, 0, :unknown))
  var sampler = WideSampler.new(lines(digits, 9), plan_for(4), 4)
  var requests = take_ranges(edit sampler)
  requests.remove(missing)
  answer(edit sampler, digits, requests)

  records = digit_lines([702][..numbers])
  expect sampler.finish() == :partial(Sample { ..four_digit_lines(), records, total })
}

test "ranges that are out count toward the budget, and are still waited for once it's spent" {
  budget = each(Budget { ..ample, bytes: 2000 }, Budget { ..ample, reads: 3 })
  var sampler = WideSampler.new(lines(digits, 9), Plan { ..plan_for(10), budget }, 8)
  requests = take_ranges(edit sampler)
  expect requests.map(request => request.range.offset) == [6772, 4947, 5484]
  for request in requests {
    expect sampler.next_step() == :wait
    answer(edit sampler, digits, [request])
  }

  expect sampler.next_step() == :done
  :partial(sample) = sampler.finish() else panic("the sample isn't partial")
  expect sample.records == digit_lines([702, 520, 574])
  expect sample.spent == Budget { reads: 3, bytes: 1539 }
}

test "ranges that cover the same bytes each need one reply, in any order" (order: Int) {
  (count, total) = each((3, Total.about(8)), (20, :exactly(8)))
  var sampler = WideSampler.new(lines(fruit, 3), plan_for(count), 4)
  var rng = random.new(order), out = take_ranges(edit sampler)
  while not out.is_empty() {
    request = out.remove(rng.below(out.size))
    expect request.range == Range { offset: 0, size: 51 }
    sampler.supply(request, fruit)
    out.append(take_ranges(edit sampler))
    expect sampler.supply(request, fruit) fails NotOut { .. }
  }

  :uniform(sample) = sampler.finish() else panic("the sample isn't uniform")
  names: List<Text> = ["plum", "banana", "fig", "watermelon", "cherry", "apricot", "kiwi", "date"]
  expect sample.records.map(record => record.bytes.utf8_lossy()) == names.first_items(count)
  expect sample.total == total
}

// The first offset of each of these seeds accepts the first line. The second accepts the same line,
// or the other one.
const two_long_lines = "{"x".repeat(499)}\n".repeat(2)
const same_line_seed = 2492
const other_line_seed = 1477

test "a long record isn't read on for an offset that's known not to be needed" {
  plan = Plan { ..plan_for(1), seed: each(same_line_seed, other_line_seed), reach: 0 }
  var sampler = WideSampler.new(lines(two_long_lines, 9), plan, 2)
  var requests = take_ranges(edit sampler)
  if each(false, true) { requests.reverse() }
  while not requests.is_empty() {
    answer(edit sampler, two_long_lines, requests)
    requests = take_ranges(edit sampler)
    expect requests.size <= 1
  }

  expect sampler.finish() is :uniform(sample) and sample.records[0].offset == 0
}

test "once a range hasn't fitted the budget, earlier offsets are read on but no new one is tried" {
  plan = Plan { count: 2, budget: Budget { ..ample, bytes: 250 }, seed: same_line_seed, reach: 0 }
  var sampler = WideSampler.new(lines(two_long_lines, 9), plan, 2)
  requests = take_ranges(edit sampler)
  answer(edit sampler, two_long_lines, requests[1..])
  while sampler.next_step() is :read(request) { answer(edit sampler, two_long_lines, [request]) }
  expect sampler.spent.bytes == 191

  // This leaves room in the width and the budget for a new offset's 21 bytes.
  answer(edit sampler, two_long_lines, requests[..1])
  expect take_ranges(edit sampler).map(request => request.range) == [Range { offset: 15, size: 15 }]
}
