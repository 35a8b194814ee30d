// A larger width reads more ranges at once, and neither it nor the order of replies changes the
// records.

import dipstick { NotOut, Plan, Range, Sample, Total, WideSampler }
import random
import ./support/any_order { Setup, run_in_any_order }
import ./support/generated { Tiny }
import ./support/helpers {
  Batched, ample, answer, any_sample, bytes_in, digit_lines, digits, draw_batches, draw_lines,
  four_digit_lines, fruit, lines, lines_of_x, offsets, plan_for, ranges_at, take_ranges,
  uniform_sample,
}

test "four records take one batch of four ranges" {
  Batched { outcome, batches } = draw_batches(digits, 9, plan_for(4), 4)
  expect batches == [ranges_at([6772, 4947, 5484, 3656], 513)]
  expect outcome == :uniform(four_digit_lines())
}

test "a batch may hold the same range several times" {
  (count, total) = each((3, Total.about(8)), (20, :exactly(8)))
  Batched { outcome, batches } = draw_batches(fruit, 3, plan_for(count), 4)
  expect batches.all(batch => batch == List.filled(4, Range { offset: 0, size: 51 }))

  :uniform(sample) = outcome else panic("the sample isn't uniform")
  names: List<Text> = ["plum", "banana", "fig", "watermelon", "cherry", "apricot", "kiwi", "date"]
  expect sample.records.map(record => record.bytes.utf8_lossy()) == names.first_items(count)
  expect sample.total == total
}

// Draws a thousand lines one range at a time, and then at width 64, which has to give the same.
fn compare_widths(lengths: [Int], min_length: Size, reads: Size, total: Size) -> Batched {
  contents = lines_of_x(lengths)
  narrow = uniform_sample(draw_lines(contents, min_length, plan_for(1000)))
  expect narrow.spent.reads == reads and narrow.total == :about(total)

  wide = draw_batches(contents, min_length, plan_for(1000), 64)
  expect wide.outcome is :uniform(sample)
    and sample.records == narrow.records
    and sample.total == narrow.total
  wide
}

test "a thousand log lines take at most 70 batches" {
  wide = compare_widths(List.filled_by(100_000, i => 40 + i % 200), 40, reads: 3366, total: 100_204)
  expect wide.batches.size <= 70 and any_sample(wide.outcome).spent.reads <= 3600
}

test "long records don't hold up the other offsets" {
  set_time_limit(120s)
  wide = compare_widths(
    List.filled_by(10_000, i => 100 + 37 * i % 9000),
    100,
    reads: 49_208,
    total: 9951,
  )
  expect wide.batches.size <= 1000 and any_sample(wide.outcome).spent.reads <= 50_000
}

test "ranges are handed out until the width is full, and can be answered last to first" {
  var sampler = WideSampler.new(lines(digits, 9), plan_for(4), 4)
  requests = take_ranges(edit sampler)
  expect requests.map(request => request.range)
    == [6772, 4947, 5484, 3656].map(offset => Range { offset, size: 513 })
  expect sampler.next_step() == :wait

  answer(edit sampler, digits, requests.reversed())
  expect sampler.next_step() == :done
  expect sampler.finish() == :uniform(four_digit_lines())
}

test "a draw that's cut short has only the records before the missing reply" {
  (missing, numbers, total) = each((1, 1, Total.about(1000)), (0, 0, :unknown))
  var sampler = WideSampler.new(lines(digits, 9), plan_for(4), 4)
  var requests = take_ranges(edit sampler)
  requests.remove(missing)
  answer(edit sampler, digits, requests)

  records = digit_lines([702][..numbers])
  expect sampler.finish() == :partial(Sample { ..four_digit_lines(), records, total })
}

test "ranges that cover the same bytes each need one reply, in any order" (order: Int) {
  (count, total) = each((3, Total.about(8)), (20, :exactly(8)))
  var sampler = WideSampler.new(lines(fruit, 3), plan_for(count), 4)
  var rng = random.new(order), out = take_ranges(edit sampler)
  while not out.is_empty() {
    request = out.remove(rng.below(out.size))
    expect request.range == Range { offset: 0, size: 51 }
    sampler.supply(request, fruit)
    out.append(take_ranges(edit sampler))
    expect sampler.supply(request, fruit) fails NotOut { .. }
  }

  :uniform(sample) = sampler.finish() else panic("the sample isn't uniform")
  names: List<Text> = ["plum", "banana", "fig", "watermelon", "cherry", "apricot", "kiwi", "date"]
  expect sample.records.map(record => record.bytes.utf8_lossy()) == names.first_items(count)
  expect sample.total == total
}

test "in any order, a draw has the first of its seed's records, and all if it's complete" (
  setup: Setup,
  extra_width: Tiny,
  order: Int,
) {
  full = setup.full_sample()
  _ = run_in_any_order(setup, 1 + extra_width, order, (_, event, sampler) => {
    outcome = (copy sampler).finish()
    Sample { records, total, header, .. } = any_sample(outcome)
    is_complete = records.size == full.records.size and header == full.header
    expect header == full.header or (header is none and records == [] and total == :unknown)
    expect records == full.records[..records.size]
    if is_complete { expect total == full.total }
    if outcome is not :biased(_, _) { expect (outcome is :uniform(_)) == is_complete }
    if event is :took(:done) and sampler.plan.budget == ample { expect is_complete }
  })
}

test "at width 1, the ranges and the outcome are those of draw" (setup: Setup) {
  contents = setup.contents()
  var expected_ranges = List<Range>(), ranges = List<Range>()
  expected = dipstick.draw(setup.source(), setup.plan(), range => {
    expected_ranges.push(range)
    bytes_in(contents, range)
  })

  outcome = run_in_any_order(setup, 1, 0, (_, event, _) => {
    if event is :took(:read(request)) { ranges.push(request.range) }
  })

  expect outcome == expected and ranges == expected_ranges
}

test "reading ahead costs few reads, even in a draw of every record" {
  set_time_limit(120s)
  (seed, narrow_reads, wide_reads, first_three) = each(
    (1, 87_936, 87_938, [108_000, 18_000, 180_000]),
    (2, 144_941, 144_962, [40_000, 55_000, 13_000]),
  )

  contents = lines_of_x([999]).repeat(200)
  plan = Plan { ..plan_for(201), seed }
  narrow = uniform_sample(draw_lines(contents, 9, plan))
  expect narrow.records.size == 200 and narrow.total == :exactly(200)
  expect offsets(narrow)[..3] == first_three and narrow.spent.reads == narrow_reads

  wide = uniform_sample(draw_batches(contents, 9, plan, 64).outcome)
  expect wide == Sample { ..narrow, spent: wide.spent } and wide.spent.reads == wide_reads
}
