// A record that is shorter than the minimum withdraws the claim of uniformity.

import dipstick { Plan, Record, Sampler, WideSampler }
import ./support/helpers {
  ample, answer, bytes_in, digit_lines, digits_with_short_line, draw_batches, draw_lines, lines,
  plan_for, take_ranges,
}

test "a record that's one byte too short withdraws uniformity, wherever it is" {
  (contents, offset) = each(("no\nyes\nyes", 0), ("yes\nno\nyes", 4), ("yes\nyes\nno", 8))
  plan = Plan { count: 1, budget: ample, seed: each(0..10) }
  expect draw_lines(contents, 2, plan) is :uniform(_)

  :biased(sample, too_short) = draw_lines(contents, 3, plan) else panic("the sample isn't biased")
  expect too_short == Record { offset, bytes: "no".bytes }
  expect sample.records.size == 1
}

test "uniformity stays withdrawn, and the draw goes on" {
  contents = "{"walrus\n".repeat(50)}\n{"walrus\n".repeat(50)}"
  var sampler =
    Sampler.new(lines(contents, 6), Plan { count: 80, budget: ample, seed: 1, reach: 20 })
  var has_shown_blank = false
  while sampler.next_range() is some(range) {
    expect ((copy sampler).finish() is :biased(_, _)) == has_shown_blank
    bytes = bytes_in(contents, range)
    if bytes.contains("\n\n") { has_shown_blank = true }
    sampler.supply(bytes)
  }

  expect sampler.finish() is :biased(sample, _) and sample.records.size == 80
}

test "a short record in a range that wasn't needed withdraws uniformity" {
  narrow = draw_batches(digits_with_short_line, 9, plan_for(1), 1).outcome
  expect narrow is :uniform(sample) and sample.records == digit_lines([702])

  wide = draw_batches(digits_with_short_line, 9, plan_for(1), 4).outcome
  :biased(sample, too_short) = wide else panic("the sample isn't biased")
  expect sample.records == digit_lines([702])
  expect too_short == Record { offset: 5210, bytes: "abcd".bytes }
}

test "a short record withdraws uniformity, even in a reply after the sample is complete" {
  var sampler = WideSampler.new(lines(digits_with_short_line, 9), plan_for(1), 4)
  requests = take_ranges(edit sampler)
  answer(edit sampler, digits_with_short_line, requests[..1])
  expect sampler.next_step() == :done and (copy sampler).finish() is :uniform(_)

  answer(edit sampler, digits_with_short_line, requests[1..])
  :biased(sample, too_short) = sampler.finish() else panic("the sample isn't biased")
  expect sample.records == digit_lines([702])
  expect too_short == Record { offset: 5210, bytes: "abcd".bytes }
}
