import dipstick { NotOut, Range, Sample, Total, WideSampler }
import random
import ./support/helpers {
  answer, digit_lines, digits, four_digit_lines, fruit, lines, plan_for, take_ranges,
}

test "ranges are handed out until the width is full, and can be answered last to first" {
  var sampler = WideSampler.new(lines(digits, 9), plan_for(4), 4)
  requests = take_ranges(edit sampler)
  expect requests.map(request => request.range)
    == [6772, 4947, 5484, 3656].map(offset => Range { offset, size: 513 })
  expect sampler.next_step() == :wait

  answer(edit sampler, digits, requests.reversed())
  expect sampler.next_step() == :done
  expect sampler.finish() == :uniform(four_digit_lines())
}

test "a draw that's cut short has only the records before the missing reply" {
  (missing, numbers, total) = each((1, 1, Total.about(1000)), (0, 0, :unknown))
  var sampler = WideSampler.new(lines(digits, 9), plan_for(4), 4)
  var requests = take_ranges(edit sampler)
  requests.remove(missing)
  answer(edit sampler, digits, requests)

  records = digit_lines([702][..numbers])
  expect sampler.finish() == :partial(Sample { ..four_digit_lines(), records, total })
}

test "ranges that cover the same bytes each need one reply, in any order" (order: Int) {
  (count, total) = each((3, Total.about(8)), (20, :exactly(8)))
  var sampler = WideSampler.new(lines(fruit, 3), plan_for(count), 4)
  var rng = random.new(order), out = take_ranges(edit sampler)
  while not out.is_empty() {
    request = out.remove(rng.below(out.size))
    expect request.range == Range { offset: 0, size: 51 }
    sampler.supply(request, fruit)
    out.append(take_ranges(edit sampler))
    expect sampler.supply(request, fruit) fails NotOut { .. }
  }

  :uniform(sample) = sampler.finish() else panic("the sample isn't uniform")
  names: List<Text> = ["plum", "banana", "fig", "watermelon", "cherry", "apricot", "kiwi", "date"]
  expect sample.records.map(record => record.bytes.utf8_lossy()) == names.first_items(count)
  expect sample.total == total
}
