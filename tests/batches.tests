import dipstick { Budget, Outcome, Plan, Range, Record, Total, WrongCount, WrongSize, ZeroWidth }
import ./support/helpers {
  Offline, ample, any_sample, bytes_in, digit_lines, digits, digits_with_short_line, draw_lines,
  four_digit_lines, fruit, lines, offline, plan_for, ranges_at, uniform_sample,
}

data Batched { outcome: Outcome, batches: List<List<Range>> }

fn draw_batches(contents: [u8], min_length: Size, plan: Plan, width: Size) -> Batched {
  var batches = List<List<Range>>()
  outcome = dipstick.draw_in_batches(lines(contents, min_length), plan, width, ranges => {
    expect 1 <= ranges.size <= width
    batches.push(ranges)
    ranges.map(range => bytes_in(contents, range))
  })

  Batched { outcome, batches }
}

test "four records take one batch of four ranges" {
  Batched { outcome, batches } = draw_batches(digits, 9, plan_for(4), 4)
  expect batches == [ranges_at([6772, 4947, 5484, 3656], 513)]
  expect outcome == :uniform(four_digit_lines())
}

test "a batch stops at the first range that doesn't fit the budget" {
  plan = Plan { ..plan_for(10), budget: Budget { ..ample, bytes: 2000 } }
  Batched { outcome, batches } = draw_batches(digits, 9, plan, 8)
  expect batches == [ranges_at([6772, 4947, 5484], 513)]
  expect outcome is :partial(sample) and sample.records == digit_lines([702, 520, 574])
  expect any_sample(outcome).spent == Budget { reads: 3, bytes: 1539 }
}

test "a short record in a range that wasn't needed withdraws uniformity" {
  narrow = draw_batches(digits_with_short_line, 9, plan_for(1), 1).outcome
  expect narrow is :uniform(sample) and sample.records == digit_lines([702])

  wide = draw_batches(digits_with_short_line, 9, plan_for(1), 4).outcome
  :biased(sample, too_short) = wide else panic("the sample isn't biased")
  expect sample.records == digit_lines([702])
  expect too_short == Record { offset: 5210, bytes: "abcd".bytes }
}

test "a batch may hold the same range several times" {
  (count, total) = each((3, Total.about(8)), (20, :exactly(8)))
  Batched { outcome, batches } = draw_batches(fruit, 3, plan_for(count), 4)
  expect batches.all(batch => batch == List.filled(4, Range { offset: 0, size: 51 }))

  :uniform(sample) = outcome else panic("the sample isn't uniform")
  names: List<Text> = ["plum", "banana", "fig", "watermelon", "cherry", "apricot", "kiwi", "date"]
  expect sample.records.map(record => record.bytes.utf8_lossy()) == names.first_items(count)
  expect sample.total == total
}

// Draws a thousand lines one range at a time, and then at width 64, which has to give the same.
fn compare_widths(lengths: [Int], min_length: Size, reads: Size, total: Size) -> Batched {
  contents = lengths.map(length => "{"x".repeat(length)}\n").join("")
  narrow = uniform_sample(draw_lines(contents, min_length, plan_for(1000)))
  expect narrow.spent.reads == reads and narrow.total == :about(total)

  wide = draw_batches(contents, min_length, plan_for(1000), 64)
  expect wide.outcome is :uniform(sample)
    and sample.records == narrow.records
    and sample.total == narrow.total
  wide
}

test "a thousand log lines take at most 70 batches" {
  wide = compare_widths(List.filled_by(100_000, i => 40 + i % 200), 40, reads: 3366, total: 100_204)
  expect wide.batches.size <= 70 and any_sample(wide.outcome).spent.reads <= 3600
}

test "long records don't hold up the other offsets" {
  set_time_limit(120s)
  wide = compare_widths(
    List.filled_by(10_000, i => 100 + 37 * i % 9000),
    100,
    reads: 49_208,
    total: 9951,
  )
  expect wide.batches.size <= 1000 and any_sample(wide.outcome).spent.reads <= 50_000
}

test "a draw that just fits at width 1 can be partial at a larger width" {
  // A record takes several reads, and other offsets spend the budget for the later ones.
  contents = "{"x".repeat(4999)}\n".repeat(100)
  budget = any_sample(draw_batches(contents, 999, plan_for(1), 1).outcome).spent
  plan = Plan { ..plan_for(1), budget }
  expect draw_batches(contents, 999, plan, 1).outcome is :uniform(_)
  expect draw_batches(contents, 999, plan, 4).outcome is :partial(_)
}

test "the draw fails if the replies' number or sizes are wrong" {
  count = each(0, 3, 5)
  expect dipstick.draw_in_batches(lines(fruit, 3), plan_for(4), 4, _ => {
    List.filled(count, copy fruit.bytes)
  }) fails WrongCount { asked: 4, .. }

  expect dipstick.draw_in_batches(lines(digits, 9), plan_for(4), 4, ranges => {
    ranges[..3].map(range => bytes_in(digits, range))
  }) fails WrongCount { asked: 4, supplied: 3 }

  // The last reply isn't needed, but it's still checked.
  expect dipstick.draw_in_batches(lines(digits, 9), plan_for(1), 4, ranges => {
    ranges.map(range => bytes_in(digits, range)[..if range == ranges[3] { 512 } else { 513 }])
  }) fails WrongSize { supplied: 512, .. }
}

fn all_offline(ranges: [Range]) -> List<List<u8>> { ranges.map(offline) }

test "a reader's own failure reaches the caller" {
  expect dipstick.draw_in_batches(lines(fruit, 3), plan_for(1), 4, all_offline) fails Offline {}
}

test "the reader isn't called for a width of 0, an empty source or a count of 0" {
  expect dipstick.draw_in_batches(lines(fruit, 3), plan_for(1), 0, all_offline) fails ZeroWidth {}

  (contents, count) = each(("", 5), (fruit, 0))
  expect dipstick.draw_in_batches(lines(contents, 3), plan_for(count), 4, all_offline)
    is :uniform(_)
}
