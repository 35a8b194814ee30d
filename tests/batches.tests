import dipstick { Range, Total }
import ./support/helpers {
  Batched, any_sample, digits, draw_batches, draw_lines, four_digit_lines, fruit, plan_for,
  ranges_at, uniform_sample,
}

test "four records take one batch of four ranges" {
  Batched { outcome, batches } = draw_batches(digits, 9, plan_for(4), 4)
  expect batches == [ranges_at([6772, 4947, 5484, 3656], 513)]
  expect outcome == :uniform(four_digit_lines())
}

test "a batch may hold the same range several times" {
  (count, total) = each((3, Total.about(8)), (20, :exactly(8)))
  Batched { outcome, batches } = draw_batches(fruit, 3, plan_for(count), 4)
  expect batches.all(batch => batch == List.filled(4, Range { offset: 0, size: 51 }))

  :uniform(sample) = outcome else panic("the sample isn't uniform")
  names: List<Text> = ["plum", "banana", "fig", "watermelon", "cherry", "apricot", "kiwi", "date"]
  expect sample.records.map(record => record.bytes.utf8_lossy()) == names.first_items(count)
  expect sample.total == total
}

// Draws a thousand lines one range at a time, and then at width 64, which has to give the same.
fn compare_widths(lengths: [Int], min_length: Size, reads: Size, total: Size) -> Batched {
  contents = lengths.map(length => "{"x".repeat(length)}\n").join("")
  narrow = uniform_sample(draw_lines(contents, min_length, plan_for(1000)))
  expect narrow.spent.reads == reads and narrow.total == :about(total)

  wide = draw_batches(contents, min_length, plan_for(1000), 64)
  expect wide.outcome is :uniform(sample)
    and sample.records == narrow.records
    and sample.total == narrow.total
  wide
}

test "a thousand log lines take at most 70 batches" {
  wide = compare_widths(List.filled_by(100_000, i => 40 + i % 200), 40, reads: 3366, total: 100_204)
  expect wide.batches.size <= 70 and any_sample(wide.outcome).spent.reads <= 3600
}

test "long records don't hold up the other offsets" {
  set_time_limit(120s)
  wide = compare_widths(
    List.filled_by(10_000, i => 100 + 37 * i % 9000),
    100,
    reads: 49_208,
    total: 9951,
  )
  expect wide.batches.size <= 1000 and any_sample(wide.outcome).spent.reads <= 50_000
}
