// Which records are drawn: whole and distinct ones, each as likely as any other.

import dipstick { Budget, Plan, Record, Sample, Source }
import ./support/generated { Generated, Small }
import ./support/helpers { ample, bytes_in, draw_from, draw_lines, lines, uniform_sample }
import ./support/model

test "asking for too many draws every record once, including the first and the last" {
  contents = "first\nsame\n\nsame\nlast" + each("", "\n")
  sample = uniform_sample(draw_lines(contents, 0, Plan { count: 9, budget: ample, seed: 1 }))
  found = sample.records.map(record => (record.offset, record.bytes.utf8_lossy())).sorted()
  expect found == [(0, "first"), (6, "same"), (11, ""), (12, "same"), (17, "last")]
}

test "a sample is made of distinct records that a scan finds" (
  input: Generated,
  count: Small,
  reach: Small,
  seed: Int,
) {
  contents = input.contents()
  source = input.source(0)
  plan = Plan { count, budget: ample, seed, reach }
  sample = uniform_sample(draw_from(contents, source, plan))

  scanned = input.records()
  expect sample.records.size == min(count, scanned.size)
  match sample.total {
    :exactly(total) => expect total == scanned.size and count >= total
    :about(total) => expect count < scanned.size and count < total <= contents.size
    :unknown => expect count == 0 and scanned.size > 0
  }

  expect sample.records.sorted_by(record => record.offset)
    == scanned.filter(record => sample.records.has(record))
}

test "a seed draws the same records as it would from a scan, whatever the reach" (
  input: Generated,
  count: Small,
  reach: Small,
  slack: Small,
  seed: Int,
) {
  contents = input.contents()
  source = input.honest_source(slack)
  plan = Plan { count, budget: ample, seed, reach }
  sample = uniform_sample(draw_from(contents, source, plan))
  expect sample.records == model.sample(contents, source, count, seed)
}

test "a record of a megabyte is drawn by the same seeds as from a scan, in a few reads" {
  contents = [1 << 20, 4096, 1000, 70_000].map(length => "x".repeat(length)).join("\n")
  plan = Plan { count: 4, budget: ample, seed: each(0..3) }
  var read_to = -1, follow_ups = 0, most_follow_ups = 0
  outcome = dipstick.draw(lines(contents, 1000), plan, range => {
    follow_ups = if range.offset == read_to { follow_ups + 1 } else { 0 }
    most_follow_ups = max(most_follow_ups, follow_ups)
    read_to = range.offset + range.size
    bytes_in(contents, range)
  })

  expect uniform_sample(outcome).records
    == model.sample(contents, lines(contents, 1000), plan.count, plan.seed)

  // A first range has over 1,000 bytes, and doubling that 11 times covers a megabyte.
  expect most_follow_ups <= 11
}

test "a last record of the minimum length is as likely as any other, even without its delimiter" {
  delimiter = each("\r\n", "</row>")
  contents = ["otter", "a", "z"].join(delimiter) + each("", delimiter)
  source = Source { size: contents.size, delimiter: delimiter.bytes, min_length: 1 }
  var tally = Map<Size, Int>()
  for seed in 0..3000 {
    plan = Plan { count: 1, budget: ample, seed }
    sample = uniform_sample(draw_from(contents, source, plan))
    tally.increment(sample.records[0].offset)
  }

  // With 2 degrees of freedom, a fair draw's chi-squared is above 13.8 once in a thousand.
  expect tally.size == 3
  expect tally.values().sum(seen => F64(seen - 1000).powi(2) / 1000.0) < 13.8
}

test "every ordered pair of records is as likely as any other, whatever their lengths" {
  contents = "{"a".repeat(40)}\nbb\n{"c".repeat(12)}\ndd"
  var tally = Map<List<Size>, Int>()
  for seed in 0..6000 {
    sample =
      uniform_sample(draw_lines(contents, 2, Plan { count: 2, budget: ample, seed, reach: 4 }))
    tally.increment(sample.records.map(record => record.offset))
  }

  // With 11 degrees of freedom, a fair draw's chi-squared is above 31.3 once in a thousand.
  expect tally.size == 12
  expect tally.values().sum(seen => F64(seen - 500).powi(2) / 500.0) < 31.3
}

test "the delimiter can be a zero byte, and a record can hold any other" {
  contents: List<u8> = [0x61, 0x0A, 0x62, 0x00, 0x00, 0x63, 0x64, 0x00, 0xFF]
  source = Source { size: 9, delimiter: [0x00], min_length: 0 }
  expect draw_from(contents, source, Plan { count: 9, budget: ample, seed: -1 })
    == :uniform(Sample {
      records: [
        Record { offset: 5, bytes: [0x63, 0x64] },
        Record { offset: 0, bytes: [0x61, 0x0A, 0x62] },
        Record { offset: 4, bytes: [] },
        Record { offset: 8, bytes: [0xFF] },
      ],
      total: :exactly(4),
      spent: Budget { reads: 25, bytes: 225 },
    })
}
