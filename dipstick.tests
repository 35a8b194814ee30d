import /tests/support/generated { Generated, Small }
import /tests/support/helpers {
  ample, any_sample, bytes_in, draw_from, draw_lines, lines, lines_of_size, uniform_sample,
}
import /tests/support/model

test "asking for too many draws every record once, including the first and the last" {
  contents = "first\nsame\n\nsame\nlast" + each("", "\n")
  sample = uniform_sample(draw_lines(contents, 0, Plan { count: 9, budget: ample, seed: 1 }))
  found = sample.records.map(record => (record.offset, record.bytes.utf8_lossy())).sorted()
  expect found == [(0, "first"), (6, "same"), (11, ""), (12, "same"), (17, "last")]
}

test "a sample is made of distinct records that a scan finds" (
  input: Generated,
  count: Small,
  reach: Small,
  seed: Int,
) {
  contents = input.contents()
  source = input.source(0)
  plan = Plan { count, budget: ample, seed, reach }
  sample = uniform_sample(draw_from(contents, source, plan))

  scanned = input.records()
  expect sample.records.size == min(count, scanned.size)
  match sample.total {
    :exactly(total) => expect total == scanned.size and count >= total
    :about(total) => expect count < scanned.size and count < total <= contents.size
    :unknown => expect count == 0 and scanned.size > 0
  }

  expect sample.records.sorted_by(record => record.offset)
    == scanned.filter(record => sample.records.has(record))
}

test "a seed draws the same records as it would from a scan, whatever the reach" (
  input: Generated,
  count: Small,
  reach: Small,
  slack: Small,
  seed: Int,
) {
  contents = input.contents()
  source = input.honest_source(slack)
  plan = Plan { count, budget: ample, seed, reach }
  sample = uniform_sample(draw_from(contents, source, plan))
  expect sample.records == model.sample(contents, source, count, seed)
}

test "a record of a megabyte is drawn by the same seeds as from a scan, in a few reads" {
  contents = [1 << 20, 4096, 1000, 70_000].map(length => "x".repeat(length)).join("\n")
  plan = Plan { count: 4, budget: ample, seed: each(0..3) }
  var read_to = -1, follow_ups = 0, most_follow_ups = 0
  outcome = draw(lines(contents, 1000), plan, range => {
    follow_ups = if range.offset == read_to { follow_ups + 1 } else { 0 }
    most_follow_ups = max(most_follow_ups, follow_ups)
    read_to = range.offset + range.size
    bytes_in(contents, range)
  })

  expect uniform_sample(outcome).records
    == model.sample(contents, lines(contents, 1000), plan.count, plan.seed)

  // A first range has over 1,000 bytes, and doubling that 11 times covers a megabyte.
  expect most_follow_ups <= 11
}

test "a last record of the minimum length is as likely as any other, even without its delimiter" {
  delimiter = each("\r\n", "</row>")
  contents = ["otter", "a", "z"].join(delimiter) + each("", delimiter)
  source = Source { size: contents.size, delimiter: delimiter.bytes, min_length: 1 }
  var tally = Map<Size, Int>()
  for seed in 0..3000 {
    plan = Plan { count: 1, budget: ample, seed }
    sample = uniform_sample(draw_from(contents, source, plan))
    tally.increment(sample.records[0].offset)
  }

  // With 2 degrees of freedom, a fair draw's chi-squared is above 13.8 once in a thousand.
  expect tally.size == 3
  expect tally.values().sum(seen => F64(seen - 1000).powi(2) / 1000.0) < 13.8
}

test "every ordered pair of records is as likely as any other, whatever their lengths" {
  contents = "{"a".repeat(40)}\nbb\n{"c".repeat(12)}\ndd"
  var tally = Map<List<Size>, Int>()
  for seed in 0..6000 {
    sample =
      uniform_sample(draw_lines(contents, 2, Plan { count: 2, budget: ample, seed, reach: 4 }))
    tally.increment(sample.records.map(record => record.offset))
  }

  // With 11 degrees of freedom, a fair draw's chi-squared is above 31.3 once in a thousand.
  expect tally.size == 12
  expect tally.values().sum(seen => F64(seen - 500).powi(2) / 500.0) < 31.3
}

test "a short record is found even if the delimiter before it is split between two ranges" {
  length = each(3..60)
  contents = "{"x".repeat(length)}\r\nno\r\n{"y".repeat(200)}"
  source = Source { size: contents.size, delimiter: "\r\n".bytes, min_length: 3 }
  var sampler = Sampler.new(source, Plan { count: 1, budget: ample, seed: each(0..5), reach: 0 })
  var was_shown = false
  while sampler.next_range() is some(range) {
    around_offset = contents[sampler.probe.window.start..range.offset + range.size]
    if around_offset.contains("\r\nno\r\n") { was_shown = true }
    sampler.supply(bytes_in(contents, range))
  }

  expect (sampler.finish() is :biased(_, _)) == was_shown
}

test "however early a draw stops, it has a total just when an offset was near a record's start" (
  input: Generated,
  min_length: Small,
  reach: Small,
  seed: Int,
) {
  filled = input.with_word()
  contents = filled.contents()
  source = filled.source(min_length)
  scanned = filled.records()
  delimiter = source.delimiter
  full_reach = max(reach, min_length + delimiter.size)

  var sampler = Sampler.new(source, Plan { count: 2, budget: ample, seed, reach })
  var was_near_start = false
  while sampler.next_range() is some(range) {
    offset = sampler.probe.offset
    was_near_start = was_near_start or scanned.any(record => {
      0 <= offset - record.offset < min(full_reach, record.bytes.size + delimiter.size)
    })

    sampler.supply(bytes_in(contents, range))
    expect (any_sample((copy sampler).finish()).total is not :unknown) == was_near_start
  }
}

// A source that's made up as it's read, in which each line is its own number in 15 hex digits.
fn numbered_lines(range: Range) -> List<u8> {
  var text = ""
  for number in range.offset / 16..=(range.offset + range.size) / 16 {
    text.add("{number.hex(15)}\n")
  }

  bytes_in(text, Range { ..range, offset: range.offset % 16 })
}

test "the largest source takes one read for each record, if all are of the minimum length" {
  plan = Plan { count: 1000, budget: Budget { reads: 1000, bytes: 513_000 }, seed: 1 }
  sample = uniform_sample(draw(lines_of_size(1 << 56, 15), plan, numbered_lines))
  expect sample.total == :about(1 << 52)
  expect sample.records.all(record => record.bytes.parse_digits(16) == record.offset / 16)
  expect 450 <= sample.records.count(record => record.offset < 1 << 55) <= 550
}

test "the largest source can have a header, with any reach" {
  most = 1 << 56
  source = Source { ..lines_of_size(most, 15), has_header: true }
  plan = Plan { count: 1000, budget: Budget { reads: 1001, bytes: 513_256 }, seed: 1 }
  sample = uniform_sample(draw(source, plan, numbered_lines))
  expect sample.header == "000000000000000".bytes and sample.total == :about((1 << 52) - 1)
  expect sample.records.all(record => record.bytes.parse_digits(16) == record.offset / 16)

  greedy = Plan { ..plan, budget: Budget { reads: 1, bytes: most }, reach: most }
  expect Sampler.new(Source { ..source, min_length: most }, greedy).next_range()
    == Range { offset: 0, size: most }
}

test "the largest minimum and reach don't overflow" {
  most = 1 << 56
  plan = Plan { count: most, budget: Budget { reads: 9, bytes: most }, seed: 1, reach: most }
  expect draw_lines("a\nb", most, plan) is :biased(_, _)
  expect Sampler.new(lines_of_size(most, most), plan).next_range()
    == Range { offset: 0, size: most }
}

test "after a header, the draw is that of the rows alone, with what's left of the budget" (
  input: Generated,
  min_length: Small,
  count: Small,
  reach: Small,
  limits: (u8, u8)?,
  seed: Int,
) {
  delimiter = input.delimiter()
  contents = input.contents()
  scanned = input.records()
  header = scanned.first() else return
  start = input.second_start()
  front = model.header_ranges(contents.size, start, max(reach, min_length + delimiter.size))
  front_size = front.sum(range => range.size)

  left = limits.map(((reads, bytes)) => Budget { reads, bytes })
    else Budget { reads: ample.reads - front.size, bytes: ample.bytes - front_size }
  plan = Plan { count, budget: left, seed, reach }
  var expected_ranges = copy front
  alone = draw(Source { size: contents.size - start, delimiter, min_length }, plan, range => {
    expected_ranges.push(Range { ..range, offset: start + range.offset })
    bytes_in(contents[start..], range)
  })

  budget = Budget { reads: left.reads + front.size, bytes: left.bytes + front_size }
  source = input.source(min_length, has_header: true)
  var ranges = List<Range>()
  outcome = draw(source, Plan { ..plan, budget }, range => {
    ranges.push(range)
    bytes_in(contents, range)
  })

  expect ranges == expected_ranges
  sample = Sample {
    records: any_sample(alone).records.map(row => Record { ..row, offset: start + row.offset }),
    total: any_sample(alone).total,
    spent: Budget { reads: ranges.size, bytes: ranges.sum(range => range.size) },
    header: header.bytes,
  }

  // A short row in the header's ranges is the one thing that the rows alone might not have shown.
  beside_header = scanned[1..].first_where(row => {
    row.bytes.size < min_length
      and min(contents.size, row.offset + row.bytes.size + delimiter.size) <= front_size
  })

  if beside_header is some(row) {
    expect outcome == :biased(sample, row)
  } else {
    match alone {
      :uniform(_) => expect outcome == :uniform(sample)
      :partial(_) => expect outcome == :partial(sample)
      :biased(_, row) =>
        expect outcome == :biased(sample, Record { ..row, offset: start + row.offset })
    }
  }
}
