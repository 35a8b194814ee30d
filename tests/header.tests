// Sources that have a header.

import dipstick {
  Budget, NotOut, Outcome, Plan, Range, Record, Request, Sample, Sampler, Source, WideSampler,
  WrongSize,
}
import ./support/any_order { Setup, run_in_any_order }
import ./support/generated { Generated, Small, Tiny }
import ./support/helpers {
  ample, answer, any_sample, bytes_in, digits, digits_with_short_line, four_digit_lines, fruit,
  lines, plan_for, ranges_at, take_ranges,
}
import ./support/model

const ids = "id\n{digits}"
const long_header = "h".repeat(1000)

data Narrow { outcome: Outcome, ranges: List<Range> }

fn headed(contents: [u8], min_length: Size = 9) -> Source {
  Source { ..lines(contents, min_length), has_header: true }
}

// Draws one range at a time, which batches of width 1 have to match.
fn draw_narrow(contents: [u8], source: Source, plan: Plan) -> Narrow {
  var ranges = List<Range>()
  outcome = dipstick.draw(source, plan, range => {
    ranges.push(range)
    bytes_in(contents, range)
  })

  var batched = List<Range>()
  batched_outcome = dipstick.draw_in_batches(source, plan, 1, batch => {
    batched.extend(batch)
    batch.map(range => bytes_in(contents, range))
  })

  expect batched_outcome == outcome and batched == ranges
  Narrow { outcome, ranges }
}

fn row(offset: Size, text: Str) -> Record { Record { offset, bytes: text.bytes } }

fn four_ids() -> Sample {
  Sample {
    records: [
      row(7023, "000000702"),
      row(5203, "000000520"),
      row(5743, "000000574"),
      row(3913, "000000391"),
    ],
    total: :about(1000),
    spent: Budget { reads: 5, bytes: 2308 },
    header: "id".bytes,
  }
}

fn without_header(reads: Size, bytes: Size) -> Outcome {
  :partial(Sample { records: [], total: :unknown, spent: Budget { reads, bytes }, header: none })
}

test "the header is read first, and isn't held to the minimum" {
  Narrow { outcome, ranges } = draw_narrow(ids, headed(ids), plan_for(4))
  expect ranges == ranges_at([0], 256) + ranges_at([6775, 4950, 5487, 3659], 513)
  expect outcome == :uniform(four_ids())
}

test "there's no header unless the source is said to have one" {
  expect draw_narrow(digits, lines(digits, 9), plan_for(4)).outcome == :uniform(four_digit_lines())
  expect four_digit_lines().header is none
}

test "a row with the header's bytes is drawn, and the header isn't" {
  contents = "fig\n{fruit}"
  Narrow { outcome, ranges } = draw_narrow(contents, headed(contents, 3), plan_for(20))
  expect ranges == ranges_at([0], 55) + ranges_at(List.filled(38, 4), 51)

  :uniform(sample) = outcome else panic("the sample isn't uniform")
  expect sample.header == "fig".bytes and sample.total == :exactly(8)
  expect sample.records == [
    row(31, "plum"),
    row(8, "banana"),
    row(4, "fig"),
    row(20, "watermelon"),
    row(49, "cherry"),
    row(36, "apricot"),
    row(15, "kiwi"),
    row(44, "date"),
  ]
}

test "the header's delimiter may be split between two ranges" {
  contents = "{long_header[..255]}\n{digits}".replace("\n", "\r\n")
  source = Source { ..headed(contents), delimiter: "\r\n".bytes }
  Narrow { outcome, ranges } = draw_narrow(contents, source, plan_for(2))
  expect ranges == ranges_at([0, 256], 256) + ranges_at([7732, 5724], 514)

  :uniform(sample) = outcome else panic("the sample isn't uniform")
  expect sample.header == long_header[..255].bytes
  expect sample.records == [row(7990, "000000703"), row(5977, "000000520")]
}

test "a long header is read in doubling ranges, even for a count of 0" {
  contents = "{long_header}\n{digits}"
  Narrow { outcome, ranges } = draw_narrow(contents, headed(contents), plan_for(0))
  expect ranges == ranges_at([0, 256], 256) + ranges_at([512], 512)

  spent = Budget { reads: 3, bytes: 1024 }
  expect outcome
    == :uniform(Sample { records: [], total: :unknown, spent, header: long_header.bytes })
}

test "a source that's all header has exactly no rows" {
  (contents, header) = each(("id", "id"), ("id\n", "id"), ("\n", ""))
  spent = Budget { reads: 1, bytes: contents.size }
  expect draw_narrow(contents, headed(contents), plan_for(4)).outcome
    == :uniform(Sample { records: [], total: :exactly(0), spent, header: header.bytes })
}

test "an empty source has no header, and takes no read" {
  spent = Budget { reads: 0, bytes: 0 }
  expect draw_narrow("", headed(""), plan_for(4)).outcome
    == :uniform(Sample { records: [], total: :exactly(0), spent, header: none })
}

test "a short row is named by its real offset" {
  contents = "id\n{digits_with_short_line}"
  outcome = draw_narrow(contents, headed(contents), plan_for(2)).outcome
  :biased(sample, too_short) = outcome else panic("the sample isn't biased")
  expect too_short == row(5213, "abcd") and sample.header == "id".bytes
  expect sample.records == four_ids().records[..2]
}

test "a short row that's only seen beside the header still withdraws uniformity" {
  rows = "abcd\nabcd\n{digits[10..]}"
  contents = "id\n{rows}"
  count = each(0, 4)
  expect draw_narrow(rows, lines(rows, 9), plan_for(count)).outcome is :uniform(_)

  outcome = draw_narrow(contents, headed(contents), plan_for(count)).outcome
  :biased(sample, too_short) = outcome else panic("the sample isn't biased")
  expect too_short == row(3, "abcd") and sample.header == "id".bytes
  expect sample.records == four_ids().records[..count]
}

test "the budget isn't exceeded for the sake of the header" {
  contents = "{long_header}\n{digits}"
  (budget, reads, bytes) = each(
    (Budget { ..ample, reads: 2 }, 2, 512),
    (Budget { ..ample, bytes: 1023 }, 2, 512),
    (Budget { ..ample, bytes: 255 }, 0, 0),
  )

  plan = Plan { ..plan_for(each(0, 4)), budget }
  expect draw_narrow(contents, headed(contents), plan).outcome == without_header(reads, bytes)
}

test "a partial sample has the header, and its rows get only what that left of the budget" {
  budget = each(Budget { ..ample, reads: 4 }, Budget { ..ample, bytes: 2307 })
  expect draw_narrow(ids, headed(ids), Plan { ..plan_for(4), budget }).outcome == :partial(Sample {
    ..four_ids(),
    records: four_ids().records[..3],
    spent: Budget { reads: 4, bytes: 1795 },
  })
}

test "a sampler that's finished before the header's end has no header" {
  contents = "{long_header}\n{digits}"
  var sampler = Sampler.new(headed(contents), plan_for(each(0, 4)))
  expect (copy sampler).finish() == without_header(0, 0)
  expect sampler.supply("id\n") fails WrongSize { asked: Range { offset: 0, size: 256 }, .. }

  sampler.supply(contents[..256])
  expect (copy sampler).finish() == without_header(1, 256)

  sampler.supply(contents[256..512])
  sampler.supply(contents[512..1024])
  expect sampler.source == headed(contents)
  expect any_sample(sampler.finish()).header == long_header.bytes
}

test "the header has a batch to itself" {
  var batches = List<List<Range>>()
  outcome = dipstick.draw_in_batches(headed(ids), plan_for(4), 4, ranges => {
    batches.push(ranges)
    ranges.map(range => bytes_in(ids, range))
  })

  expect batches == [ranges_at([0], 256), ranges_at([6775, 4950, 5487, 3659], 513)]
  expect outcome == :uniform(four_ids())
}

test "a caller's own loop waits for the header, and has none if it doesn't answer" {
  var sampler = WideSampler.new(headed(ids), plan_for(each(0, 4)), 4)
  expect take_ranges(edit sampler).map(request => request.range) == ranges_at([0], 256)
  expect sampler.next_step() == :wait
  expect sampler.finish() == without_header(1, 256)
}

test "a caller's own loop is done once the header's next range doesn't fit the budget" {
  contents = "{long_header}\n{digits}"
  plan = Plan { ..plan_for(4), budget: Budget { ..ample, bytes: 1023 } }
  var sampler = WideSampler.new(headed(contents), plan, 4)
  for offset in [0, 256] {
    requests = take_ranges(edit sampler)
    expect requests.map(request => request.range) == [Range { offset, size: 256 }]
    answer(edit sampler, contents, requests)
  }

  expect sampler.next_step() == :done and sampler.finish() == without_header(2, 512)
}

test "a header's range takes one reply of the right size, like any other" {
  var sampler = WideSampler.new(headed(ids), plan_for(4), 4)
  :read(first) = sampler.next_step() else panic("no range was offered")
  expect sampler.supply(first, ids[..255]) fails WrongSize { supplied: 255, .. }
  expect sampler.supply(Request { ..first, id: 1 }, ids[..256]) fails NotOut { .. }
  sampler.supply(first, ids[..256])

  requests = take_ranges(edit sampler)
  expect sampler.supply(first, ids[..256]) fails NotOut { .. }
  expect sampler.supply(requests[0], "") fails WrongSize {
    asked: Range { offset: 6775, size: 513 },
    ..,
  }

  answer(edit sampler, ids, requests.reversed())
  expect sampler.next_step() == :done and sampler.finish() == :uniform(four_ids())
}

test "after a header, the draw is that of the rows alone, with what's left of the budget" (
  input: Generated,
  min_length: Small,
  count: Small,
  reach: Small,
  limits: (u8, u8)?,
  seed: Int,
) {
  delimiter = input.delimiter()
  contents = input.contents()
  scanned = input.records()
  header = scanned.first() else return
  start = input.second_start()
  front = model.header_ranges(contents.size, start, max(reach, min_length + delimiter.size))
  front_size = front.sum(range => range.size)

  left = limits.map(((reads, bytes)) => Budget { reads, bytes })
    else Budget { reads: ample.reads - front.size, bytes: ample.bytes - front_size }
  plan = Plan { count, budget: left, seed, reach }
  var expected_ranges = copy front
  alone = dipstick.draw(
    Source { size: contents.size - start, delimiter, min_length },
    plan,
    range => {
      expected_ranges.push(Range { ..range, offset: start + range.offset })
      bytes_in(contents[start..], range)
    },
  )

  budget = Budget { reads: left.reads + front.size, bytes: left.bytes + front_size }
  source = input.source(min_length, has_header: true)
  var ranges = List<Range>()
  outcome = dipstick.draw(source, Plan { ..plan, budget }, range => {
    ranges.push(range)
    bytes_in(contents, range)
  })

  expect ranges == expected_ranges
  sample = Sample {
    records: any_sample(alone).records.map(row => Record { ..row, offset: start + row.offset }),
    total: any_sample(alone).total,
    spent: Budget { reads: ranges.size, bytes: ranges.sum(range => range.size) },
    header: header.bytes,
  }

  // A short row in the header's ranges is the one thing that the rows alone might not have shown.
  beside_header = scanned[1..].first_where(row => {
    row.bytes.size < min_length
      and min(contents.size, row.offset + row.bytes.size + delimiter.size) <= front_size
  })

  if beside_header is some(row) {
    expect outcome == :biased(sample, row)
  } else {
    match alone {
      :uniform(_) => expect outcome == :uniform(sample)
      :partial(_) => expect outcome == :partial(sample)
      :biased(_, row) =>
        expect outcome == :biased(sample, Record { ..row, offset: start + row.offset })
    }
  }
}

test "a header's ranges go out first and one at a time, and it's given once they show its end" (
  drawn_setup: Setup,
  extra_width: Tiny,
  order: Int,
) {
  setup = Setup { ..drawn_setup, has_header: true }
  source = setup.source()
  start = setup.rows_start()
  expected = model.header_ranges(source.size, start, max(setup.reach, source.min_span()))
  header = setup.input.records().first().map(record => record.bytes)
  var taken = 0, answered = 0
  _ = run_in_any_order(setup, 1 + extra_width, order, (_, event, sampler) => {
    if answered < expected.size {
      match event {
        :took(:read(request)) => {
          expect taken == answered and request.range == expected[taken]
          taken += 1
        }
        :took(:wait) => expect taken > answered
        :took(:done) => {
          Budget { reads, bytes } = setup.plan().budget
          expect taken == answered
          expect taken == reads or expected[..taken + 1].sum(range => range.size) > bytes
        }
        :answered(_) => answered += 1
      }
    } else if event is :took(:read(request)) {
      expect request.range.offset >= start
    }

    expect any_sample((copy sampler).finish()).header
      == if answered == expected.size { header } else { none }
  })
}
