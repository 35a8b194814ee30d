// Rules of a `Sampler` that a test can only check by seeing which offset a range is for.

import /tests/support/generated { Generated, Small }
import /tests/support/helpers { ample, any_sample, bytes_in }

fn Sampler.probe(self) -> Probe {
  :rows(rows) = @stage else panic("the header hasn't been read")
  rows.probe
}

test "a short record is found even if the delimiter before it is split between two ranges" {
  length = each(3..60)
  contents = "{"x".repeat(length)}\r\nno\r\n{"y".repeat(200)}"
  source = Source { size: contents.size, delimiter: "\r\n".bytes, min_length: 3 }
  var sampler = Sampler.new(source, Plan { count: 1, budget: ample, seed: each(0..5), reach: 0 })
  var was_shown = false
  while sampler.next_range() is some(range) {
    around_offset = contents[sampler.probe().window.start..range.offset + range.size]
    if around_offset.contains("\r\nno\r\n") { was_shown = true }
    sampler.supply(bytes_in(contents, range))
  }

  expect (sampler.finish() is :biased(_, _)) == was_shown
}

test "however early a draw stops, it has a total just when an offset was near a record's start" (
  input: Generated,
  min_length: Small,
  reach: Small,
  seed: Int,
) {
  filled = input.with_word()
  contents = filled.contents()
  source = filled.source(min_length)
  scanned = filled.records()
  delimiter = source.delimiter
  full_reach = max(reach, min_length + delimiter.size)

  var sampler = Sampler.new(source, Plan { count: 2, budget: ample, seed, reach })
  var was_near_start = false
  while sampler.next_range() is some(range) {
    offset = sampler.probe().offset
    was_near_start = was_near_start or scanned.any(record => {
      0 <= offset - record.offset < min(full_reach, record.bytes.size + delimiter.size)
    })

    sampler.supply(bytes_in(contents, range))
    expect (any_sample((copy sampler).finish()).total is not :unknown) == was_near_start
  }
}
