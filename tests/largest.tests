// The largest source, minimum and reach that the types allow.

import dipstick { Budget, Plan, Range, Sampler, Source }
import ./support/helpers { bytes_in, draw_lines, lines_of_size, uniform_sample }

// A source that's made up as it's read, in which each line is its own number in 15 hex digits.
fn numbered_lines(range: Range) -> List<u8> {
  var text = ""
  for number in range.offset / 16..=(range.offset + range.size) / 16 {
    text.add("{number.hex(15)}\n")
  }

  bytes_in(text, Range { ..range, offset: range.offset % 16 })
}

test "the largest source takes one read for each record, if all are of the minimum length" {
  plan = Plan { count: 1000, budget: Budget { reads: 1000, bytes: 513_000 }, seed: 1 }
  sample = uniform_sample(dipstick.draw(lines_of_size(1 << 56, 15), plan, numbered_lines))
  expect sample.total == :about(1 << 52)
  expect sample.records.all(record => record.bytes.parse_digits(16) == record.offset / 16)
  expect 450 <= sample.records.count(record => record.offset < 1 << 55) <= 550
}

test "the largest source can have a header, with any reach" {
  most = 1 << 56
  source = Source { ..lines_of_size(most, 15), has_header: true }
  plan = Plan { count: 1000, budget: Budget { reads: 1001, bytes: 513_256 }, seed: 1 }
  sample = uniform_sample(dipstick.draw(source, plan, numbered_lines))
  expect sample.header == "000000000000000".bytes and sample.total == :about((1 << 52) - 1)
  expect sample.records.all(record => record.bytes.parse_digits(16) == record.offset / 16)

  greedy = Plan { ..plan, budget: Budget { reads: 1, bytes: most }, reach: most }
  expect Sampler.new(Source { ..source, min_length: most }, greedy).next_range()
    == Range { offset: 0, size: most }
}

test "the largest minimum and reach don't overflow" {
  most = 1 << 56
  plan = Plan { count: most, budget: Budget { reads: 9, bytes: most }, seed: 1, reach: most }
  expect draw_lines("a\nb", most, plan) is :biased(_, _)
  expect Sampler.new(lines_of_size(most, most), plan).next_range()
    == Range { offset: 0, size: most }
}
