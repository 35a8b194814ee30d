// Sources and shorthands that the tests share.

import dipstick { Budget, Outcome, Plan, Range, Record, Request, Sample, Source, WideSampler }

// The largest budget that there can be.
pub const ample = Budget { reads: 1 << 56, bytes: 1 << 56 }

// A thousand lines, each of which is its own number in nine digits.
pub const digits: Text = List.filled_by(1000, number => "{number.zero_pad(9)}\n").join("")
pub const digits_with_short_line: Text = "{digits[..5210]}abcd\nabcd\n{digits[5220..]}"
pub const fruit = "fig\nbanana\nkiwi\nwatermelon\nplum\napricot\ndate\ncherry"

pub fn lines_of_x(lengths: [Int]) -> Text {
  lengths.map(length => "{"x".repeat(length)}\n").join("")
}

pub fn lines(contents: [u8], min_length: Size) -> Source {
  lines_of_size(contents.size, min_length)
}

pub fn lines_of_size(size: Size, min_length: Size) -> Source {
  Source { size, delimiter: "\n".bytes, min_length }
}

pub fn plan_for(count: Size) -> Plan { Plan { count, budget: ample, seed: 1 } }

pub fn bytes_in(contents: [u8], range: Range) -> List<u8> {
  contents[range.offset..range.offset + range.size]
}

pub fn ranges_at(offsets: [Size], size: Size) -> List<Range> {
  offsets.map(offset => Range { offset, size })
}

pub fn draw_from(contents: [u8], source: Source, plan: Plan) -> Outcome {
  dipstick.draw(source, plan, range => bytes_in(contents, range))
}

pub fn draw_lines(contents: [u8], min_length: Size, plan: Plan) -> Outcome {
  draw_from(contents, lines(contents, min_length), plan)
}

pub data Offline {}

pub fn offline(_range: Range) -> List<u8> { fail Offline {} }

pub fn take_ranges(edit sampler: WideSampler) -> List<Request> {
  var requests = List<Request>()
  while sampler.next_step() is :read(request) { requests.push(request) }
  requests
}

pub fn answer(edit sampler: WideSampler, contents: [u8], requests: [Request]) {
  for request in requests { sampler.supply(request, bytes_in(contents, request.range)) }
}

pub fn digit_lines(numbers: [Int]) -> List<Record> {
  numbers.map(number => Record { offset: number * 10, bytes: number.zero_pad(9).bytes })
}

// The sample of the digits with a count of 4, if nothing is read ahead.
pub fn four_digit_lines() -> Sample {
  Sample {
    records: digit_lines([702, 520, 574, 391]),
    total: :about(1000),
    spent: Budget { reads: 4, bytes: 2052 },
  }
}

pub fn any_sample(take outcome: Outcome) -> Sample {
  match outcome {
    :uniform(sample) | :partial(sample) | :biased(sample, _) => sample
  }
}

pub fn uniform_sample(take outcome: Outcome) -> Sample {
  :uniform(sample) = outcome else panic("the sample isn't uniform")
  sample
}

pub fn offsets(sample: Sample) -> List<Int> { sample.records.map(record => Int(record.offset)) }

pub data Batched { outcome: Outcome, batches: List<List<Range>> }

pub fn draw_batches(contents: [u8], min_length: Size, plan: Plan, width: Size) -> Batched {
  var batches = List<List<Range>>()
  outcome = dipstick.draw_in_batches(lines(contents, min_length), plan, width, ranges => {
    expect 1 <= ranges.size <= width
    batches.push(ranges)
    ranges.map(range => bytes_in(contents, range))
  })

  Batched { outcome, batches }
}
