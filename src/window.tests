import /tests/support/generated { Generated }

const text = "ab\r\ncde\r\nf"
const crlf_source = Source { size: text.size, delimiter: "\r\n".bytes, min_length: 1 }

fn part(start: Size, end: Size) -> Window { Window { start, bytes: text.bytes[start..end] } }

test "the first and last records are bounded by the source's own ends" {
  expect part(0, 4).record_start(crlf_source, 1) == 0
  expect part(6, 10).record_start(crlf_source, each(9, 10, 11)) == 9
  expect part(6, 10).record_length(crlf_source, 9) == 1
}

test "half of a delimiter isn't taken for an edge" {
  expect part(3, 8).record_start(crlf_source, 5) is none
  expect part(3, 8).record_length(crlf_source, 4) is none
  expect part(2, 9).record_start(crlf_source, 5) == 4
  expect part(2, 9).record_length(crlf_source, 4) == 3
}

test "each offset leads to the record that a scan finds" (input: Generated) {
  window = Window { start: 0, bytes: input.contents() }
  source = input.source(0)
  for record in input.records() {
    expect window.record_length(source, record.offset) == record.bytes.size
    for distance in 0..record.bytes.size + source.delimiter.size {
      expect window.record_start(source, record.offset + distance) == record.offset
    }
  }
}

test "the first short record with both edges in view is found" (
  input: Generated,
  min_length: u8,
  cuts: (u8, u8),
) {
  delimiter = input.delimiter()
  contents = input.contents()
  start = Int(cuts.0) % (contents.size + 1)
  end = contents.size - Int(cuts.1) % (contents.size - start + 1)
  in_view = input.records().filter(record => {
    after_delimiter = record.offset + record.bytes.size + delimiter.size
    start <= max(0, record.offset - delimiter.size) and min(contents.size, after_delimiter) <= end
  })

  window = Window { start, bytes: contents[start..end] }
  found = window.first_short_record(input.source(min_length))
  expect found == in_view.first_where(record => record.bytes.size < min_length)
}
