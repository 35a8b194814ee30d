import /tests/support/generated { Generated, Tiny }

test "a source that's empty, or isn't said to have a header, is all rows" {
  (size, has_header) = each((0, true), (9, false))
  layout = Layout.new(Source { size, delimiter: "\n".bytes, min_length: 1, has_header })
  expect not layout.wants_header() and layout.header is none
  expect layout.rows.size == size and layout.rows_start == 0
}

test "the header is a scan's first record, and is read in doubling ranges up to its end" (
  input: Generated,
  min_length: Tiny,
  reach: Tiny,
) {
  delimiter = input.delimiter()
  contents = input.contents()
  scanned = input.records()
  header = scanned.first() else return
  rows_start = input.second_start()

  var layout = Layout.new(input.source(min_length, has_header: true))
  var read_to = 0, too_short: Record? = none
  while layout.wants_header() {
    expect read_to < rows_start and layout.header is none and too_short is none
    wanted = if read_to == 0 { max(reach, min_length + delimiter.size) } else { 2 * read_to }
    end = min(wanted, contents.size)
    expect layout.header_range(reach) == Range { offset: read_to, size: end - read_to }
    too_short = layout.extend(contents[read_to..end])
    read_to = end
  }

  expect layout.header == header.bytes and layout.rows_start == rows_start
  expect layout.rows == Source { size: contents.size - rows_start, delimiter, min_length }
  expect too_short == scanned[1..].first_where(row => {
    row.bytes.size < min_length
      and min(contents.size, row.offset + row.bytes.size + delimiter.size) <= read_to
  })
}
