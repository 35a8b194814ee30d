import ./model { Delimiter, Piece }
import /tests/support/helpers { Tiny }

test "a source that's empty, or isn't said to have a header, is all rows" {
  (size, has_header) = each((0, true), (9, false))
  layout = Layout.new(Source { size, delimiter: "\n".bytes, min_length: 1, has_header })
  expect not layout.wants_header() and layout.header is none
  expect layout.rows.size == size and layout.rows_start == 0
}

test "the header is a scan's first record, and is read in doubling ranges up to its end" (
  pieces: List<Piece>,
  kind: Delimiter,
  min_length: Tiny,
  reach: Tiny,
) {
  delimiter = kind.spelling.bytes
  contents = model.assemble(pieces, delimiter)
  scanned = model.scan(contents, delimiter)
  header = scanned.first() else return
  rows_start = scanned.get(1)?.offset else contents.size

  var layout = Layout.new(Source { size: contents.size, delimiter, min_length, has_header: true })
  var read_to = 0, too_short: Record? = none
  while layout.wants_header() {
    expect read_to < rows_start and layout.header is none and too_short is none
    wanted = if read_to == 0 { max(reach, min_length + delimiter.size) } else { 2 * read_to }
    end = min(wanted, contents.size)
    expect layout.header_range(reach) == Range { offset: read_to, size: end - read_to }
    too_short = layout.extend(contents[read_to..end])
    read_to = end
  }

  expect layout.header == header.bytes and layout.rows_start == rows_start
  expect layout.rows == Source { size: contents.size - rows_start, delimiter, min_length }
  expect too_short == scanned[1..].first_where(row => {
    row.bytes.size < min_length
      and min(contents.size, row.offset + row.bytes.size + delimiter.size) <= read_to
  })
}
