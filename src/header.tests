import /tests/support/generated { Generated, Tiny }

test "a source that's empty, or isn't said to have a header, is all rows" {
  (size, has_header) = each((0, true), (9, false))
  source = Source { size, delimiter: "\n".bytes, min_length: 1, has_header }
  layout = Layout.without_header(source)
  expect HeaderSearch.start(source) is none and layout.header is none
  expect layout.rows.size == size and layout.rows_start == 0
}

test "the header is a scan's first record, and is read in doubling ranges up to its end" (
  input: Generated,
  min_length: Tiny,
  reach: Tiny,
) {
  delimiter = input.delimiter()
  contents = input.contents()
  scanned = input.records()
  header = scanned.first() else return
  rows_start = input.second_start()

  source = input.source(min_length, has_header: true)
  var search = HeaderSearch.start(source) else panic("there's no header")
  var read_to = 0, found: HeaderEnd? = none
  while found is none {
    expect read_to < rows_start
    wanted = if read_to == 0 { max(reach, min_length + delimiter.size) } else { 2 * read_to }
    end = min(wanted, contents.size)
    expect search.next_range(source, reach) == Range { offset: read_to, size: end - read_to }
    found = search.extend(source, contents[read_to..end])
    read_to = end
  }

  HeaderEnd { layout, too_short } = found else panic("the loop has ended")
  expect layout.header == header.bytes and layout.rows_start == rows_start
  expect layout.rows == Source { size: contents.size - rows_start, delimiter, min_length }
  expect too_short == scanned[1..].first_where(row => {
    row.bytes.size < min_length
      and min(contents.size, row.offset + row.bytes.size + delimiter.size) <= read_to
  })
}
