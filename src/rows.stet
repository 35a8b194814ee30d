// What a source's rows are, in terms of its whole contents. Only claims use this. Without a header,
// every record is a row.

import ./records { has_offset, is_record, keeps_promise, record_end, runs_to, starts_record }
import ./source { Record, Source, cannot_overlap }

// Whether a record is whole, matches the source byte for byte, and isn't its header.
pub spec fn is_row(contents: [u8], source: Source, record: Record) -> Bool {
  is_record(contents, source.delimiter, record) and (record.offset > 0 or not source.has_header)
}

// Whether none of the source's rows is missing from `found`.
pub spec fn are_all_rows(contents: [u8], source: Source, found: [Record]) -> Bool {
  every start in 0..contents.size {
    if starts_row(contents, source, start) { has_offset(found, start) }
  }
}

spec fn starts_row(contents: [u8], source: Source, start: Int) -> Bool {
  starts_record(contents, source.delimiter, start) and (start > 0 or not source.has_header)
}

// Whether these are all the bytes of the first record.
pub spec fn is_header(contents: [u8], source: Source, bytes: [u8]) -> Bool {
  runs_to(contents, source.delimiter, 0, bytes.size) and appears_at(contents, bytes, 0)
}

// How many bytes the header and its delimiter take up.
pub spec fn header_span(contents: [u8], source: Source) -> Int {
  claim 0 <= result <= contents.size

  if not source.has_header { return 0 }
  min(record_end(contents, source.delimiter, 0) + source.delimiter.size, contents.size)
}

// The contents with those bytes cut off, and how a caller would describe what's left.
pub spec fn cut_contents(contents: [u8], source: Source) -> [u8] {
  contents[header_span(contents, source)..]
}

pub spec fn cut_source(contents: [u8], source: Source) -> Source {
  Source { ..source, size: max(0, source.size - header_span(contents, source)), has_header: false }
}

// Where some rows are, once the first `span` bytes have been cut off.
pub spec fn cut_offsets(found: [Record], span: Int) -> [Int] {
  found.map(record => record.offset - span)
}

// Whether every row that lies in `from..to`, with the delimiters around it, is long enough.
pub spec fn rows_keep_promise(contents: [u8], source: Source, from: Int, to: Int) -> Bool {
  span = header_span(contents, source)
  keeps_promise(
    cut_contents(contents, source),
    cut_source(contents, source),
    from - span,
    to - span,
  )
}

// The rows start just where the records of the cut contents do.
pub proof fn same_starts(contents: [u8], source: Source, start: Int) {
  require cannot_overlap(source.delimiter)

  spec span = header_span(contents, source)

  claim starts_row(contents, source, start)
    == starts_record(cut_contents(contents, source), source.delimiter, start - span)

  if source.has_header and contents.size > 0 {
    end = record_end(contents, source.delimiter, 0)
    records.stands_apart(contents, source.delimiter, end)
  }
}

// A record of the cut contents is a row, once its offset is counted from the real start.
pub proof fn record_is_row(contents: [u8], source: Source, record: Record, row: Record) {
  require cannot_overlap(source.delimiter)
  require is_record(cut_contents(contents, source), source.delimiter, record)
  require row.offset == record.offset + header_span(contents, source), row.bytes == record.bytes

  claim is_row(contents, source, row)

  same_bytes(contents, source, source.delimiter)
}

// Having all the records of the cut contents is having all the rows.
pub proof fn all_records_are_all_rows(
  contents: [u8],
  source: Source,
  cut: [Record],
  found: [Record],
) {
  require cannot_overlap(source.delimiter)
  require are_moved(cut, found, header_span(contents, source))

  spec span = header_span(contents, source)
  spec rest = cut_contents(contents, source)

  claim are_all_rows(contents, source, found) == records.are_all(rest, source.delimiter, cut)

  prove every start in 0..contents.size {
    starts_row(contents, source, start) == starts_record(rest, source.delimiter, start - span)
      and has_offset(found, start) == has_offset(cut, start - span)
  } by {
    same_starts(contents, source, start)
  }
}

// Whether `moved` is the same records, each `span` bytes further on.
pub spec fn are_moved(found: [Record], moved: [Record], span: Int) -> Bool {
  moved.size == found.size and every at in 0..found.size {
    moved[at].offset == found[at].offset + span and moved[at].bytes == found[at].bytes
  }
}

pub proof fn same_bytes(contents: [u8], source: Source, bytes: [u8]) {
  spec span = header_span(contents, source)

  claim every at in span..contents.size + 1 {
    appears_at(contents, bytes, at) == appears_at(cut_contents(contents, source), bytes, at - span)
  }
}
