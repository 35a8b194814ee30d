// Finds where a source's header ends and its rows begin.
//
// Rows are drawn as if they were a source of their own, so a header can't affect which ones a seed
// draws. Their offsets are only counted from the real start on the way out to the caller.

import ./source { Range, Record, Source }
import ./window { Window }

pub type Layout {
  pub readonly rows: Source,  // It still has the header, until that has been read and cut off.
  pub readonly rows_start: Size = 0,
  pub readonly header: List<u8>? = none,
  front: Window = Window { start: 0, bytes: [] },  // What has been read of an unfinished header.
}

pub fn Layout.new(source: Source) -> Layout {
  Layout { rows: Source { ..source, has_header: source.has_header and source.size > 0 } }
}

// Whether there's a header whose end hasn't been seen. No row can be drawn until it has.
pub fn Layout.wants_header(self) -> Bool { @rows.has_header }

// The first range is as large as the reach, as raised, and each later one doubles what has been
// read.
pub fn Layout.header_range(self, reach: Size) -> Range {
  offset = @front.end()
  size = if offset == 0 { max(reach, @rows.min_span()) } else { offset }
  Range { offset, size: min(size, @rows.size - offset) }
}

// Takes in the bytes of `header_range`, and cuts off the header if they show its end. They may show
// some rows too, so this returns the first of those that's too short.
pub fn Layout.extend(edit self, bytes: [u8]) -> Record? {
  @front.bytes.extend(bytes)
  length = try @front.record_length(@rows, 0)
  front = replace(edit @front.bytes, [])
  @header = front[..length]
  @rows_start = min(length + @rows.delimiter.size, @rows.size)
  @rows = Source { ..@rows, size: @rows.size - @rows_start, has_header: false }
  @first_short_row(Window { start: 0, bytes: front[@rows_start..] })
}

// Returns the first short row in a window on the rows, at its real offset.
pub fn Layout.first_short_row(self, window: Window) -> Record? {
  var row = try window.first_short_record(@rows)
  row.offset += @rows_start
  row
}

pub fn Layout.real_range(self, range: Range) -> Range {
  Range { ..range, offset: @rows_start + range.offset }
}

pub fn Layout.real_records(self, take records: List<Record>) -> List<Record> {
  for edit record in records { record.offset += @rows_start }
  records
}
