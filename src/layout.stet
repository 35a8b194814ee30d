// Finds where a source's header ends and its rows begin.
//
// Rows are drawn as if they were a source of their own, so a header can't affect which ones a seed
// draws. Their offsets are only counted from the real start on the way out to the caller.

import ./drawn { are_distinct, offsets_of }
import ./records { are_all, is_record, keeps_promise }
import ./rows { are_all_rows, are_moved, cut_contents, cut_offsets, cut_source, header_span }
import ./rows { is_header, is_row, rows_keep_promise }
import ./source { Range, Record, Source, cannot_overlap }
import ./window { Window }

pub type Layout {
  pub readonly rows: Source,  // It still has the header, until that has been read and cut off.
  pub readonly rows_start: Size = 0,
  pub readonly header: List<u8>? = none,
  front: Window = Window { start: 0, bytes: [] },  // What has been read of an unfinished header.
}
  claim @front.start == 0
  claim if @rows.has_header { @rows_start == 0 and @front.bytes.size < @rows.size }

pub fn Layout.new(source: Source) -> Layout {
  claim result.is_for(source) and result.bytes_read() == 0 and result.rows_start == 0
  claim every contents: [u8] {
    if contents.size == source.size and cannot_overlap(source.delimiter) {
      result.agrees_with(contents, source)
    }
  }

  Layout { rows: Source { ..source, has_header: source.has_header and source.size > 0 } }
}

pub fn Layout.without_header(source: Source) -> Layout {
  Layout { rows: Source { ..source, has_header: false } }
}

pub fn Layout.after_header(source: Source, take header: List<u8>) -> Layout {
  rows_start = min(header.size + source.delimiter.size, source.size)
  rows = Source { ..source, size: source.size - rows_start, has_header: false }
  Layout { rows, rows_start, header }
}

// Whether there's a header whose end hasn't been seen. No row can be drawn until it has.
pub fn Layout.wants_header(self) -> Bool { @rows.has_header }

// The first range is as large as the reach, as raised, and each later one doubles what has been
// read.
pub fn Layout.header_range(self, reach: Size) -> Range {
  offset = @front.end()
  size = if offset == 0 { max(reach, @rows.min_span()) } else { offset }
  Range { offset, size: min(size, @rows.size - offset) }
}

// Takes in the bytes of `header_range`, and cuts off the header if they show its end. They may show
// some rows too, so this returns the first of those that's too short.
pub fn Layout.extend(edit self, bytes: [u8]) -> Record? {
  proved require @wants_header() and @bytes_read() + bytes.size <= @rows.size

  spec read_to = (old self).bytes_read() + bytes.size

  claim if @wants_header() {
    @bytes_read() == read_to and result is none
  } else {
    @rows_start <= read_to
  }

  claim every source: Source {
    if (old self).is_for(source) { @is_for(source) }
  }

  claim every contents: [u8], source: Source {
    if (old self).agrees_with(contents, source)
        and appears_at(contents, bytes, (old self).bytes_read()) {
      @agrees_with(contents, source) and match result {
        some(row) => is_row(contents, source, row) and row.bytes.size < source.min_length
        none => rows_keep_promise(contents, source, 0, read_to)
      }
    }
  }

  @front.bytes.extend(bytes)
  prove every contents: [u8], source: Source {
    if (old self).is_for(source)
        and @front.shows(source, contents)
        and header_span(contents, source) <= @front.end() {
      @front.record_length(@rows, 0) is not none
    }
  } by {
    window.finds_end(@front, @rows, contents, 0, records.record_end(contents, @rows.delimiter, 0))
  }

  length = try @front.record_length(@rows, 0)
  front = replace(edit @front.bytes, [])
  @header = front[..length]
  @rows_start = min(length + @rows.delimiter.size, @rows.size)
  @rows = Source { ..@rows, size: @rows.size - @rows_start, has_header: false }
  @first_short_row(Window { start: 0, bytes: front[@rows_start..] })
}

// Returns the first short row in a window on the rows, at its real offset.
pub fn Layout.first_short_row(self, window: Window) -> Record? {
  claim every contents: [u8], source: Source {
    if @has_rows_of(contents, source) and window.shows(@rows, cut_contents(contents, source)) {
      match result {
        some(row) => is_row(contents, source, row) and row.bytes.size < source.min_length
        none => keeps_promise(cut_contents(contents, source), @rows, window.start, window.end())
      }
    }
  }

  var row = try window.first_short_record(@rows)
  spec record = row
  row.offset += @rows_start
  prove every contents: [u8], source: Source {
    if @has_rows_of(contents, source) and window.shows(@rows, cut_contents(contents, source)) {
      is_row(contents, source, row)
    }
  } by {
    rows.record_is_row(contents, source, record, row)
  }

  row
}

pub fn Layout.real_range(self, range: Range) -> Range {
  Range { ..range, offset: @rows_start + range.offset }
}

pub fn Layout.real_records(self, take found: List<Record>) -> List<Record> {
  claim are_moved(old found, result, @rows_start)
  claim cut_offsets(result, @rows_start) == offsets_of(old found)
  claim if are_distinct(old found) { are_distinct(result) }
  claim every contents: [u8], source: Source {
    if @has_rows_of(contents, source) {
      are_all_rows(contents, source, result)
        == are_all(cut_contents(contents, source), source.delimiter, old found)
    }
  } by {
    rows.all_records_are_all_rows(contents, source, old found, result)
  }

  claim every contents: [u8], source: Source {
    if @has_rows_of(contents, source) and every record in old found {
      is_record(cut_contents(contents, source), source.delimiter, record)
    } {
      every row in result { is_row(contents, source, row) }
    }
  } by {
    prove every at in 0..result.size { is_row(contents, source, result[at]) } by {
      rows.record_is_row(contents, source, (old found)[at], result[at])
    }
  }

  for edit record in found { record.offset += @rows_start }
  found
}

// The claims above are written in these terms.

// How many bytes of an unfinished header have been read.
pub spec fn Layout.bytes_read(self) -> Int { @front.bytes.size }

// Whether this is a layout of that source, whatever its bytes are.
pub spec fn Layout.is_for(self, source: Source) -> Bool {
  @rows_start + @rows.size == source.size
    and @rows.delimiter == source.delimiter
    and @rows.min_length == source.min_length
    and if source.has_header and source.size > 0 {
      @wants_header() == (@header is none)
    } else {
      not @wants_header() and @header is none and @rows_start == 0
    }
}

// Whether all that's held is true of a source with these contents.
pub spec fn Layout.agrees_with(self, contents: [u8], source: Source) -> Bool {
  @is_for(source)
    and if @wants_header() {
      @front.shows(source, contents) and @bytes_read() < header_span(contents, source)
    } else {
      @has_rows_of(contents, source)
        and if @header is some(bytes) { is_header(contents, source, bytes) }
    }
}

// Whether just the header of these contents has been cut off, if they have one.
pub spec fn Layout.has_rows_of(self, contents: [u8], source: Source) -> Bool {
  contents.size == source.size
    and cannot_overlap(source.delimiter)
    and @rows_start == header_span(contents, source)
    and identical(@rows, cut_source(contents, source))
}
