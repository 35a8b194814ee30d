// Where a source's rows are, and the header before them. src/header.stet finds that out.
//
// Rows are drawn as if they were a source of their own, so a header can't affect which ones a seed
// draws. Their offsets are only counted from the real start on the way out to the caller.

import ./drawn { are_distinct, offsets_of }
import ./probe { Probe, Verdict }
import ./records { are_all, is_record, keeps_promise }
import ./rows { are_all_rows, are_moved, cut_contents, cut_offsets, cut_source, header_span }
import ./rows { is_header, is_row }
import ./source { Range, Record, Source, cannot_overlap }
import ./window { Window }

pub type Layout {
  pub readonly rows: Source,  // The rows as a source of their own, which has no header.
  pub readonly rows_start: Size = 0,
  pub readonly header: List<u8>? = none,
}

pub fn Layout.without_header(source: Source) -> Layout {
  Layout { rows: Source { ..source, has_header: false } }
}

pub fn Layout.after_header(source: Source, take header: List<u8>) -> Layout {
  rows_start = min(header.size + source.delimiter.size, source.size)
  rows = Source { ..source, size: source.size - rows_start, has_header: false }
  Layout { rows, rows_start, header }
}

// Gives a probe the bytes of its next range, and returns its verdict. An offset seldom hits a short
// row, so its neighbors are checked too, and `too_short` is set if this finds the first one.
pub fn Layout.extend_probe(
  self,
  edit probe: Probe,
  bytes: [u8],
  edit too_short: Record?,
) -> Verdict {
  proved require probe.wants(@rows, bytes)

  spec window = (old probe).window

  claim if old too_short is not none { too_short == old too_short }
  claim every reach: Size {
    if (old probe).is_waiting(@rows, reach) and result is :needs_more(_) {
      probe.is_waiting(@rows, reach)
    }
  }

  claim every contents: [u8], source: Source, reach: Size {
    if (old probe).is_waiting(@rows, reach) and @is_true_reply(contents, source, window, bytes) {
      probe.surrounds_offset(@rows, reach, cut_contents(contents, source))
        and result.is_true(cut_contents(contents, source), @rows, probe.offset)
    }
  }

  claim every contents: [u8], source: Source {
    if old too_short is none and @is_true_reply(contents, source, window, bytes) {
      match too_short {
        some(row) => is_row(contents, source, row) and row.bytes.size < source.min_length
        none => @shows_no_short_row(contents, source, window, bytes)
          and if result is :accepted(record) { record.bytes.size >= @rows.min_length }
      }
    }
  }

  probe.extend(bytes)
  if too_short is none { too_short = @first_short_row(probe.window) }
  probe.verdict(@rows)
}

// Returns the first short row in a window on the rows, at its real offset.
pub fn Layout.first_short_row(self, window: Window) -> Record? {
  claim every contents: [u8], source: Source {
    if @has_rows_of(contents, source) and window.shows(@rows, cut_contents(contents, source)) {
      match result {
        some(row) => is_row(contents, source, row) and row.bytes.size < source.min_length
        none => keeps_promise(cut_contents(contents, source), @rows, window.start, window.end())
      }
    }
  }

  var row = try window.first_short_record(@rows)
  spec record = row
  row.offset += @rows_start
  prove every contents: [u8], source: Source {
    if @has_rows_of(contents, source) and window.shows(@rows, cut_contents(contents, source)) {
      is_row(contents, source, row)
    }
  } by {
    rows.record_is_row(contents, source, record, row)
  }

  row
}

pub fn Layout.real_range(self, range: Range) -> Range {
  Range { ..range, offset: @rows_start + range.offset }
}

pub fn Layout.real_records(self, take found: List<Record>) -> List<Record> {
  claim are_moved(old found, result, @rows_start)
  claim cut_offsets(result, @rows_start) == offsets_of(old found)
  claim if are_distinct(old found) { are_distinct(result) }
  claim every contents: [u8], source: Source {
    if @has_rows_of(contents, source) {
      are_all_rows(contents, source, result)
        == are_all(cut_contents(contents, source), source.delimiter, old found)
    }
  } by {
    rows.all_records_are_all_rows(contents, source, old found, result)
  }

  claim every contents: [u8], source: Source {
    if @has_rows_of(contents, source) and every record in old found {
      is_record(cut_contents(contents, source), source.delimiter, record)
    } {
      every row in result { is_row(contents, source, row) }
    }
  } by {
    prove every at in 0..result.size { is_row(contents, source, result[at]) } by {
      rows.record_is_row(contents, source, (old found)[at], result[at])
    }
  }

  for edit record in found { record.offset += @rows_start }
  found
}

// The claims above are written in these terms.

// Whether this is a layout of that source, whatever its bytes are.
pub spec fn Layout.is_for(self, source: Source) -> Bool {
  @rows_start + @rows.size == source.size
    and @rows.delimiter == source.delimiter
    and @rows.min_length == source.min_length
    and if source.has_header and source.size > 0 {
      @header is not none
    } else {
      @header is none and @rows_start == 0
    }
}

// Whether all that's held is true of a source with these contents.
pub spec fn Layout.agrees_with(self, contents: [u8], source: Source) -> Bool {
  @is_for(source)
    and @has_rows_of(contents, source)
    and if @header is some(bytes) { is_header(contents, source, bytes) }
}

// Whether just the header of these contents has been cut off, if they have one.
pub spec fn Layout.has_rows_of(self, contents: [u8], source: Source) -> Bool {
  contents.size == source.size
    and cannot_overlap(source.delimiter)
    and @rows_start == header_span(contents, source)
    and identical(@rows, cut_source(contents, source))
}

// Whether a window on the rows, and the bytes that follow it, come from these contents.
pub spec fn Layout.is_true_reply(
  self,
  contents: [u8],
  source: Source,
  window: Window,
  bytes: [u8],
) -> Bool {
  @has_rows_of(contents, source)
    and window.shows(@rows, cut_contents(contents, source))
    and appears_at(contents, bytes, @rows_start + window.end())
}

// Whether no short row lies in that window and those bytes, taken together.
pub spec fn Layout.shows_no_short_row(
  self,
  contents: [u8],
  source: Source,
  window: Window,
  bytes: [u8],
) -> Bool {
  keeps_promise(cut_contents(contents, source), @rows, window.start, window.end() + bytes.size)
}
