// Reads from a source's start until the end of its header shows, and with that where the rows are.

import ./layout { Layout }
import ./records
import ./rows { header_span, is_row, rows_keep_promise }
import ./source { Range, Record, Source, cannot_overlap }
import ./window { Window }

pub type HeaderSearch { front: Window }
  claim @front.start == 0

// The layout that a search found. Its ranges may have shown some rows too, and `too_short` is the
// first of those that's too short.
pub data HeaderEnd { layout: Layout, too_short: Record? }

// Starts a search, or returns none if the source has no header, as an empty one never does.
pub fn HeaderSearch.start(source: Source) -> HeaderSearch? {
  claim (result is not none) == (source.has_header and source.size > 0)
  claim if result is some(search) { search.bytes_read() == 0 }
  claim every contents: [u8] {
    if result is some(search)
        and contents.size == source.size
        and cannot_overlap(source.delimiter) {
      search.agrees_with(contents, source)
    }
  }

  if not source.has_header or source.size == 0 { return none }
  HeaderSearch { front: Window { start: 0, bytes: [] } }
}

// The first range is as large as the reach, or the shortest row and its delimiter if that's more.
// Each later one doubles what has been read.
pub fn HeaderSearch.next_range(self, source: Source, reach: Size) -> Range {
  offset = @front.end()
  size = if offset == 0 { max(reach, source.min_span()) } else { offset }
  Range { offset, size: min(size, source.size - offset) }
}

// Takes in the bytes of `next_range`. The search is over if they show the header's end.
pub fn HeaderSearch.extend(edit self, source: Source, bytes: [u8]) -> HeaderEnd? {
  proved require @is_for(source) and @bytes_read() + bytes.size <= source.size

  spec read_to = (old self).bytes_read() + bytes.size

  claim match result {
    some(end) => end.layout.is_for(source) and end.layout.rows_start <= read_to
    none => @is_for(source) and @bytes_read() == read_to
  }

  claim every contents: [u8] {
    if (old self).agrees_with(contents, source)
        and appears_at(contents, bytes, (old self).bytes_read()) {
      match result {
        some(end) => end.agrees_with(contents, source, read_to)
        none => @agrees_with(contents, source) and rows_keep_promise(contents, source, 0, read_to)
      }
    }
  }

  @front.bytes.extend(bytes)
  prove every contents: [u8] {
    if @front.shows(source, contents) and header_span(contents, source) <= @front.end() {
      @front.record_length(source, 0) is not none
    }
  } by {
    window.finds_end(@front, source, contents, 0, records.record_end(contents, source.delimiter, 0))
  }

  length = try @front.record_length(source, 0)
  layout = Layout.after_header(source, @front.bytes[..length])
  too_short = layout.first_short_row(Window { start: 0, bytes: @front.bytes[layout.rows_start..] })
  HeaderEnd { layout, too_short }
}

// The claims above are written in these terms.

pub spec fn HeaderSearch.bytes_read(self) -> Int { @front.bytes.size }

// Whether this is an unfinished search of that source, whatever its bytes are.
pub spec fn HeaderSearch.is_for(self, source: Source) -> Bool {
  source.has_header and @bytes_read() < source.size
}

// Whether what has been read comes from these contents, and stops short of the header's end.
pub spec fn HeaderSearch.agrees_with(self, contents: [u8], source: Source) -> Bool {
  @front.shows(source, contents) and @bytes_read() < header_span(contents, source)
}

// Whether this is what the first `read_to` bytes of these contents show.
pub spec fn HeaderEnd.agrees_with(self, contents: [u8], source: Source, read_to: Int) -> Bool {
  @layout.agrees_with(contents, source) and match @too_short {
    some(row) => is_row(contents, source, row) and row.bytes.size < source.min_length
    none => rows_keep_promise(contents, source, 0, read_to)
  }
}
