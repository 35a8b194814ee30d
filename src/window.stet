// Finds the edges of records in a small part of the rows. Offsets are counted from the first row.
//
// The search for a header's end is the one exception. It passes the whole source as `rows`.

import ./records { is_record, keeps_promise, lies_in, runs_to, starts_record }
import ./source { Record, Source, cannot_overlap }

// The bytes of the rows that begin at `start`.
pub data Window { start: Size, bytes: List<u8> }

pub fn Window.end(self) -> Int { @start + @bytes.size }

// Returns where the record around `offset` starts, or none if that can't be seen from here.
//
// The offsets of a delimiter belong to the record that it ends. Those beyond the rows stand for
// the last record's missing delimiter, and belong to no record if it isn't missing.
pub fn Window.record_start(self, rows: Source, offset: Int) -> Size? {
  require @start <= min(offset, rows.size) <= @end()

  claim every contents: [u8] {
    if @shows(rows, contents) and result is some(found) {
      starts_record(contents, rows.delimiter, found)
    }
  }

  before = @bytes[..min(offset, rows.size) - @start]
  start = match before.find_last_bytes(rows.delimiter) {
    some(at) => @start + at + rows.delimiter.size
    none if @start == 0 => 0
    none => return none
  }

  if start < rows.size { start } else { none }
}

// Returns the length of the record that begins at `start`, or none if its end can't be seen.
pub fn Window.record_length(self, rows: Source, start: Int) -> Size? {
  require @start <= start <= @end()

  claim every contents: [u8] {
    if @shows(rows, contents) and result is some(found) {
      runs_to(contents, rows.delimiter, start, start + found)
    }
  } by {
    same_delimiters(self, rows, contents)
  }

  rest = @bytes[start - @start..]
  if rest.find_bytes(rows.delimiter) is some(length) { return length }
  if @end() == rows.size { rest.size } else { none }
}

// Copies out a record whose edges have been found.
pub fn Window.record(self, start: Size, length: Size) -> Record {
  require @start <= start and start + length <= @end()

  claim every contents: [u8] {
    if appears_at(contents, @bytes, @start) { appears_at(contents, result.bytes, start) }
  }

  Record { offset: start, bytes: @bytes[start - @start..start - @start + length] }
}

// Returns the first record that can be seen whole from here and is shorter than was promised.
pub fn Window.first_short_record(self, rows: Source) -> Record? {
  require rows.delimiter.size > 0

  claim terminates
  claim if result is some(found) { found.bytes.size < rows.min_length }
  claim every contents: [u8] {
    if @shows(rows, contents) {
      match result {
        some(found) => is_record(contents, rows.delimiter, found)
        none => keeps_promise(contents, rows, @start, @end())
      }
    }
  } by {
    same_delimiters(self, rows, contents)
  }

  var start = try @first_edge(rows)
  while start < @end() {
    decreases @end() - start
    invariant every contents: [u8] {
      if @shows(rows, contents) { @is_checked_to(rows, contents, start) }
    }

    length = try @record_length(rows, start)
    if length < rows.min_length { return @record(start, length) }
    prove every contents: [u8] {
      if @shows(rows, contents) {
        @is_checked_to(rows, contents, start + length + rows.delimiter.size)
      }
    } by {
      records.stands_apart(contents, rows.delimiter, start - rows.delimiter.size)
    }

    start += length + rows.delimiter.size
  }

  none
}

// Returns the first offset that can be seen to follow a delimiter, or to begin the rows.
fn Window.first_edge(self, rows: Source) -> Int? {
  claim every contents: [u8] {
    if @shows(rows, contents) {
      match result {
        some(edge) => @is_checked_to(rows, contents, edge)
        none => keeps_promise(contents, rows, @start, @end())
      }
    }
  } by {
    same_delimiters(self, rows, contents)
  }

  if @start == 0 { return 0 }
  @start + (try @bytes.find_bytes(rows.delimiter)) + rows.delimiter.size
}

// Whether this is a true part of rows that have these contents and an allowed delimiter.
pub spec fn Window.shows(self, rows: Source, contents: [u8]) -> Bool {
  contents.size == rows.size
    and appears_at(contents, @bytes, @start)
    and cannot_overlap(rows.delimiter)
}

// Whether `next` is the edge of a record, and no short record in view starts before it.
spec fn Window.is_checked_to(self, rows: Source, contents: [u8], next: Int) -> Bool {
  (next >= contents.size or starts_record(contents, rows.delimiter, next))
    and every start in @start..next {
      every end in start..start + rows.min_length {
        not lies_in(contents, rows.delimiter, start, end, @start, @end())
      }
    }
}

// An offset leads to its own record, if that record's start is in view.
pub proof fn finds_own_start(
  window: Window,
  rows: Source,
  contents: [u8],
  start: Int,
  end: Int,
  offset: Int,
) {
  require window.shows(rows, contents)
  require starts_record(contents, rows.delimiter, start),
    runs_to(contents, rows.delimiter, start, end)
  require start <= offset < end + rows.delimiter.size
  require window.start <= max(0, start - rows.delimiter.size),
    min(offset, rows.size) <= window.end()

  claim window.record_start(rows, offset) is some(found) and found == start

  same_delimiters(window, rows, contents)
  records.stands_apart(contents, rows.delimiter, start - rows.delimiter.size)
  before = window.bytes[..min(offset, rows.size) - window.start]
  prove start == 0 or appears_at(before, rows.delimiter, start - rows.delimiter.size - window.start)
}

// An offset never leads to a record that it lies outside.
pub proof fn finds_no_earlier_start(
  window: Window,
  rows: Source,
  contents: [u8],
  start: Int,
  end: Int,
  offset: Int,
) {
  require window.shows(rows, contents), offset < rows.size + rows.delimiter.size
  require window.start <= min(offset, rows.size) <= window.end()
  require window.record_start(rows, offset) is some(found) and found == start
  require runs_to(contents, rows.delimiter, start, end)

  claim start <= offset < end + rows.delimiter.size

  // Otherwise the record's own delimiter would be a later one before the offset.
  before = window.bytes[..min(offset, rows.size) - window.start]
  prove offset < end + rows.delimiter.size or appears_at(before, rows.delimiter, end - window.start)
}

// A record's end is found, if it's in view along with any delimiter.
pub proof fn finds_end(window: Window, rows: Source, contents: [u8], start: Int, end: Int) {
  require window.shows(rows, contents), runs_to(contents, rows.delimiter, start, end)
  require window.start <= start, min(end + rows.delimiter.size, rows.size) <= window.end()

  claim window.record_length(rows, start) is not none

  same_delimiters(window, rows, contents)
}

proof fn same_delimiters(window: Window, rows: Source, contents: [u8]) {
  require window.shows(rows, contents)

  claim every at in window.start..window.end() - rows.delimiter.size + 1 {
    appears_at(contents, rows.delimiter, at)
      == appears_at(window.bytes, rows.delimiter, at - window.start)
  }
}
