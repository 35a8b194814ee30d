// Finds the edges of records in a small part of the source. All offsets are the source's own.

import ./records { is_record, keeps_promise, lies_in, runs_to, starts_record }
import ./source { Record, Source, cannot_overlap }

// The bytes of the source that begin at `start`.
pub data Window { start: Size, bytes: List<u8> }

pub fn Window.end(self) -> Int { @start + @bytes.size }

// Returns where the record around `offset` starts, or none if that can't be seen from here.
//
// The offsets of a delimiter belong to the record that it ends. Those beyond the source stand for
// the last record's missing delimiter, and belong to no record if it isn't missing.
pub fn Window.record_start(self, source: Source, offset: Int) -> Size? {
  require @start <= min(offset, source.size) <= @end()

  claim every contents: [u8] {
    if @shows(source, contents) and result is some(found) {
      starts_record(contents, source.delimiter, found)
    }
  }

  before = @bytes[..min(offset, source.size) - @start]
  start = match before.find_last_bytes(source.delimiter) {
    some(at) => @start + at + source.delimiter.size
    none if @start == 0 => 0
    none => return none
  }

  if start < source.size { start } else { none }
}

// Returns the length of the record that begins at `start`, or none if its end can't be seen.
pub fn Window.record_length(self, source: Source, start: Int) -> Size? {
  require @start <= start <= @end()

  claim every contents: [u8] {
    if @shows(source, contents) and result is some(found) {
      runs_to(contents, source.delimiter, start, start + found)
    }
  } by {
    same_delimiters(self, source, contents)
  }

  rest = @bytes[start - @start..]
  if rest.find_bytes(source.delimiter) is some(length) { return length }
  if @end() == source.size { rest.size } else { none }
}

// Copies out a record whose edges have been found.
pub fn Window.record(self, start: Size, length: Size) -> Record {
  require @start <= start and start + length <= @end()

  claim every contents: [u8] {
    if appears_at(contents, @bytes, @start) { appears_at(contents, result.bytes, start) }
  }

  Record { offset: start, bytes: @bytes[start - @start..start - @start + length] }
}

// Returns the first record that can be seen whole from here and is shorter than was promised.
pub fn Window.first_short_record(self, source: Source) -> Record? {
  require source.delimiter.size > 0

  claim terminates
  claim if result is some(found) { found.bytes.size < source.min_length }
  claim every contents: [u8] {
    if @shows(source, contents) {
      match result {
        some(found) => is_record(contents, source.delimiter, found)
        none => keeps_promise(contents, source, @start, @end())
      }
    }
  } by {
    same_delimiters(self, source, contents)
  }

  var start = try @first_edge(source)
  while start < @end() {
    decreases @end() - start
    invariant every contents: [u8] {
      if @shows(source, contents) { @is_checked_to(source, contents, start) }
    }

    length = try @record_length(source, start)
    if length < source.min_length { return @record(start, length) }
    prove every contents: [u8] {
      if @shows(source, contents) {
        @is_checked_to(source, contents, start + length + source.delimiter.size)
      }
    } by {
      records.stands_apart(contents, source.delimiter, start - source.delimiter.size)
    }

    start += length + source.delimiter.size
  }

  none
}

// Returns the first offset that can be seen to follow a delimiter, or to begin the source.
fn Window.first_edge(self, source: Source) -> Int? {
  claim every contents: [u8] {
    if @shows(source, contents) {
      match result {
        some(edge) => @is_checked_to(source, contents, edge)
        none => keeps_promise(contents, source, @start, @end())
      }
    }
  } by {
    same_delimiters(self, source, contents)
  }

  if @start == 0 { return 0 }
  @start + (try @bytes.find_bytes(source.delimiter)) + source.delimiter.size
}

// Whether this is a true part of a source that has these contents and an allowed delimiter.
pub spec fn Window.shows(self, source: Source, contents: [u8]) -> Bool {
  contents.size == source.size
    and appears_at(contents, @bytes, @start)
    and cannot_overlap(source.delimiter)
}

// Whether `next` is the edge of a record, and no short record in view starts before it.
spec fn Window.is_checked_to(self, source: Source, contents: [u8], next: Int) -> Bool {
  (next >= contents.size or starts_record(contents, source.delimiter, next))
    and every start in @start..next {
      every end in start..start + source.min_length {
        not lies_in(contents, source.delimiter, start, end, @start, @end())
      }
    }
}

// An offset leads to its own record, if that record's start is in view.
pub proof fn finds_own_start(
  window: Window,
  source: Source,
  contents: [u8],
  start: Int,
  end: Int,
  offset: Int,
) {
  require window.shows(source, contents)
  require starts_record(contents, source.delimiter, start),
    runs_to(contents, source.delimiter, start, end)
  require start <= offset < end + source.delimiter.size
  require window.start <= max(0, start - source.delimiter.size),
    min(offset, source.size) <= window.end()

  claim window.record_start(source, offset) is some(found) and found == start

  same_delimiters(window, source, contents)
  records.stands_apart(contents, source.delimiter, start - source.delimiter.size)
  before = window.bytes[..min(offset, source.size) - window.start]
  prove start == 0
    or appears_at(before, source.delimiter, start - source.delimiter.size - window.start)
}

// An offset never leads to a record that it lies outside.
pub proof fn finds_no_earlier_start(
  window: Window,
  source: Source,
  contents: [u8],
  start: Int,
  end: Int,
  offset: Int,
) {
  require window.shows(source, contents), offset < source.size + source.delimiter.size
  require window.start <= min(offset, source.size) <= window.end()
  require window.record_start(source, offset) is some(found) and found == start
  require runs_to(contents, source.delimiter, start, end)

  claim start <= offset < end + source.delimiter.size

  // Otherwise the record's own delimiter would be a later one before the offset.
  before = window.bytes[..min(offset, source.size) - window.start]
  prove offset < end + source.delimiter.size
    or appears_at(before, source.delimiter, end - window.start)
}

// A record's end is found, if it's in view along with any delimiter.
pub proof fn finds_end(window: Window, source: Source, contents: [u8], start: Int, end: Int) {
  require window.shows(source, contents), runs_to(contents, source.delimiter, start, end)
  require window.start <= start, min(end + source.delimiter.size, source.size) <= window.end()

  claim window.record_length(source, start) is not none

  same_delimiters(window, source, contents)
}

proof fn same_delimiters(window: Window, source: Source, contents: [u8]) {
  require window.shows(source, contents)

  claim every at in window.start..window.end() - source.delimiter.size + 1 {
    appears_at(contents, source.delimiter, at)
      == appears_at(window.bytes, source.delimiter, at - window.start)
  }
}
