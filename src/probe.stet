// Reads around one random offset, and decides whether that draws a record.
//
// A seed gives a series of offsets, counted from the first row. An offset's *turn* is its position
// in that series, from 0, and its *probe* is what has been read around it. To *try* an offset is to
// give it a probe.
//
// A record that spans n offsets is hit in proportion to n, so it has to be accepted with a chance
// of min_span / n. The offset is equally likely to be anywhere in the record that it hit, so it
// serves as the coin: the record is accepted if the offset is among its first min_span. That's
// exact, and it rejects a huge record without reading to either end of it.

import random
import ./choice { chosen_by, is_near_start, last_start }
import ./records { is_record, keeps_promise, lies_in, record_end }
import ./source { Range, Record, Source }
import ./window { Window }

pub type Probe { pub readonly offset: Int, reach: Int, pub readonly window: Window }

// `needs_more` is for a record that's accepted, but whose end hasn't been read yet.
pub type Verdict = accepted(Record) | rejected | needs_more(start: Size)

// What an offset's first range showed: its share, and the start of the record that it accepts.
pub data Glimpse { share: F64?, start: Size? }

// Starts a probe that looks `reach` bytes to each side of `offset`, or further if that's what it
// takes to see the start of any record that it might accept.
pub fn Probe.new(rows: Source, offset: Int, reach: Size) -> Probe {
  require 0 <= offset < rows.offset_count()

  full_reach = max(reach, rows.min_span())
  start = max(0, offset - full_reach - rows.delimiter.size)
  Probe { offset, reach: full_reach, window: Window { start, bytes: [] } }
}

// Starts a probe at the generator's next offset.
pub fn Probe.random(rows: Source, reach: Size, edit rng: random.Rng) -> Probe {
  Probe.new(rows, rng.below(rows.offset_count()), reach)
}

// The first range surrounds the offset. Each later one doubles what has been read, so the end of a
// long record is found in few reads.
pub fn Probe.next_range(self, rows: Source) -> Range {
  offset = @window.end()
  end = min(rows.size, max(@offset + @reach, offset + @window.bytes.size))
  Range { offset, size: end - offset }
}

// Takes in the bytes of `next_range`.
pub fn Probe.extend(edit self, bytes: [u8]) { @window.bytes.extend(bytes) }

// Judges the offset, once the first range has been read.
pub fn Probe.verdict(self, rows: Source) -> Verdict {
  claim if result is :needs_more(_) { @window.end() != rows.size }
  claim every contents: [u8] {
    if @window.shows(rows, contents) and result is :accepted(record) {
      is_record(contents, rows.delimiter, record)
        and lies_in(
          contents,
          rows.delimiter,
          record.offset,
          record.offset + record.bytes.size,
          @window.start,
          @window.end(),
        )
    }
  }

  // An accepted record is in view, so a search for short ones would have found it.
  claim every contents: [u8] {
    if @window.shows(rows, contents)
        and keeps_promise(contents, rows, @window.start, @window.end())
        and result is :accepted(record) {
      record.bytes.size >= rows.min_length
    }
  }

  claim every contents: [u8], reach: Size {
    if @surrounds_offset(rows, reach, contents) and keeps_promise(contents, rows, 0, rows.size) {
      is_as_chosen(contents, rows, @offset, result)
    }
  }

  start = @accepted_start(rows) else return :rejected
  length = @window.record_length(rows, start) else return :needs_more(start)
  :accepted(@window.record(start, length))
}

// Returns the start of the record that this offset accepts, once the first range has been read.
pub fn Probe.accepted_start(self, rows: Source) -> Size? {
  claim every contents: [u8], reach: Size {
    if @surrounds_offset(rows, reach, contents) and keeps_promise(contents, rows, 0, rows.size) {
      is_chosen_start(contents, rows, @offset, result)
    }
  } by {
    finds_chosen_start(self, rows, reach, contents)
  }

  start = try @window.record_start(rows, @offset)
  if @offset - start < rows.min_span() { start } else { none }
}

// Returns how much of a record this offset stands for, if any, once the first range has been read.
//
// Each record is shared equally among its offsets, or just its first `reach` offsets if it has
// more. So its shares add up to 1 however long it is, and the first range is enough to know them.
pub fn Probe.share(self, rows: Source) -> F64? {
  claim every contents: [u8], reach: Size {
    if @surrounds_offset(rows, reach, contents) {
      (result is not none) == is_near_start(contents, rows, reach, @offset)
    }
  } by {
    finds_near_start(self, rows, reach, contents)
  }

  start = try @window.record_start(rows, @offset)
  if @offset - start >= @reach { return none }
  length = @window.record_length(rows, start) else return 1.0 / F64(@reach)
  1.0 / F64(min(length + rows.delimiter.size, @reach))
}

pub fn Probe.glimpse(self, rows: Source) -> Glimpse {
  claim every contents: [u8], reach: Size {
    if @surrounds_offset(rows, reach, contents) { result.is_true(contents, rows, reach, @offset) }
  }

  Glimpse { share: @share(rows), start: @accepted_start(rows) }
}

// The claims above are written in these terms.

// Whether this probe was started with that reach, and has either read nothing, or read its first
// range and not yet come to the end of the rows.
pub spec fn Probe.is_waiting(self, rows: Source, reach: Size) -> Bool {
  0 <= @offset < rows.size + rows.delimiter.size
    and @reach == max(reach, rows.min_length + rows.delimiter.size)
    and @window.start == max(0, @offset - @reach - rows.delimiter.size)
    and (@window.bytes.is_empty() or @offset + @reach <= @window.end() < rows.size)
}

// Whether a reply is as long as this probe's next range.
pub spec fn Probe.wants(self, rows: Source, bytes: [u8]) -> Bool {
  @window.end() + bytes.size
    == min(rows.size, max(@offset + @reach, @window.end() + @window.bytes.size))
}

pub spec fn Probe.has_first_range(self, rows: Source) -> Bool {
  not @window.bytes.is_empty() and @window.start <= min(@offset, rows.size) <= @window.end()
}

// Whether this probe was started with that reach, and has its first range of these contents.
pub spec fn Probe.surrounds_offset(self, rows: Source, reach: Size, contents: [u8]) -> Bool {
  @window.shows(rows, contents)
    and 0 <= @offset < rows.size + rows.delimiter.size
    and @reach == max(reach, rows.min_length + rows.delimiter.size)
    and @window.start <= max(0, @offset - @reach - rows.delimiter.size)
    and min(@offset, rows.size) <= @window.end()
}

pub spec fn Glimpse.is_true(self, contents: [u8], rows: Source, reach: Size, offset: Int) -> Bool {
  (@share is not none) == is_near_start(contents, rows, reach, offset)
    and if keeps_promise(contents, rows, 0, rows.size) {
      is_chosen_start(contents, rows, offset, @start)
    }
}

pub spec fn Verdict.is_true(self, contents: [u8], rows: Source, offset: Int) -> Bool {
  is_whole = if self is :accepted(record) {
    is_record(contents, rows.delimiter, record)
  } else {
    true
  }

  is_whole
    and if keeps_promise(contents, rows, 0, rows.size) {
      is_as_chosen(contents, rows, offset, self)
    }
}

pub spec fn is_chosen_start(contents: [u8], rows: Source, offset: Int, found: Size?) -> Bool {
  match chosen_by(contents, rows, offset) {
    some(chosen) => found is some(start) and start == chosen
    none => found is none
  }
}

pub spec fn is_as_chosen(contents: [u8], rows: Source, offset: Int, verdict: Verdict) -> Bool {
  match verdict {
    :accepted(record) => chosen_by(contents, rows, offset) is some(start) and start == record.offset
    :needs_more(start) => chosen_by(contents, rows, offset) is some(chosen) and chosen == start
    :rejected => chosen_by(contents, rows, offset) is none
  }
}

// A probe sees the start of the record that its offset ought to choose, and no other that's as
// near.
proof fn finds_chosen_start(probe: Probe, rows: Source, reach: Size, contents: [u8]) {
  require probe.surrounds_offset(rows, reach, contents), keeps_promise(contents, rows, 0, rows.size)

  spec seen = probe.window.record_start(rows, probe.offset)

  claim if chosen_by(contents, rows, probe.offset) is some(chosen) {
    seen is some(start) and start == chosen
  } else {
    if seen is some(start) {
      probe.offset >= start + rows.min_length + rows.delimiter.size
    }
  }

  if chosen_by(contents, rows, probe.offset) is some(start) {
    end = record_end(contents, rows.delimiter, start)
    window.finds_own_start(probe.window, rows, contents, start, end, probe.offset)
  } else if probe.window.record_start(rows, probe.offset) is some(start) {
    // This is a true start, so the last one is no further from the offset.
    prove start <= probe.offset and records.starts_record(contents, rows.delimiter, start)

    // Without these steps the search is near its limit, and may fail in an importer's release.
    prove last_start(contents, rows.delimiter, probe.offset) is some(last) and start <= last
  }
}

// A probe sees a start within its reach just if its offset is near one.
proof fn finds_near_start(probe: Probe, rows: Source, reach: Size, contents: [u8]) {
  require probe.surrounds_offset(rows, reach, contents)

  claim is_near_start(contents, rows, reach, probe.offset)
    == (probe.window.record_start(rows, probe.offset) is some(start)
      and probe.offset - start < probe.reach)

  if last_start(contents, rows.delimiter, probe.offset) is some(start) {
    end = record_end(contents, rows.delimiter, start)
    if is_near_start(contents, rows, reach, probe.offset) {
      window.finds_own_start(probe.window, rows, contents, start, end, probe.offset)
    }
  }

  if probe.window.record_start(rows, probe.offset) is some(start) {
    end = record_end(contents, rows.delimiter, start)
    window.finds_no_earlier_start(probe.window, rows, contents, start, end, probe.offset)
    records.no_start_within(contents, rows.delimiter, start, end)
  }
}
