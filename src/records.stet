// What it means to be a record, in terms of the source's whole contents. Only claims use this.

import ./source { Record, Source, cannot_overlap }

pub spec fn starts_record(contents: [u8], delimiter: [u8], start: Int) -> Bool {
  0 <= start < contents.size
    and (start == 0 or appears_at(contents, delimiter, start - delimiter.size))
}

// Whether the first delimiter from `start`, or else the end of the source, is at `end`.
pub spec fn runs_to(contents: [u8], delimiter: [u8], start: Int, end: Int) -> Bool {
  start <= end
    and (end == contents.size or appears_at(contents, delimiter, end))
    and every at in start..end { not appears_at(contents, delimiter, at) }
}

// Whether a record is whole, and matches the source byte for byte.
pub spec fn is_record(contents: [u8], delimiter: [u8], record: Record) -> Bool {
  starts_record(contents, delimiter, record.offset)
    and runs_to(contents, delimiter, record.offset, record.offset + record.bytes.size)
    and appears_at(contents, record.bytes, record.offset)
}

// Whether none of the source's records is missing from `found`.
pub spec fn are_all(contents: [u8], delimiter: [u8], found: [Record]) -> Bool {
  every start in 0..contents.size {
    if starts_record(contents, delimiter, start) { has_offset(found, start) }
  }
}

pub spec fn has_offset(found: [Record], offset: Int) -> Bool {
  any record in found { record.offset == offset }
}

// Where the record that begins at `start` ends.
pub spec fn record_end(contents: [u8], delimiter: [u8], start: Int) -> Int {
  decreases contents.size - start
  claim if start <= contents.size { runs_to(contents, delimiter, start, result) }

  if start >= contents.size or appears_at(contents, delimiter, start) { return start }
  record_end(contents, delimiter, start + 1)
}

// Whether every record that lies in `from..to`, with the delimiters around it, is long enough.
pub spec fn keeps_promise(contents: [u8], source: Source, from: Int, to: Int) -> Bool {
  every start in from..to {
    every end in start..start + source.min_length {
      not lies_in(contents, source.delimiter, start, end, from, to)
    }
  }
}

// Whether `start..end` is a record, and `from..to` holds it and the delimiters around it.
pub spec fn lies_in(
  contents: [u8],
  delimiter: [u8],
  start: Int,
  end: Int,
  from: Int,
  to: Int,
) -> Bool {
  starts_record(contents, delimiter, start)
    and runs_to(contents, delimiter, start, end)
    and from <= max(0, start - delimiter.size)
    and min(contents.size, end + delimiter.size) <= to
}

// No record starts inside another, or inside its delimiter.
pub proof fn no_start_within(contents: [u8], delimiter: [u8], start: Int, end: Int) {
  require cannot_overlap(delimiter)
  require starts_record(contents, delimiter, start), runs_to(contents, delimiter, start, end)

  claim every at in start + 1..end + delimiter.size { not starts_record(contents, delimiter, at) }

  stands_apart(contents, delimiter, start - delimiter.size)
}

// No other delimiter shares a byte with the one at `at`.
pub proof fn stands_apart(contents: [u8], delimiter: [u8], at: Int) {
  require cannot_overlap(delimiter)

  claim every other in at - delimiter.size + 1..at + delimiter.size {
    if appears_at(contents, delimiter, at) and appears_at(contents, delimiter, other) {
      other == at
    }
  } by {
    overlap_is_shared(contents, delimiter, min(at, other), max(at, other) - min(at, other))
  }
}

proof fn overlap_is_shared(contents: [u8], delimiter: [u8], at: Int, shift: Int) {
  require 0 <= shift < delimiter.size
  require appears_at(contents, delimiter, at), appears_at(contents, delimiter, at + shift)

  claim delimiter[shift..] == delimiter[..delimiter.size - shift]
}
