// What the caller tells us about the bytes that we sample.

// A delimiter ends a record and isn't part of it. The last record doesn't need one.
pub data Source {
  size: Size,
  delimiter: List<u8>,
  min_length: Size,          // The caller's promise that no record has fewer bytes than this.
  has_header: Bool = false,  // Whether the first record is kept apart from the others, the rows.
}

// Some bytes of the source that the caller is asked to read.
pub data Range { offset: Size, size: Size }

// A whole record, without its delimiter, and the offset of its first byte.
pub data Record { offset: Size, bytes: List<u8> }

// The fewest offsets that a record and its delimiter take up, if the promise is true.
pub fn Source.min_span(self) -> Int { @min_length + @delimiter.size }

// Offsets are drawn from below this. It's one delimiter beyond the source's end, so that a last
// record that lacks its delimiter has as many offsets as any other of its length.
pub fn Source.offset_count(self) -> Int { @size + @delimiter.size }

// How much of the source a record takes up, with its delimiter if it has one.
pub fn Source.bytes_covered_by(self, record: Record) -> Int {
  min(record.bytes.size + @delimiter.size, @size - record.offset)
}

pub type BadDelimiter = empty | overlaps_itself

pub BadDelimiter is Shown {
  fn text(self) -> LogLine {
    match self {
      :empty => "the delimiter is empty"
      :overlaps_itself => "the delimiter can overlap itself, so only a scan could find the records"
    }
  }
}

// Fails unless every occurrence of the delimiter is sure to end a record. In a long run of bars,
// which pairs count as "||" depends on where the run began, and a small range can't show that.
pub fn check_delimiter(delimiter: [u8]) fails BadDelimiter {
  claim succeeds == cannot_overlap(delimiter)

  if delimiter.is_empty() { fail :empty }
  for shift in 1..delimiter.size {
    if delimiter[shift..] == delimiter[..delimiter.size - shift] { fail :overlaps_itself }
  }
}

pub spec fn cannot_overlap(delimiter: [u8]) -> Bool {
  delimiter.size > 0 and every shift in 1..delimiter.size {
    delimiter[shift..] != delimiter[..delimiter.size - shift]
  }
}
