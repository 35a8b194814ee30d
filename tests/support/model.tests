// A plain version for tests to compare with, which scans the whole source from its first byte.

import random
import /src/source { Range, Record, Source }

pub fn scan(contents: [u8], delimiter: [u8]) -> List<Record> {
  var records = List<Record>(), offset = 0
  for bytes in contents.split_bytes(delimiter) {
    if offset < contents.size { records.push(Record { offset, bytes }) }
    offset += bytes.size + delimiter.size
  }

  records
}

// The records that a seed draws from a source that keeps its promise, given enough budget.
pub fn sample(contents: [u8], source: Source, count: Size, seed: Int) -> List<Record> {
  chances = source.min_length + source.delimiter.size
  var left = scan(contents, source.delimiter), drawn = List<Record>(), rng = random.new(seed)
  while drawn.size < count and not left.is_empty() {
    offset = rng.below(contents.size + source.delimiter.size)
    if left.find_where(record => record.offset <= offset < record.offset + chances) is some(at) {
      drawn.push(left.remove(at))
    }
  }

  drawn
}

// The ranges that read a header, if the rows begin at `rows_start`.
pub fn header_ranges(size: Size, rows_start: Size, first_size: Size) -> List<Range> {
  var ranges = List<Range>(), offset = 0
  while offset < rows_start {
    end = min(size, max(first_size, 2 * offset))
    ranges.push(Range { offset, size: end - offset })
    offset = end
  }

  ranges
}
