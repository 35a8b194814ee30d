// Why counting bytes is enough to tell that every record has been drawn: the records and their
// delimiters fill the source, with no gap and no overlap. This file is only here for its proofs.

import ./drawn { are_distinct, span }
import ./records { are_all, has_offset, is_record, record_end, starts_record }
import ./source { Record, Source, cannot_overlap }

pub proof fn only_all_records_fill_source(contents: [u8], source: Source, found: [Record]) {
  require are_records(contents, source, found)

  spec covered = found.sum(record => span(source, record))

  claim found.size <= covered <= source.size
  claim (covered == source.size) == are_all(contents, source.delimiter, found)

  fill_rest(contents, source, found, 0)
}

// The same, for the part of the source from one record's start.
proof fn fill_rest(contents: [u8], source: Source, found: [Record], from: Int) {
  require are_records(contents, source, found)
  require from == source.size or starts_record(contents, source.delimiter, from)
  decreases source.size - from

  claim covered_from(source, found, from) <= source.size - from
  claim (covered_from(source, found, from) == source.size - from)
    == every start in from..source.size {
      if starts_record(contents, source.delimiter, start) { has_offset(found, start) }
    }

  if from < source.size {
    end = record_end(contents, source.delimiter, from)
    next = min(end + source.delimiter.size, source.size)
    records.no_start_within(contents, source.delimiter, from, end)
    one_record_between(source, found, from, next)
    fill_rest(contents, source, found, next)
  }
}

proof fn one_record_between(source: Source, found: [Record], from: Int, next: Int) {
  require from < next and are_distinct(found)
  require every record in found {
    if from <= record.offset < next {
      record.offset == from and span(source, record) == next - from
    }
  }

  claim covered_from(source, found, from) - covered_from(source, found, next)
    == if has_offset(found, from) { next - from } else { 0 }

  if found.size > 0 {
    one_record_between(source, found[..found.size - 1], from, next)
  }
}

spec fn covered_from(source: Source, found: [Record], from: Int) -> Int {
  found.sum(record => if record.offset >= from { span(source, record) } else { 0 })
}

spec fn are_records(contents: [u8], source: Source, found: [Record]) -> Bool {
  contents.size == source.size
    and cannot_overlap(source.delimiter)
    and are_distinct(found)
    and every record in found { is_record(contents, source.delimiter, record) }
}
