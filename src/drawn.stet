// The distinct records that have been accepted so far.

import ./choice { fair_sample }
import ./records { is_record, keeps_promise }
import ./source { Record, Source }

pub type Drawn {
  pub readonly records: List<Record>,  // In the order that they were drawn.
  offsets: Set<Size>,
  covered_bytes: Int,  // How much of the rows these records and their delimiters take up.
}
  claim every record in @records { @offsets.has(record.offset) }
  claim every offset in @offsets { offsets_of(@records).has(offset) }
  claim are_distinct(@records)

pub spec fn are_distinct(records: [Record]) -> Bool {
  every i in 0..records.size {
    every j in 0..i { records[i].offset != records[j].offset }
  }
}

pub spec fn offsets_of(records: [Record]) -> [Int] { records.map(record => Int(record.offset)) }

pub fn Drawn.new() -> Drawn { Drawn { records: [], offsets: Set(), covered_bytes: 0 } }

// Keeps a record unless it has been drawn before. Equal bytes at two offsets are two records.
pub fn Drawn.add(edit self, rows: Source, take record: Record) {
  spec earlier = offsets_of(old @records)

  claim offsets_of(@records)
    == if earlier.has(record.offset) { earlier } else { earlier + [record.offset] }

  if not @offsets.add(record.offset) { return }
  @covered_bytes += rows.bytes_covered_by(record)
  @records.push(record)
}

pub fn Drawn.has(self, offset: Size) -> Bool { @offsets.has(offset) }

pub fn Drawn.is_all_of(self, rows: Source) -> Bool { @covered_bytes == rows.size }

pub fn Drawn.is_complete(self, rows: Source, count: Size) -> Bool {
  @records.size == count or @is_all_of(rows)
}

pub fn Drawn.into_records(take self) -> List<Record> { take @records }

// Whether these are records of those contents and, if the promise is true, just the ones that the
// seed's first offsets choose.
pub spec fn Drawn.agrees_with(self, contents: [u8], rows: Source, seed: Int, tries: Int) -> Bool {
  every record in @records { is_record(contents, rows.delimiter, record) }
    and if keeps_promise(contents, rows, 0, rows.size) {
      offsets_of(@records) == fair_sample(contents, rows, seed, tries)
    }
}

// Whether `covered_bytes` is up to date.
pub spec fn Drawn.is_tallied(self, rows: Source) -> Bool {
  @covered_bytes == @records.sum(record => span(rows, record))
}

// How much of the rows a record takes up, with its delimiter if it has one.
pub spec fn span(rows: Source, record: Record) -> Int {
  min(record.offset + record.bytes.size + rows.delimiter.size, rows.size) - record.offset
}
