// Which records a seed ought to draw, in terms of the source's whole contents. It only
// looks at where records start, so their lengths can't matter. Only claims use this.
//
// Here `tries` is a number of turns: how many of the seed's offsets have been tried.

import random
import ./records { keeps_promise, lies_in, record_end, starts_record }
import ./source { Source, cannot_overlap }

// The starts of the records that a seed's first random offsets choose, in order and without
// repeats.
pub spec fn fair_sample(contents: [u8], source: Source, seed: Int, tries: Int) -> [Int] {
  if tries <= 0 { return [] }
  earlier = fair_sample(contents, source, seed, tries - 1)
  start = chosen_by(contents, source, nth_roll(source, seed, tries - 1).offset) else return earlier
  if earlier.has(start) { earlier } else { earlier + [start] }
}

// What the generator gives for one turn: its offset, and the state that the next turn starts from.
pub data Roll { offset: Int, rng: random.Rng }

pub spec fn nth_roll(source: Source, seed: Int, turn: Int) -> Roll {
  // A spec's numbers have no limit, so this has to be made to fit, or an importer can't prove it.
  // A generator only uses the low 64 bits of its seed anyway.
  if turn <= 0 { return first_roll(source, u64.wrap(seed)) }
  roll(source, nth_roll(source, seed, turn - 1).rng)
}

// These two are ordinary functions, since a spec function can't make or edit a generator.
fn first_roll(source: Source, seed: u64) -> Roll { roll(source, random.new(seed)) }

fn roll(source: Source, take rng: random.Rng) -> Roll {
  offset = rng.below(max(1, source.size + source.delimiter.size))
  Roll { offset, rng }
}

// The start of the record that `offset` chooses, if it chooses one.
pub spec fn chosen_by(contents: [u8], source: Source, offset: Int) -> Int? {
  start = last_start(contents, source.delimiter, offset) else return none
  if offset < start + source.min_length + source.delimiter.size { start } else { none }
}

// Whether any of a seed's first random offsets is near a record's start.
pub spec fn any_near_start(
  contents: [u8],
  source: Source,
  seed: Int,
  reach: Int,
  tries: Int,
) -> Bool {
  any turn in 0..tries {
    is_near_start(contents, source, reach, nth_roll(source, seed, turn).offset)
  }
}

// Whether `offset` is in a record or its delimiter, and within the reach after that record's start.
pub spec fn is_near_start(contents: [u8], source: Source, reach: Int, offset: Int) -> Bool {
  start = last_start(contents, source.delimiter, offset) else return false
  offset < start + max(reach, source.min_length + source.delimiter.size)
    and offset < record_end(contents, source.delimiter, start) + source.delimiter.size
}

// The last start of a record that isn't beyond `offset`.
pub spec fn last_start(contents: [u8], delimiter: [u8], offset: Int) -> Int? {
  decreases offset + 1
  claim if result is some(start) {
    start <= offset and starts_record(contents, delimiter, start)
  }

  claim every at in (result else -1) + 1..offset + 1 { not starts_record(contents, delimiter, at) }

  if offset < 0 { return none }
  if starts_record(contents, delimiter, offset) { return offset }
  last_start(contents, delimiter, offset - 1)
}

// If the promise is true, every record is chosen by equally many offsets, and each of those is
// below the limit that random offsets are drawn under.
pub proof fn chances_are_equal(contents: [u8], source: Source, start: Int, offset: Int) {
  require contents.size == source.size, cannot_overlap(source.delimiter)
  require keeps_promise(contents, source, 0, source.size)
  require starts_record(contents, source.delimiter, start)

  spec chances = source.min_length + source.delimiter.size

  claim (chosen_by(contents, source, offset) is some(chosen) and chosen == start)
    == (start <= offset < start + chances)
  claim start + chances <= source.size + source.delimiter.size

  // The promise makes the record and its delimiter span all of those offsets.
  end = record_end(contents, source.delimiter, start)
  records.no_start_within(contents, source.delimiter, start, end)
}
