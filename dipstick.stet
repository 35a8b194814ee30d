// Draws uniform random records from a delimited source that's too large to read.
//
// The package does no reading of its own. `draw` calls your function for each byte range that it
// needs, and a `Sampler` does the same job with the loop left to you. `draw_in_batches` and a
// `WideSampler`, which are in src/batches.stet and src/wide.stet, do the same with many ranges out
// at once. All four claim `is_right` of their outcome, which src/outcome.stet spells out.

pub module

part src/batches, src/outcome, src/row_sampler, src/wide, src/wide_row_sampler

import random
import sorted { SortedMap }
import ./src/choice { fair_sample, nth_roll }
import ./src/coverage
import ./src/drawn { Drawn }
import ./src/estimate { Estimator }
import ./src/header { HeaderSearch }
import ./src/layout { Layout }
import ./src/probe { Probe }
import ./src/records { keeps_promise }
import ./src/rows { are_all_rows, cut_contents, cut_offsets, cut_source, header_span, is_header }
import ./src/rows { is_row, rows_keep_promise }
import ./src/source as sources
import ./src/turns { Turns }

pub type Source = sources.Source
pub type Range = sources.Range
pub type Record = sources.Record
pub type BadDelimiter = sources.BadDelimiter
pub type Total = estimate.Total

// An amount of reading: a number of ranges, and the total of their sizes.
pub data Budget { reads: Size, bytes: Size }

// Whether a range fits in what's left of this budget. None is ever trimmed to fit.
fn Budget.has_room_for(self, range: Range, spent: Budget) -> Bool {
  spent.reads < @reads and range.size <= @bytes - spent.bytes
}

fn Budget.plus(self, range: Range) -> Budget {
  Budget { reads: @reads + 1, bytes: @bytes + range.size }
}

pub data Plan {
  count: Size,        // How many records to draw.
  budget: Budget,     // The most that you'll be asked to read.
  seed: Int,          // The same seed draws the same records from the same source.
  reach: Size = 256,  // About how many bytes to read at first on each side of a random offset.
}

pub data Sample {
  records: List<Record>,  // In the order that they were drawn, which is random.
  total: Total,           // How many records the source holds, besides a header.
  spent: Budget,
  header: List<u8>? = none,  // The header's bytes, if the source has one and its end was read.
}

pub type Outcome =
  // It has as many records as you asked for, or every record of a source that has fewer.
  | uniform(Sample)
  // The budget ran out, or you stopped early. A record that was only partly read is left out, and
  // that's likelier to be a long one.
  | partial(Sample)
  // A record is shorter than `min_length`, and such records are drawn too rarely. What was drawn is
  // still whole and distinct, but may be fewer records than you asked for.
  | biased(Sample, too_short: Record)

// The bytes that were supplied aren't as many as were asked for.
pub data WrongSize { asked: Range, supplied: Size }

pub WrongSize is Shown {
  fn text(self) -> LogLine {
    "asked for {@asked.size} bytes at offset {@asked.offset}, but got {@supplied}"
  }
}

// Draws a sample. `read_range` has to return exactly the bytes of the range that it's given.
pub fn draw<E>(source: Source, plan: Plan, read_range: fn(Range) -> List<u8> fails E) -> Outcome
    fails E | BadDelimiter | WrongSize {
  claim succeeds == (sources.cannot_overlap(source.delimiter) and replies_have_right_sizes())

  claim ask.calls.size <= plan.budget.reads
  claim before ask(range, _) { range.offset + range.size <= source.size }

  // The sizes of the ranges add up to no more than the budget, even if the draw goes on to fail.
  claim before ask(range, _) {
    replies_have_right_sizes() and bytes_received() + range.size <= plan.budget.bytes
  }

  claim if succeeds {
    sample_in(result).spent.reads == ask.calls.size
      and sample_in(result).spent.bytes == bytes_received()
  }

  claim if succeeds { drawn.are_distinct(sample_in(result).records) }
  claim every contents: [u8] {
    if succeeds and contents.size == source.size and replies_match(contents) {
      is_right(contents, source, plan, result)
    }
  }

  // The header is only missing if the budget didn't reach its end.
  claim every contents: [u8] {
    if succeeds and contents.size == source.size and replies_match(contents) {
      lacks_header(source, sample_in(result)) == (bytes_received() < header_span(contents, source))
    }
  }

  // A sample is called biased if any range held a short record, or if the ranges around one offset
  // did between them.
  claim every contents: [u8] {
    if succeeds and contents.size == source.size and replies_match(contents) {
      result is :biased(_, _)
        or (replies_keep_promise(contents, source) and probes_keep_promise(contents, source))
    }
  }

  claim every contents: [u8] {
    if succeeds and contents.size == source.size and replies_match(contents) {
      is_unknown_rightly(
        contents,
        source,
        plan,
        sample_in(result),
        ask.calls.size - HeaderSearch.extend.calls.size,
      )
    }
  }

  // It only gives up when what's left of the budget may be too little for the next range.
  claim if succeeds and result is :partial(sample) {
    sample.spent.reads == plan.budget.reads
      or plan.budget.bytes - sample.spent.bytes
        < max(sample.spent.bytes, largest_first_range(source, plan))
  }

  var sampler = Sampler.new(source, plan)
  while sampler.next_range() is some(range) {
    decreases sampler.plan.budget.reads - sampler.spent.reads
    invariant sampler.plan == plan and sampler.source == source
    invariant sampler.spent.reads == ask.calls.size
    invariant sampler.header_reads == HeaderSearch.extend.calls.size
    invariant sampler.spent.bytes == bytes_received() and replies_have_right_sizes()
    invariant every contents: [u8] {
      if contents.size == source.size and replies_match(contents) {
        sampler.agrees_with(contents)
          and if sampler.too_short is none {
            replies_keep_promise(contents, source) and probes_keep_promise(contents, source)
          }
      }
    }

    sampler.supply(ask(range, read_range))
  }

  sampler.finish()
}

// Every read goes through here, since a claim can count a function's calls but not a parameter's.
fn ask<E>(range: Range, read_range: fn(Range) -> List<u8> fails E) -> List<u8> fails E {
  read_range(range)
}

// A seed's offsets depend on the size of the rows, so none is tried until any header has been read.
type Stage<Rows: Owned> = header(HeaderSearch) | rows(Rows)

// A draw in progress. Call `supply` with the bytes of each `next_range`, and then `finish`.
pub type Sampler {
  pub readonly source: Source,
  pub readonly plan: Plan,
  stage: Stage<RowSampler>,
  pub readonly spent: Budget = Budget { reads: 0, bytes: 0 },
  too_short: Record? = none,
  header_reads: ProofOnly<Int> = proof_only(0),
}
  claim @spent.reads <= @plan.budget.reads and @spent.bytes <= @plan.budget.bytes
  claim sources.cannot_overlap(@source.delimiter)
  claim 0 <= @header_reads <= @spent.reads and if @spent.reads == 0 { @spent.bytes == 0 }
  // Nothing else is read until the header has been.
  claim if @stage is :header(search) {
    search.is_for(@source)
      and @header_reads == @spent.reads
      and search.bytes_read() == @spent.bytes
      and @too_short is none
  }
  claim if @stage is :rows(rows) {
    rows.layout.is_for(@source)
      and rows.plan == @plan
      and rows.has_taken(@spent.reads - @header_reads)
      and rows.layout.rows_start <= @spent.bytes
      and rows.probe.window.bytes.size <= @spent.bytes
  }
  // The first short record that's found is never forgotten or replaced.
  claim every method {
    if old @too_short is not none { @too_short == old @too_short }
  }

pub fn Sampler.new(take source: Source, plan: Plan) -> Sampler fails BadDelimiter {
  claim succeeds == sources.cannot_overlap((old source).delimiter)
  claim every contents: [u8] {
    if succeeds and contents.size == result.source.size { result.agrees_with(contents) }
  }

  sources.check_delimiter(source.delimiter)
  stage: Stage<RowSampler> = match HeaderSearch.start(source) {
    some(search) => :header(search)
    none => :rows(RowSampler.new(Layout.without_header(source), plan))
  }

  Sampler { source, plan, stage }
}

// Returns the range to read next, and the same one until it's supplied. Returns none once the
// sample is complete, or if that range doesn't fit in what's left of the budget.
pub fn Sampler.next_range(self) -> Range? {
  claim if result is some(range) { range.offset + range.size <= @source.size }
  claim if result is some(range) {
    @spent.reads < @plan.budget.reads and @spent.bytes + range.size <= @plan.budget.bytes
  }

  // The first range around an offset is small, and each later one doubles what has been read there.
  claim if result is some(range) {
    range.size > 0
      and if @read_at_offset() == 0 {
        range.size <= largest_first_range(@source, @plan)
      } else {
        range.size == min(@read_at_offset(), @source.size - range.offset)
      }
  }

  // A header is read in the same way, from the source's start.
  claim if result is some(range) and @stage is :header(_) {
    range.offset == @read_at_offset()
      and if range.offset == 0 {
        range.size
          == min(max(@plan.reach, @source.min_length + @source.delimiter.size), @source.size)
      }
  }

  range = match @stage {
    :header(search) => search.next_range(@source, @plan.reach)
    :rows(rows) => try rows.next_range()
  }

  if @plan.budget.has_room_for(range, @spent) { range } else { none }
}

// Takes the bytes of `next_range`. If it fails, nothing has changed, and you can supply them again.
pub fn Sampler.supply(edit self, bytes: [u8]) fails WrongSize {
  claim succeeds == ((old self).next_range() is some(range) and range.size == bytes.size)
  claim if fails { identical(self, old self) }
  claim if succeeds {
    @spent.reads == old @spent.reads + 1 and @spent.bytes == old @spent.bytes + bytes.size
  }

  claim if succeeds and @read_at_offset() > 0 {
    @read_at_offset() == (old self).read_at_offset() + bytes.size
  }

  // An offset only takes more than one range if that gains the sample a record, or its header.
  claim if succeeds and (old self).read_at_offset() > 0 and @read_at_offset() == 0 {
    @stage is :rows(rows) and match old @stage {
      :header(_) => rows.layout.header is not none
      :rows(before) => rows.drawn.records.size == before.drawn.records.size + 1
    }
  }

  claim every contents: [u8] {
    if succeeds
        and (old self).agrees_with(contents)
        and (old self).next_range() is some(range)
        and appears_at(contents, bytes, range.offset) {
      @agrees_with(contents)
        and if @too_short is none {
          rows_keep_promise(contents, @source, range.offset, range.offset + range.size)
            and probes_keep_promise(contents, @source)
            and rows_keep_promise(
              contents,
              @source,
              range.offset - (old self).read_at_offset(),
              range.offset + range.size,
            )
        }
    }
  }

  claim @header_reads == old @header_reads + HeaderSearch.extend.calls.size

  asked = @next_range() else panic("bytes were supplied when no range was asked for")
  if bytes.size != asked.size { fail WrongSize { asked, supplied: bytes.size } }

  @spent = @spent.plus(asked)
  match edit @stage {
    :header(search) => {
      @header_reads = proof_only(@header_reads + 1)
      end = search.extend(@source, bytes) else return
      @too_short = end.too_short
      @stage = :rows(RowSampler.new(end.layout, @plan))
    }
    :rows(rows) => rows.supply(bytes, edit @too_short)
  }
}

// Returns what has been drawn. You can call it early, such as when a deadline has passed.
pub fn Sampler.finish(take self) -> Outcome {
  claim drawn.are_distinct(sample_in(result).records)
  claim if result is :biased(_, found) { old @too_short == found } else { old @too_short is none }
  claim every contents: [u8] {
    if (old self).agrees_with(contents) {
      is_right(contents, old @source, old @plan, result)
        and lacks_header(old @source, sample_in(result))
          == (old @spent.bytes < header_span(contents, old @source))
        and is_unknown_rightly(
          contents,
          old @source,
          old @plan,
          sample_in(result),
          old @spent.reads - old @header_reads,
        )
    }
  }

  match take @stage {
    :header(_) => outcome_without_header(@spent)
    :rows(rows) =>
      outcome_of(rows.layout, take rows.drawn, rows.estimator, @plan.count, @spent, @too_short)
  }
}

// The claims above are written in these terms.

pub spec fn largest_first_range(source: Source, plan: Plan) -> Int {
  2 * max(plan.reach, source.min_length + source.delimiter.size) + source.delimiter.size
}

// How many bytes have been read of an unfinished header, or else around the offset that's being
// tried. The next range follows them.
pub spec fn Sampler.read_at_offset(self) -> Int {
  match @stage {
    :header(search) => search.bytes_read()
    :rows(rows) => rows.probe.window.bytes.size
  }
}

// Whether all that a sampler holds is true of a source with these contents.
pub spec fn Sampler.agrees_with(self, contents: [u8]) -> Bool {
  match @stage {
    :header(search) => search.agrees_with(contents, @source)
    :rows(rows) => rows.agrees_with(contents, @source, @too_short)
  }
}

// A claim can add up the results of calls but not their arguments, so these two go together.
spec fn bytes_received() -> Int { ask.calls.sum(call => call.result?.size else 0) }

spec fn replies_have_right_sizes() -> Bool {
  ask never failed and every ask(range, _) returned bytes { bytes.size == range.size }
}

// Whether every reply so far came from these contents.
spec fn replies_match(contents: [u8]) -> Bool {
  every ask(range, _) returned bytes { appears_at(contents, bytes, range.offset) }
}

// Whether no range so far has held a short record.
spec fn replies_keep_promise(contents: [u8], source: Source) -> Bool {
  every ask(range, _) returned _ {
    rows_keep_promise(contents, source, range.offset, range.offset + range.size)
  }
}

// The same, for all the ranges around each offset taken together.
spec fn probes_keep_promise(contents: [u8], source: Source) -> Bool {
  every Probe.extend(extended, _) returned _ {
    keeps_promise(
      cut_contents(contents, source),
      cut_source(contents, source),
      extended.window.start,
      extended.window.end(),
    )
  }
}
