// Laws about several calls. This file is only here for its proofs.

import ./dipstick { Plan, Range, Record, Sampler, Source }
import ./src/probe { Probe }
import ./src/records { runs_to, starts_record }
import ./src/source { cannot_overlap }
import ./src/window

// Whatever bytes a caller replies with, the ranges that it's asked for fit in the budget.
pub fn log_ranges(source: Source, plan: Plan, replies: [List<u8>], edit asked: List<Range>) {
  require asked.is_empty()

  claim asked.size <= plan.budget.reads
  claim asked.sum(range => range.size) <= plan.budget.bytes

  var sampler = Sampler.new(source, plan)
  for reply in replies {
    invariant sampler.plan == plan
    invariant sampler.spent.reads == asked.size
    invariant sampler.spent.bytes == asked.sum(range => range.size)

    asked.push(sampler.next_range() else return)
    sampler.supply(reply)
  }
}

// However long a record is, it's accepted from exactly as many offsets as any other. Here `start`
// and `end` stand for the edges of any record that keeps the promise. Unlike the claims of `draw`,
// this holds even if other records break it, and shows that the reads for one offset come to an
// end.
pub fn try_offset(
  contents: [u8],
  source: Source,
  reach: Size,
  offset: Int,
  start: Size,
  end: Size,
) -> Record? {
  require contents.size == source.size, 0 <= offset < source.offset_count()
  proved require cannot_overlap(source.delimiter) and end - start >= source.min_length
  proved require starts_record(contents, source.delimiter, start)
  proved require runs_to(contents, source.delimiter, start, end)

  spec chances = source.min_length + source.delimiter.size

  claim terminates
  claim (result is some(record) and record.offset == start) == (start <= offset < start + chances)

  var probe = Probe.new(source, offset, reach)
  loop {
    decreases source.size - probe.window.end()

    range = probe.next_range(source)
    probe.extend(contents[range.offset..range.offset + range.size])
    prove if start <= offset < start + chances {
      probe.window.record_start(source, offset) == start
    } by {
      window.finds_own_start(probe.window, source, contents, start, end, offset)
    }

    match probe.verdict(source) {
      :accepted(record) => return record
      :rejected => return none
      :needs_more(_) => {}
    }
  }
}

// All of those offsets can be drawn, even for a last record that lacks its delimiter.
pub proof fn chances_are_in_range(source: Source, start: Size) {
  require start + source.min_length <= source.size

  claim start + source.min_length + source.delimiter.size <= source.offset_count()
}
