// Does a whole draw with a `WideSampler`, a batch of ranges at a time.

part of dipstick

// A reader returned more or fewer replies than its batch had ranges.
pub data WrongCount { asked: Size, supplied: Size }

pub WrongCount is Shown {
  fn text(self) -> LogLine { "asked for {@asked} ranges, but got {@supplied}" }
}

// Draws a sample. `read_ranges` is given from 1 to `width` ranges at a time, and has to return
// exactly their bytes, in the same order.
pub fn draw_in_batches<E>(
  source: Source,
  plan: Plan,
  width: Size,
  read_ranges: fn([Range]) -> List<List<u8>> fails E,
) -> Outcome fails E | BadDelimiter | ZeroWidth | WrongCount | WrongSize {
  claim succeeds
    == (sources.cannot_overlap(source.delimiter) and width > 0 and batches_have_right_sizes())

  claim before ask_batch(ranges, _) {
    1 <= ranges.size <= width
      and every range in ranges { range.size > 0 and range.offset + range.size <= source.size }
  }

  // The ranges add up to no more than the budget, even if the draw goes on to fail.
  claim before ask_batch(ranges, _) {
    batches_have_right_sizes()
      and batch_reads() + ranges.size <= plan.budget.reads
      and batch_bytes() + ranges.sum(range => range.size) <= plan.budget.bytes
  }

  claim if succeeds {
    sample_in(result).spent.reads == batch_reads()
      and sample_in(result).spent.bytes == batch_bytes()
  }

  claim if succeeds { drawn.are_distinct(sample_in(result).records) }
  claim every contents: [u8] {
    if succeeds and contents.size == source.size and batches_match(contents) {
      is_right(contents, source, plan, result)
        and (result is :biased(_, _) or batches_keep_promise(contents, source))
    }
  }

  var sampler = WideSampler.new(source, plan, width)
  loop {
    invariant sampler.source == source and sampler.plan == plan and sampler.width == width
    invariant sampler.spent.reads == batch_reads() and sampler.spent.bytes == batch_bytes()
    invariant batches_have_right_sizes()
    invariant every contents: [u8] {
      if contents.size == source.size and batches_match(contents) {
        sampler.agrees_with(contents)
          and if sampler.too_short is none { batches_keep_promise(contents, source) }
      }
    }

    batch = sampler.next_batch()
    if batch.is_empty() { return sampler.finish() }
    sampler.supply_batch(batch, ask_batch(batch.map(request => request.range), read_ranges))
  }
}

// Every batch goes through here, for the same reason that `draw` has `ask`.
fn ask_batch<E>(
  ranges: [Range],
  read_ranges: fn([Range]) -> List<List<u8>> fails E,
) -> List<List<u8>> fails E {
  read_ranges(ranges)
}

fn WideSampler.next_batch(edit self) -> List<Request> {
  claim @source == old @source and @plan == old @plan and @width == old @width
  claim @too_short == old @too_short and result.size <= @width
  claim @spent.reads == old @spent.reads + result.size
  claim @spent.bytes == old @spent.bytes + result.sum(request => request.range.size)
  claim every request in result {
    request.range.size > 0 and request.range.offset + request.range.size <= @source.size
  }

  claim every contents: [u8] {
    if (old self).agrees_with(contents) { @agrees_with(contents) }
  }

  var batch = List<Request>()
  loop {
    :read(request) = @next_step() else return batch
    batch.push(request)
  }
}

fn WideSampler.supply_batch(edit self, batch: [Request], replies: [List<u8>])
    fails WrongCount | WrongSize {
  spec ranges = batch.map(request => request.range)

  claim succeeds == have_right_sizes(ranges, replies)
  claim @source == old @source and @plan == old @plan and @width == old @width
  claim @spent == old @spent
  claim if succeeds {
    replies.sum(reply => reply.size) == batch.sum(request => request.range.size)
  }

  claim every contents: [u8] {
    if succeeds and (old self).agrees_with(contents) and come_from(contents, ranges, replies) {
      @agrees_with(contents)
        and if @too_short is none { all_keep_promise(contents, @source, ranges) }
    }
  }

  if replies.size != batch.size {
    fail WrongCount { asked: batch.size, supplied: replies.size }
  }

  for at, request in batch {
    invariant every contents: [u8] {
      if (old self).agrees_with(contents) and come_from(contents, ranges, replies) {
        @agrees_with(contents)
          and if @too_short is none { all_keep_promise(contents, @source, ranges[..at]) }
      }
    }

    @supply(request, replies[at]) catch NotOut(_) { panic("each is only answered once") }
  }
}

// The claims above are written in these terms.

spec fn batch_reads() -> Int { ask_batch.calls.sum(call => call.result?.size else 0) }

spec fn batch_bytes() -> Int {
  ask_batch.calls.sum(call => if call.result is some(replies) {
    replies.sum(reply => reply.size)
  } else {
    0
  })
}

spec fn batches_have_right_sizes() -> Bool {
  ask_batch never failed
    and every ask_batch(ranges, _) returned replies { have_right_sizes(ranges, replies) }
}

// Whether every reply so far came from these contents.
spec fn batches_match(contents: [u8]) -> Bool {
  every ask_batch(ranges, _) returned replies { come_from(contents, ranges, replies) }
}

// Whether no range so far has held a short record.
spec fn batches_keep_promise(contents: [u8], source: Source) -> Bool {
  every ask_batch(ranges, _) returned _ { all_keep_promise(contents, source, ranges) }
}

spec fn have_right_sizes(ranges: [Range], replies: [List<u8>]) -> Bool {
  replies.size == ranges.size and every at, range in ranges { replies[at].size == range.size }
}

spec fn come_from(contents: [u8], ranges: [Range], replies: [List<u8>]) -> Bool {
  replies.size == ranges.size
    and every at, range in ranges { appears_at(contents, replies[at], range.offset) }
}

spec fn all_keep_promise(contents: [u8], source: Source, ranges: [Range]) -> Bool {
  every range in ranges {
    rows_keep_promise(contents, source, range.offset, range.offset + range.size)
  }
}
