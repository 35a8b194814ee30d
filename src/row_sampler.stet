// Tries one offset after another. A `Sampler` starts this once it knows where the rows are, and
// sees to the header and the budget itself.
//
// This doesn't use `Turns`, so that the tests of a `WideSampler` have something to compare with.

part of dipstick

type RowSampler {
  layout: Layout,
  plan: Plan,
  rng: random.Rng,
  probe: Probe,  // Its offsets, and those in `drawn`, are counted from the first row.
  drawn: Drawn = Drawn.new(),
  estimator: Estimator = Estimator.new(),
}
  claim @probe.is_waiting(@layout.rows, @plan.reach)
  // A probe is only kept for another range if its record is a new one.
  claim if @probe.has_first_range(@layout.rows) {
    @probe.accepted_start(@layout.rows) is some(start) and not @drawn.has(start)
  }
  // An offset that isn't rejected has a share.
  claim @estimator.has_share or (@drawn.records.is_empty() and @probe.window.bytes.is_empty())
  claim @drawn.records.size <= @plan.count and @drawn.is_tallied(@layout.rows)
  claim if @layout.rows.size == 0 { @drawn.is_all_of(@layout.rows) }
  // Each of the seed's offsets is tried in turn, and counts once toward the estimate.
  claim @turn() >= 0 and @probe.offset == nth_roll(@layout.rows, @plan.seed, @turn()).offset
  claim identical(@rng, nth_roll(@layout.rows, @plan.seed, @turn()).rng)

fn RowSampler.new(take layout: Layout, plan: Plan) -> RowSampler {
  var rng = random.new(plan.seed)
  probe = Probe.random(layout.rows, plan.reach, edit rng)
  RowSampler { layout, plan, rng, probe }
}

// Returns the range to read next, or none once the sample is complete.
fn RowSampler.next_range(self) -> Range? {
  if @drawn.is_complete(@layout.rows, @plan.count) { return none }
  @layout.real_range(@probe.next_range(@layout.rows))
}

// Takes in the bytes of `next_range`, and sets `too_short` if they show the first short row.
fn RowSampler.supply(edit self, bytes: [u8], edit too_short: Record?) {
  proved require not @drawn.is_complete(@layout.rows, @plan.count)
  proved require @probe.wants(@layout.rows, bytes)

  spec window = old @probe.window

  claim identical(@layout, old @layout) and @plan == old @plan
  claim if old too_short is not none { too_short == old too_short }
  claim every reads: Int {
    if (old self).has_taken(reads) { @has_taken(reads + 1) }
  }

  claim if @probe.window.bytes.is_empty() {
    window.bytes.is_empty() or @drawn.records.size == old @drawn.records.size + 1
  } else {
    @probe.window.bytes.size == window.bytes.size + bytes.size
  }

  claim every contents: [u8], source: Source {
    if (old self).agrees_with(contents, source, old too_short)
        and @layout.is_true_reply(contents, source, window, bytes) {
      @agrees_with(contents, source, too_short)
        and if too_short is none { @layout.shows_no_short_row(contents, source, window, bytes) }
    }
  }

  is_first_read = @probe.window.bytes.is_empty()
  verdict = @layout.extend_probe(edit @probe, bytes, edit too_short)
  if is_first_read { @estimator.add(@probe.share(@layout.rows)) }
  match verdict {
    // A record that has already been drawn isn't worth reading to its end again.
    :needs_more(start) => if not @drawn.has(start) { return }
    :accepted(record) => @drawn.add(@layout.rows, record)
    :rejected => {}
  }

  @probe = Probe.random(@layout.rows, @plan.reach, edit @rng)
}

// The claims above are written in these terms.

// The turn of the offset that's being tried. The estimator counts it once its first range is in.
spec fn RowSampler.turn(self) -> Int {
  if @probe.window.bytes.is_empty() { @estimator.probes } else { @estimator.probes - 1 }
}

// Whether it could have come this far in so many reads. Until an offset has a share, each takes
// one.
spec fn RowSampler.has_taken(self, reads: Int) -> Bool {
  if @estimator.has_share { 0 < @estimator.probes <= reads } else { @estimator.probes == reads }
}

// Whether all that it holds, and any short row that was found, is true of a source with these
// contents.
spec fn RowSampler.agrees_with(self, contents: [u8], source: Source, too_short: Record?) -> Bool {
  rest = cut_contents(contents, source)
  @layout.agrees_with(contents, source)
    and @probe.window.shows(@layout.rows, rest)
    and @drawn.agrees_with(rest, @layout.rows, @plan.seed, @turn())
    and @estimator.has_share
      == choice.any_near_start(rest, @layout.rows, @plan.seed, @plan.reach, @estimator.probes)
    and match too_short {
      some(record) => is_short_record(contents, source, record)
      none => are_long_enough(@drawn.records, @layout.rows)
    }
}
