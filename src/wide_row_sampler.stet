// Tries many offsets at once. A `WideSampler` starts this once it knows where the rows are, and
// sees to the header, the budget and the ranges that are out itself.

part of dipstick

// A probe that has found its record's start, and has to read on to find the end.
data HalfRead { start: Size, probe: Probe }

type WideRowSampler {
  layout: Layout,  // Probes and turns count their offsets from the first row.
  plan: Plan,
  rng: random.Rng,
  next_probe: Probe,
  next_turn: Int = 0,
  half_read: SortedMap<Int, HalfRead> = SortedMap.new(),  // By turn. These have no range out.
  turns: Turns,
}
  claim @next_probe.is_waiting(@layout.rows, @plan.reach) and @next_probe.window.bytes.is_empty()
  claim @half_read.is_valid()
  claim every entry in @half_read.entries() { @has_given_turn(entry.key, entry.value.probe) }
  claim @turns.count == @plan.count and @turns.drawn.is_tallied(@layout.rows)
  claim if @layout.rows.size == 0 { @turns.drawn.is_all_of(@layout.rows) }
  // Each of the seed's offsets has the turn that it would have in `draw`.
  claim 0 <= @next_turn and @turns.is_before(@next_turn)
  claim @next_probe.offset == nth_roll(@layout.rows, @plan.seed, @next_turn).offset
  claim identical(@rng, nth_roll(@layout.rows, @plan.seed, @next_turn).rng)

fn WideRowSampler.new(take layout: Layout, plan: Plan) -> WideRowSampler {
  var rng = random.new(plan.seed)
  next_probe = Probe.random(layout.rows, plan.reach, edit rng)
  WideRowSampler { layout, plan, rng, next_probe, turns: Turns.new(plan.count) }
}

fn WideRowSampler.is_complete(self) -> Bool { @turns.is_complete(@layout.rows) }

fn WideRowSampler.range_for(self, probe: Probe) -> Range {
  @layout.real_range(probe.next_range(@layout.rows))
}

// Returns the range of the earliest offset that needs one, since the records of later ones have to
// wait for it. So if that range doesn't fit the budget, no other is picked in its place.
fn WideRowSampler.next_range(edit self, may_try_new_offset: Bool) -> Range? {
  claim identical(self, WideRowSampler { ..old self, half_read: @half_read })
  claim if result is some(range) { range == @range_for(@first_in_line()) }
  claim every contents: [u8], source: Source, too_short: Record? {
    if (old self).agrees_with(contents, source, too_short) {
      @agrees_with(contents, source, too_short)
    }
  }

  while @half_read.first() is some(first) and not @turns.wants_rest(first.key, first.value.start) {
    _ = @half_read.pop_first()
  }

  if @half_read.first() is some(first) { return @range_for(first.value.probe) }
  if may_try_new_offset and @turns.wants_new_offset() { @range_for(@next_probe) } else { none }
}

// Gives up the probe that `next_range` was for, with its turn. `supply` takes it back.
fn WideRowSampler.take_probe(edit self) -> (Int, Probe) {
  claim identical(@layout, old @layout) and @plan == old @plan
  claim old @next_turn <= @next_turn <= old @next_turn + 1
  claim identical(result.1, (old self).first_in_line()) and @has_given_turn(result.0, result.1)
  claim every contents: [u8], source: Source, too_short: Record? {
    if (old self).agrees_with(contents, source, too_short) {
      @agrees_with(contents, source, too_short)
        and result.1.window.shows(@layout.rows, cut_contents(contents, source))
    }
  }

  if @half_read.pop_first() is some(first) { return (first.key, take first.value.probe) }
  probe = replace(edit @next_probe, Probe.random(@layout.rows, @plan.reach, edit @rng))
  @next_turn += 1
  (@next_turn - 1, probe)
}

// Takes in the bytes of a probe's range, and sets `too_short` if they show the first short row.
fn WideRowSampler.supply(
  edit self,
  turn: Int,
  take probe: Probe,
  bytes: [u8],
  edit too_short: Record?,
) {
  proved require @has_given_turn(turn, probe) and probe.wants(@layout.rows, bytes)

  spec window = (old probe).window

  claim identical(@layout, old @layout) and @plan == old @plan and @next_turn == old @next_turn
  claim if old too_short is not none { too_short == old too_short }
  claim every contents: [u8], source: Source {
    if (old self).agrees_with(contents, source, old too_short)
        and @layout.is_true_reply(contents, source, window, bytes) {
      @agrees_with(contents, source, too_short)
        and if too_short is none { @layout.shows_no_short_row(contents, source, window, bytes) }
    }
  }

  is_first_read = probe.window.bytes.is_empty()
  verdict = @layout.extend_probe(edit probe, bytes, edit too_short)
  if is_first_read { @turns.add_glimpse(turn, probe.glimpse(@layout.rows)) }
  match verdict {
    :needs_more(start) => _ = @half_read.put(turn, HalfRead { start, probe })
    :accepted(record) => @turns.add_record(@layout.rows, record)
    :rejected => {}
  }

  @turns.settle(@layout.rows)
}

// The claims above are written in these terms.

// The probe of the earliest turn that has no range out.
spec fn WideRowSampler.first_in_line(self) -> Probe {
  if @half_read.first() is some(first) { first.value.probe } else { @next_probe }
}

// Whether that turn has been given out, and this is its probe, waiting for a range.
spec fn WideRowSampler.has_given_turn(self, turn: Int, probe: Probe) -> Bool {
  turn < @next_turn
    and probe.is_waiting(@layout.rows, @plan.reach)
    and probe.offset == nth_roll(@layout.rows, @plan.seed, turn).offset
}

// Whether all that it holds, and any short row that was found, is true of a source with these
// contents.
spec fn WideRowSampler.agrees_with(
  self,
  contents: [u8],
  source: Source,
  too_short: Record?,
) -> Bool {
  rest = cut_contents(contents, source)
  @layout.agrees_with(contents, source)
    and @next_probe.window.shows(@layout.rows, rest)
    and every entry in @half_read.entries() { entry.value.probe.window.shows(@layout.rows, rest) }
    and @turns.agrees_with(rest, @layout.rows, @plan.seed, @plan.reach)
    and match too_short {
      some(record) => is_short_record(contents, source, record)
      none => @turns.has_no_short(@layout.rows)
    }
}
