// Draws with many ranges out at once. A range is out from when it's handed out until it's answered.

part of dipstick

// A range that has been handed out. Its id tells it from others that cover the same bytes.
pub data Request { id: Int, range: Range }

pub type Step =
  | read(Request)
  | wait  // There's nothing to read until a reply comes.
  | done  // Nothing more is needed or affordable, and no reply could add a record.

pub data ZeroWidth {}

pub ZeroWidth is Shown {
  fn text(self) -> LogLine { "the width is 0, so no range could be read" }
}

// The request has already been answered, or was never handed out.
pub data NotOut { request: Request }

pub NotOut is Shown {
  fn text(self) -> LogLine { "request {@request.id} isn't waiting for a reply" }
}

// A range that's out, and the offset that it's for.
data Pending { range: Range, turn: Int, probe: Probe }

// A probe that has found its record's start, and has to read on to find the end.
data HalfRead { start: Size, probe: Probe }

// A draw in progress, with up to `width` ranges out. Take them from `next_step`, `supply` their
// bytes in any order, and then `finish`.
pub type WideSampler {
  pub readonly source: Source,
  pub readonly plan: Plan,
  pub readonly width: Size,
  layout: Layout,                   // Probes and turns count their offsets from the first row.
  header_request: Request? = none,  // While this is out, nothing else is.
  rng: random.Rng,
  next_probe: Probe,
  next_turn: Int = 0,
  out: Map<Int, Pending> = Map(),                         // By the request's id.
  half_read: SortedMap<Int, HalfRead> = SortedMap.new(),  // By turn. These have no range out.
  turns: Turns,
  pub readonly spent: Budget = Budget { reads: 0, bytes: 0 },
  has_run_out: Bool = false,  // Whether a range hasn't fitted the budget.
  too_short: Record? = none,
}
  claim @spent.reads <= @plan.budget.reads and @spent.bytes <= @plan.budget.bytes
  claim @width > 0 and @out.size <= @width
  claim sources.cannot_overlap(@source.delimiter) and @half_read.is_valid()
  claim @layout.is_for(@source)
  // Nothing else is read until the header has been.
  claim if @layout.wants_header() {
    @next_turn == 0
      and @out.is_empty()
      and @half_read.entries().is_empty()
      and @turns.is_new()
      and @too_short is none
  }
  claim if @header_request is some(request) {
    @layout.wants_header()
      and request.id < @spent.reads
      and request.range == @layout.header_range(@plan.reach)
  }
  claim @next_probe.is_waiting(@layout.rows, @plan.reach) and @next_probe.window.bytes.is_empty()
  claim every id, pending in @out {
    id < @spent.reads and pending.is_sound(@layout, @plan, @next_turn)
  }
  claim every entry in @half_read.entries() {
    entry.key < @next_turn and has_turn(entry.value.probe, @layout.rows, @plan, entry.key)
  }
  claim @turns.count == @plan.count and @turns.drawn.is_tallied(@layout.rows)
  // Each of the seed's offsets has the turn that it would have in `draw`.
  claim 0 <= @next_turn <= @spent.reads and @turns.is_before(@next_turn)
  claim @next_probe.offset == nth_roll(@layout.rows, @plan.seed, @next_turn).offset
  claim identical(@rng, nth_roll(@layout.rows, @plan.seed, @next_turn).rng)
  claim if @layout.rows.size == 0 { @turns.drawn.is_all_of(@layout.rows) }
  // The first short record that's found is never forgotten or replaced.
  claim every method {
    if old @too_short is not none { @too_short == old @too_short }
  }

pub fn WideSampler.new(take source: Source, plan: Plan, width: Size) -> WideSampler
    fails BadDelimiter | ZeroWidth {
  claim succeeds == (sources.cannot_overlap((old source).delimiter) and width > 0)
  claim every contents: [u8] {
    if succeeds and contents.size == result.source.size { result.agrees_with(contents) }
  }

  sources.check_delimiter(source.delimiter)
  if width == 0 { fail ZeroWidth {} }

  layout = Layout.new(source)
  (next_probe, rng) = first_probe(layout.rows, plan)
  WideSampler { source, plan, width, layout, rng, next_probe, turns: Turns.new(plan.count) }
}

// The seed's offsets depend on the size of the rows, so they start again once a header is cut off.
fn first_probe(rows: Source, plan: Plan) -> (Probe, random.Rng) {
  var rng = random.new(plan.seed)
  probe = Probe.random(rows, plan.reach, edit rng)
  (probe, rng)
}

// Hands out a range and charges it to the budget, or says why there's none.
pub fn WideSampler.next_step(edit self) -> Step {
  claim @source == old @source and @plan == old @plan and @width == old @width
  claim if result is :read(request) {
    request.range.size > 0
      and request.range.offset + request.range.size <= @source.size
      and @spent.reads == old @spent.reads + 1
      and @spent.bytes == old @spent.bytes + request.range.size
      and @count_out() == (old self).count_out() + 1
  } else {
    @spent == old @spent and @count_out() == (old self).count_out()
  }

  // An id is never used twice, so a second reply can't pass for another request's.
  claim if result is :read(request) { request.id == old @spent.reads }
  claim every other: Request {
    @is_out(other) == ((old self).is_out(other) or result == :read(other))
  }

  claim @too_short == old @too_short
  claim if result is :wait { @count_out() > 0 }
  claim every contents: [u8] {
    if (old self).agrees_with(contents) { @agrees_with(contents) }
  }

  if @layout.wants_header() { return @next_header_step() }
  if @turns.is_complete(@layout.rows) { return :done }
  id = @spent.reads
  if @out.size < @width and @next_pending() is some(pending) {
    request = Request { id, range: pending.range }
    @out[id] = pending
    return :read(request)
  }

  if @out.is_empty() { :done } else { :wait }
}

// No offset can be tried until the header's end is known, so its ranges go out one at a time.
fn WideSampler.next_header_step(edit self) -> Step {
  proved require @layout.wants_header()

  if @header_request is not none { return :wait }
  request = Request { id: @spent.reads, range: @layout.header_range(@plan.reach) }
  if not @charge(request.range) { return :done }
  @header_request = request
  :read(request)
}

// Picks the earliest offset that needs a range, since the records of later ones have to wait for
// it. So if that range doesn't fit the budget, no other is picked in its place.
fn WideSampler.next_pending(edit self) -> Pending? {
  proved require not @layout.wants_header()

  claim @source == old @source and @plan == old @plan and @width == old @width
  claim identical(@out, old @out) and identical(@turns, old @turns) and @too_short == old @too_short
  claim identical(@layout, old @layout)
  claim if result is some(pending) {
    pending.is_sound(@layout, @plan, @next_turn)
      and @spent.reads == old @spent.reads + 1
      and @spent.bytes == old @spent.bytes + pending.range.size
  } else {
    @spent == old @spent
  }

  claim every contents: [u8] {
    if (old self).agrees_with(contents) {
      @agrees_with(contents)
        and if result is some(pending) {
          pending.probe.window.shows(@layout.rows, cut_contents(contents, @source))
        }
    }
  }

  while @half_read.first() is some(first) and not @turns.wants_rest(first.key, first.value.start) {
    _ = @half_read.pop_first()
  }

  if @half_read.first() is some(first) {
    range = @layout.real_range(first.value.probe.next_range(@layout.rows))
    if not @charge(range) { return none }
    entry = @half_read.pop_first() else panic("it was just there")
    return Pending { range, turn: entry.key, probe: take entry.value.probe }
  }

  if @has_run_out or not @turns.wants_new_offset() { return none }
  range = @layout.real_range(@next_probe.next_range(@layout.rows))
  if not @charge(range) { return none }
  probe = replace(edit @next_probe, Probe.random(@layout.rows, @plan.reach, edit @rng))
  @next_turn += 1
  Pending { range, turn: @next_turn - 1, probe }
}

// Charges a range to the budget, or returns false if it doesn't fit.
fn WideSampler.charge(edit self, range: Range) -> Bool {
  if not @plan.budget.has_room_for(range, @spent) {
    @has_run_out = true
    return false
  }

  @spent = @spent.plus(range)
  true
}

// Takes the bytes of a range that's out, even after `:done`. If it fails, nothing has changed.
pub fn WideSampler.supply(edit self, request: Request, bytes: [u8]) fails NotOut | WrongSize {
  claim succeeds == ((old self).is_out(request) and bytes.size == request.range.size)
  claim if fails { identical(self, old self) }
  claim @source == old @source and @plan == old @plan and @width == old @width
  claim @spent == old @spent
  claim if succeeds { @count_out() == (old self).count_out() - 1 }
  claim every other: Request {
    if succeeds {
      @is_out(other) == ((old self).is_out(other) and other != request)
    }
  }

  claim every contents: [u8] {
    if succeeds
        and (old self).agrees_with(contents)
        and appears_at(contents, bytes, request.range.offset) {
      @agrees_with(contents)
        and if @too_short is none {
          rows_keep_promise(
            contents,
            @source,
            request.range.offset,
            request.range.offset + bytes.size,
          )
            and rows_keep_promise(
              contents,
              @source,
              request.range.offset - (old self).read_before(request),
              request.range.offset + bytes.size,
            )
        }
    }
  }

  is_for_header = @header_request == request
  if not is_for_header and @out.get(request.id)?.range != request.range { fail NotOut { request } }
  if bytes.size != request.range.size {
    fail WrongSize { asked: request.range, supplied: bytes.size }
  }

  if is_for_header {
    @header_request = none
    @too_short = @layout.extend(bytes)
    (@next_probe, @rng) = first_probe(@layout.rows, @plan)
    return
  }

  var pending = @out.swap_remove(request.id) else panic("it was just there")
  is_first_read = pending.probe.window.bytes.is_empty()
  pending.probe.extend(bytes)
  Pending { turn, probe, .. } = take pending
  if @too_short is none { @too_short = @layout.first_short_row(probe.window) }
  if is_first_read { @turns.add_glimpse(turn, probe.glimpse(@layout.rows)) }
  match probe.verdict(@layout.rows) {
    :needs_more(start) => {
      // An importer's release proves the claim on `half_read` again, and this keeps that steady.
      prove has_turn(probe, @layout.rows, @plan, turn)
      _ = @half_read.put(turn, HalfRead { start, probe })
    }
    :accepted(record) => @turns.add_record(@layout.rows, record)
    :rejected => {}
  }

  @turns.settle(@layout.rows)
}

// Returns what has been drawn. You can call it at any time, even with ranges out.
pub fn WideSampler.finish(take self) -> Outcome {
  claim sample_in(result).spent == old @spent
  claim drawn.are_distinct(sample_in(result).records)
  claim if result is :biased(_, found) { old @too_short == found } else { old @too_short is none }
  claim every contents: [u8] {
    if (old self).agrees_with(contents) {
      is_right(contents, old @source, old @plan, result)
        and is_unknown_rightly(
          contents,
          old @source,
          old @plan,
          sample_in(result),
          (old self).offsets_counted(),
        )
    }
  }

  (drawn, estimator) = (take @turns).finish(@layout.rows)
  outcome_of(@layout, drawn, estimator, @plan.count, @spent, @too_short)
}

// The claims above are written in these terms.

pub spec fn WideSampler.is_out(self, request: Request) -> Bool {
  @header_request == request
    or (@out.get(request.id) is some(pending) and pending.range == request.range)
}

pub spec fn WideSampler.count_out(self) -> Int {
  if @header_request is none { @out.size } else { 1 }
}

// How many bytes had been read of the header, or around a request's offset. Its range follows them.
pub spec fn WideSampler.read_before(self, request: Request) -> Int {
  if @header_request == request { return @layout.bytes_read() }
  if @out.get(request.id) is some(pending) { pending.probe.window.bytes.size } else { 0 }
}

// How many of the seed's offsets count toward the estimate.
pub spec fn WideSampler.offsets_counted(self) -> Int { @turns.counted(@layout.rows) }

// Whether all that a sampler holds is true of a source with these contents.
pub spec fn WideSampler.agrees_with(self, contents: [u8]) -> Bool {
  @layout.agrees_with(contents, @source)
    and if @too_short is some(record) { is_short_record(contents, @source, record) }
    and if not @layout.wants_header() { @agrees_with_rows(cut_contents(contents, @source)) }
}

// The same, for what it holds of the contents that follow the header.
spec fn WideSampler.agrees_with_rows(self, contents: [u8]) -> Bool {
  rows = @layout.rows
  @next_probe.window.shows(rows, contents)
    and every _, pending in @out { pending.probe.window.shows(rows, contents) }
    and every entry in @half_read.entries() { entry.value.probe.window.shows(rows, contents) }
    and @turns.agrees_with(contents, rows, @plan.seed, @plan.reach)
    and if @too_short is none { @turns.has_no_short(rows) }
}

// Whether this is the range that's needed next, for an offset that has been given its turn.
spec fn Pending.is_sound(self, layout: Layout, plan: Plan, next_turn: Int) -> Bool {
  @turn < next_turn
    and has_turn(@probe, layout.rows, plan, @turn)
    and @range == layout.real_range(@probe.next_range(layout.rows))
}

spec fn has_turn(probe: Probe, rows: Source, plan: Plan, turn: Int) -> Bool {
  probe.is_waiting(rows, plan.reach) and probe.offset == nth_roll(rows, plan.seed, turn).offset
}
