// Draws with many ranges out at once. A range is out from when it's handed out until it's answered.

part of dipstick

// A range that has been handed out. Its id tells it from others that cover the same bytes.
pub data Request { id: Int, range: Range }

pub type Step =
  | read(Request)
  | wait  // There's nothing to read until a reply comes.
  | done  // Nothing more is needed or affordable, and no reply could add a record.

pub data ZeroWidth {}

pub ZeroWidth is Shown {
  fn text(self) -> LogLine { "the width is 0, so no range could be read" }
}

// The request has already been answered, or was never handed out.
pub data NotOut { request: Request }

pub NotOut is Shown {
  fn text(self) -> LogLine { "request {@request.id} isn't waiting for a reply" }
}

// A range that's out. One that's for an offset holds that offset's probe until it's answered.
data Pending { range: Range, purpose: Purpose }

type Purpose = header | offset(turn: Int, probe: Probe)

// A draw in progress, with up to `width` ranges out. Take them from `next_step`, `supply` their
// bytes in any order, and then `finish`.
pub type WideSampler {
  pub readonly source: Source,
  pub readonly plan: Plan,
  pub readonly width: Size,
  stage: Stage<WideRowSampler>,
  out: Map<Int, Pending> = Map(),  // By the request's id.
  pub readonly spent: Budget = Budget { reads: 0, bytes: 0 },
  has_run_out: Bool = false,  // Whether a range hasn't fitted the budget.
  too_short: Record? = none,
}
  claim @spent.reads <= @plan.budget.reads and @spent.bytes <= @plan.budget.bytes
  claim @width > 0 and @out.size <= @width
  claim sources.cannot_overlap(@source.delimiter)
  claim every id, pending in @out { id < @spent.reads and @expects(pending) }
  // Nothing else is read until the header has been.
  claim if @stage is :header(search) {
    search.is_for(@source) and @out.size <= 1 and @too_short is none
  }
  claim if @stage is :rows(rows) {
    rows.layout.is_for(@source) and rows.plan == @plan and rows.next_turn <= @spent.reads
  }
  // The first short record that's found is never forgotten or replaced.
  claim every method {
    if old @too_short is not none { @too_short == old @too_short }
  }

pub fn WideSampler.new(take source: Source, plan: Plan, width: Size) -> WideSampler
    fails BadDelimiter | ZeroWidth {
  claim succeeds == (sources.cannot_overlap((old source).delimiter) and width > 0)
  claim every contents: [u8] {
    if succeeds and contents.size == result.source.size { result.agrees_with(contents) }
  }

  sources.check_delimiter(source.delimiter)
  if width == 0 { fail ZeroWidth {} }

  stage: Stage<WideRowSampler> = match HeaderSearch.start(source) {
    some(search) => :header(search)
    none => :rows(WideRowSampler.new(Layout.without_header(source), plan))
  }

  WideSampler { source, plan, width, stage }
}

// Hands out a range and charges it to the budget, or says why there's none.
pub fn WideSampler.next_step(edit self) -> Step {
  claim @source == old @source and @plan == old @plan and @width == old @width
  claim if result is :read(request) {
    request.range.size > 0
      and request.range.offset + request.range.size <= @source.size
      and @spent.reads == old @spent.reads + 1
      and @spent.bytes == old @spent.bytes + request.range.size
      and @count_out() == (old self).count_out() + 1
  } else {
    @spent == old @spent and @count_out() == (old self).count_out()
  }

  // An id is never used twice, so a second reply can't pass for another request's.
  claim if result is :read(request) { request.id == old @spent.reads }
  claim every other: Request {
    @is_out(other) == ((old self).is_out(other) or result == :read(other))
  }

  claim @too_short == old @too_short
  claim if result is :wait { @count_out() > 0 }
  claim every contents: [u8] {
    if (old self).agrees_with(contents) { @agrees_with(contents) }
  }

  if @stage is :rows(rows) and rows.is_complete() { return :done }
  if @out.size < @width and @next_range() is some(range) {
    if @plan.budget.has_room_for(range, @spent) { return :read(@hand_out(range)) }
    @has_run_out = true
  }

  if @out.is_empty() { :done } else { :wait }
}

// Returns the range that's wanted next, whether or not it fits the budget.
fn WideSampler.next_range(edit self) -> Range? {
  match edit @stage {
    // Only a reply can show whether the header needs another range, so they go out one at a time.
    :header(search) => if @out.is_empty() { search.next_range(@source, @plan.reach) } else { none }
    :rows(rows) => rows.next_range(may_try_new_offset: not @has_run_out)
  }
}

// Charges `next_range` to the budget, and notes that it's out.
fn WideSampler.hand_out(edit self, range: Range) -> Request {
  proved require @out.size < @width and @plan.budget.has_room_for(range, @spent)
  proved require match @stage {
    :header(search) => @out.is_empty() and range == search.next_range(@source, @plan.reach)
    :rows(rows) => range == rows.range_for(rows.first_in_line())
  }

  purpose: Purpose = match edit @stage {
    :header(_) => :header
    :rows(rows) => {
      (turn, probe) = rows.take_probe()
      :offset(turn, probe)
    }
  }

  id = @spent.reads
  @spent = @spent.plus(range)
  @out[id] = Pending { range, purpose }
  Request { id, range }
}

// Takes the bytes of a range that's out, even after `:done`. If it fails, nothing has changed.
pub fn WideSampler.supply(edit self, request: Request, bytes: [u8]) fails NotOut | WrongSize {
  claim succeeds == ((old self).is_out(request) and bytes.size == request.range.size)
  claim if fails { identical(self, old self) }
  claim @source == old @source and @plan == old @plan and @width == old @width
  claim @spent == old @spent
  claim if succeeds { @count_out() == (old self).count_out() - 1 }
  claim every other: Request {
    if succeeds {
      @is_out(other) == ((old self).is_out(other) and other != request)
    }
  }

  claim every contents: [u8] {
    if succeeds
        and (old self).agrees_with(contents)
        and appears_at(contents, bytes, request.range.offset) {
      @agrees_with(contents)
        and if @too_short is none {
          rows_keep_promise(
            contents,
            @source,
            request.range.offset,
            request.range.offset + bytes.size,
          )
            and rows_keep_promise(
              contents,
              @source,
              request.range.offset - (old self).read_before(request),
              request.range.offset + bytes.size,
            )
        }
    }
  }

  if @out.get(request.id)?.range != request.range { fail NotOut { request } }
  if bytes.size != request.range.size {
    fail WrongSize { asked: request.range, supplied: bytes.size }
  }

  pending = @out.swap_remove(request.id) else panic("it was just there")
  match edit @stage {
    :header(search) => {
      end = search.extend(@source, bytes) else return
      @too_short = end.too_short
      @stage = :rows(WideRowSampler.new(end.layout, @plan))
    }
    :rows(rows) => {
      :offset(turn, probe) = take pending.purpose else panic("the header has been read")
      rows.supply(turn, probe, bytes, edit @too_short)
    }
  }
}

// Returns what has been drawn. You can call it at any time, even with ranges out.
pub fn WideSampler.finish(take self) -> Outcome {
  claim sample_in(result).spent == old @spent
  claim drawn.are_distinct(sample_in(result).records)
  claim if result is :biased(_, found) { old @too_short == found } else { old @too_short is none }
  claim every contents: [u8] {
    if (old self).agrees_with(contents) {
      is_right(contents, old @source, old @plan, result)
        and is_unknown_rightly(
          contents,
          old @source,
          old @plan,
          sample_in(result),
          (old self).offsets_counted(),
        )
    }
  }

  match take @stage {
    :header(_) => outcome_without_header(@spent)
    :rows(rows) => {
      (drawn, estimator) = (take rows.turns).finish(rows.layout.rows)
      outcome_of(rows.layout, drawn, estimator, @plan.count, @spent, @too_short)
    }
  }
}

// The claims above are written in these terms.

pub spec fn WideSampler.is_out(self, request: Request) -> Bool {
  @out.get(request.id) is some(pending) and pending.range == request.range
}

pub spec fn WideSampler.count_out(self) -> Int { @out.size }

// How many bytes had been read of the header, or around a request's offset. Its range follows them.
pub spec fn WideSampler.read_before(self, request: Request) -> Int {
  pending = @out.get(request.id) else return 0
  match pending.purpose {
    :header => pending.range.offset
    :offset(_, probe) => probe.window.bytes.size
  }
}

// How many of the seed's offsets count toward the estimate.
pub spec fn WideSampler.offsets_counted(self) -> Int {
  if @stage is :rows(rows) { rows.turns.counted(rows.layout.rows) } else { 0 }
}

// Whether all that a sampler holds is true of a source with these contents.
pub spec fn WideSampler.agrees_with(self, contents: [u8]) -> Bool {
  match @stage {
    :header(search) => search.agrees_with(contents, @source)
    :rows(rows) => rows.agrees_with(contents, @source, @too_short) and every _, pending in @out {
      if pending.purpose is :offset(_, probe) {
        probe.window.shows(rows.layout.rows, cut_contents(contents, @source))
      }
    }
  }
}

// Whether this is the range that's needed next for its purpose.
spec fn WideSampler.expects(self, pending: Pending) -> Bool {
  match @stage {
    :header(search) =>
      pending.purpose is :header and pending.range == search.next_range(@source, @plan.reach)
    :rows(rows) => pending.purpose is :offset(turn, probe)
      and rows.has_given_turn(turn, probe)
      and pending.range == rows.range_for(probe)
  }
}
