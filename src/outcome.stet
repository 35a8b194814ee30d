// Makes the outcome of a draw, and says what a right one is. All four ways to draw share this.

part of dipstick

fn outcome_of(
  layout: Layout,
  take drawn: Drawn,
  estimator: Estimator,
  count: Size,
  spent: Budget,
  too_short: Record?,
) -> Outcome {
  proved require drawn.is_tallied(layout.rows)

  // Counting bytes is enough to tell that every row has been drawn.
  claim every contents: [u8], source: Source, seed: Int, tries: Int {
    if layout.has_rows_of(contents, source)
        and (old drawn).agrees_with(cut_contents(contents, source), layout.rows, seed, tries) {
      are_all_rows(contents, source, sample_in(result).records)
          == (old drawn).is_all_of(layout.rows)
        and (are_all_rows(contents, source, sample_in(result).records)
          or (old drawn).records.size < layout.rows.size)
    }
  } by {
    coverage.only_all_records_fill_source(
      cut_contents(contents, source),
      layout.rows,
      old drawn.records,
    )
  }

  is_complete = drawn.is_complete(layout.rows, count)
  total = estimator.total(layout.rows, drawn)
  records = layout.real_records(drawn.into_records())
  sample = Sample { records, total, spent, header: layout.header }
  if too_short is some(record) { return :biased(sample, record) }
  if is_complete { :uniform(sample) } else { :partial(sample) }
}

// The outcome of a draw that stopped before the header's end.
fn outcome_without_header(spent: Budget) -> Outcome {
  :partial(Sample { records: [], total: :unknown, spent })
}

// The claims of all four ways are written in these terms.

// What all four ways claim of their outcome, if the replies came from these contents. Nothing here
// depends on the width or on the order of replies.
pub spec fn is_right(contents: [u8], source: Source, plan: Plan, outcome: Outcome) -> Bool {
  sample = sample_in(outcome)
  every record in sample.records { is_row(contents, source, record) }
    and has_right_header(contents, source, outcome)
    and is_fair(contents, source, plan.seed, sample.records)
    and has_right_size(contents, source, plan, outcome)
    and has_right_total(contents, source, sample)
    and if outcome is :biased(_, too_short) {
      is_short_record(contents, source, too_short)
    } else {
      are_long_enough(sample.records, source)
    }
}

pub spec fn sample_in(outcome: Outcome) -> Sample {
  match outcome {
    :uniform(sample) | :partial(sample) | :biased(sample, _) => sample
  }
}

// If the rows keep the promise, they're just those that the seed's first offsets would choose from
// the source without its header. With `choice.chances_are_equal`, this is what gives every record
// the same chance.
pub spec fn is_fair(contents: [u8], source: Source, seed: Int, found: [Record]) -> Bool {
  rest = cut_contents(contents, source)
  if keeps_promise(rest, cut_source(contents, source), 0, rest.size) {
    any tries: Int {
      cut_offsets(found, header_span(contents, source))
        == fair_sample(rest, cut_source(contents, source), seed, tries)
    }
  }
}

// Whether the source has a header, and the sample doesn't.
pub spec fn lacks_header(source: Source, sample: Sample) -> Bool {
  source.has_header and source.size > 0 and sample.header is none
}

// A header is the source's first record, and a sample that lacks it has nothing else either.
pub spec fn has_right_header(contents: [u8], source: Source, outcome: Outcome) -> Bool {
  sample = sample_in(outcome)
  if sample.header is some(bytes) {
    source.has_header and source.size > 0 and is_header(contents, source, bytes)
  } else {
    if lacks_header(source, sample) {
      outcome is :partial(_) and sample.records.is_empty() and sample.total is :unknown
    }
  }
}

// A uniform sample has any header, and `count` rows or all that there are. A partial one doesn't.
pub spec fn has_right_size(contents: [u8], source: Source, plan: Plan, outcome: Outcome) -> Bool {
  found = sample_in(outcome).records
  is_full = not lacks_header(source, sample_in(outcome))
    and (found.size == plan.count or are_all_rows(contents, source, found))
  found.size <= plan.count and match outcome {
    :uniform(_) => is_full
    :partial(_) => not is_full
    :biased(_, _) => true
  }
}

// The total is called exact if any header was read and every row was drawn, and only then. One row
// is always enough for an estimate.
pub spec fn has_right_total(contents: [u8], source: Source, sample: Sample) -> Bool {
  if not lacks_header(source, sample) and are_all_rows(contents, source, sample.records) {
    sample.total is :exactly(count) and count == sample.records.size
  } else if sample.total is :about(count) {
    sample.spent.reads > 0 and sample.records.size < count <= cut_source(contents, source).size
  } else {
    sample.total is :unknown and sample.records.is_empty()
  }
}

// The total is unknown just if the header's end wasn't read, or these tries say nothing of the
// rows.
pub spec fn is_unknown_rightly(
  contents: [u8],
  source: Source,
  plan: Plan,
  sample: Sample,
  tries: Int,
) -> Bool {
  (sample.total is :unknown)
    == (lacks_header(source, sample)
      or says_nothing(cut_contents(contents, source), cut_source(contents, source), plan, tries))
}

// Whether the seed's first offsets say nothing about the number of records: none is near a record's
// start, and the source isn't empty. Until one is, each offset takes just one read.
pub spec fn says_nothing(contents: [u8], source: Source, plan: Plan, tries: Int) -> Bool {
  source.size > 0 and not choice.any_near_start(contents, source, plan.seed, plan.reach, tries)
}

pub spec fn are_long_enough(found: [Record], source: Source) -> Bool {
  every record in found { record.bytes.size >= source.min_length }
}

pub spec fn is_short_record(contents: [u8], source: Source, record: Record) -> Bool {
  is_row(contents, source, record) and record.bytes.size < source.min_length
}
