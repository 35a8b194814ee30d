import /tests/support/generated { Generated, Small }

fn Probe.read_next(edit self, source: Source, contents: [u8]) {
  range = @next_range(source)
  @extend(contents[range.offset..range.offset + range.size])
}

// Reads for a probe until it has accepted or rejected its record.
fn finished_probe(contents: [u8], source: Source, offset: Int, reach: Size) -> Probe {
  var probe = Probe.new(source, offset, reach)
  loop {
    probe.read_next(source, contents)
    if probe.verdict(source) is not :needs_more(_) { return probe }
  }
}

test "over all offsets, every record is accepted equally often" (
  input: Generated,
  reach: Small,
  slack: Small,
) {
  contents = input.contents()
  source = input.honest_source(slack)
  var accepted = List<Record>()
  for offset in 0..source.offset_count() {
    verdict = finished_probe(contents, source, offset, reach).verdict(source)
    if verdict is :accepted(record) { accepted.push(record) }
  }

  expect accepted == input.records().flat_map(record => List.filled(source.min_span(), record))
}

test "an offset deep in a huge record is rejected after one small read" {
  contents = "a\n{"x".repeat(100_000)}\nb"
  source = Source { size: contents.size, delimiter: "\n".bytes, min_length: 1 }
  probe = finished_probe(contents, source, 50_000, 16)
  expect probe.verdict(source) == :rejected
  expect probe.window.bytes.size == 33
}

test "over all offsets, the shares add up to the number of records, even if the promise is false" (
  input: Generated,
  reach: Small,
  min_length: Small,
) {
  contents = input.contents()
  source = input.source(min_length)
  var shares = 0.0
  for offset in 0..source.offset_count() {
    var probe = Probe.new(source, offset, reach)
    probe.read_next(source, contents)
    shares += probe.share(source) else 0.0
  }

  expect (shares - F64(input.records().size)).abs() < 1e-9
}
