import ./model { Delimiter, Piece }

type Small = Int where 0 <= it <= 12

// Reads for a probe until it has accepted or rejected its record.
fn finished_probe(contents: [u8], source: Source, offset: Int, reach: Size) -> Probe {
  var probe = Probe.new(source, offset, reach)
  loop {
    range = probe.next_range(source)
    probe.extend(contents[range.offset..range.offset + range.size])
    if probe.verdict(source) is not :needs_more { return probe }
  }
}

test "over all offsets, every record is accepted equally often" (
  pieces: List<Piece>,
  kind: Delimiter,
  reach: Small,
  slack: Small,
) {
  delimiter = kind.spelling.bytes
  contents = model.assemble(pieces, delimiter)
  records = model.scan(contents, delimiter)
  shortest = records.map(record => record.bytes.size).min() else 0
  source = Source { size: contents.size, delimiter, min_length: max(0, shortest - slack) }

  var accepted = List<Record>()
  for offset in 0..source.offset_count() {
    verdict = finished_probe(contents, source, offset, reach).verdict(source)
    if verdict is :accepted(record) { accepted.push(record) }
  }

  expect accepted == records.flat_map(record => List.filled(source.min_span(), record))
}

test "an offset deep in a huge record is rejected after one small read" {
  contents = "a\n{"x".repeat(100_000)}\nb"
  source = Source { size: contents.size, delimiter: "\n".bytes, min_length: 1 }
  probe = finished_probe(contents, source, 50_000, 16)
  expect probe.verdict(source) == :rejected
  expect probe.window.bytes.size == 33
}
