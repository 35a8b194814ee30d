import ./model { Delimiter, Piece }
import ./probe { Probe }
import /tests/support/helpers { Small }

test "if every offset is tried once, the estimate is the number of records" (
  pieces: List<Piece>,
  kind: Delimiter,
  reach: Small,
  min_length: Small,
) {
  delimiter = kind.spelling.bytes
  contents = model.assemble(pieces, delimiter)
  source = Source { size: contents.size, delimiter, min_length }
  var estimator = Estimator.new()
  for offset in 0..contents.size + delimiter.size {
    var probe = Probe.new(source, offset, reach)
    range = probe.next_range(source)
    probe.extend(contents[range.offset..range.offset + range.size])
    estimator.add(probe.share(source))
  }

  count = model.scan(contents, delimiter).size
  expected: Total = if count == 0 { :exactly(0) } else { :about(count) }
  expect estimator.total(source, Drawn.new()) == expected
}
