import ./probe { Probe }
import /tests/support/generated { Generated, Small }

test "if every offset is tried once, the estimate is the number of records" (
  input: Generated,
  reach: Small,
  min_length: Small,
) {
  contents = input.contents()
  source = input.source(min_length)
  var estimator = Estimator.new()
  for offset in 0..contents.size + source.delimiter.size {
    var probe = Probe.new(source, offset, reach)
    range = probe.next_range(source)
    probe.extend(contents[range.offset..range.offset + range.size])
    estimator.add(probe.share(source))
  }

  count = input.records().size
  expected: Total = if count == 0 { :exactly(0) } else { :about(count) }
  expect estimator.total(source, Drawn.new()) == expected
}
