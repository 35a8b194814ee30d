// A program that uses the package. It prints random lines of a file, each after its offset.

import cli
import dipstick { Budget, Outcome, Plan, Sample, Source }
import io

// Prints random lines of a file without reading all of it.
data Options {
  file: cli.File,
  count: Size = 10,  // how many lines to print
  header: Bool = false,  // print the first line first, and draw only from the others
  min_length: Size = 0,  // no line has fewer bytes than this, and a higher one saves reads
  max_reads: Size = 1_000_000,  // the most ranges to read
  max_bytes: Size = 1_000_000_000,  // the most bytes to read
  seed: Int?,  // the same seed prints the same lines
}

Options is cli.Cli { file as "FILE", count as "-n --count" }

data UntrueSize { size: Size }

UntrueSize is Shown {
  fn text(self) -> LogLine {
    "the file gives its size as {@size}, but has more bytes than that"
  }
}

// A file in /proc gives its size as 0, and would pass for an empty one.
fn checked_size(file: io.File) -> Size {
  size = file.size()
  if file.read_exact(size, 1) is not none { fail UntrueSize { size } }
  size
}

fn draw_lines(options: Options, seed: Int) -> Outcome {
  file = io.open(options.file.path())
  source = Source {
    size: checked_size(file),
    delimiter: "\n".bytes,
    min_length: options.min_length,
    has_header: options.header,
  }

  plan = Plan {
    count: options.count,
    budget: Budget { reads: options.max_reads, bytes: options.max_bytes },
    seed,
  }

  file.fail_if_changed(() => dipstick.draw(source, plan, range => {
    file.read_exact(range.offset, range.size) else fail file.error(:changed)
  }))
}

fn output_line(offset: Size, bytes: [u8]) -> List<u8> { concat(["{offset}\t", bytes, "\n"]) }

fn print_sample(sample: Sample, seed: Int) {
  io.with_stdout(add => {
    if sample.header is some(header) { add(output_line(0, header)) }
    for record in sample.records { add(output_line(record.offset, record.bytes)) }
  })

  Budget { reads, bytes } = sample.spent
  count = sample.records.size
  Log.line("lines: {count} of {sample.total}, reads: {reads}, bytes: {bytes}, seed: {seed}")
}

fn main() -> u8 {
  options = cli.read<Options>("random-lines") catch e { return cli.report(e) }
  seed = options.seed else Random.below(Int.max_value())
  match draw_lines(options, seed) {
    :uniform(sample) => {
      print_sample(sample, seed)
      0
    }
    :partial(sample) => {
      print_sample(sample, seed)
      io.report(1, "not uniform: the budget ran out")
    }
    :biased(sample, too_short) => {
      print_sample(sample, seed)
      io.report(1, "not uniform: the line at {too_short.offset} has length {too_short.bytes.size}")
    }
  }
}
