// Types for a test's generated parameters.

import /src/source { Record, Source }
import ./model

pub type Small = Int where 0 <= it <= 12
pub type Tiny = Int where 0 <= it <= 8

pub table Delimiter | spelling: Str {
  newline           | "\n"
  crlf              | "\r\n"
  doubled           | "xx;"
}

// Generated sources are made of these, so that they're full of delimiters and near misses.
pub type Piece = delimiter | head_of_delimiter | tail_of_delimiter | byte(u8) | word

// A source's contents and its delimiter.
pub data Generated { pieces: List<Piece>, kind: Delimiter }

pub fn Generated.delimiter(self) -> List<u8> { @kind.spelling.bytes }

pub fn Generated.contents(self) -> List<u8> {
  delimiter = @delimiter()
  var contents = List<u8>()
  for piece in @pieces {
    match piece {
      :delimiter => contents.extend(delimiter)
      :head_of_delimiter => contents.extend(delimiter[..delimiter.size - 1])
      :tail_of_delimiter => contents.extend(delimiter[1..])
      :byte(byte) => contents.push(byte)
      :word => contents.extend("walrus")
    }
  }

  contents
}

// The same with a word at its end, for a test that can't use an empty source.
pub fn Generated.with_word(self) -> Generated { Generated { ..self, pieces: @pieces + [:word] } }

pub fn Generated.source(self, min_length: Size, has_header: Bool = false) -> Source {
  Source { size: @contents().size, delimiter: @delimiter(), min_length, has_header }
}

// A source whose minimum is true, with up to `slack` to spare.
pub fn Generated.honest_source(self, slack: Size) -> Source {
  shortest = @records().map(record => record.bytes.size).min() else 0
  @source(max(0, shortest - slack))
}

pub fn Generated.records(self) -> List<Record> { model.scan(@contents(), @delimiter()) }

// Where the rows begin, if the first record is a header.
pub fn Generated.second_start(self) -> Size { @records().get(1)?.offset else @contents().size }
