test "a phrase counts when its line ends, wherever the chunks were cut" {
  var scanner = Scanner.new(["ready", "stop"])
  expect scanner.scan("noise\nnow re").is_empty()
  expect scanner.unfinished().is_empty()
  expect scanner.scan("ady").is_empty() and scanner.unfinished() == [0]
  expect scanner.scan(" to stop\r\nrea\ndy\nstop\n") == [
    [Found { index: 0, start: 4 }, Found { index: 1, start: 13 }],
    [Found { index: 1, start: 0 }],
  ]
}

test "a long line that isn't text takes no more memory than a phrase" {
  var scanner = Scanner.new(["ready", "stop"])
  expect scanner.scan("ready").is_empty()
  for _ in 0..100 {
    expect scanner.scan(List.filled(10_000, u8(0xff))).is_empty()
  }

  expect scanner.tail.size <= 5
    and scanner.scan("stop\n")
      == [[Found { index: 0, start: 0 }, Found { index: 1, start: 1_000_005 }]]
}

// With so few letters, phrases often overlap each other and the ends of chunks.
table Piece | text: Str {
  a         | "a"
  b         | "b"
  ab        | "ab"
  newline   | "\n"
}

const overlapping: List<Text> = ["aab", "b", "abab"]

fn search(line: Str) -> Line {
  var found = List<Found>()
  for index, phrase in overlapping {
    for start in reverse 0..line.size {
      if line[start..].starts_with(phrase) {
        found.push(Found { index, start })
        break
      }
    }
  }

  found
}

test "matches a search of whole lines" (pieces: List<List<Piece>>) {
  var scanner = Scanner.new(overlapping), actual = List<Line>(), whole = ""
  for chunk in pieces.map(chunk => chunk.map(piece => piece.text).join("")) {
    actual.append(scanner.scan(chunk))
    whole.add(chunk)

    lines = whole.split('\n').map(line => search(line))
    expect actual == lines[..lines.size - 1].filter(line => not line.is_empty())
    expect scanner.unfinished() == lines[lines.size - 1].map(found => found.index)
  }
}
