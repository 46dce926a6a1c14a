test "a phrase counts when its line ends, wherever the chunks were cut" {
  var scanner = Scanner.new(["ready", "stop"])
  expect scanner.scan("noise\nnow re").is_empty()
  expect scanner.unfinished().is_empty()
  expect scanner.scan("ady").is_empty() and scanner.unfinished() == [0]
  expect scanner.scan(" to stop\r\nrea\ndy\nstop\n") == [[0, 1], [1]]
}

test "a long line that isn't text takes no more memory than a phrase" {
  var scanner = Scanner.new(["ready"])
  expect scanner.scan("ready").is_empty()
  for _ in 0..100 {
    expect scanner.scan(List.filled(10_000, u8(0xff))).is_empty()
  }

  expect scanner.tail.size <= 5 and scanner.scan("\n") == [[0]]
}

// With so few letters, phrases often overlap each other and the ends of chunks.
table Piece | text: Str {
  a         | "a"
  b         | "b"
  ab        | "ab"
  newline   | "\n"
}

test "matches a search of whole lines" (pieces: List<List<Piece>>) {
  phrases: List<Text> = ["aab", "b", "abab"]
  chunks = pieces.map(chunk => chunk.map(piece => piece.text).join(""))

  var expected = List<List<Size>>()
  whole = chunks.join("")
  lines = whole.split('\n').list()
  for line in lines[..lines.size - 1] {
    var found = List<Size>()
    for index, phrase in phrases {
      if line.contains(phrase) { found.push(index) }
    }

    if not found.is_empty() { expected.push(found) }
  }

  var scanner = Scanner.new(phrases), actual = List<List<Size>>()
  for chunk in chunks { actual.append(scanner.scan(chunk)) }
  expect actual == expected
}
