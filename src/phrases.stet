// Finds the table's phrases in a stream of output, which arrives in chunks that can end anywhere.
// It keeps only a phrase's length of the current line, so a line may be as long as it likes.

// A phrase's position in the table, and the byte of the line where its last occurrence starts.
pub data Found { index: Size, start: Size }

// The phrases that a line contains, in the table's order.
pub type Line = List<Found>

pub type Scanner {
  phrases: List<Text>,
  // Where each phrase last started in the current line so far.
  starts: List<Size?>,
  // The end of the current line so far, in which a phrase may have begun.
  tail: List<u8> = [],
  tail_start: Size = 0,
  tail_limit: Size,
}

pub fn Scanner.new(take phrases: List<Text>) -> Scanner {
  Scanner {
    starts: List.filled(phrases.size, none),
    tail_limit: phrases.map(phrase => phrase.size).max() else 0,
    phrases,
  }
}

// Returns the lines that end in this chunk and have any of the phrases.
pub fn Scanner.scan(edit self, chunk: [u8]) -> List<Line> {
  var lines = List<Line>(), rest = chunk
  while rest.find('\n') is some(end) {
    @look_in(rest[..end])
    found = @end_line()
    if not found.is_empty() { lines.push(found) }
    rest = rest[end + 1..]
  }

  @look_in(rest)
  lines
}

fn Scanner.look_in(edit self, piece: [u8]) {
  @tail.extend(piece)
  for index, phrase in @phrases {
    // Most output has no phrase, and `contains` finds that out faster than a backward search.
    if @tail.contains(phrase) and @tail.find_last_bytes(phrase) is some(at) {
      @starts[index] = @tail_start + at
    }
  }

  if @tail.size > @tail_limit {
    excess = @tail.size - @tail_limit
    @tail.remove_range(0, excess)
    @tail_start += excess
  }
}

// The positions of the phrases that the unfinished line has so far.
pub fn Scanner.unfinished(self) -> List<Size> {
  var found = List<Size>()
  for index, start in @starts {
    if start is not none { found.push(index) }
  }

  found
}

fn Scanner.end_line(edit self) -> Line {
  var line = List<Found>()
  for index in 0..@starts.size {
    if @starts[index].take() is some(start) { line.push(Found { index, start }) }
  }

  @tail.clear()
  @tail_start = 0
  line
}
