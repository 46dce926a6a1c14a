// Finds the table's phrases in a stream of output, which arrives in chunks that can end anywhere.
// It keeps only a phrase's length of the current line, so a line may be as long as it likes.

pub type Scanner {
  phrases: List<Text>,
  // Whether the current line has each phrase so far.
  seen: List<Bool>,
  // The end of the current line so far, in which a phrase may have begun.
  tail: List<u8> = [],
  tail_limit: Size,
}

pub fn Scanner.new(take phrases: List<Text>) -> Scanner {
  Scanner {
    seen: List.filled(phrases.size, false),
    tail_limit: phrases.map(phrase => phrase.size).max() else 0,
    phrases,
  }
}

// For each line that ends in this chunk and has any of the phrases, returns their positions.
pub fn Scanner.scan(edit self, chunk: [u8]) -> List<List<Size>> {
  var lines = List<List<Size>>(), rest = chunk
  while rest.find('\n') is some(end) {
    @look_in(rest[..end])
    found = @end_line()
    if not found.is_empty() { lines.push(found) }
    rest = rest[end + 1..]
  }

  @look_in(rest)
  lines
}

fn Scanner.look_in(edit self, piece: [u8]) {
  @tail.extend(piece)
  for index, phrase in @phrases {
    if @tail.contains(phrase) { @seen[index] = true }
  }

  if @tail.size > @tail_limit { @tail.remove_range(0, @tail.size - @tail_limit) }
}

// The positions of the phrases that the unfinished line has so far.
pub fn Scanner.unfinished(self) -> List<Size> {
  var found = List<Size>()
  for index, is_seen in @seen {
    if is_seen { found.push(index) }
  }

  found
}

fn Scanner.end_line(edit self) -> List<Size> {
  found = @unfinished()
  for index in found { @seen[index] = false }
  @tail.clear()
  found
}
