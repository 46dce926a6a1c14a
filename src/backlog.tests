// A read may be of any size, so these are on both sides of what fits in one piece.
table Read | size: Size {
  byte     | 1
  half     | piece_bytes / 2
  whole    | piece_bytes
}

type Step = adds(Stream, Read) | writes(Stream)
type Steps = List<Step> where it.size <= 12

test "each stream's bytes leave once and in order, and count until they're written" (steps: Steps) {
  var backlogs = Backlogs.new(), waiting = [List<u8>(), List<u8>()]
  for number, step in steps {
    match step {
      :adds(stream, read) => {
        bytes = List.filled(read.size, u8(number))
        waiting[Int(stream)].extend(bytes)
        backlogs.add(stream, bytes)
      }
      :writes(stream) => {
        edit expected = waiting[Int(stream)]
        piece = backlogs.next_piece(stream) else []
        expect expected.starts_with(piece) and piece.is_empty() == expected.is_empty()
        expect backlogs.size(stream) == expected.size

        backlogs.finish_piece(stream, piece.size, was_written: true)
        expected.remove_range(0, piece.size)
      }
    }

    expect Stream.all.all(stream => backlogs.size(stream) == waiting[Int(stream)].size)
  }

  expect not backlogs.has_lost_output()
}

test "a piece that couldn't be written is lost, and makes room all the same" {
  var backlogs = Backlogs.new()
  backlogs.add(:error, copy "lost\n".bytes)
  piece = backlogs.next_piece(:error) else []
  backlogs.finish_piece(:error, piece.size, was_written: false)
  expect backlogs.has_lost_output() and backlogs.size(:error) == 0
}
