import ./samples { Stroke, bytes_at, piece_of, tuning, window_end, window_start }

test "no pieces make an erased memory" {
  expect combine([])?.bytes == List.filled(2 << 20, u8(0xFF))
}

test "pieces may overlap where they agree" {
  memory = combine([tuning(0x1E_0001, "abc"), tuning(0x1E_0002, "bcd")]) else panic("refused")
  expect memory.bytes[0x1E_0000..0x1E_0006] == [0xFF, 'a', 'b', 'c', 'd', 0xFF]
}

test "a supplied 0xFF isn't mistaken for a gap, whichever piece comes first" {
  (blank, zero) = (tuning(0x1E_0000, [0xFF]), tuning(0x1E_0000, [0]))
  expect combine([blank, zero]) is none and combine([zero, blank]) is none
}

test "combining matches a model that looks at one address at a time" (strokes: [List<Stroke>]) {
  pieces = strokes.map(each => piece_of(each))
  has_conflict = any address in window_start..window_end { bytes_at(pieces, address).size > 1 }
  memory = combine(pieces)
  expect (memory is none) == has_conflict
  if memory is some(combined) {
    for address in window_start - 1..=window_end {
      expect combined.bytes[address] == (bytes_at(pieces, address).first() else 0xFF)
    }
  }
}
