import ./samples { Stroke, byte_at, bytes_at, piece_of, tuning, window_end, window_start }

test "pieces that only touch don't overlap" {
  expect overlaps([tuning(0x1E_0002, "cd"), tuning(0x1E_0000, "ab")]).is_empty()
}

test "a long piece overlaps each of the short ones inside it" {
  pieces = [tuning(0x1E_0001, "b"), tuning(0x1E_0003, "dXY"), tuning(0x1E_0000, "abcde")]
  expect overlaps(pieces) == [
    Overlap { start: 0x1E_0001, end: 0x1E_0002, pieces: (2, 0), conflict: none },
    Overlap {
      start: 0x1E_0003,
      end: 0x1E_0005,
      pieces: (2, 1),
      conflict: Conflict { address: 0x1E_0004, bytes: ('e', 'X') },
    },
  ]
}

fn suppliers(pieces: [Contents], address: Int) -> List<Int> {
  var found = List<Int>()
  for i, piece in pieces {
    if byte_at(piece, address) is not none { found.push(i) }
  }

  found
}

test "the ranges name just the pieces that supply each address" (strokes: [List<Stroke>]) {
  pieces = strokes.map(each => piece_of(each))
  found = ranges(pieces)
  expect found.is_sorted_by(range => range.start)
  for address in window_start - 1..=window_end {
    here = found.filter(range => range.start <= address < range.start + range.bytes.size)
    expect here.map(range => range.piece).sorted() == suppliers(pieces, address)
  }
}

test "the overlaps name just the pieces that share each address" (strokes: [List<Stroke>]) {
  pieces = strokes.map(each => piece_of(each))
  found = overlaps(pieces)
  for address in window_start - 1..=window_end {
    here = found.filter(overlap => overlap.start <= address < overlap.end)
    named = Set.of(here.flat_map(overlap => [overlap.pieces.0, overlap.pieces.1]))
    sharing = suppliers(pieces, address)
    expect named == Set.of(if sharing.size > 1 { sharing } else { [] })
    if bytes_at(pieces, address).size > 1 {
      expect here.any(overlap => overlap.conflict is not none)
    }
  }
}

test "a conflict is an overlap's first difference" (strokes: [List<Stroke>]) {
  pieces = strokes.map(each => piece_of(each))
  for overlap in overlaps(pieces) {
    var differences = List<Conflict>()
    for address in overlap.start..overlap.end {
      one = byte_at(pieces[overlap.pieces.0], address) else panic("the first has no byte here")
      other = byte_at(pieces[overlap.pieces.1], address) else panic("the second has no byte here")
      if one != other { differences.push(Conflict { address, bytes: (one, other) }) }
    }

    expect overlap.conflict == differences.first()
  }
}
