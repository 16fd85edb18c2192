// Which piece supplies each range of an image, and where pieces overlap. A piece is known by its
// position in the list that's passed in.
import ./contents { Contents }

pub data Range { piece: Int, start: Int, bytes: [u8] }

fn Range.end(self) -> Int { @start + @bytes.size }

fn Range.between(self, start: Int, end: Int) -> [u8] { @bytes[start - @start..end - @start] }

// Every segment of every piece, by address. Those at one address keep the order of their pieces.
pub fn ranges(pieces: [Contents]) -> List<Range> {
  var found = List<Range>()
  for piece, contents in pieces {
    for segment in contents.segments {
      found.push(Range { piece, start: segment.address, bytes: segment.bytes })
    }
  }

  found.sort_by_int(range => range.start)
  found
}

// Two pieces both supply every address from `start` up to `end`.
pub data Overlap { start: Int, end: Int, pieces: (Int, Int), conflict: Conflict? }

// The first address of an overlap at which its pieces differ, and the byte that each puts there.
pub data Conflict { address: Int, bytes: (u8, u8) }

// Pairs each range with just one earlier range, the one that reaches furthest, so there are never
// more overlaps than ranges. That still links all of the pieces that share an address, so if any
// two of them differ there, so do the two in some overlap.
pub fn overlaps(pieces: [Contents]) -> List<Overlap> {
  sorted = ranges(pieces)
  var found = List<Overlap>(), furthest = 0
  for i in 1..sorted.size {
    (earlier, later) = (sorted[furthest], sorted[i])
    if later.start < earlier.end() { found.push(compare(earlier, later)) }
    if later.end() > earlier.end() { furthest = i }
  }

  found
}

fn compare(earlier: Range, later: Range) -> Overlap {
  require earlier.start <= later.start < earlier.end()

  (start, end) = (later.start, min(earlier.end(), later.end()))
  (one, other) = (earlier.between(start, end), later.between(start, end))
  agreed = one.common_prefix(other).size
  conflict = if agreed < one.size {
    Conflict { address: start + agreed, bytes: (one[agreed], other[agreed]) }
  } else {
    none
  }

  Overlap { start, end, pieces: (earlier.piece, later.piece), conflict }
}
