// Which piece supplies each range of an image, and where pieces overlap. A piece is known by its
// position in the list that's passed in.
import ./contents { Contents, Segment }

pub data Range { piece: Int, start: Int, bytes: [u8] }

fn Range.end(self) -> Int { @start + @bytes.size }

fn Range.between(self, start: Int, end: Int) -> [u8] { @bytes[start - @start..end - @start] }

pub spec fn Range.is_segment(self, segment: Segment) -> Bool {
  @start == segment.address and @bytes == segment.bytes
}

// Whether the range is a segment of the piece that it names.
pub spec fn Range.is_from(self, pieces: [Contents]) -> Bool {
  0 <= @piece < pieces.size and any segment in pieces[@piece].segments { @is_segment(segment) }
}

pub spec fn Range.precedes(self, other: Range) -> Bool {
  @start < other.start or (@start == other.start and @piece < other.piece)
}

// Every segment of every piece, by address. Those at one address keep the order of their pieces.
pub fn ranges(pieces: [Contents]) -> List<Range> {
  claim result.size == pieces.sum(contents => contents.segments.size)
  claim every range in result { range.is_from(pieces) }
  claim every piece, contents in pieces {
    every segment in contents.segments {
      any range in result { range.piece == piece and range.is_segment(segment) }
    }
  }

  claim every j in 0..result.size {
    every i in 0..j { result[i].precedes(result[j]) }
  }

  var found = List<Range>()
  for piece, contents in pieces {
    invariant is_by_piece(found) and every range in found { range.piece < piece }

    for at, segment in contents.segments {
      invariant is_by_piece(found)
      invariant every range in found {
        range.piece < piece
          or (range.piece == piece and at > 0 and range.start <= contents.segments[at - 1].address)
      }

      found.push(Range { piece, start: segment.address, bytes: segment.bytes })
    }
  }

  found.sort_by_int(range => range.start)
  found
}

spec fn is_by_piece(found: [Range]) -> Bool {
  every j in 0..found.size {
    every i in 0..j {
      found[i].piece < found[j].piece
        or (found[i].piece == found[j].piece and found[i].start < found[j].start)
    }
  }
}

// Two pieces both supply every address from `start` up to `end`.
pub data Overlap { start: Int, end: Int, pieces: (Int, Int), conflict: Conflict? }

// The first address of an overlap at which its pieces differ, and the byte that each puts there.
pub data Conflict { address: Int, bytes: (u8, u8) }

// Pairs each range with just one earlier range, the one that reaches furthest, so there are never
// more overlaps than ranges. That still links all of the pieces that share an address, so if any
// two of them differ there, so do the two in some overlap.
pub fn overlaps(pieces: [Contents]) -> List<Overlap> {
  sorted = ranges(pieces)
  var found = List<Overlap>(), furthest = 0
  for i in 1..sorted.size {
    (earlier, later) = (sorted[furthest], sorted[i])
    if later.start < earlier.end() { found.push(compare(earlier, later)) }
    if later.end() > earlier.end() { furthest = i }
  }

  found
}

fn compare(earlier: Range, later: Range) -> Overlap {
  require earlier.start <= later.start < earlier.end()

  (start, end) = (later.start, min(earlier.end(), later.end()))
  (one, other) = (earlier.between(start, end), later.between(start, end))
  agreed = one.common_prefix(other).size
  conflict = if agreed < one.size {
    Conflict { address: start + agreed, bytes: (one[agreed], other[agreed]) }
  } else {
    none
  }

  Overlap { start, end, pieces: (earlier.piece, later.piece), conflict }
}
