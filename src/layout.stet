// Which piece supplies each range of an image, and where pieces overlap. A piece is known by its
// position in the list that's passed in.
part proofs/layout

import ./contents { Contents, Segment }
import ./memory { disagree, piece_puts, supplies }

pub data Range { piece: Int, start: Int, bytes: [u8] }

fn Range.end(self) -> Int { @start + @bytes.size }

fn Range.between(self, start: Int, end: Int) -> [u8] { @bytes[start - @start..end - @start] }

pub spec fn Range.is_segment(self, segment: Segment) -> Bool {
  @start == segment.address and @bytes == segment.bytes
}

// Whether the range is a segment of the piece that it names.
pub spec fn Range.is_from(self, pieces: [Contents]) -> Bool {
  0 <= @piece < pieces.size and any segment in pieces[@piece].segments { @is_segment(segment) }
}

pub spec fn Range.precedes(self, other: Range) -> Bool {
  @start < other.start or (@start == other.start and @piece < other.piece)
}

// Every segment of every piece, by address. Those at one address keep the order of their pieces.
pub fn ranges(pieces: [Contents]) -> List<Range> {
  claim result.size == pieces.sum(contents => contents.segments.size)
  claim every range in result { range.is_from(pieces) }
  claim every piece, contents in pieces {
    every segment in contents.segments {
      any range in result { range.piece == piece and range.is_segment(segment) }
    }
  }

  claim every j in 0..result.size {
    every i in 0..j { result[i].precedes(result[j]) }
  }

  var found = List<Range>()
  for piece, contents in pieces {
    // The sort is stable, so this order decides between ranges at one address.
    invariant is_by_piece(found) and every range in found { range.piece < piece }

    for segment in contents.segments {
      found.push(Range { piece, start: segment.address, bytes: segment.bytes })
    }
  }

  found.sort_by_int(range => range.start)
  found
}

// Two pieces both supply every address from `start` up to `end`.
pub data Overlap { start: Int, end: Int, pieces: (Int, Int), conflict: Conflict? }

// The first address of an overlap at which its pieces differ, and the byte that each puts there.
pub data Conflict { address: Int, bytes: (u8, u8) }

// Whether two different pieces do share these addresses, and `conflict` is their first difference.
pub spec fn Overlap.is_true_of(self, pieces: [Contents]) -> Bool {
  (some(one), some(other)) = (pieces.get(@pieces.0), pieces.get(@pieces.1)) else return false
  @pieces.0 != @pieces.1
    and @start < @end
    and every address in @start..@end { supplies(one, address) and supplies(other, address) }
    and every address in @start..(@conflict?.address else @end) {
      any byte: u8 {
        piece_puts(one, address, byte) and piece_puts(other, address, byte)
      }
    }
    and if @conflict is some(Conflict { address, bytes }) {
      @start <= address < @end
        and bytes.0 != bytes.1
        and piece_puts(one, address, bytes.0)
        and piece_puts(other, address, bytes.1)
    }
}

pub spec fn Overlap.names(self, piece: Int, address: Int) -> Bool {
  @start <= address < @end and (@pieces.0 == piece or @pieces.1 == piece)
}

// Whether `piece` and another both supply `address`.
pub spec fn shares(pieces: [Contents], piece: Int, address: Int) -> Bool {
  0 <= piece < pieces.size
    and supplies(pieces[piece], address)
    and any i, other in pieces { i != piece and supplies(other, address) }
}

spec fn has_conflict(found: [Overlap]) -> Bool {
  any overlap in found { overlap.conflict is not none }
}

// Pairs each range with just one earlier range, the one that reaches furthest, so there are never
// more overlaps than ranges. That still links all of the pieces that share an address, so if any
// two of them differ there, so do the two in some overlap.
pub fn overlaps(pieces: [Contents]) -> List<Overlap> {
  claim every overlap in result { overlap.is_true_of(pieces) }
  claim every piece in 0..pieces.size {
    every address: Int {
      if shares(pieces, piece, address) {
        any overlap in result { overlap.names(piece, address) }
      }
    }
  }

  // So there's a conflict just when `memory.combine` refuses the pieces.
  claim has_conflict(result) == disagree(pieces)

  sorted = ranges(pieces)
  var found = List<Overlap>(), furthest = 0
  for i in 1..sorted.size {
    // `furthest` covers each later address that any range so far does, so it stands for them all.
    spec done = sorted[..min(i, sorted.size)]

    invariant 0 <= furthest < i and every range in done { range.end() <= sorted[furthest].end() }
    invariant every overlap in found { overlap.is_true_of(pieces) }
    invariant names_all_sharers(found, done)
    invariant has_conflict(found) or all_agree(done)

    (earlier, later) = (sorted[furthest], sorted[i])
    if later.start < earlier.end() {
      overlap = compare(earlier, later)
      proof comparison_is_true(overlap, earlier, later, pieces)
      found.push(overlap)
    }

    if later.end() > earlier.end() { furthest = i }
  }

  found
}

fn compare(earlier: Range, later: Range) -> Overlap {
  require earlier.start <= later.start < earlier.end()
  claim result.compares(earlier, later)

  (start, end) = (later.start, min(earlier.end(), later.end()))
  (one, other) = (earlier.between(start, end), later.between(start, end))
  agreed = one.common_prefix(other).size
  conflict = if agreed < one.size {
    Conflict { address: start + agreed, bytes: (one[agreed], other[agreed]) }
  } else {
    none
  }

  Overlap { start, end, pieces: (earlier.piece, later.piece), conflict }
}
