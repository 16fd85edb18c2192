// The terms and the lemma that the proofs in layout.stet use along the way.
part of layout

// The order in which `ranges` finds them.
spec fn is_by_piece(found: [Range]) -> Bool {
  every j in 0..found.size {
    every i in 0..j {
      found[i].piece < found[j].piece
        or (found[i].piece == found[j].piece and found[i].start < found[j].start)
    }
  }
}

spec fn Range.covers(self, address: Int) -> Bool { @start <= address < @start + @bytes.size }

spec fn Range.byte_at(self, address: Int) -> u8? { @bytes.get(address - @start) }

spec fn Range.agrees_with(self, other: Range) -> Bool {
  every address: Int {
    if @covers(address) and other.covers(address) { @byte_at(address) == other.byte_at(address) }
  }
}

spec fn Overlap.compares(self, earlier: Range, later: Range) -> Bool {
  @pieces == (earlier.piece, later.piece)
    and @start == later.start
    and @end == min(earlier.start + earlier.bytes.size, later.start + later.bytes.size)
    and every address in @start..(@conflict?.address else @end) {
      earlier.byte_at(address) == later.byte_at(address)
    }
    and if @conflict is some(Conflict { address, bytes }) {
      @start <= address < @end
        and bytes.0 != bytes.1
        and earlier.byte_at(address) == bytes.0
        and later.byte_at(address) == bytes.1
    }
}

spec fn all_agree(sorted: [Range]) -> Bool {
  every j in 0..sorted.size {
    every i in 0..j { sorted[i].agrees_with(sorted[j]) }
  }
}

// Whether, wherever two ranges share an address, each is named in an overlap there.
spec fn names_all_sharers(found: [Overlap], sorted: [Range]) -> Bool {
  every j in 0..sorted.size {
    every i in 0..j {
      every address: Int {
        if sorted[i].covers(address) and sorted[j].covers(address) {
          any overlap in found { overlap.names(sorted[i].piece, address) }
            and any overlap in found { overlap.names(sorted[j].piece, address) }
        }
      }
    }
  }
}

// What's true of two ranges is true of the pieces that they came from.
proof fn comparison_is_true(overlap: Overlap, earlier: Range, later: Range, pieces: [Contents]) {
  require earlier.is_from(pieces), later.is_from(pieces), earlier.precedes(later)
  require earlier.covers(later.start), overlap.compares(earlier, later)
  claim overlap.is_true_of(pieces)

  prove every address in overlap.start..overlap.end {
    piece_puts(pieces[earlier.piece], address, earlier.bytes[address - earlier.start])
      and piece_puts(pieces[later.piece], address, later.bytes[address - later.start])
  }
}
