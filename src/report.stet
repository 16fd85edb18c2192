// The report on a set of pieces, as it's sent: who supplied each range, and where they overlap.
import json { Json }
import ./contents { Contents, Segment }
import ./layout { Overlap, shares }
import ./memory { disagree }
import ./wire { hex, HexAddress }

pub data Source is Json { piece: Text, supplier: Text }

pub data RangeView is Json { address: HexAddress, size: Int, piece: Text, supplier: Text }

// `bytes` are in the same order as the overlap's `sources`.
pub data ConflictView is Json { address: HexAddress, bytes: (u8, u8) }

pub data OverlapView {
  address: HexAddress,
  size: Int,
  sources: (Source, Source),
  conflict: ConflictView?,
}

pub OverlapView is Json { writes_null = true }

pub data Report is Json { ranges: List<RangeView>, overlaps: List<OverlapView> }

spec fn RangeView.shows(self, source: Source, segment: Segment) -> Bool {
  @piece == source.piece
    and @supplier == source.supplier
    and @address.value == segment.address
    and @size == segment.bytes.size
}

// Whether the ranges are the pieces' segments, by address, each under its own piece's source.
pub spec fn Report.has_true_ranges(self, pieces: [Contents], sources: [Source]) -> Bool {
  sources.size == pieces.size
    and every range in @ranges {
      any i, piece in pieces {
        any segment in piece.segments { range.shows(sources[i], segment) }
      }
    }
    and every i, piece in pieces {
      every segment in piece.segments {
        any range in @ranges { range.shows(sources[i], segment) }
      }
    }
    and @ranges.size == pieces.sum(piece => piece.segments.size)
    and every i in 1..@ranges.size { @ranges[i - 1].address.value <= @ranges[i].address.value }
}

spec fn OverlapView.shows(self, overlap: Overlap, sources: [Source]) -> Bool {
  @address.value == overlap.start
    and @size == overlap.end - overlap.start
    and sources.get(overlap.pieces.0) == @sources.0
    and sources.get(overlap.pieces.1) == @sources.1
    and match (@conflict, overlap.conflict) {
      (some(shown), some(found)) =>
        shown.address.value == found.address and shown.bytes == found.bytes
      (shown, found) => shown is none and found is none
    }
}

spec fn OverlapView.names(self, source: Source, address: Int) -> Bool {
  @address.value <= address < @address.value + @size
    and (@sources.0 == source or @sources.1 == source)
}

// Whether each overlap is real, no piece that shares an address is left out there, and there's a
// conflict just if the pieces can't be combined.
pub spec fn Report.has_true_overlaps(self, pieces: [Contents], sources: [Source]) -> Bool {
  every view in @overlaps {
    any overlap: Overlap { view.shows(overlap, sources) and overlap.is_true_of(pieces) }
  }
    and every piece, source in sources {
      every address: Int {
        if shares(pieces, piece, address) {
          any view in @overlaps { view.names(source, address) }
        }
      }
    }
    and disagree(pieces) == any view in @overlaps { view.conflict is not none }
}

pub fn Report.of(pieces: [Contents], sources: [Source]) -> Report {
  require sources.size == pieces.size
  claim result.has_true_ranges(pieces, sources)
  claim result.has_true_overlaps(pieces, sources)

  ranges = layout.ranges(pieces).map(range => {
    Source { piece, supplier } = sources[range.piece]
    RangeView { address: hex(range.start), size: range.bytes.size, piece, supplier }
  })

  overlaps = layout.overlaps(pieces).map(overlap => OverlapView {
    address: hex(overlap.start),
    size: overlap.end - overlap.start,
    sources: (sources[overlap.pieces.0], sources[overlap.pieces.1]),
    conflict: overlap.conflict.map(conflict => ConflictView {
      address: hex(conflict.address),
      bytes: conflict.bytes,
    }),
  })

  Report { ranges, overlaps }
}
