// The report on a set of pieces, as it's sent: who supplied each range, and where they overlap.
import json { Json }
import ./contents { Contents, Segment }
import ./layout
import ./wire { hex, HexAddress }

pub data Source is Json { piece: Text, supplier: Text }

pub data RangeView is Json { address: HexAddress, size: Int, piece: Text, supplier: Text }

// `bytes` are in the same order as the overlap's `sources`.
pub data ConflictView is Json { address: HexAddress, bytes: (u8, u8) }

pub data OverlapView {
  address: HexAddress,
  size: Int,
  sources: (Source, Source),
  conflict: ConflictView?,
}

pub OverlapView is Json { writes_null = true }

pub data Report is Json { ranges: List<RangeView>, overlaps: List<OverlapView> }

spec fn RangeView.shows(self, source: Source, segment: Segment) -> Bool {
  @piece == source.piece
    and @supplier == source.supplier
    and @address.value == segment.address
    and @size == segment.bytes.size
}

// Whether the ranges are the pieces' segments, by address, each under its own piece's source.
pub spec fn Report.has_true_ranges(self, pieces: [Contents], sources: [Source]) -> Bool {
  sources.size == pieces.size
    and every range in @ranges {
      any i, piece in pieces {
        any segment in piece.segments { range.shows(sources[i], segment) }
      }
    }
    and every i, piece in pieces {
      every segment in piece.segments {
        any range in @ranges { range.shows(sources[i], segment) }
      }
    }
    and @ranges.size == pieces.sum(piece => piece.segments.size)
    and every i in 1..@ranges.size { @ranges[i - 1].address.value <= @ranges[i].address.value }
}

pub fn Report.of(pieces: [Contents], sources: [Source]) -> Report {
  require sources.size == pieces.size
  claim result.has_true_ranges(pieces, sources)

  ranges = layout.ranges(pieces).map(range => {
    Source { piece, supplier } = sources[range.piece]
    RangeView { address: hex(range.start), size: range.bytes.size, piece, supplier }
  })

  overlaps = layout.overlaps(pieces).map(overlap => OverlapView {
    address: hex(overlap.start),
    size: overlap.end - overlap.start,
    sources: (sources[overlap.pieces.0], sources[overlap.pieces.1]),
    conflict: overlap.conflict.map(conflict => ConflictView {
      address: hex(conflict.address),
      bytes: conflict.bytes,
    }),
  })

  Report { ranges, overlaps }
}
