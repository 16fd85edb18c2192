// The report on a set of pieces, as it's sent: who supplied each range, and where they overlap.
import json { Json }
import ./contents { Contents }
import ./layout
import ./wire { hex, HexAddress }

pub data Source is Json { piece: Text, supplier: Text }

pub data RangeView is Json { address: HexAddress, size: Int, piece: Text, supplier: Text }

// `bytes` are in the same order as the overlap's `sources`.
pub data ConflictView is Json { address: HexAddress, bytes: (u8, u8) }

pub data OverlapView {
  address: HexAddress,
  size: Int,
  sources: (Source, Source),
  conflict: ConflictView?,
}

pub OverlapView is Json { writes_null = true }

pub data Report is Json { ranges: List<RangeView>, overlaps: List<OverlapView> }

pub fn Report.of(pieces: [Contents], sources: [Source]) -> Report {
  require sources.size == pieces.size

  ranges = layout.ranges(pieces).map(range => {
    Source { piece, supplier } = sources[range.piece]
    RangeView { address: hex(range.start), size: range.bytes.size, piece, supplier }
  })

  overlaps = layout.overlaps(pieces).map(overlap => OverlapView {
    address: hex(overlap.start),
    size: overlap.end - overlap.start,
    sources: (sources[overlap.pieces.0], sources[overlap.pieces.1]),
    conflict: overlap.conflict.map(conflict => ConflictView {
      address: hex(conflict.address),
      bytes: conflict.bytes,
    }),
  })

  Report { ranges, overlaps }
}
