// Small pieces for generated tests, and a slow model of what they put at each address.
import ./contents { Contents, Segment }

// The pieces lie in a few bytes on both sides of a boundary between sectors, so they often overlap.
pub const window_start = 0x1E_0FF8
pub const window_end = window_start + 24

type Offset = Int where 0 <= it < 24
type Choice = Int where 0 <= it < 4

// `size` + 1 bytes at `offset`. They're the same in every piece, unless `odd_byte` replaces the
// last.
pub data Stroke { offset: Offset, size: Choice, odd_byte: OddByte? }
type OddByte = zero | erased

// Strokes that run off the window, or into an earlier one, aren't part of the piece.
pub fn piece_of(strokes: [Stroke]) -> Contents {
  var segments = List<Segment>()
  for stroke in strokes {
    var bytes = List.filled_by(stroke.size + 1, i => u8(stroke.offset + i))
    if stroke.odd_byte is some(odd) {
      bytes[stroke.size] = if odd is :zero { 0 } else { 0xFF }
    }

    segment = Segment { address: u32(window_start + stroke.offset), bytes }
    is_free =
      segments.all(other => other.end() <= segment.address or segment.end() <= other.address)
    if is_free and segment.end() <= window_end { segments.push(segment) }
  }

  Contents.check(:tuning, segments) catch _ { panic("the segments fit") }
}

// A piece of tuning values with one segment.
pub fn tuning(address: u32, bytes: [u8]) -> Contents {
  Contents.check(:tuning, [Segment { address, bytes }]) catch _ { panic("the segment fits") }
}

pub fn byte_at(piece: Contents, address: Int) -> u8? {
  piece.segments.filter_map(segment => segment.bytes.get(address - segment.address)).first()
}

// The different bytes that the pieces put at an address.
pub fn bytes_at(pieces: [Contents], address: Int) -> List<u8> {
  Set.of(pieces.filter_map(piece => byte_at(piece, address))).keys()
}
