// A piece's bytes, and the check that they fit the memory map.
import server/store
import ./memory_map { Area, Protected, is_protected, protected_in }

// The most segments that a piece may have, however it's uploaded.
pub const max_segments = 1024

// Bytes that are meant for consecutive addresses.
pub data Segment { address: u32, bytes: List<u8> }

pub fn Segment.end(self) -> Int { Int(@address) + @bytes.size }

pub type Reason = empty | outside_area | protected(Protected) | overlaps_itself

// Why the segment at `address` was refused.
pub data Misfit { address: u32, reason: Reason }

pub spec fn fits(segment: Segment, kind: Area) -> Bool {
  kind.start <= segment.address < segment.end() <= kind.end
    and every address in Int(segment.address)..segment.end() { not is_protected(address) }
}

fn Segment.misfit(self, kind: Area) -> Reason? {
  claim (result is none) == fits(self, kind)

  if @bytes.is_empty() { return :empty }
  if @address < kind.start or @end() > kind.end { return :outside_area }
  :protected(try protected_in(@address, @end()))
}

pub fn Segment.check(self, kind: Area) {
  claim succeeds == fits(self, kind)

  if @misfit(kind) is some(reason) { fail Misfit { address: @address, reason } }
}

spec fn are_apart(one: Segment, other: Segment) -> Bool {
  one.end() <= other.address or other.end() <= one.address
}

// Whether no two of the segments share an address.
pub spec fn all_apart(segments: [Segment]) -> Bool {
  every j in 0..segments.size {
    every i in 0..j { are_apart(segments[i], segments[j]) }
  }
}

// Segments that have passed the check, in the order of their addresses.
pub type Contents { pub readonly kind: Area, pub readonly segments: List<Segment> }
  claim every segment in @segments { segment.misfit(@kind) is none }
  claim every i in 1..@segments.size { @segments[i - 1].end() <= @segments[i].address }

pub Contents is store.Row

pub fn Contents.check(kind: Area, segments: [Segment]) -> Contents {
  claim succeeds == (all_apart(segments) and every segment in segments { fits(segment, kind) })
  claim if succeeds {
    result.kind == kind and is_permutation(result.segments, segments)
  }

  sorted = segments.sorted_by(segment => segment.address)
  for i, segment in sorted {
    segment.check(kind)
    address = segment.address
    if i > 0 and sorted[i - 1].end() > address { fail Misfit { address, reason: :overlaps_itself } }
  }

  Contents { kind, segments: sorted }
}

pub fn Contents.size(self) -> Int { @segments.sum(segment => segment.bytes.size) }
