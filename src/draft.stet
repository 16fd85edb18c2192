// Gathers a piece's bytes in any order, and joins them into segments.
import ./contents { Misfit, Segment }
import ./memory_map { Area }

// Both lists have an item for each address of the area, so a draft is the same size however many
// records it's made from.
pub type Draft { pub readonly kind: Area, bytes: List<u8>, is_given: List<Bool> }

pub fn Draft.new(kind: Area) -> Draft {
  size = kind.end - kind.start
  Draft { kind, bytes: List.filled(size, u8(0)), is_given: List.filled(size, false) }
}

// Fails if the segment doesn't fit the memory map, or has an address that was already given.
pub fn Draft.add(edit self, segment: Segment) {
  segment.check(@kind)
  address = segment.address
  (start, end) = (address - @kind.start, segment.end() - @kind.start)
  if @is_given[start..end].has(true) { fail Misfit { address, reason: :overlaps_itself } }
  @bytes[start..end].copy_from(segment.bytes)
  @is_given[start..end].fill(true)
}

// Returns a segment for each unbroken run of addresses, or none if there are more than `most`.
pub fn Draft.runs(self, most: Size) -> List<Segment>? {
  var segments = List<Segment>(), end = 0
  loop {
    start = @find_from(end, true)
    if start == @is_given.size { return segments }
    if segments.size == most { return none }
    end = @find_from(start, false)
    segments.push(Segment { address: u32(@kind.start + start), bytes: @bytes[start..end] })
  }
}

// Returns the area's size if there's no such position.
fn Draft.find_from(self, from: Size, is_given: Bool) -> Size {
  from + (@is_given[from..].find(is_given) else @is_given.size - from)
}
