// Gathers a piece's bytes in any order, and joins them into segments.
import ./contents { Misfit, Segment, fits }
import ./memory { covers, segment_puts }
import ./memory_map { Area }

// Both lists have an item for each address of the area, so a draft is the same size however many
// records it's made from.
pub type Draft { pub readonly kind: Area, bytes: List<u8>, is_given: List<Bool> }
  claim @bytes.size == @kind.end - @kind.start and @is_given.size == @bytes.size

pub spec fn Draft.has(self, address: Int) -> Bool { @is_given.get(address - @kind.start) == true }

pub spec fn Draft.puts(self, address: Int, byte: u8) -> Bool {
  @has(address) and @bytes.get(address - @kind.start) == byte
}

pub fn Draft.new(kind: Area) -> Draft {
  claim result.kind == kind and every address: Int { not result.has(address) }

  size = kind.end - kind.start
  Draft { kind, bytes: List.filled(size, u8(0)), is_given: List.filled(size, false) }
}

// Fails if the segment doesn't fit the memory map, or has an address that was already given.
pub fn Draft.add(edit self, segment: Segment) {
  claim @kind == old @kind
  claim succeeds
    == (fits(segment, @kind)
      and every address in Int(segment.address)..segment.end() { not (old self).has(address) })
  claim if succeeds {
    every address: Int {
      every byte: u8 {
        @puts(address, byte)
          == ((old self).puts(address, byte) or segment_puts(segment, address, byte))
      }
    }
  }

  segment.check(@kind)
  (start, end) = (segment.address - @kind.start, segment.end() - @kind.start)
  if @is_given[start..end].has(true) {
    fail Misfit { address: segment.address, reason: :overlaps_itself }
  }

  @bytes[start..end].copy_from(segment.bytes)
  @is_given[start..end].fill(true)
}

// Returns a segment for each unbroken run of addresses, or none if there are more than `most`.
pub fn Draft.runs(self, most: Size) -> List<Segment>? {
  claim if result is some(segments) {
    segments.size <= most
      and every i in 1..segments.size { segments[i - 1].end() < segments[i].address }
  }

  claim if result is some(segments) {
    every address: Int {
      every byte: u8 {
        @puts(address, byte) == any segment in segments { segment_puts(segment, address, byte) }
      }
    }
  }

  var segments = List<Segment>(), end = 0
  loop {
    invariant if segments.last() is some(last) {
      last.end() == @kind.start + end and not @has(last.end())
    }

    invariant every address: Int {
      every byte: u8 {
        (address < @kind.start + end and @puts(address, byte))
          == any segment in segments { segment_puts(segment, address, byte) }
      }
    }

    start = @find_from(end, true)
    if start == @is_given.size { return segments }
    if segments.size == most { return none }
    end = @find_from(start, false)
    segments.push(Segment { address: u32(@kind.start + start), bytes: @bytes[start..end] })
  }
}

// Returns the area's size if there's no such position.
fn Draft.find_from(self, from: Size, is_given: Bool) -> Size {
  require from <= @is_given.size
  claim from <= result <= @is_given.size and @is_given.get(result) != some(not is_given)
  claim every at in from..result { @is_given[at] != is_given }

  from + (@is_given[from..].find(is_given) else @is_given.size - from)
}
