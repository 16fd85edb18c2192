// Combines pieces into the contents of a whole flash memory.
import ./contents { Contents, Segment }
import ./memory_map { erased, flash_size }

// A byte for every address. Only `blank` and `combine` make one.
pub type Memory { pub readonly bytes: List<u8> }
  claim @bytes.size == flash_size

pub fn blank() -> Memory {
  claim every byte in result.bytes { byte == erased }

  Memory { bytes: List.filled(flash_size, erased) }
}

pub spec fn covers(segment: Segment, address: Int) -> Bool {
  segment.address <= address < segment.address + segment.bytes.size
}

pub spec fn segment_puts(segment: Segment, address: Int, byte: u8) -> Bool {
  covers(segment, address) and segment.bytes[address - segment.address] == byte
}

pub spec fn supplies(piece: Contents, address: Int) -> Bool {
  any segment in piece.segments { covers(segment, address) }
}

pub spec fn piece_puts(piece: Contents, address: Int, byte: u8) -> Bool {
  any segment in piece.segments { segment_puts(segment, address, byte) }
}

// Whether one of the pieces puts `byte` at `address`.
pub spec fn puts(pieces: [Contents], address: Int, byte: u8) -> Bool {
  any piece in pieces { piece_puts(piece, address, byte) }
}

pub spec fn is_supplied(pieces: [Contents], address: Int) -> Bool {
  any piece in pieces { supplies(piece, address) }
}

pub spec fn disagree(pieces: [Contents]) -> Bool {
  any address in 0..flash_size {
    any one: u8 {
      any other: u8 {
        one != other and puts(pieces, address, one) and puts(pieces, address, other)
      }
    }
  }
}

// What an image of pieces that agree holds at `address`.
pub spec fn byte_of(pieces: [Contents], address: Int) -> u8 {
  opaque

  claim if is_supplied(pieces, address) { puts(pieces, address, result) } else { result == erased }

  piece = pieces.first_where(piece => supplies(piece, address)) else return erased
  segment = piece.segments.first_where(segment => covers(segment, address)) else return erased
  segment.bytes[address - segment.address]
}

pub spec fn Memory.is_image_of(self, pieces: [Contents]) -> Bool {
  every address in 0..flash_size { @bytes[address] == byte_of(pieces, address) }
}

// Returns none if the pieces put different bytes at one address.
pub fn combine(pieces: [Contents]) -> Memory? {
  claim (result is none) == disagree(pieces)
  claim if result is some(memory) { memory.is_image_of(pieces) }

  // No byte of any piece is lost or moved, and the rest of the memory is erased.
  claim if result is some(memory) {
    every piece in pieces {
      every segment in piece.segments {
        memory.bytes[segment.address..segment.end()] == segment.bytes
      }
    }
  }

  claim if result is some(memory) {
    every address in 0..flash_size {
      is_supplied(pieces, address) or memory.bytes[address] == erased
    }
  }

  bytes = overlay(pieces)

  // A segment only differs from the overlay where a later one has written other bytes over it.
  for piece in pieces {
    for segment in piece.segments {
      agreed = segment.bytes.common_prefix(bytes[segment.address..segment.end()]).size
      if agreed < segment.bytes.size {
        // The overlay's byte here came from some piece too, so the two disagree.
        spec address = segment.address + agreed
        prove segment_puts(segment, address, segment.bytes[agreed])
        return none
      }
    }
  }

  Memory { bytes }
}

// Writes each piece in turn to an erased memory.
fn overlay(pieces: [Contents]) -> List<u8> {
  claim result.size == flash_size
  claim every address in 0..flash_size {
    if is_supplied(pieces, address) {
      puts(pieces, address, result[address])
    } else {
      result[address] == erased
    }
  }

  var bytes = List.filled(flash_size, erased)
  for piece in pieces { write(edit bytes, piece) }

  bytes
}

fn write(edit bytes: List<u8>, piece: Contents) {
  require bytes.size == flash_size
  claim bytes.size == flash_size
  claim every address in 0..flash_size {
    if supplies(piece, address) {
      piece_puts(piece, address, bytes[address])
    } else {
      bytes[address] == (old bytes)[address]
    }
  }

  for segment in piece.segments {
    bytes[segment.address..segment.end()].copy_from(segment.bytes)
  }
}
