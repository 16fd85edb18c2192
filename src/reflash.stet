// Works out which sectors turn one memory into another.
import ./contents { Contents }
import ./memory { Memory, byte_of }
import ./memory_map {
  Address, Protected, Sector, erased, flash_size, is_protected, protected_in, sector_at,
}

// Tells a bench to erase the sector at `address`, and then write `bytes` there.
pub data Replacement { address: Address, bytes: List<u8> }

// `sector` would have to be erased, but has addresses in `range`.
pub data ErasesProtected { sector: Sector, range: Protected }

pub spec fn erases(replacement: Replacement, address: Int) -> Bool {
  sector_at(replacement.address).start <= address < sector_at(replacement.address).end
}

// What the hardware holds at `address` after each replacement in turn, if it held `before`. An
// erase takes a whole sector, however few bytes are then written.
pub spec fn byte_after(before: u8, replacements: [Replacement], address: Int) -> u8 {
  last = replacements.last() else return before
  if erases(last, address) { return last.bytes.get(address - last.address) else erased }
  byte_after(before, replacements[..replacements.size - 1], address)
}

pub spec fn differs(recorded: Memory, wanted: Memory, sector: Sector) -> Bool {
  recorded.bytes[sector.start..sector.end] != wanted.bytes[sector.start..sector.end]
}

pub fn plan(recorded: Memory, wanted: Memory) -> List<Replacement> {
  // Applying the replacements to the recorded memory gives exactly the wanted one.
  claim if succeeds {
    every address in 0..flash_size {
      byte_after(recorded.bytes[address], result, address) == wanted.bytes[address]
    }
  }

  // Each is a whole sector that differs, and none comes twice.
  claim if succeeds {
    every each in result {
      sector_at(each.address).start == each.address
        and sector_at(each.address).end == each.address + each.bytes.size
        and differs(recorded, wanted, sector_at(each.address))
    }
  }

  claim if succeeds {
    every i in 1..result.size { result[i - 1].address < result[i].address }
  }

  // No protected address is ever erased, and nothing else makes it fail.
  claim if succeeds {
    every each in result {
      every address in 0..flash_size { not (erases(each, address) and is_protected(address)) }
    }
  }

  claim fails == any address in 0..flash_size {
    is_protected(address) and differs(recorded, wanted, sector_at(address))
  }

  var replacements = List<Replacement>(), next = 0
  while next < flash_size {
    // The replacements so far make the addresses below `next` right, and leave the rest alone.
    invariant every address in 0..flash_size {
      byte_after(recorded.bytes[address], replacements, address)
        == if address < next { wanted.bytes[address] } else { recorded.bytes[address] }
    }

    sector = sector_at(next)
    bytes = wanted.bytes[sector.start..sector.end]
    if bytes != recorded.bytes[sector.start..sector.end] {
      if protected_in(sector.start, sector.end) is some(range) {
        fail ErasesProtected { sector, range }
      }

      replacements.push(Replacement { address: sector.start, bytes })
    }

    next = sector.end
  }

  replacements
}

pub fn replacements_for(wanted: Memory, sectors: [Address]) -> List<Replacement> {
  sectors.map(address => Replacement {
    address,
    bytes: wanted.bytes[address..sector_at(address).end],
  })
}

// These say what `plan` claims, in terms of the pieces that the two images are made of.

pub spec fn changes_sector(from: [Contents], to: [Contents], sector: Sector) -> Bool {
  any address in sector.start..sector.end { byte_of(from, address) != byte_of(to, address) }
}

pub spec fn must_erase_protected(from: [Contents], to: [Contents]) -> Bool {
  any address in 0..flash_size {
    is_protected(address) and changes_sector(from, to, sector_at(address))
  }
}

pub spec fn is_plan_for(replacements: [Replacement], from: [Contents], to: [Contents]) -> Bool {
  every address in 0..flash_size {
    byte_after(byte_of(from, address), replacements, address) == byte_of(to, address)
  }
    and every each in replacements {
      sector_at(each.address).start == each.address
        and sector_at(each.address).end == each.address + each.bytes.size
        and changes_sector(from, to, sector_at(each.address))
        and every address in 0..flash_size { not (erases(each, address) and is_protected(address)) }
    }
    and every i in 1..replacements.size { replacements[i - 1].address < replacements[i].address }
}
