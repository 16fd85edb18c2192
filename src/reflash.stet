// Works out which sectors turn one memory into another.
import ./contents { Contents }
import ./memory { Memory, byte_of }
import ./memory_map {
  Address, ErasableSector, Protected, Sector, erased, flash_size, is_protected, protected_in,
  sector_at,
}

// Tells a bench to erase the sector at `address`, and then write `bytes` there.
pub data Replacement { address: Address, bytes: List<u8> }

// `sector` would have to be erased, but has addresses in `range`.
pub data ErasesProtected { sector: Sector, range: Protected }

pub spec fn erases(replacement: Replacement, address: Int) -> Bool {
  sector_at(replacement.address).start <= address < sector_at(replacement.address).end
}

// What the hardware holds at `address` after each replacement in turn, if it held `before`. An
// erase takes a whole sector, however few bytes are then written.
pub spec fn byte_after(before: u8, replacements: [Replacement], address: Int) -> u8 {
  last = replacements.last() else return before
  if erases(last, address) { return last.bytes.get(address - last.address) else erased }
  byte_after(before, replacements[..replacements.size - 1], address)
}

pub spec fn differs(recorded: Memory, wanted: Memory, sector: Sector) -> Bool {
  recorded.bytes[sector.start..sector.end] != wanted.bytes[sector.start..sector.end]
}

// Whether `address` is in one of the sectors.
pub spec fn is_in(sectors: [ErasableSector], address: Address) -> Bool {
  any start in sectors { start == sector_at(address).start }
}

pub spec fn is_rising(sectors: [ErasableSector]) -> Bool {
  every i in 1..sectors.size { sectors[i - 1] < sectors[i] }
}

// Returns the sectors to replace on a bench that holds the recorded memory.
pub fn plan(recorded: Memory, wanted: Memory) -> List<ErasableSector> {
  // They're just those that differ, and none comes twice.
  claim if succeeds {
    is_rising(result) and every address in 0..flash_size {
      is_in(result, address) == differs(recorded, wanted, sector_at(address))
    }
  }

  // Only a protected address makes it fail.
  claim fails == any address in 0..flash_size {
    is_protected(address) and differs(recorded, wanted, sector_at(address))
  }

  var sectors = List<ErasableSector>(), next = 0
  while next < flash_size {
    // The sectors so far are those below `next` that differ.
    invariant every address in 0..flash_size {
      is_in(sectors, address) == (address < next and differs(recorded, wanted, sector_at(address)))
    }

    sector = sector_at(next)
    if wanted.bytes[sector.start..sector.end] != recorded.bytes[sector.start..sector.end] {
      if protected_in(sector.start, sector.end) is some(range) {
        fail ErasesProtected { sector, range }
      }

      sectors.push(sector.start)
    }

    next = sector.end
  }

  sectors
}

// Returns the sectors to replace on a bench that may hold anything in the `unsure` ones.
pub fn with_unsure(differing: [ErasableSector], unsure: [ErasableSector]) -> List<ErasableSector> {
  claim is_rising(result)
  claim every address in 0..flash_size {
    is_in(result, address) == (is_in(differing, address) or is_in(unsure, address))
  }

  var sectors = (differing + unsure).sorted()
  sectors.dedup()
  sectors
}

pub fn replacements_for(wanted: Memory, sectors: [ErasableSector]) -> List<Replacement> {
  // Applying them puts the wanted bytes in those sectors, whatever was there, and leaves the rest.
  claim every address in 0..flash_size {
    every held: u8 {
      byte_after(held, result, address)
        == if is_in(sectors, address) { wanted.bytes[address] } else { held }
    }
  }

  // Each is a whole sector.
  claim result.size == sectors.size and every i, each in result {
    each.address == sectors[i]
      and sector_at(each.address)
        == Sector { start: each.address, end: each.address + each.bytes.size }
  }

  // No protected address is ever erased.
  claim every each in result {
    every address in 0..flash_size { not (erases(each, address) and is_protected(address)) }
  }

  sectors.map(address => Replacement {
    address,
    bytes: wanted.bytes[address..sector_at(address).end],
  })
}

// These say what `plan` claims, in terms of the pieces that the two images are made of.

pub spec fn changes_sector(from: [Contents], to: [Contents], sector: Sector) -> Bool {
  any address in sector.start..sector.end { byte_of(from, address) != byte_of(to, address) }
}

pub spec fn must_erase_protected(from: [Contents], to: [Contents]) -> Bool {
  any address in 0..flash_size {
    is_protected(address) and changes_sector(from, to, sector_at(address))
  }
}

pub spec fn is_plan_for(
  sectors: [ErasableSector],
  from: [Contents],
  to: [Contents],
  unsure: [ErasableSector],
) -> Bool {
  is_rising(sectors) and every address in 0..flash_size {
    is_in(sectors, address)
      == (changes_sector(from, to, sector_at(address)) or is_in(unsure, address))
  }
}

// Whether a bench could hold `byte` at `address`, going by its recorded image and unsure sectors.
pub spec fn may_hold(
  recorded: [Contents],
  unsure: [ErasableSector],
  address: Address,
  byte: u8,
) -> Bool {
  is_in(unsure, address) or byte == byte_of(recorded, address)
}

// A flash's sectors become the unsure ones, so this covers any number of flashes in a row.
pub proof fn flash_gives_image(
  sectors: [ErasableSector],
  from: [Contents],
  to: [Contents],
  unsure: [ErasableSector],
  wanted: Memory,
  address: Address,
  held: u8,
) {
  require is_plan_for(sectors, from, to, unsure), wanted.is_image_of(to)
  require may_hold(from, unsure, address, held)

  // Writing all of it gives exactly the new image.
  claim byte_after(held, replacements_for(wanted, sectors), address) == byte_of(to, address)

  // If it isn't written, or leaves any junk in one of its sectors, the record still allows for
  // that.
  claim may_hold(from, sectors, address, held)
  claim every each in replacements_for(wanted, sectors) {
    every junk: u8 {
      if erases(each, address) { may_hold(from, sectors, address, junk) }
    }
  }
}
