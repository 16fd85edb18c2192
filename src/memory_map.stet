// The flash memory of the BC-20, an invented brake controller. A range of addresses includes its
// `start`, and stops just before its `end`.

pub const flash_size = 0x20_0000

// What every byte of a sector holds once it's been erased.
pub const erased: u8 = 0xFF

pub type Address = Int where 0 <= it < flash_size

// Each kind of piece has its own area, which is divided into sectors of one size.
pub table Area | start: Int | end: Int  | sector_size: Int {
  startup      | 0x00_0000  | 0x02_0000 | 0x4000
  program      | 0x02_0000  | 0x1E_0000 | 0x2_0000
  tuning       | 0x1E_0000  | 0x20_0000 | 0x1000
}

// The factory writes these, and the service never learns what they hold, so it couldn't put them
// back. Each takes only part of a sector, and pieces may use the rest.
pub table Protected | start: Int | end: Int {
  recovery_loader   | 0x00_0000  | 0x00_1000
  serial_and_keys   | 0x1F_FF00  | 0x20_0000
}

pub spec fn is_protected(address: Int) -> Bool {
  any range: Protected { range.start <= address < range.end }
}

// Returns a protected range that has one of the addresses from `start` up to `end`.
pub fn protected_in(start: Int, end: Int) -> Protected? {
  require start < end
  claim if result is some(range) {
    start <= max(start, range.start) < end and is_protected(max(start, range.start))
  } else {
    every address in start..end { not is_protected(address) }
  }

  for range in Protected.all {
    if range.start < end and start < range.end { return range }
  }

  none
}

// The least that can be erased at once.
pub data Sector { start: Int, end: Int }

pub fn sector_at(address: Address) -> Sector {
  claim 0 <= result.start <= address < result.end <= flash_size
  claim every area: Area {
    if area.start <= address < area.end {
      result.end - result.start == area.sector_size
        and (result.start - area.start) % area.sector_size == 0
    }
  }

  area = area_at(address)
  start = address - (address - area.start) % area.sector_size
  Sector { start, end: start + area.sector_size }
}

// The address of a sector that has nothing protected in it.
pub type ErasableSector = Int where starts_erasable_sector(it)

fn starts_erasable_sector(address: Int) -> Bool {
  if not (0 <= address < flash_size) { return false }
  sector = sector_at(address)
  sector.start == address and protected_in(sector.start, sector.end) is none
}

fn area_at(address: Address) -> Area {
  if address < Area.startup.end {
    :startup
  } else if address < Area.program.end {
    :program
  } else {
    :tuning
  }
}
