// A plain model of the controller's flash, written from README.md's table. It shares no code with
// the service.

// Addresses at the edges of the areas, of sectors and of the protected ranges.
pub table Spot       | kind: Str | address: Int | sector: Int | sector_size: Int | beside: Str {
  after_loader       | "startup" | 0x00_1000    | 0x00_0000   | 0x4000           | "recovery_loader"
  first_sector_end   | "startup" | 0x00_3FFF    | 0x00_0000   | 0x4000           | "recovery_loader"
  second_sector      | "startup" | 0x00_4000    | 0x00_4000   | 0x4000           | ""
  second_sector_end  | "startup" | 0x00_7FFF    | 0x00_4000   | 0x4000           | ""
  startup_end        | "startup" | 0x01_FFFF    | 0x01_C000   | 0x4000           | ""
  program_start      | "program" | 0x02_0000    | 0x02_0000   | 0x2_0000         | ""
  program_end        | "program" | 0x1D_FFFF    | 0x1C_0000   | 0x2_0000         | ""
  tuning_start       | "tuning"  | 0x1E_0000    | 0x1E_0000   | 0x1000           | ""
  before_last_sector | "tuning"  | 0x1F_EFFF    | 0x1F_E000   | 0x1000           | ""
  before_keys        | "tuning"  | 0x1F_FEFF    | 0x1F_F000   | 0x1000           | "serial_and_keys"
}

pub table Value | byte: u8 {
  a             | 'a'
  b             | 'b'
  erased        | 0xFF
}

// A piece of one byte.
pub data Dot { spot: Spot, value: Value }

pub fn byte_at(dots: [Dot], spot: Spot) -> u8 {
  dots.first_where(dot => dot.spot == spot)?.value.byte else 0xFF
}

pub fn have_conflict(dots: [Dot]) -> Bool {
  dots.any(dot => dot.value.byte != byte_at(dots, dot.spot))
}

// One spot from each sector that's unsure, or in which the images differ, by address.
pub fn changed_sectors(from: [Dot], to: [Dot], unsure: [Spot] = []) -> List<Spot> {
  var spots = Spot.all.filter(spot => byte_at(from, spot) != byte_at(to, spot) or unsure.has(spot))
  spots.dedup_by(spot => spot.sector)
  spots
}

// All that the image has in the sector of `spot`.
pub fn sector_bytes(dots: [Dot], spot: Spot) -> List<u8> {
  var bytes = List.filled(spot.sector_size, u8(0xFF))
  for dot in dots {
    if dot.spot.sector == spot.sector { bytes[dot.spot.address - spot.sector] = dot.value.byte }
  }

  bytes
}

// The start and the size of the sector that has `address`.
pub fn sector_around(address: Int) -> (Int, Int) {
  size = if address < 0x2_0000 { 0x4000 } else if address < 0x1E_0000 { 0x2_0000 } else { 0x1000 }
  (address - address % size, size)
}
