test "54 sectors cover the flash, with no gap or overlap" {
  var next = 0, count = 0
  while next < flash_size {
    sector = sector_at(next)
    expect sector.start == next and sector_at(sector.end - 1) == sector
    next = sector.end
    count += 1
  }

  expect next == flash_size and count == 8 + 14 + 32
}

expect sector_at(0x1_FFFF) == Sector { start: 0x1_C000, end: 0x2_0000 }
expect sector_at(0x2_0000) == Sector { start: 0x2_0000, end: 0x4_0000 }
expect sector_at(0x1E_0FFF) == Sector { start: 0x1E_0000, end: 0x1E_1000 }

test "a protected range is found by its first or last byte, and not by a neighbor" {
  expect protected_in(0x0FFF, 0x1001) == :recovery_loader
  expect protected_in(0x1000, 0x1F_FF00) is none
  expect protected_in(0x1000, 0x1F_FF01) == :serial_and_keys
}

test "every sector but the first and the last is erasable, by its first address alone" {
  expect ErasableSector.of(each(0x4000, 0x2_0000, 0x1F_E000)) is not none
  expect ErasableSector.of(each(0, 0x1000, 0x4001, 0x2_4000, 0x1F_F000, 0x20_0000)) is none
}
