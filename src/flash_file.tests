import ./file_model { reading_of }
import ./flash_model { Spot }

expect write(:hex, []) == ":00000001FF\n"
expect write(:srec, []) == "S0030000FC\nS70500000000FA\n"

fn filled(address: Int, size: Int) -> Replacement {
  Replacement { address, bytes: List.filled_by(size, i => u8((address / 0x1000 + i) % 251)) }
}

test "a type 04 record comes first, and then just where the upper 16 bits change" {
  lines = write(:hex, [
    filled(0x4000, 0x4000),
    filled(0xC000, 0x4000),
    filled(0x2_0000, 0x2_0000),
    filled(0x1E_F000, 0x1000),
    filled(0x1F_0000, 0x1000),
  ])
    .lines()
    .map(line => copy line)
  bases =
    List.filled_by(lines.size, i => (i, lines[i][..])).filter(((_, line)) => line[7..9] == "04")
  expect bases == [
    (0, ":020000040000FA"),
    (1025, ":020000040002F8"),
    (3074, ":020000040003F7"),
    (5123, ":02000004001EDC"),
    (5252, ":02000004001FDB"),
  ]
}

test "a plain reader finds every byte of the sectors in order, 32 at a time, and nothing else" {
  spots = [Spot.second_sector, :startup_end, :program_end, :tuning_start, :before_last_sector]
  sectors = spots[each(0..spots.size)..].map(spot => filled(spot.sector, spot.sector_size))
  file = write(each(Format.all), sectors)
  expect file == file.upper_ascii() and file.ends_with("\n")
  expect not file.contains("\r") and not file.contains("\n\n")

  reading = reading_of(file)
  expect reading.fault is none and reading.has_ending
  expect reading.given.map(given => (given.address, given.bytes)) == sectors.flat_map(sector => {
    List.filled_by(
      sector.bytes.size / 32,
      i => (sector.address + 32 * i, copy sector.bytes[32 * i..32 * i + 32]),
    )
  })
}
