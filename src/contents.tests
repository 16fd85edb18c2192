fn zeros(address: u32, size: Size) -> Segment {
  Segment { address, bytes: List.filled(size, u8(0)) }
}

test "a piece may fill all of its area that isn't protected" {
  expect Contents.check(:startup, [zeros(0x1000, 0x1_F000)]).size() == 0x1_F000
  expect Contents.check(:program, [zeros(0x2_0000, 0x1C_0000)]).size() == 0x1C_0000
  expect Contents.check(:tuning, [zeros(0x1E_0000, 0x1_FF00)]).size() == 0x1_FF00
}

test "one byte outside the area is refused" {
  segment =
    each(zeros(0x1_FFFF, 2), zeros(0x1D_FFFF, 2), zeros(0x20_0000, 1), zeros(0xFFFF_FFFF, 2))
  expect Contents.check(:program, [segment]) fails Misfit { reason: :outside_area, .. }
}

test "one protected byte is refused" {
  expect Contents.check(:startup, [zeros(0x0FFF, 2)]) fails Misfit {
    reason: :protected(:recovery_loader),
    ..,
  }

  expect Contents.check(:tuning, [zeros(0x1F_FEFF, 2)]) fails Misfit {
    reason: :protected(:serial_and_keys),
    ..,
  }
}

expect Contents.check(:startup, [zeros(0x1000, 0)]) fails Misfit { reason: :empty, .. }

type Small = u32 where it < 6

test "segments may come in any order, but mayn't share an address" (ranges: [(Small, Small)]) {
  segments = ranges.map(((at, extra)) => zeros(0x1000 + 4 * at, Int(extra) + 1))
  is_shared = any address in 0x1000..0x1020 {
    segments.count(segment => segment.address <= address < segment.end()) > 1
  }

  if is_shared {
    expect Contents.check(:startup, segments) fails Misfit { reason: :overlaps_itself, .. }
  } else {
    expect Contents.check(:startup, segments).segments.size == segments.size
  }
}
