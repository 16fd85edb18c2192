import ./contents { Contents, Segment }
import ./memory
import ./memory_map { Area }
import ./samples { Stroke, piece_of, tuning }

fn memory_of(pieces: [Contents]) -> Memory {
  memory.combine(pieces) else panic("the pieces disagree")
}

fn with_one_byte(kind: Area, address: u32) -> Memory {
  memory_of([Contents.check(kind, [Segment { address, bytes: [0] }])])
}

fn served_for(recorded: Memory, wanted: Memory) -> List<Replacement> {
  replacements_for(wanted, plan(recorded, wanted))
}

test "the same memory needs no sectors, even if it has bytes beside protected ones" {
  expect plan(with_one_byte(:startup, 0x1000), with_one_byte(:startup, 0x1000)).is_empty()
}

test "one changed byte brings its unchanged neighbors with it" {
  neighbor = tuning(0x1E_1FFF, "n")
  [served] = served_for(
    memory_of([neighbor, tuning(0x1E_1000, "a")]),
    memory_of([neighbor, tuning(0x1E_1000, "b")]),
  ) else panic("it isn't one sector")
  expect served.address == 0x1E_1000
    and served.bytes == concat(["b", List.filled(4094, u8(0xFF)), "n"])
}

test "a sector that the new memory leaves empty is served, erased" {
  expect served_for(with_one_byte(:program, 0x1D_FFFF), memory_of([]))
    == [Replacement { address: 0x1C_0000, bytes: List.filled(0x2_0000, u8(0xFF)) }]
}

test "unsure sectors are served once each, by address, among those that differ" {
  expect with_unsure([0x2_0000, 0x1E_0000], [0x1F_E000, 0x2_0000, 0x4000, 0x1F_E000])
    == [0x4000, 0x2_0000, 0x1E_0000, 0x1F_E000]
}

test "a change is refused if it shares a sector with a protected address" {
  blank = memory_of([])
  expect plan(blank, with_one_byte(:startup, 0x3FFF)) fails ErasesProtected {
    range: :recovery_loader,
    ..,
  }

  expect plan(with_one_byte(:tuning, 0x1F_F000), blank) fails ErasesProtected {
    range: :serial_and_keys,
    ..,
  }

  expect plan(blank, with_one_byte(:startup, 0x4000)).size == 1
  expect plan(with_one_byte(:tuning, 0x1F_EFFF), blank).size == 1
}

test "a simulated flash ends up with the wanted memory" (before: [Stroke], after: [Stroke]) {
  (recorded, wanted) = (memory_of([piece_of(before)]), memory_of([piece_of(after)]))
  var flash = copy recorded.bytes
  for served in served_for(recorded, wanted) {
    start = served.address - served.address % 4096
    expect flash[start..start + 4096] != wanted.bytes[start..start + 4096]
    flash[start..start + 4096].fill(0xFF)
    for i, byte in served.bytes { flash[served.address + i] &= byte }  // Writing only clears bits.
  }

  expect flash == wanted.bytes
}
