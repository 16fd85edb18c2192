const samples: List<(Format, Text, Record)> = [
  (:hex, ":020002000304F5", :data(2, [3, 4])),
  (:hex, ":02ffff00bBCc79", :data(0xFFFF, [0xBB, 0xCC])),
  (:hex, ":0000000000", :data(0, [])),
  (:hex, ":00000001FF", :end),
  (:hex, ":00AB2F0125", :end),
  (:hex, ":02000002FFFFFE", :base(Base { address: 0xF_FFF0, is_segment: true })),
  (:hex, ":0400000300003800C1", :ignored),
  (:hex, ":02000004FFFFFC", :base(Base { address: 0xFFFF_0000, is_segment: false })),
  (:hex, ":0400000500020000F5", :ignored),
  (:srec, "S0030000FC", :ignored),
  (:srec, "S00600004844521B", :ignored),
  (:srec, "S1050FFFFFFFEE", :data(0xFFF, [0xFF, 0xFF])),
  (:srec, "S2061e00000102d8", :data(0x1E_0000, [1, 2])),
  (:srec, "S305FFFFFFFFFE", :data(0xFFFF_FFFF, [])),
  (:srec, "S5030003F9", :count(3)),
  (:srec, "S60401C0003A", :count(114_688)),
  (:srec, "S70500000000FA", :end),
  (:srec, "S804000000FB", :end),
  (:srec, "S9030000FC", :end),
]

test "each type of record is read, but only in its own format" {
  for (format, line, record) in samples {
    expect read(format, line) == record
    expect read(if format is :hex { :srec } else { :hex }, line) fails :malformed
  }
}

test "a record that's cut short or has a stray character is malformed" {
  for (format, line, _) in samples {
    for at in 0..=line.size {
      if at < line.size { expect read(format, line[..at]) fails :malformed }
      for stray in [" ", "\r", "g", "+", "0", "  "] {
        expect read(format, line[..at] + stray + line[at..]) fails :malformed
      }
    }
  }
}

test "any other checksum is wrong" {
  for (format, line, _) in samples {
    for checksum in 0..256 {
      changed = line[..line.size - 2] + checksum.hex(2)
      if changed.equals_no_case_ascii(line) { continue }
      expect read(format, changed) fails :bad_checksum
    }
  }
}

test "an unknown type, or a length that doesn't suit the type, is malformed whatever its checksum" {
  for checksum in 0..256 {
    for start in [
      ":00000006", ":0100000100", ":0100000220", ":03000002200000", ":020000030000", ":00000004",
      ":020000050000", ":000000",
    ] {
      expect read(:hex, start + checksum.hex(2)) fails :malformed
    }

    for start in [
      "S4030000", "SA030000", "s1030000", "S00200", "S10200", "S2030000", "S304000000",
      "S504000003", "S6030003", "S7060000000000", "S8030000", "S904000000",
    ] {
      expect read(:srec, start + checksum.hex(2)) fails :malformed
    }
  }
}

expect intel_line(4, 0, [0, 0x1E]) == ":02000004001EDC"
expect s3_line(0x1E_0002, [3, 4]) == "S307001E00020304D1"

type Payload = List<u8> where it.size <= 250

test "a data record reads back" (offset: u16, address: u32, payload: Payload) {
  expect read(:hex, intel_line(0, offset, payload)) == :data(offset, payload)
  expect read(:srec, s3_line(address, payload)) == :data(address, payload)
}
