import ./sample_files { file_a, file_b, file_of, intel, s_record, without_line }

const sample_segments: List<Segment> = [
  Segment { address: 0x1E_0000, bytes: [1, 2, 3, 4] },
  Segment { address: 0x1E_1000, bytes: [0xFF] },
]

fn tuning(lines: [Text]) -> List<Segment> { read(:tuning, file_of(lines)).segments }

test "lines end in LF or CRLF, though the last needn't, and empty ones are skipped" {
  file = each(file_a, file_b).join(each("\n", "\r\n", "\n\r\n\n")) + each("", "\n", "\r\n\r\n")
  expect read(:tuning, file).segments == sample_segments
}

test "a CR with no LF, a space and a byte order mark are stray characters" {
  expect read(:tuning, file_a.join("\r")) fails :faulty(1, :flawed(:malformed))
  expect read(:tuning, file_a.join("\n") + each("\r", "\r\r\n", " \n")) fails :faulty(
    6,
    :flawed(:malformed),
  )
  expect read(:tuning, file_of(file_a) + each(" ", "\r", "\u{1a}")) fails :faulty(
    7,
    :flawed(:malformed),
  )
  expect read(:tuning, "\u{feff}" + file_of(file_a)) fails :faulty(1, :flawed(:malformed))
}

test "a type 02 base lets a record reach offset 0xFFFF but not pass it, until a type 04 comes" {
  (segment, linear, end) = (intel(2, 0, [0, 0]), intel(4, 0, [0, 0]), intel(1, 0, []))
  (reaching, passing) = (intel(0, 0xFFFE, [1, 2]), intel(0, 0xFFFF, [1, 2]))
  expect read(:startup, file_of([segment, reaching, end])).segments
    == [Segment { address: 0xFFFE, bytes: [1, 2] }]
  expect read(each(Area.all), file_of([linear, segment, passing, end])) fails :faulty(
    3,
    :misplaced(:past_segment_end),
  )
  for lines in [[passing, end][..], [segment, linear, passing, end]] {
    expect read(:startup, file_of(lines)).segments == [Segment { address: 0xFFFF, bytes: [1, 2] }]
  }
}

test "a record at the top of the 32-bit addresses doesn't wrap round" {
  long = List.filled(250, u8(0))
  for lines in [
    [intel(4, 0, [0xFF, 0xFF]), intel(0, 0xFFFF, long)],
    [s_record(0, 0, []), s_record(3, 0xFFFF_FFFF, long)],
  ] {
    expect read(:startup, file_of(lines)) fails :faulty(2, :misfit(Misfit {
      address: 0xFFFF_FFFF,
      reason: :outside_area,
    }))
  }
}

test "an empty data record supplies nothing wherever it points, but is counted" {
  empty = s_record(1, 0, [])
  expect tuning(file_b[..4] + [empty, s_record(6, 4, [])]) == sample_segments
  expect tuning([empty] + file_b) fails :faulty(6, :misplaced(:wrong_count))
  expect tuning([empty, s_record(9, 0, [])]) fails :no_data
}

test "only an S7, S8 or S9 follows a count, and nothing follows that" {
  for extra in [file_b[0], file_b[1], file_b[4]] {
    expect tuning(file_b[..5] + [extra]) fails :faulty(6, :misplaced(:after_end))
  }

  expect tuning(file_b + [file_b[5]]) fails :faulty(7, :misplaced(:after_end))
  expect tuning(without_line(file_b, 5) + [file_b[4]]) fails :faulty(6, :misplaced(:after_end))
}

test "a wrong checksum comes before a record's place and its addresses" {
  expect tuning(file_a + [":00000001FE"]) fails :faulty(7, :flawed(:bad_checksum))
  expect tuning(file_b[..4] + ["S5030002F9"]) fails :faulty(5, :flawed(:bad_checksum))
  expect tuning([":020002000304F4"]) fails :faulty(1, :flawed(:bad_checksum))
}

test "a file that's cut short is refused, unless all that's lost comes after a proper ending" {
  for (lines, needed) in [(file_a, 6), (file_b, 5)] {
    file = file_of(lines)
    for size in 0..file_of(lines[..needed]).size - 1 {
      expect read(:tuning, file[..size]) fails :incomplete | :faulty(_, :flawed(:malformed))
    }
  }
}

test "no change to one character gives other bytes, unless it's an S-record's type" {
  file = file_of(each(file_a, file_b)).into_bytes()
  for at in 0..file.size {
    if at > 0 and file[at - 1] == 'S' { continue }
    for other in "0123456789ABCDEF:S\n".bytes {
      var damaged = copy file
      damaged[at] = other
      piece = read(:tuning, damaged) catch _ { continue }
      expect piece.segments == sample_segments
    }
  }
}

// The format's checksum leaves out the type, so file B's last S2 is also a sound, empty S3.
expect tuning(file_b[..3] + ["S3051E1000FFCD"] + file_b[4..]) == sample_segments[..1]
