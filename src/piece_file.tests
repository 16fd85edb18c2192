import sim
import ./file_model { Verdict, verdict_on }
import ./sample_files { file_a, file_b, file_of, intel, s_record, without_line }

const sample_segments: List<Segment> = [
  Segment { address: 0x1E_0000, bytes: [1, 2, 3, 4] },
  Segment { address: 0x1E_1000, bytes: [0xFF] },
]

fn tuning(lines: [Text]) -> List<Segment> { read(:tuning, file_of(lines)).segments }

test "lines end in LF or CRLF, though the last needn't, and empty ones are skipped" {
  file = each(file_a, file_b).join(each("\n", "\r\n", "\n\r\n\n")) + each("", "\n", "\r\n\r\n")
  expect read(:tuning, file).segments == sample_segments
}

test "a CR with no LF, a space and a byte order mark are stray characters" {
  expect read(:tuning, file_a.join("\r")) fails :faulty(1, :flawed(:malformed))
  expect read(:tuning, file_a.join("\n") + each("\r", "\r\r\n", " \n")) fails :faulty(
    6,
    :flawed(:malformed),
  )
  expect read(:tuning, file_of(file_a) + each(" ", "\r", "\u{1a}")) fails :faulty(
    7,
    :flawed(:malformed),
  )
  expect read(:tuning, "\u{feff}" + file_of(file_a)) fails :faulty(1, :flawed(:malformed))
}

test "a type 02 base lets a record reach offset 0xFFFF but not pass it, until a type 04 comes" {
  (segment, linear, end) = (intel(2, 0, [0, 0]), intel(4, 0, [0, 0]), intel(1, 0, []))
  (reaching, passing) = (intel(0, 0xFFFE, [1, 2]), intel(0, 0xFFFF, [1, 2]))
  expect read(:startup, file_of([segment, reaching, end])).segments
    == [Segment { address: 0xFFFE, bytes: [1, 2] }]
  expect read(each(Area.all), file_of([linear, segment, passing, end])) fails :faulty(
    3,
    :misplaced(:past_segment_end),
  )
  for lines in [[passing, end][..], [segment, linear, passing, end]] {
    expect read(:startup, file_of(lines)).segments == [Segment { address: 0xFFFF, bytes: [1, 2] }]
  }
}

test "a record at the top of the 32-bit addresses doesn't wrap round" {
  long = List.filled(250, u8(0))
  for lines in [
    [intel(4, 0, [0xFF, 0xFF]), intel(0, 0xFFFF, long)],
    [s_record(0, 0, []), s_record(3, 0xFFFF_FFFF, long)],
  ] {
    expect read(:startup, file_of(lines)) fails :faulty(2, :misfit(Misfit {
      address: 0xFFFF_FFFF,
      reason: :outside_area,
    }))
  }
}

test "an empty data record supplies nothing wherever it points, but is counted" {
  empty = s_record(1, 0, [])
  expect tuning(file_b[..4] + [empty, s_record(6, 4, [])]) == sample_segments
  expect tuning([empty] + file_b) fails :faulty(6, :misplaced(:wrong_count))
  expect tuning([empty, s_record(9, 0, [])]) fails :no_data
}

test "only an S7, S8 or S9 follows a count, and nothing follows that" {
  for extra in [file_b[0], file_b[1], file_b[4]] {
    expect tuning(file_b[..5] + [extra]) fails :faulty(6, :misplaced(:after_end))
  }

  expect tuning(file_b + [file_b[5]]) fails :faulty(7, :misplaced(:after_end))
  expect tuning(without_line(file_b, 5) + [file_b[4]]) fails :faulty(6, :misplaced(:after_end))
}

test "a wrong checksum comes before a record's place and its addresses" {
  expect tuning(file_a + [":00000001FE"]) fails :faulty(7, :flawed(:bad_checksum))
  expect tuning(file_b[..4] + ["S5030002F9"]) fails :faulty(5, :flawed(:bad_checksum))
  expect tuning([":020002000304F4"]) fails :faulty(1, :flawed(:bad_checksum))
}

test "a file that's cut short is refused, unless all that's lost comes after a proper ending" {
  for (lines, needed) in [(file_a, 6), (file_b, 5)] {
    file = file_of(lines)
    for size in 0..file_of(lines[..needed]).size - 1 {
      expect read(:tuning, file[..size]) fails :incomplete | :faulty(_, :flawed(:malformed))
    }
  }
}

test "no change to one character gives other bytes, unless it's an S-record's type" {
  file = file_of(each(file_a, file_b)).into_bytes()
  for at in 0..file.size {
    if at > 0 and file[at - 1] == 'S' { continue }
    for other in "0123456789ABCDEF:S\n".bytes {
      var damaged = copy file
      damaged[at] = other
      piece = read(:tuning, damaged) catch _ { continue }
      expect piece.segments == sample_segments
    }
  }
}

// The format's checksum leaves out the type, so file B's last S2 is also a sound, empty S3.
expect tuning(file_b[..3] + ["S3051E1000FFCD"] + file_b[4..]) == sample_segments[..1]

fn verdict_of(file: Str) -> Verdict {
  piece = read(:startup, file) catch refusal {
    return match refusal {
      :faulty(line, :flawed(:bad_checksum)) => :refused("bad_checksum", line, none)
      :faulty(line, :flawed(:malformed) | :misplaced(_)) => :refused("bad_record", line, none)
      :faulty(line, :misfit(Misfit { address, reason })) => :refused(
        match reason {
          :empty => "empty_segment"
          :outside_area => "outside_area"
          :protected(_) => "protected_address"
          :overlaps_itself => "overlapping_segments"
        },
        line,
        Int(address),
      )
      :incomplete => :refused("incomplete_file", none, none)
      :no_data => :refused("no_data", none, none)
      :too_many_segments => :refused("too_many_segments", none, none)
    }
  }

  :runs(piece.segments.map(segment => (Int(segment.address), segment.bytes)))
}

type Near = Int where 0 <= it < 12
type Few = List<u8> where it.size <= 4
type Three = Int where 0 <= it < 3

// Data lies just around the loader's end or offset 0xFFFF, so records often touch and overlap.
type Line =
  | low(Near, Few, Three)
  | high(Near, Few, Three)
  | base(is_segment: Bool, Three)
  | header
  | count(Three)
  | end(Three)
  | empty

type Lines = List<Line> where it.size <= 6

fn line_for(format: Format, line: Line, data_records: Int) -> Text {
  match (format, line) {
    (_, :empty) => ""
    (:hex, :low(near, bytes, _)) => intel(0, 0xFFF + near, bytes)
    (:hex, :high(near, bytes, _)) => intel(0, 0xFFF4 + near, bytes)
    (:hex, :base(is_segment, value)) => intel(if is_segment { 2 } else { 4 }, 0, [0, u8(value)])
    (:hex, :header) => intel(3, 0, "boot")
    (:hex, :count(_)) => intel(5, 0, "main")
    (:hex, :end(_)) => intel(1, 0, [])
    (:srec, :low(near, bytes, width)) => s_record(1 + width, 0xFFF + near, bytes)
    (:srec, :high(near, bytes, width)) => s_record(1 + width, 0x1_FFF4 + near, bytes)
    (:srec, :base(_, _) | :header) => s_record(0, 0, "name")
    (:srec, :count(which)) => s_record(5 + which % 2, data_records + which / 2, [])
    (:srec, :end(width)) => s_record(7 + width, 0, [])
  }
}

fn texts_for(format: Format, lines: [Line]) -> List<Text> {
  List.filled_by(lines.size, i => {
    line_for(format, lines[i], lines[..i].count(line => line is :low(..) | :high(..)))
  })
}

const edge_lines: List<Line> = [
  :low(0, [1], 0),
  :low(1, [2, 3], 1),
  :low(2, [3], 2),
  :low(3, [0xFF], 0),
  :low(0, [], 0),
  :high(10, [4, 5], 1),
  :high(11, [6, 7], 2),
  :base(true, 0),
  :base(true, 1),
  :base(false, 0),
  :base(false, 1),
  :count(0),
  :count(2),
  :end(1),
  :empty,
]

test "the reader agrees with a plain model, on every three of the lines at the edges" {
  (format, first) = (each(Format.all), each(edge_lines))
  for second in edge_lines {
    for third in edge_lines {
      for last in [Line.empty, :end(0)] {
        file = file_of(texts_for(format, [first, second, third, last]))
        expect verdict_of(file) == verdict_on(file)
      }
    }
  }
}

test "the reader agrees with a plain model, on data after every four bases" {
  bases = edge_lines.filter(line => line is :base(..))
  lines = [each(bases), each(bases), each(bases), each(bases), :low(1, [2], 0), :end(0)]
  file = file_of(texts_for(:hex, lines))
  expect verdict_of(file) == verdict_on(file)
}

test "the reader agrees with a plain model, on a file and on damaged copies" (
  format: Format,
  lines: Lines,
  is_crlf: Bool,
) {
  texts = texts_for(format, lines)
  ending = if is_crlf { "\r\n" } else { "\n" }
  expect verdict_of(texts.join(ending)) == verdict_on(texts.join(ending))

  file = (texts + [line_for(format, :end(0), 0)]).join(ending)
  expect verdict_of(file) == verdict_on(file)
  for _ in 0..4 {
    at = Sim.below(file.size)
    damaged =
      file[..at] + ["", "0", "2", "5", "f", ":", "S", "\r", "\n"][Sim.below(9)] + file[at + 1..]
    expect verdict_of(damaged) == verdict_on(damaged)
  }
}
