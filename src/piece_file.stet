// Reads a piece from an Intel HEX or S-record file.
import ./contents { Contents, Misfit, Segment, max_segments }
import ./draft { Draft }
import ./file_meaning {
  base_after, base_in, base_of_type, data_in, fields_of, is_complete, is_ending, is_intact,
  is_unambiguous, is_whole, line_puts, lines_put,
}
import ./memory { piece_puts }
import ./memory_map { Area }
import ./records { Flaw, Format, Record }

// Why a record can't come where it does, though it's well formed and has the right checksum.
pub type Misplaced = after_end | wrong_count | past_segment_end | two_bases

pub type Fault = flawed(Flaw) | misplaced(Misplaced) | misfit(Misfit)

// `line` is the first faulty one, and counts from 1.
pub type FileRefusal = faulty(line: Int, fault: Fault) | incomplete | no_data | too_many_segments

// Whether the file is whole, and the piece has exactly its bytes, at their addresses.
spec fn is_piece_of(piece: Contents, file: [u8]) -> Bool {
  lines = file.line_list()
  is_whole(lines) and every address: Int {
    every byte: u8 {
      piece_puts(piece, address, byte) == lines_put(lines, address, byte)
    }
  }
}

pub fn read(kind: Area, file: [u8]) -> Contents {
  claim if succeeds { result.kind == kind and is_piece_of(result, file) }
  claim if succeeds { 1 <= result.segments.size <= 1024 }
  claim if succeeds { is_unambiguous(file.line_list()) }

  // The lines are taken one at a time, since a list of them could be 16 times the file's size.
  var reader = Reader { draft: Draft(kind) }, rest = file, number = 0
  spec lines = file.line_list()
  while not rest.is_empty() {
    invariant 0 <= number <= lines.size and lines[number..] == rest.line_list()
    invariant reader.draft.kind == kind and reader.has_read(lines[..number])

    (line, after) = first_line(rest)
    rest = after
    number += 1
    reader.read_line(line) catch e {
      fail FileRefusal.faulty(number, match e {
        Flaw(flaw) => :flawed(flaw)
        Misplaced(how) => :misplaced(how)
        Misfit(misfit) => :misfit(misfit)
      })
    }
  }

  if reader.stage is :open { fail FileRefusal.incomplete }
  segments = reader.draft.runs(max_segments) else fail FileRefusal.too_many_segments
  if segments.is_empty() { fail FileRefusal.no_data }
  Contents.check(kind, segments) catch _ { panic("a draft's runs fit, and are apart") }
}

// Returns the first line without its ending, and all that comes after that.
fn first_line(text: [u8]) -> ([u8], [u8]) {
  claim text.is_empty() or text.line_list() == [result.0] + result.1.line_list()

  (line, after) = text.cut('\n')
  rest = after else return (line, [])
  (line.strip_suffix("\r") else line, rest)
}

// A file may stop once it's `counted`, by an S5 or an S6, and has to once it has `ended`.
type Stage = open | counted | ended

// Intel HEX sets `segment_base` by a type 02 record, and `linear_base` by a type 04.
type Reader {
  draft: Draft,
  format: Format? = none,
  segment_base: u32 = 0,
  linear_base: u32 = 0,
  is_segment_latest: Bool = false,
  data_records: Int = 0,
  stage: Stage = :open,
}

fn Reader.latest_base(self) -> u32 {
  if @is_segment_latest { @segment_base } else { @linear_base }
}

spec fn Reader.has_read(self, lines: [List<u8>]) -> Bool {
  @latest_base() == base_after(lines)
    and @segment_base == base_of_type(lines, 2)
    and @linear_base == base_of_type(lines, 4)
    and is_unambiguous(lines)
    and every line in lines { line.is_empty() or is_intact(line) }
    and (if @stage is :open {
      every line in lines { not is_ending(line) }
    } else {
      is_complete(lines)
    })
    and every address: Int {
      every byte: u8 {
        @draft.puts(address, byte) == lines_put(lines, address, byte)
      }
    }
}

// Returns none unless the line is a base of type `code`.
spec fn base_set_by(line: [u8], code: u8) -> Int? {
  if base_in(line) is some(base) and fields_of(line)[3] == code { base } else { none }
}

fn Reader.read_line(edit self, line: [u8]) {
  spec base_before = (old self).latest_base()

  claim @draft.kind == old @draft.kind
  claim if succeeds {
    (line.is_empty() or is_intact(line))
      and @latest_base() == (base_in(line) else Int(base_before))
      and (@stage is :open) == (old @stage is :open and not is_ending(line))
      and (old @stage is :open or data_in(line) is none)
  }

  claim if succeeds {
    every address: Int {
      every byte: u8 {
        @draft.puts(address, byte)
          == ((old @draft).puts(address, byte) or line_puts(line, base_before, address, byte))
      }
    }
  }

  claim if succeeds {
    @segment_base == (base_set_by(line, 2) else Int(old @segment_base))
      and @linear_base == (base_set_by(line, 4) else Int(old @linear_base))
  }

  claim if succeeds and data_in(line) is some(found) and not found.bytes.is_empty() {
    base_before == old @segment_base + old @linear_base
  }

  if line.is_empty() { return }
  format = @format else records.format_of(line) else fail Flaw.malformed
  @format = format
  record = records.read(format, line)
  if not may_follow(@stage, record) { fail Misplaced.after_end }
  match record {
    :data(offset, bytes) => @add_data(offset, bytes)
    :base(base) => {
      if base.is_segment { @segment_base = base.address } else { @linear_base = base.address }
      @is_segment_latest = base.is_segment
    }
    :count(count) => {
      if count != @data_records { fail Misplaced.wrong_count }
      @stage = :counted
    }
    :ignored => {}
    :end => @stage = :ended
  }
}

table may_follow(stage: Stage, record: Record) -> Bool {
  :open    | _    => true
  :counted | :end => true
  _        | _    => false
}

fn Reader.add_data(edit self, offset: u32, bytes: [u8]) {
  if @is_segment_latest and Int(offset) + bytes.size > 0x1_0000 { fail Misplaced.past_segment_end }
  @data_records += 1
  if not bytes.is_empty() {
    // Some tools add the two bases, and others use only the latest.
    if Int(@segment_base) + @linear_base != @latest_base() { fail Misplaced.two_bases }
    @draft.add(Segment { address: @latest_base() + offset, bytes })
  }
}
