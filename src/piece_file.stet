// Reads a piece from an Intel HEX or S-record file.
import ./contents { Contents, Misfit, Segment, max_segments }
import ./draft { Draft }
import ./memory_map { Area }
import ./records { Base, Flaw, Format, Record }

// Why a record can't come where it does, though it's well formed and has the right checksum.
pub type Misplaced = after_end | wrong_count | past_segment_end

pub type Fault = flawed(Flaw) | misplaced(Misplaced) | misfit(Misfit)

// `line` is the first faulty one, and counts from 1.
pub type Refusal = faulty(line: Int, fault: Fault) | incomplete | no_data | too_many_segments

pub fn read(kind: Area, file: [u8]) -> Contents {
  // The lines are taken one at a time, since a list of them could be 16 times the file's size.
  var reader = Reader { draft: Draft(kind) }, rest = file, number = 0
  while not rest.is_empty() {
    (line, after) = first_line(rest)
    rest = after
    number += 1
    if line.is_empty() { continue }
    reader.read_line(line) catch e {
      fail Refusal.faulty(number, match e {
        Flaw(flaw) => :flawed(flaw)
        Misplaced(how) => :misplaced(how)
        Misfit(misfit) => :misfit(misfit)
      })
    }
  }

  if reader.stage is :open { fail Refusal.incomplete }
  segments = reader.draft.runs(max_segments) else fail Refusal.too_many_segments
  if segments.is_empty() { fail Refusal.no_data }
  Contents.check(kind, segments) catch _ { panic("a draft's runs fit, and are apart") }
}

// Returns the first line without its ending, and all that comes after that.
fn first_line(text: [u8]) -> ([u8], [u8]) {
  (line, after) = text.cut('\n')
  rest = after else return (line, [])
  (line.strip_suffix("\r") else line, rest)
}

// A file may stop once it's `counted`, by an S5 or an S6, and has to once it has `ended`.
type Stage = open | counted | ended

type Reader {
  draft: Draft,
  format: Format? = none,
  base: Base = Base { address: 0, is_segment: false },
  data_records: Int = 0,
  stage: Stage = :open,
}

fn Reader.read_line(edit self, line: [u8]) {
  format = @format else records.format_of(line) else fail Flaw.malformed
  @format = format
  record = records.read(format, line)
  if not may_follow(@stage, record) { fail Misplaced.after_end }
  match record {
    :data(offset, bytes) => @add_data(offset, bytes)
    :base(base) => @base = base
    :count(count) => {
      if count != @data_records { fail Misplaced.wrong_count }
      @stage = :counted
    }
    :ignored => {}
    :end => @stage = :ended
  }
}

table may_follow(stage: Stage, record: Record) -> Bool {
  :open    | _    => true
  :counted | :end => true
  _        | _    => false
}

fn Reader.add_data(edit self, offset: u32, bytes: [u8]) {
  if @base.is_segment and Int(offset) + bytes.size > 0x1_0000 { fail Misplaced.past_segment_end }
  @data_records += 1
  if not bytes.is_empty() {
    @draft.add(Segment { address: @base.address + offset, bytes })
  }
}
