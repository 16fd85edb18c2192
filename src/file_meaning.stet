// What the lines of an Intel HEX or S-record file say. Only claims use this, and it shares no code
// with the reader or the writer.
import codec

spec fn is_intel(line: [u8]) -> Bool { line.first() == ':' }

// The bytes that follow the ":", or the "S" and its digit.
pub spec fn fields_of(line: [u8]) -> [u8] {
  if line.size < 2 { return [] }
  codec.hex_decoded(line[if is_intel(line) { 1 } else { 2 }..]) else []
}

// Whether the record is as long as it says, and has the right checksum.
pub spec fn is_intact(line: [u8]) -> Bool {
  fields = fields_of(line)
  if is_intel(line) {
    fields.size >= 5 and fields[0] == fields.size - 5 and fields.sum() % 256 == 0
  } else {
    line.first() == 'S'
      and fields.size >= 4
      and fields[0] == fields.size - 1
      and fields.sum() % 256 == 0xFF
  }
}

// Whether it's a type 01 record, or one of S5 to S9.
pub spec fn is_ending(line: [u8]) -> Bool {
  if is_intel(line) { fields_of(line).get(3) == 1 } else { line.get(1) is some('5'..='9') }
}

pub spec data Data { offset: Int, bytes: List<u8> }

// Returns none unless it's a type 00 record, or one of S1 to S3.
pub spec fn data_in(line: [u8]) -> Data? {
  fields = fields_of(line)
  if is_intel(line) {
    if fields.size < 5 or fields[3] != 0 { return none }
    return Data { offset: big_endian(fields[1..3]), bytes: fields[4..fields.size - 1] }
  }

  if line.get(1) is not some('1'..='3') { return none }
  width = line[1] - '0' + 1
  if fields.size < width + 2 { return none }
  Data { offset: big_endian(fields[1..1 + width]), bytes: fields[1 + width..fields.size - 1] }
}

// Returns none unless it's a type 02 or 04 record.
pub spec fn base_in(line: [u8]) -> Int? {
  fields = fields_of(line)
  if not is_intel(line) or fields.size != 7 { return none }
  match fields[3] {
    2 => big_endian(fields[4..6]) * 16
    4 => big_endian(fields[4..6]) * 65_536
    else => none
  }
}

pub spec fn base_after(lines: [List<u8>]) -> Int {
  last = lines.last() else return 0
  base_in(last) else base_after(lines[..lines.size - 1])
}

// The base that the latest record of type `code` gave.
pub spec fn base_of_type(lines: [List<u8>], code: u8) -> Int {
  last = lines.last() else return 0
  if base_in(last) is some(base) and fields_of(last)[3] == code { return base }
  base_of_type(lines[..lines.size - 1], code)
}

// Some tools use only the latest base, and others add the latest of each type. This says whether
// both put every byte at the same address.
pub spec fn is_unambiguous(lines: [List<u8>]) -> Bool {
  last = lines.last() else return true
  earlier = lines[..lines.size - 1]
  is_unambiguous(earlier)
    and if data_in(last) is some(found) and not found.bytes.is_empty() {
      base_after(earlier) == base_of_type(earlier, 2) + base_of_type(earlier, 4)
    }
}

pub spec fn line_puts(line: [u8], base: Int, address: Int, byte: u8) -> Bool {
  data_in(line) is some(found) and found.bytes.get(address - base - found.offset) == byte
}

// Whether one of the lines puts `byte` at `address`.
pub spec fn lines_put(lines: [List<u8>], address: Int, byte: u8) -> Bool {
  last = lines.last() else return false
  earlier = lines[..lines.size - 1]
  line_puts(last, base_after(earlier), address, byte) or lines_put(earlier, address, byte)
}

// Whether there's an ending, and no data comes after any ending. So a file that's cut short before
// its last data isn't complete.
pub spec fn is_complete(lines: [List<u8>]) -> Bool {
  any line in lines { is_ending(line) } and every j in 0..lines.size {
    every i in 0..j { not is_ending(lines[i]) or data_in(lines[j]) is none }
  }
}

pub spec fn is_whole(lines: [List<u8>]) -> Bool {
  is_complete(lines) and every line in lines { line.is_empty() or is_intact(line) }
}

pub spec fn is_one_line(text: [u8]) -> Bool {
  every c in text { c != '\n' and c != '\r' }
}
