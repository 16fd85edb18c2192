// One line of an Intel HEX or S-record file.
import codec
import ./file_meaning { base_in, data_in, fields_of, is_ending, is_intact, is_one_line }

pub type Format = hex | srec

// What later data records' offsets are added to. `is_segment` says that a type 02 record set it.
pub data Base { address: u32, is_segment: Bool }

// An S-record file has no bases, so its offsets are addresses. A header and Intel's start address
// are `ignored`, and an S-record's start address is its file's `end`.
pub type Record = data(offset: u32, bytes: List<u8>) | base(Base) | count(u32) | ignored | end

pub type Flaw = malformed | bad_checksum

// Whether this is what the line says.
pub spec fn Record.is_meant_by(self, line: [u8]) -> Bool {
  is_ending(line) == (self is :count(_) | :end)
    and match self {
      :data(offset, bytes) =>
        data_in(line) is some(found) and found.offset == offset and found.bytes == bytes
      else => data_in(line) is none
    }
    and match self {
      :base(base) => base_in(line) == Int(base.address)
        and fields_of(line)[3] == if base.is_segment { 2 } else { 4 }
      else => base_in(line) is none
    }
}

// Returns none if the line doesn't start as a record does.
pub fn format_of(line: [u8]) -> Format? {
  match try line.first() {
    ':' => :hex
    'S' => :srec
    else => none
  }
}

// `line` is without its line ending. Only a well-formed record fails with `bad_checksum`.
pub fn read(format: Format, line: [u8]) -> Record {
  claim if succeeds { is_intact(line) and result.is_meant_by(line) }

  if format_of(line) != format { fail Flaw.malformed }
  match format {
    :hex => read_intel(line)
    :srec => read_s_record(line)
  }
}

// The fields are the payload's length, a 16-bit offset, a type, the payload and a checksum.
fn read_intel(line: [u8]) -> Record {
  require line.first() == ':'
  claim if succeeds { is_intact(line) and result.is_meant_by(line) }

  fields = codec.from_hex(line[1..]) else fail Flaw.malformed
  if fields.size < 5 or fields[0] != fields.size - 5 { fail Flaw.malformed }
  payload = fields[4..fields.size - 1]
  record: Record = match (fields[3], payload.size) {
    (0, _) => :data(number(fields[1..3]), payload)
    (1, 0) => :end
    (2, 2) => :base(Base { address: number(payload) * 16, is_segment: true })
    (4, 2) => :base(Base { address: number(payload) * 0x1_0000, is_segment: false })
    (3 | 5, 4) => :ignored
    else => fail Flaw.malformed
  }

  if fields.sum() % 256 != 0 { fail Flaw.bad_checksum }
  record
}

// After the type's digit, the fields are the length of the rest, an address, the payload and a
// checksum.
fn read_s_record(line: [u8]) -> Record {
  require line.first() == 'S'
  claim if succeeds { is_intact(line) and result.is_meant_by(line) }

  digit = line.get(1) else fail Flaw.malformed
  width = address_width(digit) else fail Flaw.malformed
  fields = codec.from_hex(line[2..]) else fail Flaw.malformed
  if fields.size < width + 2 or fields[0] != fields.size - 1 { fail Flaw.malformed }
  (address, payload) = (number(fields[1..1 + width]), fields[1 + width..fields.size - 1])
  record: Record = match (digit, payload.size) {
    ('0', _) => :ignored
    ('1'..='3', _) => :data(address, payload)
    ('5' | '6', 0) => :count(address)
    ('7'..='9', 0) => :end
    else => fail Flaw.malformed
  }

  if fields.sum() % 256 != 0xFF { fail Flaw.bad_checksum }
  record
}

// How many bytes the address takes in an S-record of this type.
table address_width(digit: u8) -> Int? {
  '0' or '1' or '5' or '9' => 2
  '2' or '6' or '8'        => 3
  '3' or '7'               => 4
  else                     => none
}

// The most significant byte comes first.
fn number(bytes: [u8]) -> u32 {
  require bytes.size <= 4
  claim result == big_endian(bytes)

  var value = u32(0)
  for byte in bytes { value = value * 256 + byte }

  value
}

// Returns an Intel HEX record whose type is `code`, without a line ending.
pub fn intel_line(code: u8, offset: u16, payload: [u8]) -> Text {
  claim is_one_line(result) and is_intact(result)
  claim if code == 0 { Record.data(offset, payload).is_meant_by(result) }
  claim if code == 4 and payload.size == 2 {
    base_in(result) == big_endian(payload) * 0x1_0000
      and data_in(result) is none
      and not is_ending(result)
  }

  var fields: List<u8> = [u8(payload.size)]
  fields.put_be16(offset)
  fields.push(code)
  fields.extend(payload)
  fields.push(u8.wrap(-fields.sum()))
  ":" + digits_of(fields)
}

// Returns an S3 record, without a line ending.
pub fn s3_line(address: u32, payload: [u8]) -> Text {
  claim is_one_line(result) and is_intact(result)
  claim Record.data(address, payload).is_meant_by(result)

  var fields: List<u8> = [u8(payload.size + 5)]
  fields.put_be32(address)
  fields.extend(payload)
  fields.push(~u8.wrap(fields.sum()))
  "S3" + digits_of(fields)
}

fn digits_of(fields: [u8]) -> Text {
  claim is_one_line(result) and codec.hex_decoded(result) == fields

  proof case_is_ignored(codec.hex_of(fields), codec.hex(fields).upper_ascii())
  codec.hex(fields).upper_ascii()
}

proof fn case_is_ignored(one: [u8], other: [u8]) {
  require one.size == other.size, every i in 0..one.size { digit_of(one[i]) == digit_of(other[i]) }
  claim codec.hex_decoded(one) == codec.hex_decoded(other)
}
