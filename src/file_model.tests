// A slow reader of Intel HEX and S-record files, written from the rules for them in README.md and
// NOTES.md. It shares no code with the service.

pub data Given { line: Int, address: Int, bytes: List<u8> }

// Reading stops at the first `fault`, which is an error's name and its line.
pub data Reading { given: List<Given> = [], fault: (Text, Int)? = none, has_ending: Bool = false }

// `tag` is how the line starts for an S-record, such as "S1", and is like ":04" for Intel HEX.
data Fields { tag: Text, address: Int, payload: List<u8>, is_checksum_right: Bool }

fn number(digits: Str) -> Int { Int(digits.parse_digits(16) else panic("not hexadecimal")) }

fn pairs(digits: Str) -> List<u8> {
  List.filled_by(digits.size / 2, i => u8(number(digits[2 * i..2 * i + 2])))
}

// The digits in each type's address, and its payload's size if that's fixed.
table shape_of(tag: Str) -> (Int, Int?)? {
  ":00" or "S0" or "S1" => (4, none)
  ":01" or "S5" or "S9" => (4, 0)
  ":02" or ":04"        => (4, 2)
  ":03" or ":05"        => (4, 4)
  "S2"                  => (6, none)
  "S3"                  => (8, none)
  "S6" or "S8"          => (6, 0)
  "S7"                  => (8, 0)
  else                  => none
}

// Returns none unless the record is well formed.
fn fields_of(line: Str, mark: u8) -> Fields? {
  if line.size < 10 or line[0] != mark or (mark != ':' and mark != 'S') { return none }
  if not line.bytes[1..].all(c => "0123456789abcdefABCDEF".has(c)) { return none }
  is_intel = mark == ':'
  tag = if is_intel { ":{line[7..9]}" } else { "{line[..2]}" }
  (width, fixed_size) = try shape_of(tag)
  digits = line[if is_intel { 1 } else { 2 }..]
  if digits.size != 2 * number(digits[..2]) + if is_intel { 10 } else { 2 } { return none }
  payload = pairs(try digits.slice(2 + width + if is_intel { 2 } else { 0 }, digits.size - 2))
  if fixed_size is some(size) and payload.size != size { return none }

  low_byte = u8(pairs(digits[..digits.size - 2]).sum() % 256)
  checksum = if is_intel { ~low_byte +% 1 } else { ~low_byte }
  is_checksum_right = number(digits[digits.size - 2..]) == checksum
  Fields { tag, address: number(digits[2..2 + width]), payload, is_checksum_right }
}

pub fn reading_of(file: Str) -> Reading {
  var given = List<Given>(), last_tag = "", base_tag = "", base = 0, count = 0
  var last_02 = 0, last_04 = 0
  lines = file.replace("\r\n", "\n").split('\n').list()
  for i, text in lines {
    if text.is_empty() { continue }
    bad_record = ("bad_record", i + 1)
    fields = fields_of(text, last_tag.get(0) else text[0])
      else return Reading { given, fault: bad_record }
    if not fields.is_checksum_right { return Reading { given, fault: ("bad_checksum", i + 1) } }

    is_sound = match (last_tag[..], fields.tag[..]) {
      (":01" | "S7" | "S8" | "S9", _) => false
      ("S5" | "S6", tag) => tag is "S7" | "S8" | "S9"
      (_, "S5" | "S6") => fields.address == count
      (_, ":00") => fields.payload.is_empty() or match base_tag[..] {
        ":02" => last_04 == 0 and fields.address + fields.payload.size - 1 <= 0xFFFF
        ":04" => last_02 == 0
        else => true
      }
      else => true
    }

    if not is_sound { return Reading { given, fault: bad_record } }
    last_tag = fields.tag
    if last_tag is ":02" | ":04" {
      base_tag = last_tag
      base = number(text[9..13]) * if last_tag == ":02" { 16 } else { 65_536 }
      if last_tag == ":02" { last_02 = base } else { last_04 = base }
    } else if last_tag is ":00" | "S1" | "S2" | "S3" {
      count += 1
      given.push(Given { line: i + 1, address: base + fields.address, bytes: fields.payload })
    }
  }

  Reading { given, has_ending: last_tag is ":01" | "S5" | "S6" | "S7" | "S8" | "S9" }
}

pub type Verdict = runs(List<(Int, List<u8>)>) | refused(error: Text, line: Int?, address: Int?)

// What becomes of a small file that's uploaded as startup code.
pub fn verdict_on(file: Str) -> Verdict {
  reading = reading_of(file)
  var memory = Map<Int, u8>()
  for Given { line, address, bytes } in reading.given {
    addresses = List.filled_by(bytes.size, i => address + i)
    for (error, applies) in [
      ("outside_area", addresses.any(each => each > 0x1_FFFF)),
      ("protected_address", addresses.any(each => each <= 0xFFF)),
      ("overlapping_segments", addresses.any(each => memory.has(each))),
    ] {
      if applies { return :refused(error, line, address) }
    }

    for i, byte in bytes { memory[address + i] = byte }
  }

  if reading.fault is some((error, line)) { return :refused(error, line, none) }
  if not reading.has_ending { return :refused("incomplete_file", none, none) }
  if memory.is_empty() { return :refused("no_data", none, none) }

  :runs(memory.keys().sorted().filter(start => not memory.has(start - 1)).map(start => {
    var bytes = List<u8>()
    while memory.get(start + bytes.size) is some(byte) { bytes.push(byte) }
    (start, bytes)
  }))
}
