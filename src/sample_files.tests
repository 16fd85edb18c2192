// Files for tests, and a plain writer of records that shares no code with the service.

// Each has 01 02 03 04 at 0x1e0000, and FF at 0x1e1000.
pub const file_a: List<Text> = [
  ":02000004001EDC", ":020002000304F5", ":020000000102FB", ":01100000FFF0", ":0400000500020000F5",
  ":00000001FF",
]

pub const file_b: List<Text> = [
  "S0030000FC", "S2061E00000102D8", "S307001E00020304D1", "S2051E1000FFCD", "S5030003F9",
  "S804000000FB",
]

pub fn file_of(lines: [Text]) -> Text { lines.map(line => line + "\n").join("") }

// `number` counts from 1.
pub fn without_line(lines: [Text], number: Int) -> List<Text> {
  lines[..number - 1] + lines[number..]
}

fn digits(fields: [Int]) -> Text { fields.map(field => field.hex(2)).join("").upper_ascii() }

pub fn bytes_of(number: Int, width: Int) -> List<u8> {
  List.filled_by(width, i => u8((number >> (8 * (width - 1 - i))) & 0xFF))
}

pub fn intel(code: u8, offset: Int, payload: [u8]) -> Text {
  fields = ([u8(payload.size)] + bytes_of(offset, 2) + [code] + payload).map(byte => Int(byte))
  ":" + digits(fields + [(-fields.sum()).floor_mod(256)])
}

pub fn s_record(digit: Int, address: Int, payload: [u8]) -> Text {
  rest = bytes_of(address, [2, 2, 3, 4, 0, 2, 3, 4, 3, 2][digit]) + payload
  fields = [rest.size + 1] + rest.map(byte => Int(byte))
  "S{digit}" + digits(fields + [255 - fields.sum() % 256])
}
