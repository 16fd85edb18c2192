// What scenes expect of replies, and what a bench would do with the sectors in one.
import codec
import server/scenarios { Reply }
import ../file_model { reading_of }
import ../flash_model { sector_around }

pub fn expect_conflict(refused: Reply, error: Str) {
  expect refused.status() == 409 and refused.text_at("error") == error
}

pub fn expect_same(again: Reply, first: Reply) {
  expect (again.status(), again.body) == (first.status(), first.body)
}

// Expects just these 4 KiB sectors. Each is an address and a first byte, and the rest is erased.
pub fn expect_sectors(served: Reply, sectors: [(Str, u8)]) {
  expect served.int_at("sectors.size") == sectors.size
  for i, (address, first) in sectors {
    expect served.text_at("sectors.{i}.address") == address
    expect served.text_at("sectors.{i}.data") == codec.base64([first] + List.filled(4095, u8(0xFF)))
  }
}

// Each served sector's address and bytes.
pub fn sectors_of(change: Reply) -> List<(Int, List<u8>)> {
  List.filled_by(change.int_at("sectors.size"), i => {
    address =
      change.text_at("sectors.{i}.address")[2..].parse_digits(16) else panic("not hexadecimal")
    bytes = codec.from_base64(change.text_at("sectors.{i}.data")) else panic("not base64")
    expect bytes.size == change.int_at("sectors.{i}.size")
    (Int(address), bytes)
  })
}

// The sectors of a flash's file, in the form that `sectors_of` gives. A byte that the file leaves
// out of a sector fails the test.
pub fn sectors_in(file: Reply) -> List<(Int, List<u8>)> {
  reading = reading_of(file.body)
  expect file.status() == 200 and reading.fault is none and reading.has_ending
  reading.given.chunks_by(given => sector_around(given.address)).map(records => {
    (start, size) = sector_around(records[0].address)
    expect records.map(given => given.address) == List.filled_by(size / 32, i => start + 32 * i)
    (start, records.flat_map(given => given.bytes))
  })
}

// Does what a bench would with a served change.
pub fn apply(take held: List<u8>, change: Reply) -> List<u8> {
  for (address, bytes) in sectors_of(change) {
    held[address..address + bytes.size].copy_from(bytes)
  }

  held
}

// Does what a flasher would. It erases each sector that the file touches, and then writes the file.
pub fn apply_file(take held: List<u8>, file: Reply) -> List<u8> {
  records = reading_of(file.body).given
  touched = records.flat_map(given => {
    [sector_around(given.address), sector_around(given.address + given.bytes.size - 1)]
  })

  for (start, size) in Set.of(touched) {
    expect start != 0 and start + size != 2 << 20  // Those sectors have the protected addresses.
    held[start..start + size].fill(0xFF)
  }

  for given in records {
    for i, byte in given.bytes { held[given.address + i] &= byte }
  }

  held
}
