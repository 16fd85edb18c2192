// Writes a flash's sectors as an Intel HEX or S-record file.
part proofs/flash_file

import ./contents { Contents }
import ./file_meaning {
  base_after, fields_of, is_ending, is_intact, is_one_line, is_whole, line_puts, lines_put,
}
import ./memory { byte_of }
import ./memory_map { Address, ErasableSector, erased, flash_size, is_protected, sector_at }
import ./records { Format, intel_line, s3_line }
import ./reflash { Replacement, is_in, is_plan_for, may_hold }

// Every sector's start and size is a multiple of this, so no record crosses a 64 KiB boundary.
const record_size = 32

spec fn sector_puts(sector: Replacement, address: Int, byte: u8) -> Bool {
  sector.bytes.get(address - sector.address) == byte
}

// Whether the file is whole, and has every byte of these sectors of the image, and nothing else.
pub spec fn is_file_of(file: [u8], sectors: [ErasableSector], image: [Contents]) -> Bool {
  is_whole(file.line_list()) and every address: Int {
    every byte: u8 {
      lines_put(file.line_list(), address, byte)
        == (0 <= address < flash_size
          and is_in(sectors, address)
          and byte == byte_of(image, address))
    }
  }
}

// A flasher erases only the sectors that a file touches, so even erased bytes are written out.
pub fn write(format: Format, sectors: [Replacement]) -> Text {
  claim is_whole(result.line_list())
  claim every address: Int {
    every byte: u8 {
      lines_put(result.line_list(), address, byte)
        == any sector in sectors { sector_puts(sector, address, byte) }
    }
  }

  var writer = Writer { format }
  proof fixed_lines_are_intact()
  if format is :srec { add_line(edit writer.text, "S0030000FC") }
  for sector in sectors { writer.add_sector(sector) }

  add_line(edit writer.text, if format is :srec { "S70500000000FA" } else { ":00000001FF" })
  writer.text
}

// `page` is the upper 16 bits that the last type 04 record gave.
type Writer { format: Format, text: Text = "", page: u16? = none }

fn Writer.add_sector(edit self, sector: Replacement) {
  proved require @is_open()
  claim @is_open()
  claim every address: Int {
    every byte: u8 {
      @puts(address, byte) == ((old self).puts(address, byte) or sector_puts(sector, address, byte))
    }
  }

  var at = 0
  while at < sector.bytes.size {
    invariant every address: Int {
      every byte: u8 {
        @puts(address, byte)
          == ((old self).puts(address, byte)
            or (address < sector.address + at and sector_puts(sector, address, byte)))
      }
    }

    @add_record(sector.address + at, sector.bytes[at..at + record_size])
    at += record_size
  }
}

fn Writer.add_record(edit self, start: Address, bytes: [u8]) {
  proved require @is_open()
  claim @is_open()
  claim every address: Int {
    every byte: u8 {
      @puts(address, byte) == ((old self).puts(address, byte) or bytes.get(address - start) == byte)
    }
  }

  match @format {
    :hex => {
      page = u16(start / 0x1_0000)
      if @page != page { add_line(edit @text, intel_line(4, 0, page.be_bytes())) }
      @page = page
      add_line(edit @text, intel_line(0, u16(start % 0x1_0000), bytes))
    }
    :srec => add_line(edit @text, s3_line(u32(start), bytes))
  }
}

fn add_line(edit text: Text, line: Str) {
  proved require ends_a_line(text) and is_one_line(line)
  claim ends_a_line(text) and text.line_list() == (old text).line_list() + [line.bytes]

  text.add(line)
  text.push('\n')
}

// Whether the file has a byte in the sector of `address`, so that a flasher erases that.
spec fn touches(file: [u8], address: Address) -> Bool {
  any other in sector_at(address).start..sector_at(address).end {
    any byte: u8 { lines_put(file.line_list(), other, byte) }
  }
}

// Whether `address` may hold `byte` once a flasher has written the file, if it had `held` before.
spec fn may_leave(file: [u8], address: Address, held: u8, byte: u8) -> Bool {
  if any given: u8 { lines_put(file.line_list(), address, given) } {
    lines_put(file.line_list(), address, byte)
  } else {
    byte == if touches(file, address) { erased } else { held }
  }
}

// `sectors` are those of a flash from the recorded image `from` to the image `to`.
pub proof fn file_gives_image(
  file: [u8],
  sectors: [ErasableSector],
  from: [Contents],
  to: [Contents],
  unsure: [ErasableSector],
  address: Address,
  held: u8,
) {
  require is_plan_for(sectors, from, to, unsure), is_file_of(file, sectors, to)

  claim not (touches(file, address) and is_protected(address))
  claim if may_hold(from, unsure, address, held) {
    every byte: u8 {
      may_leave(file, address, held, byte) == (byte == byte_of(to, address))
    }
  }

  prove touches(file, address) == is_in(sectors, address) by {
    prove lines_put(file.line_list(), address, byte_of(to, address)) == is_in(sectors, address)
  }
}
