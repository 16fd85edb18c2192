// Writes a flash's sectors as an Intel HEX or S-record file.
import ./records { Format, intel_line, s3_line }
import ./reflash { Replacement }

// Every sector's start and size is a multiple of this, so no record crosses a 64 KiB boundary.
const record_size = 32

// A flasher erases only the sectors that a file touches, so even erased bytes are written out.
pub fn write(format: Format, sectors: [Replacement]) -> Text {
  var text = if format is :srec { "S0030000FC\n" } else { "" }, upper: u16? = none
  for sector in sectors {
    for at in 0..sector.bytes.size by record_size {
      (address, bytes) = (sector.address + at, sector.bytes[at..at + record_size])
      match format {
        :hex => {
          page = u16(address / 0x1_0000)
          if upper != page { text.add("{intel_line(4, 0, page.be_bytes())}\n") }
          upper = page
          text.add("{intel_line(0, u16(address % 0x1_0000), bytes)}\n")
        }
        :srec => text.add("{s3_line(u32(address), bytes)}\n")
      }
    }
  }

  text + if format is :srec { "S70500000000FA\n" } else { ":00000001FF\n" }
}
