// What several routes' requests and responses have in common.
import server/http

// An address as people write it, such as "0x1e0000". It needn't be in the controller's flash.
pub data HexAddress { value: u32 }

pub fn hex(address: Int) -> HexAddress { HexAddress { value: u32(address) } }

pub HexAddress is Shown {
  fn text(self) -> Text { "0x{Int(@value).hex(6)}" }
}

pub HexAddress is FromText {
  misfit = `must be a 32-bit address in hexadecimal, such as "0x1e0000"`

  fn read(text: Str) -> HexAddress? {
    digits = try text.strip_prefix("0x")
    HexAddress { value: try u32.of(try digits.parse_digits(16)) }
  }
}

type PageSize = Int where 1 <= it <= 200

// Which part of a list to send. `from` is the `next` of the page before.
pub data Paging is http.Query { from: Text = "", limit: PageSize = 50 }
