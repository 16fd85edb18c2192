test "an address reads back" (address: HexAddress) {
  expect HexAddress.read("{address}") == address
}

expect "{hex(0x1000)}" == "0x001000"
expect HexAddress.read("0x1E0000") == hex(0x1E_0000)

test "anything but a hexadecimal address is refused" {
  expect HexAddress.read(each("", "0x", "4096", "0x-1", "0x+1", "0x1g", " 0x1", "0x100000000"))
    is none
}
