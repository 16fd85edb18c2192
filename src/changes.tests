import ./memory_map { flash_size }

// That's the most that the store keeps of a response when memory or the disk is short.
test "the largest receipt fits in 2,000 bytes" {
  name = "n".repeat(64)
  sectors = List
    .filled_by(flash_size / 0x1000, i => i * 0x1000)
    .filter_map(address => ErasableSector.of(address))
  receipt = FlashReceipt { bench: name, revision: name, from: name, to: name, sectors }
  expect sectors.size == 52 and json.encode(receipt).size <= 2000
}
