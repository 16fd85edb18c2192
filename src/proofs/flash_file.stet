// The terms and the lemmas that the proofs in flash_file.stet use along the way.
part of flash_file

spec fn Writer.puts(self, address: Int, byte: u8) -> Bool {
  lines_put(@text.line_list(), address, byte)
}

// Whether the text is a sound start of a file, to which records can be added.
spec fn Writer.is_open(self) -> Bool {
  ends_a_line(@text)
    and every line in @text.line_list() { is_intact(line) and not is_ending(line) }
    and base_after(@text.line_list()) == Int(@page else 0) * 0x1_0000
    and (@format is :hex or @page is none)
}

spec fn ends_a_line(text: [u8]) -> Bool { text.size == 0 or text[text.size - 1] == '\n' }

proof fn line_is_added(text: [u8], line: [u8]) {
  require ends_a_line(text), is_one_line(line)
  decreases text.size
  claim (text + line + ['\n']).line_list() == text.line_list() + [line]

  whole = text + line + ['\n']
  if text.size > 0 {
    end = text.find_or_end('\n')
    prove whole.find_or_end('\n') == end
    prove whole[end + 1..] == text[end + 1..] + line + ['\n']
    line_is_added(text[end + 1..], line)
  } else {
    prove whole.find_or_end('\n') == line.size
  }
}

proof fn header_is_intact() {
  claim is_intact("S0030000FC")

  prove fields_of("S0030000FC") == [3, 0, 0, 0xFC]
}

proof fn endings_are_intact() {
  claim is_intact(":00000001FF") and fields_of(":00000001FF") == [0, 0, 0, 1, 0xFF]
  claim is_intact("S70500000000FA")

  prove fields_of(":00000001FF") == [0, 0, 0, 1, 0xFF]
  prove fields_of("S70500000000FA") == [5, 0, 0, 0, 0, 0xFA]
}
