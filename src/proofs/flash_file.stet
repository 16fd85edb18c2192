// The terms and the lemma that the proofs in flash_file.stet use along the way.
part of flash_file

spec fn Writer.puts(self, address: Int, byte: u8) -> Bool {
  lines_put(@text.line_list(), address, byte)
}

// Whether the text is a sound start of a file, to which records can be added.
spec fn Writer.is_open(self) -> Bool {
  ends_a_line(@text)
    and every line in @text.line_list() { is_intact(line) and not is_ending(line) }
    and base_after(@text.line_list()) == Int(@page else 0) * 0x1_0000
    and (@format is :hex or @page is none)
}

spec fn ends_a_line(text: [u8]) -> Bool { text.size == 0 or text[text.size - 1] == '\n' }

proof fn fixed_lines_are_intact() {
  claim is_intact(":00000001FF") and fields_of(":00000001FF") == [0, 0, 0, 1, 0xFF]
  claim is_intact("S0030000FC") and is_intact("S70500000000FA")
}
