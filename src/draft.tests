import ./contents { Reason }

test "touching segments are joined in any order, and neither a gap nor a 0xFF is lost" {
  var draft = Draft(:tuning)
  expect draft.runs(0) == some([])
  draft.add(Segment { address: 0x1E_0002, bytes: [0xFF] })
  draft.add(Segment { address: 0x1E_0004, bytes: [0] })
  draft.add(Segment { address: 0x1E_0000, bytes: [1, 2] })
  expect draft.runs(2) == some([
    Segment { address: 0x1E_0000, bytes: [1, 2, 0xFF] },
    Segment { address: 0x1E_0004, bytes: [0] },
  ])

  expect draft.runs(1) is none
}

test "a run may end where its area does" {
  var draft = Draft(:startup)
  last = Segment { address: 0x1_FFFE, bytes: [1, 2] }
  draft.add(last)
  expect draft.runs(1) == some([last])
}

test "a segment is refused for its area, then for a protected address, and then for an overlap" {
  var draft = Draft(:tuning)
  draft.add(Segment { address: 0x1F_FEFF, bytes: [0] })
  for (size, reason) in [
    (0x103, Reason.outside_area),
    (3, :protected(:serial_and_keys)),
    (2, :overlaps_itself),
  ] {
    refused = Misfit { address: 0x1F_FEFE, reason }
    expect draft.add(Segment {
      address: 0x1F_FEFE,
      bytes: List.filled(size, u8(0)),
    }) fails (refused)
  }

  expect draft.runs(1) == some([Segment { address: 0x1F_FEFF, bytes: [0] }])
}
