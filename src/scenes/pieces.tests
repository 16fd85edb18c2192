// The memory map, and pieces that are uploaded as JSON.
import codec
import server/scenarios { kill, start }
import ../main { with_server }
import ./replies { expect_conflict }
import ./requests { sign_up, upload }

with scenarios

test "the map lists each area and protected range" {
  with_server(() => {
    map = sign_up("lab").get("/map")
    expect map.int_at("size") == 2 << 20 and map.int_at("areas.size") == 3
    expect map.json_at("areas.2")
      == `{"kind":"tuning","address":"0x1e0000","size":131072,"sector_size":4096}`
    expect map.json_at("protected.1")
      == `{"name":"serial_and_keys","address":"0x1fff00","size":256}`
  })
}

test "a piece survives a crash, shows its supplier to other teams, and can't be replaced" {
  with_server(() => {
    (abs, lab) = (sign_up("abs"), sign_up("lab"))
    expect upload(abs, "boot", "startup", [(0x2000, "def"), (0x1000, "abc")]).status() == 201
    kill()
    start([])
    expect_conflict(upload(each(abs, lab), "boot", "startup", [(0x1000, "x")]), "name_taken")

    piece = lab.get("/pieces/boot")
    expect piece.text_at("supplier") == "abs" and piece.int_at("size") == 6
    expect piece.json_at("segments")
      == `[{"address":"0x001000","data":"YWJj"},{"address":"0x002000","data":"ZGVm"}]`
    expect lab.get("/pieces/other").status() == 404
  })
}

test "a piece that doesn't fit the map is refused, and isn't stored" {
  with_server(() => {
    abs = sign_up("abs")
    outside = upload(abs, "p", "startup", [(0x1000, "a"), (0x1_FFFF, "ab")])
    expect outside.status() == 422 and outside.text_at("error") == "outside_area"
    expect outside.text_at("message")
      == "The segment at 0x01ffff isn't within the startup area, 0x000000 to 0x01ffff."
    expect upload(abs, "p", "startup", [(0xFFF, "a")]).text_at("error") == "protected_address"
    expect upload(abs, "p", "startup", [(0x1000, "")]).text_at("error") == "empty_segment"
    expect upload(abs, "p", "startup", [(0x1000, "aa"), (0x1001, "a")]).text_at("error")
      == "overlapping_segments"
    expect upload(abs, "p", "startup", []).status() == 400
    expect upload(abs, "p", "startup", List.filled_by(1025, i => (0x1000 + i, "a"))).status() == 400
    expect upload(abs, "p", "firmware", [(0x1000, "a")]).text_at("field") == "kind"
    expect upload(abs, "P!", "startup", [(0x1000, "a")]).text_at("field") == "name"
    expect abs.get("/pieces").int_at("pieces.size") == 0
  })
}

// PHP and Swift write JSON like this, and 0xFF is all slashes in base64.
test "a program that's padded with 0xFF is accepted when its slashes are escaped" {
  set_time_limit(120s)
  with_server(() => {
    data = codec.base64(List.filled(0x1C_0000, u8(0xFF))).replace("/", `\/`)
    body = `{"name":"p","kind":"program","segments":[{"address":"0x20000","data":"` + data + `"}]}`
    stored = sign_up("abs").post("/pieces", body)
    expect stored.status() == 201 and stored.int_at("size") == 0x1C_0000
  })
}

test "pieces are listed by name, in pages" {
  with_server(() => {
    abs = sign_up("abs")
    for name in ["c", "a", "b"] { _ = upload(abs, name, "startup", [(0x1000, "a")]) }
    first = abs.get("/pieces?limit=2")
    expect first.int_at("pieces.size") == 2 and first.text_at("pieces.0.name") == "a"
    rest = abs.get("/pieces?from={first.text_at("next")}")
    expect rest.text_at("pieces.0.name") == "c" and rest.json_at("next") == "null"
  })
}
