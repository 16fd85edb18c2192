// Combining pieces into images, and the reports on them.
import codec
import sha256
import server/scenarios { kill, start }
import ../main { with_server }
import ./replies { expect_conflict }
import ./requests { compose, sign_up, upload }
import ./samples { set_up_rig }

with scenarios

test "an image holds its pieces, and reports their suppliers and overlaps" {
  with_server(() => {
    (abs, tuners) = (sign_up("abs"), sign_up("tuners"))
    _ = upload(abs, "defaults", "tuning", [(0x1E_0000, "abcd")])
    _ = upload(abs, "boot", "startup", [(0x1000, "go")])
    _ = upload(tuners, "custom", "tuning", [(0x1E_0002, "cdef")])
    made = compose(tuners, "v1", ["custom", "defaults", "boot"])
    expect made.status() == 201 and made.text_at("composed_by") == "tuners"
    expect made.int_at("ranges.size") == 3 and made.int_at("overlaps.size") == 1
    expect made.json_at("ranges.0")
      == `{"address":"0x001000","size":2,"piece":"boot","supplier":"abs"}`
    expect made.json_at("ranges.2")
      == `{"address":"0x1e0002","size":4,"piece":"custom","supplier":"tuners"}`
    expect made.text_at("overlaps.0.address") == "0x1e0002" and made.int_at("overlaps.0.size") == 2
    expect made.json_at("overlaps.0.sources")
      == `[{"piece":"defaults","supplier":"abs"},{"piece":"custom","supplier":"tuners"}]`
    expect made.json_at("overlaps.0.conflict") == "null"

    kill()
    start([])
    expect abs.get("/images/v1").body == made.body
    expect abs.get("/images").text_at("images.0.name") == "v1"
    expect_conflict(compose(abs, "v1", ["boot"]), "name_taken")

    var expected = List.filled(2 << 20, u8(0xFF))
    expected[0x1000..0x1002].copy_from("go")
    expected[0x1E_0000..0x1E_0006].copy_from("abcdef")
    expect abs.get("/images/v1/memory").bytes() == expected
    expect made.text_at("sha256") == codec.hex(sha256.sha256(expected))
  })
}

test "pieces that disagree aren't combined, and the refusal says where" {
  with_server(() => {
    (abs, tuners) = (sign_up("abs"), sign_up("tuners"))
    _ = upload(abs, "defaults", "tuning", [(0x1E_0000, "abcd")])
    _ = upload(tuners, "custom", "tuning", [(0x1E_0002, "cXef")])
    refused = compose(abs, "v1", ["custom", "defaults"])
    expect_conflict(refused, "conflicting_pieces")
    expect refused.text_at("overlaps.0.sources.1.supplier") == "tuners"
    expect refused.json_at("overlaps.0.conflict") == `{"address":"0x1e0003","bytes":[100,88]}`
    expect abs.get("/images/v1").status() == 404 and abs.get("/images/v1/memory").status() == 404
  })
}

test "an image names 1 to 64 stored pieces, once each" {
  with_server(() => {
    abs = sign_up("abs")
    _ = upload(abs, "boot", "startup", [(0x1000, "go")])
    unknown = compose(abs, "v1", ["boot", "other"])
    expect unknown.text_at("error") == "unknown_piece" and unknown.text_at("field") == "pieces[1]"
    expect compose(abs, "v1", ["boot", "boot"]).text_at("error") == "repeated_piece"
    expect compose(abs, "v1", []).status() == 400
    expect compose(abs, "v1", List.filled_by(65, i => "p{i}")).status() == 400
  })
}

test "a composition is refused for its first bad piece, or a conflict, before a taken name" {
  with_server(() => {
    abs = sign_up("abs")
    _ = set_up_rig(sign_up("lab"), ["summer", "winter", "frost"])
    expect_conflict(compose(abs, "summer", ["summer", "winter"]), "conflicting_pieces")
    repeated = compose(abs, "summer", ["ice", "ice", "none"])
    expect repeated.text_at("error") == "repeated_piece"
      and repeated.text_at("field") == "pieces[1]"
    unknown = compose(abs, "summer", ["none", "ice", "ice"])
    expect unknown.text_at("error") == "unknown_piece" and unknown.text_at("field") == "pieces[0]"
  })
}
