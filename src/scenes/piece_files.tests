// Pieces that are uploaded as Intel HEX or S-record files.
import json
import server/scenarios { TestClient }
import ../main { with_server }
import ../sample_files { file_a, file_b, file_of, s_record, without_line }
import ./replies { expect_conflict }
import ./requests { compose, sign_up, upload, upload_file, with_key }

with scenarios

// Expects this refusal, with no other fields than those given, and that nothing is stored.
fn expect_refused(
  team: TestClient,
  lines: [Text],
  error: Str,
  line: Int? = none,
  address: Str? = none,
  kind: Str = "tuning",
) {
  refused = upload_file(team, "p", file_of(lines), kind)
  expect refused.status() == 422 and refused.text_at("error") == error
  expect not refused.text_at("message").is_empty()
  body = json.parse(refused.body)
  expect body.at("line").opt_int() == line
  expect body.at("address").opt_text() == address
  expect team.get("/pieces/p").status() == 404
}

test "a file in either format is stored as an ordinary piece" {
  with_server(() => {
    abs = sign_up("abs")
    for (name, file) in [
      ("a", file_of(file_a)),
      ("b", file_of(file_b)),
      ("loose", file_a.join("\r\n").lower_ascii()),
      ("uncounted", file_of(without_line(file_b, 5))),
      ("unended", file_of(without_line(file_b, 6))),
    ] {
      stored = upload_file(abs, name, file)
      expect stored.status() == 201 and stored.int_at("size") == 5
      expect stored.text_at("name") == name and stored.text_at("kind") == "tuning"
      expect stored.text_at("supplier") == "abs"
      expect abs.get("/pieces/{name}").json_at("segments")
        == `[{"address":"0x1e0000","data":"AQIDBA=="},{"address":"0x1e1000","data":"/w=="}]`
    }

    _ = upload(abs, "json", "tuning", [(0x1E_0000, [1, 2, 3, 4]), (0x1E_1000, [0xFF])])
    expect compose(abs, "all", ["a", "b", "json"]).text_at("sha256")
      == compose(abs, "one", ["a"]).text_at("sha256")
    _ = upload(abs, "five", "tuning", [(0x1E_1000, [5])])
    expect_conflict(compose(abs, "mixed", ["a", "five"]), "conflicting_pieces")
  })
}

test "a faulty file is refused for its first faulty line, and its name stays free" {
  with_server(() => {
    abs = sign_up("abs")
    expect_refused(abs, ["", file_a[0], ":020002000304F0"] + file_a[2..], "bad_checksum", 3)
    expect_refused(abs, file_a + file_a, "bad_record", 7)
    expect_refused(abs, without_line(file_b, 3), "bad_record", 4)
    expect_refused(abs, [":02000004001EDC", "S2061E00000102D8", ":00000001FF"], "bad_record", 2)
    for lines in [file_a[..5], file_b[..4], []] { expect_refused(abs, lines, "incomplete_file") }
    expect_refused(abs, [":00000001FF"], "no_data")
    expect upload_file(abs, "p", file_of(file_a)).status() == 201
  })
}

test "a record that doesn't fit is refused with its line and its address" {
  with_server(() => {
    abs = sign_up("abs")
    expect_refused(abs, file_a, "outside_area", 2, "0x1e0002", "program")
    twice = file_a[..3] + [":0100010002FC"] + file_a[3..]
    expect_refused(abs, twice, "overlapping_segments", 4, "0x1e0001")
    loader: List<Text> = ["S1050FFFFFFFEE", "S9030000FC"]
    expect_refused(abs, loader, "protected_address", 1, "0x000fff", "startup")
  })
}

test "a file may have 1,024 runs, which are counted once it's all been read" {
  with_server(() => {
    abs = sign_up("abs")
    dots = List.filled_by(1025, i => s_record(2, 0x1E_0000 + 2 * i, [1]))
    end = s_record(8, 0, [])
    expect_refused(abs, dots + [end], "too_many_segments")
    expect_refused(abs, dots, "incomplete_file")
    expect_refused(abs, dots + [end, end], "bad_record", 1027)

    joined = dots + [s_record(2, 0x1E_0001, [2])]
    for (name, lines) in [("most", dots[..1024]), ("joined", joined[..])] {
      expect upload_file(abs, name, file_of(lines + [end])).status() == 201
      expect abs.get("/pieces/{name}").int_at("segments.size") == 1024
    }
  })
}

test "a file's name and kind are checked first, and whether the name is taken last" {
  with_server(() => {
    abs = sign_up("abs")
    for name in ["P!", "-p", "p".repeat(65)] {
      refused = upload_file(abs, name, "junk")
      expect refused.status() == 400
      expect refused.body == upload(abs, name, "tuning", [(0x1E_0000, "a")]).body
    }

    for refused in [upload_file(abs, "p", "junk", "firmware"), abs.post("/pieces/p/file", "junk")] {
      expect refused.status() == 400 and refused.text_at("field") == "kind"
    }

    _ = upload(abs, "p", "tuning", [(0x1E_0000, "a")])
    expect upload_file(abs, "p", ":00000001FF").text_at("error") == "no_data"
    expect_conflict(upload_file(abs, "p", file_of(file_a)), "name_taken")
  })
}

test "a file is taken whatever its content type" {
  with_server(() => {
    abs = sign_up("abs")
    for i, content_type in [
      "application/json",
      "application/x-www-form-urlencoded",
      "multipart/mixed",
      "text/plain; charset=utf-16",
      "application/octet-stream",
      "nonsense",
      "",
    ] {
      team = with_key(abs.with_header("content-type", content_type), "{i}")
      first = upload_file(team, "p{i}", file_of(file_a))
      expect first.status() == 201 and upload_file(team, "p{i}", file_of(file_a)).body == first.body
      expect upload_file(team, "other", [0xFF, 0xFE]).text_at("error") == "bad_record"
      expect_conflict(upload_file(team, "p{i}", file_of(file_b)), "key_reused")
    }
  })
}

// Intel HEX's two kinds of base.

// This puts 01 02 at offset 0.
const data_line = ":020000000102FB"
const end_line = ":00000001FF"

test "a record carries on past offset 0xFFFF, except under a type 02 base" {
  with_server(() => {
    abs = sign_up("abs")
    lines: List<Text> = [
      ":020000022000DC", ":01000000AA55", ":020000020000FC", ":020000040003F7", ":02FFFF00BBCC79",
      ":00000001FF",
    ]
    expect_refused(abs, lines[..1] + lines[4..], "bad_record", 2, kind: "program")
    expect upload_file(abs, "p", file_of(lines), "program").status() == 201
    expect abs.get("/pieces/p").json_at("segments")
      == `[{"address":"0x020000","data":"qg=="},{"address":"0x03ffff","data":"u8w="}]`
  })
}

test "data under one kind of base is refused unless the other kind is zero" {
  with_server(() => {
    abs = sign_up("abs")
    (linear, segment) = (":020000040002F8", ":020000024000BC")
    for (first, second) in [(linear, segment), (segment, linear), (linear, ":020000020000FC")] {
      expect_refused(abs, [first, second, data_line, end_line], "bad_record", 3, kind: "program")
    }

    late: List<Text> = [":02000002F0000C", data_line, ":020000040010EA", data_line, end_line]
    expect_refused(abs, late, "bad_record", 4, kind: "program")
    expect upload_file(abs, "p", file_of(late), "program")
      .text_at("message")
      .contains("tools disagree")
    damaged: List<Text> = [linear, segment, ":020000000102FC", end_line]
    expect_refused(abs, damaged, "bad_checksum", 3, kind: "program")
  })
}

test "a file may have both kinds of base, if one is zero wherever it has bytes" {
  with_server(() => {
    abs = sign_up("abs")
    files: List<(List<Text>, List<Text>)> = [
      (
        [":02000002F0000C", data_line, ":020000020000FC", ":020000040010EA", data_line],
        ["0x0f0000", "0x100000"],
      ),
      ([":020000040000FA", ":020000024000BC", data_line], ["0x040000"]),
      ([":020000024000BC", data_line, ":020000040002F8", ":0000000000"], ["0x040000"]),
    ]

    for i, (lines, addresses) in files {
      expect upload_file(abs, "p{i}", file_of(lines + [end_line]), "program").status() == 201
      segments = addresses.map(at => json.object().put("address", at).put("data", "AQI=").finish())
      expect abs.get("/pieces/p{i}").json_at("segments") == "[{segments.join(",")}]"
    }
  })
}
