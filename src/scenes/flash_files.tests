// Fetching an open flash as an Intel HEX or S-record file.
import codec
import sha256
import server/scenarios { kill, start }
import ../main { with_server }
import ./replies { expect_conflict, sectors_in }
import ./requests { confirm, fetch_file, open_flash, register, sign_up, take_over }
import ./samples { set_up_rig }

with scenarios

test "a flash's file has its sectors in full, is the same after a crash, and changes nothing" {
  with_server(() => {
    abs = sign_up("abs")
    _ = set_up_rig(abs, ["five", "file-a"])
    revision = open_flash(abs, "file-a")
    bench = abs.get("/benches/rig")
    for _ in 0..2 {
      for (format, size, hash) in [
        ("hex", 19_484, "1f6120599911f284f1addf821d84a9727bdc424454c54dbe32df303ae1495389"),
        ("srec", 20_250, "26f4bb6a8d83f67cdb51b8bc77300604f1753bdd416c05d39ef461a9bfa330a8"),
      ] {
        file = fetch_file(abs, revision, format)
        expect file.status() == 200 and file.header("content-type") == "text/plain; charset=utf-8"
        expect file.header("cache-control").contains("no-store")
        expect file.body.lines().size == 258 and file.body.size == size
        expect codec.hex(sha256.sha256(file.body)) == hash
      }

      lines = fetch_file(abs, revision, "hex").body.lines()
      expect lines[0] == ":02000004001EDC" and lines[256] == ":201FE000{"FF".repeat(32)}01"
      expect abs.get("/benches/rig").body == bench.body
      kill()
      start([])
    }
  })
}

test "a flash's file goes only to its team while it's open, and has the unsure sectors" {
  with_server(() => {
    (abs, esc) = (sign_up("abs"), sign_up("esc"))
    _ = set_up_rig(abs, ["five", "file-a"])
    first = open_flash(abs, "file-a")
    format = each("hex", "srec")
    expect_conflict(fetch_file(esc, first, format), "not_served")

    second = take_over(esc, "five").text_at("revision")
    expect_conflict(fetch_file(abs, first, format), "stale_revision")
    expect_conflict(fetch_file(abs, second, format), "not_served")
    blank = List.filled(4096, u8(0xFF))
    expect sectors_in(fetch_file(esc, second, format))
      == [(0x1E_0000, blank), (0x1E_1000, [u8(5)] + blank[1..])]

    third = confirm(esc, "five", second).text_at("revision")
    expect_conflict(fetch_file(esc, second, format), "stale_revision")
    expect_conflict(fetch_file(esc, third, format), "not_served")

    fourth = open_flash(esc, "five")
    expect fetch_file(esc, fourth, "hex").body == ":00000001FF\n"
    expect fetch_file(esc, fourth, "srec").body == "S0030000FC\nS70500000000FA\n"
  })
}

test "a flash's file needs a revision and a format, and then a bench" {
  with_server(() => {
    abs = sign_up("abs")
    _ = set_up_rig(abs, ["five", "file-a"])
    revision = open_flash(abs, "file-a")
    for query in [
      "format=hex",
      "revision={revision}",
      "revision=1&format=",
      "revision=1&format=HEX",
    ] {
      for bench in ["rig", "other"] {
        expect abs.get("/benches/{bench}/flash/file?{query}").status() == 400
      }
    }

    expect abs.delete("/benches/rig").status() == 204
    expect fetch_file(abs, revision, "hex").status() == 404
    _ = register(abs, "rig", "five")
    expect_conflict(fetch_file(abs, revision, "hex"), "stale_revision")
  })
}
