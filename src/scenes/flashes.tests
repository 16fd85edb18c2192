// Previewing a change, flashing it and confirming it.
import server/scenarios { kill, start, wait }
import ../main { with_server }
import ./replies { apply, expect_conflict, expect_sectors }
import ./requests {
  cancel, compose, confirm, fetch_file, flash, open_flash, preview, register, sign_up, take_over,
  upload,
}
import ./samples { set_up_rig }

with scenarios

test "a bench gets just the sector that changed, and its record moves once that's confirmed" {
  with_server(() => {
    (lab, tuners) = (sign_up("lab"), sign_up("tuners"))
    _ = set_up_rig(lab, ["road", "track"])
    change = flash(tuners, "track")
    revision = lab.get("/benches/rig").text_at("revision")
    expect change.text_at("from") == "road" and change.text_at("to") == "track"
    expect change.text_at("revision") == revision and change.int_at("sectors.size") == 1
    expect change.text_at("sectors.0.address") == "0x1e0000"
      and change.int_at("sectors.0.size") == 4096
    expect apply(lab.get("/images/road/memory").bytes(), change)
      == lab.get("/images/track/memory").bytes()
    expect lab.get("/benches/rig").text_at("image") == "road"

    expect confirm(tuners, "track", revision).status() == 200
    kill()
    start([])
    bench = lab.get("/benches/rig")
    expect bench.text_at("image") == "track" and bench.text_at("revision") != revision
    expect bench.text_at("recorded_by") == "tuners" and bench.text_at("registered_by") == "lab"
    expect lab.get("/benches/rig/change?image=track").int_at("sectors.size") == 0
  })
}

test "a blank bench gets every sector that the image uses" {
  with_server(() => {
    lab = sign_up("lab")
    _ = set_up_rig(lab, ["road"])
    _ = lab.post("/benches", `{"name":"new","image":null}`)
    expect lab.get("/benches/new/change?image=road").json_at("from") == "null"
    change = lab.post("/benches/new/flash", `{"image":"road"}`)
    expect change.json_at("from") == "null" and change.int_at("sectors.size") == 3
    expect apply(List.filled(2 << 20, u8(0xFF)), change) == lab.get("/images/road/memory").bytes()
  })
}

test "a flash opens under a new revision, even with no sectors, and leaves the record as it was" {
  with_server(() => {
    (abs, esc) = (sign_up("abs"), sign_up("esc"))
    _ = set_up_rig(abs, ["base"])
    before = abs.get("/benches/rig")
    expect before.json_at("flashing") == "null"

    wait(1h)
    revision = open_flash(esc, "base")
    expect revision != before.text_at("revision")
    wait(480h)
    bench = abs.get("/benches/rig")
    expect bench.text_at("revision") == revision
    expect bench.text_at("flashing.team") == "esc" and bench.text_at("flashing.image") == "base"
    expect bench.text_at("flashing.started_at").starts_with("2027-03-01T10:00")
    for field in ["image", "recorded_by", "recorded_at"] {
      expect bench.text_at(field) == before.text_at(field)
    }

    expect abs.get("/benches").json_at("benches.0") == bench.body
    expect confirm(esc, "base", revision).json_at("flashing") == "null"
  })
}

// Refusals.

test "a change needs a stored bench and image" {
  with_server(() => {
    lab = sign_up("lab")
    revision = set_up_rig(lab, ["road", "track"]).text_at("revision")
    expect lab.get("/benches/other/change?image=track").status() == 404
    expect lab.get("/benches/rig/change?image=other").text_at("error") == "unknown_image"
    expect lab.get("/benches/rig/change").status() == 400
    expect lab.post("/benches/other/flash", `{"image":"other"}`).status() == 404
    expect flash(lab, "other").text_at("error") == "unknown_image"
    expect lab.post("/benches/rig/flash", `{}`).status() == 400
    expect confirm(lab, "other", revision).text_at("error") == "unknown_image"
  })
}

test "a change that would erase a protected address is neither served nor recorded" {
  with_server(() => {
    lab = sign_up("lab")
    revision = set_up_rig(lab, ["road", "rekeyed"]).text_at("revision")
    for refused in [
      lab.get("/benches/rig/change?image=rekeyed"),
      flash(lab, "rekeyed"),
      confirm(lab, "rekeyed", revision),
    ] {
      expect_conflict(refused, "erases_protected")
      expect refused.text_at("sector") == "0x1ff000"
        and refused.text_at("protected") == "serial_and_keys"
    }

    expect lab.get("/benches/rig").text_at("revision") == revision
  })
}

test "a change that was never served can't be confirmed" {
  with_server(() => {
    (abs, esc) = (sign_up("abs"), sign_up("esc"))
    _ = set_up_rig(abs, ["base", "wet", "snow"])
    previewed = preview(abs, "wet")
    expect previewed.json_at("sectors") == `[{"address":"0x1e0000","size":4096}]`
    expect_conflict(confirm(abs, "wet", previewed.text_at("revision")), "not_served")

    revision = open_flash(abs, "wet")
    expect_conflict(confirm(esc, "wet", revision), "not_served")
    expect_conflict(confirm(abs, "snow", revision), "not_served")
    expect abs.get("/benches/rig").text_at("image") == "base"
    expect confirm(abs, "wet", revision).status() == 200
  })
}

test "not_served speaks of the image only to a confirmation" {
  with_server(() => {
    (abs, esc) = (sign_up("abs"), sign_up("esc"))
    _ = set_up_rig(sign_up("lab"), ["summer", "winter", "frost"])
    revision = open_flash(abs, "winter")
    for (refused, message) in [
      (
        confirm(esc, "winter", revision),
        "Your team has no open flash of that image on this bench.",
      ),
      (cancel(esc, revision), "Your team has no open flash on this bench."),
      (fetch_file(esc, revision, "hex"), "Your team has no open flash on this bench."),
    ] {
      expect_conflict(refused, "not_served")
      expect refused.text_at("message") == message
    }
  })
}

test "an old revision is refused, even if the bench is back on its image or was registered again" {
  with_server(() => {
    lab = sign_up("lab")
    _ = set_up_rig(lab, ["road", "track"])
    first = open_flash(lab, "track")
    expect confirm(lab, "track", first).status() == 200
    expect confirm(lab, "road", open_flash(lab, "road")).status() == 200
    expect_conflict(confirm(lab, "track", first), "stale_revision")

    _ = lab.delete("/benches/rig")
    expect register(lab, "rig", "road").status() == 201
    expect_conflict(confirm(lab, "track", first), "stale_revision")
  })
}

test "another team's flash is refused while one is open, and a refusal changes nothing" {
  with_server(() => {
    (abs, esc) = (sign_up("abs"), sign_up("esc"))
    _ = set_up_rig(abs, ["base", "wet", "snow"])
    _ = upload(abs, "last", "tuning", [(0x1F_F000, [0])])
    _ = compose(abs, "last", ["last"])
    revision = open_flash(abs, "wet")
    bench = abs.get("/benches/rig")

    expect flash(esc, "other").text_at("error") == "unknown_image"
    for busy in [
      flash(esc, "last"),
      flash(esc, "wet"),
      esc.post("/benches/rig/flash", `{"image":"snow","take_over":false}`),
    ] {
      expect_conflict(busy, "bench_busy")
      expect busy.text_at("team") == "abs"
    }

    expect_conflict(take_over(esc, "last"), "erases_protected")
    expect_conflict(flash(abs, "last"), "erases_protected")
    expect preview(esc, "snow").text_at("revision") == revision
    expect abs.get("/benches/rig").body == bench.body
    expect confirm(abs, "wet", revision).status() == 200
    expect flash(esc, "snow").status() == 200
  })
}

// Flashes that are never confirmed.

test "a flash that's cut short is undone by the next, even after a crash" {
  with_server(() => {
    abs = sign_up("abs")
    _ = set_up_rig(abs, ["base", "wet"])
    wet = flash(abs, "wet")
    expect_sectors(wet, [("0x1e0000", 2)])
    kill()
    start([])
    bench = abs.get("/benches/rig")
    expect bench.text_at("image") == "base"
    expect bench.text_at("flashing.team") == "abs" and bench.text_at("flashing.image") == "wet"
    expect bench.json_at("unsure") == `["0x1e0000"]`

    base = flash(abs, "base")
    expect_sectors(base, [("0x1e0000", 1)])
    expect_conflict(confirm(abs, "wet", wet.text_at("revision")), "stale_revision")
    confirmed = confirm(abs, "base", base.text_at("revision"))
    expect confirmed.status() == 200 and confirmed.json_at("flashing") == "null"
    expect confirmed.json_at("unsure") == "[]"
  })
}

test "a flash that takes over also undoes the one that it crossed" {
  with_server(() => {
    (abs, esc) = (sign_up("abs"), sign_up("esc"))
    _ = set_up_rig(abs, ["base", "wet", "snow"])
    revision = open_flash(abs, "wet")
    busy = flash(esc, "snow")
    expect_conflict(busy, "bench_busy")
    expect busy.text_at("team") == "abs"
    snow = take_over(esc, "snow")
    expect_sectors(snow, [("0x1e0000", 1), ("0x1e1000", 3)])
    expect_conflict(confirm(abs, "wet", revision), "stale_revision")
    expect confirm(esc, "snow", snow.text_at("revision")).status() == 200
    expect preview(esc, "base").json_at("sectors") == `[{"address":"0x1e1000","size":4096}]`
  })
}

test "a flash undoes every one since the last confirmation" {
  with_server(() => {
    (abs, esc) = (sign_up("abs"), sign_up("esc"))
    _ = set_up_rig(abs, ["base", "wet", "snow"])
    for image in ["wet", "snow"] { expect flash(abs, image).status() == 200 }
    expect preview(esc, "base").json_at("sectors")
      == `[{"address":"0x1e0000","size":4096},{"address":"0x1e1000","size":4096}]`
    expect_sectors(flash(abs, "base"), [("0x1e0000", 1), ("0x1e1000", 1)])
  })
}
