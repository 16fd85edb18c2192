// Cancelling an open flash.
import json
import server/scenarios { anonymous, kill, start, wait }
import ../main { with_server }
import ./replies { expect_conflict, expect_sectors, sectors_in, sectors_of }
import ./requests { cancel, confirm, fetch_file, flash, open_flash, preview, sign_up, take_over }
import ./samples { set_up_rig }

with scenarios

test "a cancellation frees the bench for any team, keeps its record, and survives a crash" {
  with_server(() => {
    (abs, esc, lab) = (sign_up("abs"), sign_up("esc"), sign_up("lab"))
    registered = set_up_rig(lab, ["summer", "winter"])
    revision = open_flash(abs, "winter")
    expect_conflict(flash(esc, "winter"), "bench_busy")

    wait(1h)
    freed = cancel(abs, revision)
    expect freed.status() == 200 and freed.json_at("flashing") == "null"
    expect freed.text_at("image") == "summer" and freed.text_at("recorded_by") == "lab"
    expect freed.text_at("recorded_at") == registered.text_at("recorded_at")
    expect not [registered.text_at("revision"), revision].has(freed.text_at("revision"))
    kill()
    start([])
    expect lab.get("/benches/rig").body == freed.body

    winter = flash(esc, "winter")
    expect sectors_of(winter) == [(0x1E_0000, [u8(1), 3] + List.filled(4094, u8(0xFF)))]
    expect confirm(esc, "winter", winter.text_at("revision")).status() == 200
  })
}

test "a cancelled flash can't be confirmed, fetched as a file or cancelled again" {
  with_server(() => {
    abs = sign_up("abs")
    _ = set_up_rig(sign_up("lab"), ["summer", "winter"])
    served = open_flash(abs, "winter")
    freed = cancel(abs, served)
    latest = freed.text_at("revision")
    for (revision, error) in [(served, "stale_revision"), (latest, "not_served")] {
      expect_conflict(confirm(abs, "winter", revision), error)
      expect_conflict(fetch_file(abs, revision, "hex"), error)
      expect_conflict(cancel(abs, revision), error)
    }

    expect abs.get("/benches/rig").body == freed.body
  })
}

test "a cancellation needs the flash's team and revision, and a refusal changes nothing" {
  with_server(() => {
    (abs, esc, lab) = (sign_up("abs"), sign_up("esc"), sign_up("lab"))
    earlier = set_up_rig(lab, ["summer", "winter"]).text_at("revision")
    revision = open_flash(abs, "winter")
    bench = lab.get("/benches/rig")
    for (team, sent, error) in [
      (esc, revision, "not_served"),
      (lab, revision, "not_served"),
      (abs, earlier, "stale_revision"),
      (esc, earlier, "stale_revision"),
    ] {
      expect_conflict(cancel(team, sent), error)
      expect lab.get("/benches/rig").body == bench.body
    }

    sound = json.object().put("revision", revision).finish()
    for (team, name, body, status) in [
      (abs, "rig", `{}`, 400),
      (abs, "rig", `{"revision":null}`, 400),
      (abs, "rig", `{"revision":`, 400),
      (abs, "other", `{}`, 400),
      (abs, "other", sound[..], 404),
      (anonymous(), "rig", sound[..], 401),
    ] {
      expect team.post("/benches/{name}/cancel", body).status() == status
      expect lab.get("/benches/rig").body == bench.body
    }

    expect confirm(abs, "winter", revision).status() == 200
  })
}

test "a flash can't be cancelled once it's been taken over or confirmed" {
  with_server(() => {
    (abs, esc) = (sign_up("abs"), sign_up("esc"))
    _ = set_up_rig(sign_up("lab"), ["summer", "winter"])
    first = open_flash(abs, "winter")
    second = take_over(esc, "winter").text_at("revision")
    expect_conflict(cancel(abs, first), "stale_revision")
    expect_conflict(cancel(abs, second), "not_served")
    expect confirm(esc, "winter", second).status() == 200
    expect_conflict(cancel(esc, second), "stale_revision")
    expect abs.get("/benches/rig").text_at("image") == "winter"
  })
}

// The second flash is of the recorded image, so cancelling it looks much like confirming it.
test "a cancelled flash's sectors stay unsure, and are served until a confirmation" {
  with_server(() => {
    (abs, esc) = (sign_up("abs"), sign_up("esc"))
    _ = set_up_rig(abs, ["base", "wet", "snow"])
    for image in ["wet", "base"] {
      expect cancel(abs, open_flash(abs, image)).json_at("unsure") == `["0x1e0000"]`
    }

    kill()
    start([])
    expect preview(esc, "base").json_at("sectors") == `[{"address":"0x1e0000","size":4096}]`
    snow = flash(esc, "snow")
    expect_sectors(snow, [("0x1e0000", 1), ("0x1e1000", 3)])
    expect sectors_in(fetch_file(esc, snow.text_at("revision"), "hex")) == sectors_of(snow)
    expect confirm(esc, "snow", snow.text_at("revision")).json_at("unsure") == "[]"
    expect_sectors(flash(abs, "snow"), [])
  })
}
