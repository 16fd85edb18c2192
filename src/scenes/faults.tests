// Crashes, power losses, a failing disk and a clock that goes back.
import server/scenarios { Reply, TestClient, move_clock, power_loss, set_disk_fault, start }
import ../main { with_server }
import ./replies { expect_same, expect_sectors }
import ./requests { cancel, compose, confirm, flash, open_flash, sign_up, upload, with_key }
import ./samples { set_up_rig }

with scenarios

test "a flash that can't be saved sends no sectors" {
  with_server(() => {
    abs = sign_up("abs")
    revision = set_up_rig(abs, ["base", "wet"]).text_at("revision")
    set_disk_fault(:full)
    refused = flash(abs, "wet")
    expect refused.status() == 507 and not refused.body.contains("sectors")
    expect abs.get("/benches/rig").text_at("revision") == revision
  })
}

test "a change is still recorded after the clock is set back" {
  with_server(() => {
    lab = sign_up("lab")
    move_clock(48h)
    _ = set_up_rig(lab, ["road", "track"])
    revision = open_flash(lab, "track")
    if each(false, true) {
      power_loss()
      move_clock(-24h)
      start([])
    } else {
      move_clock(-24h)
    }

    expect confirm(lab, "track", revision).status() == 200
    expect flash(lab, "road").status() == 200
  })
}

test "a refusal that was sent outlasts a crash or a power loss at any point" {
  set_time_limit(120s)
  with_server(() => {
    lab = sign_up("lab")
    first =
      simulate(only: [:crash, :power_loss], () => with_key(lab, "early").delete("/benches/rig"))
    power_loss()
    start([])
    bench = set_up_rig(lab, ["summer"])
    if first.end is :status(_) {
      expect first.status() == 404
      expect_same(with_key(lab, "early").delete("/benches/rig"), first)
      expect lab.get("/benches/rig").body == bench.body
    }
  })
}

// Stops at the first step that isn't acknowledged, since the next might be refused for good.
fn deliver(team: TestClient) -> List<Reply> {
  piece = upload(with_key(team, "piece"), "delivered", "tuning", [(0x1E_0000, "wet")])
  if piece.end is not :status(201) { return [piece] }
  image = compose(with_key(team, "image"), "delivered", ["brakes", "delivered"])
  if image.end is not :status(201) { return [piece, image] }
  served = flash(with_key(team, "flash"), "delivered")
  if served.end is not :status(200) { return [piece, image, served] }
  [
    piece,
    image,
    served,
    confirm(with_key(team, "confirm"), "delivered", served.text_at("revision")),
  ]
}

// This runs many times, each with a different fault: a crash, a power loss, a full disk or a failed
// sync, at each write and sync in turn.
test "whatever fails, what was acknowledged is kept, and retries finish the delivery" {
  set_time_limit(120s)
  with_server(() => {
    lab = sign_up("lab")
    _ = set_up_rig(lab, ["road"])
    replies = simulate(() => deliver(lab))
    if replies[0].end is :status(201) {
      expect lab.get("/pieces/delivered").text_at("segments.0.data") == "d2V0"
    }

    if replies.get(1)?.end is some(:status(201)) {
      expect lab.get("/images/delivered").body == replies[1].body
    }

    if replies.get(2)?.end is some(:status(200)) {
      bench = lab.get("/benches/rig")
      expect bench.text_at("revision") == replies[2].text_at("revision")
        or bench.text_at("image") == "delivered"
      if replies[3].end is :status(200) { expect bench.body == replies[3].body }
    }

    expect deliver(lab).map(reply => reply.status()) == [201, 201, 200, 200]
    expect lab.get("/benches/rig").text_at("image") == "delivered"
    expect lab.get("/benches/rig/change?image=road").int_at("sectors.size") == 1
  })
}

test "whatever fails, an acknowledged cancellation is kept, and its sectors stay unsure" {
  set_time_limit(120s)
  with_server(() => {
    abs = sign_up("abs")
    _ = set_up_rig(abs, ["base", "wet"])
    revision = open_flash(abs, "wet")
    retrying = with_key(abs, "once")
    first = simulate(() => cancel(retrying, revision))
    bench = abs.get("/benches/rig")
    expect bench.text_at("image") == "base" and bench.json_at("unsure") == `["0x1e0000"]`
    if first.end is :status(200) { expect bench.body == first.body }

    expect cancel(retrying, revision).json_at("flashing") == "null"
    expect_sectors(flash(abs, "base"), [("0x1e0000", 1)])
  })
}
