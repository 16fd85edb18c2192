// Writes that are sent again under their idempotency key. See also retry_histories.tests, and the
// last scenes of races.tests.
import server/scenarios { Reply, TestClient, kill, start, wait }
import ../main { with_server }
import ../sample_files { file_a, file_of }
import ./replies { apply, expect_conflict, expect_same, expect_sectors, sectors_of }
import ./requests {
  cancel, compose, confirm, flash, open_flash, register, sign_up, upload, upload_file, with_key,
}
import ./samples { set_up_rig }

with scenarios

// Writes that succeeded.

test "a retried composition gets its report, even if that's over a megabyte" {
  set_time_limit(120s)
  with_server(() => {
    lab = sign_up("lab")
    pieces = List.filled_by(4, i => "{i}".pad_end(64, '_'))
    for name in pieces {
      _ = upload(lab, name, "tuning", List.filled_by(1024, i => (0x1E_0000 + 2 * i, "a")))
    }

    retrying = with_key(lab, "once")
    first = compose(retrying, "v1", pieces)
    expect first.status() == 201 and first.body.size > 1 << 20
    again = compose(retrying, "v1", pieces)
    expect again.status() == 201
    expect again.body == first.body
  })
}

test "a retried flash gets the same sectors and revision, even if they're over a megabyte" {
  set_time_limit(120s)
  with_server(() => {
    abs = sign_up("abs")
    _ = set_up_rig(abs, ["base", "wet"])
    _ = upload(abs, "zeros", "program", [(0x2_0000, List.filled(0x1C_0000, u8(0)))])
    _ = compose(abs, "full", ["base", "zeros"])
    retrying = with_key(abs, "once")
    first = flash(retrying, "full")
    expect first.int_at("sectors.size") == 14
    expect apply(abs.get("/images/base/memory").bytes(), first)
      == abs.get("/images/full/memory").bytes()

    kill()
    start([])
    expect flash(retrying, "full").body == first.body
    expect abs.get("/benches/rig").text_at("revision") == first.text_at("revision")
    expect_conflict(flash(retrying, "wet"), "key_reused")
  })
}

test "a retried confirmation gets its first response, even once the bench is removed" {
  with_server(() => {
    lab = sign_up("lab")
    _ = set_up_rig(lab, ["road", "track"])
    revision = open_flash(lab, "track")
    retrying = with_key(lab, "once")
    first = confirm(retrying, "track", revision)
    expect confirm(lab, "road", open_flash(lab, "road")).status() == 200
    expect confirm(retrying, "track", revision).body == first.body
    expect lab.get("/benches/rig").text_at("image") == "road"

    expect lab.delete("/benches/rig").status() == 204
    expect confirm(retrying, "track", revision).body == first.body
    expect confirm(lab, "track", revision).status() == 404
  })
}

test "a retried cancellation gets its first response, and leaves a later flash open" {
  with_server(() => {
    abs = sign_up("abs")
    _ = set_up_rig(sign_up("lab"), ["summer", "winter"])
    summer = flash(abs, "summer")
    expect_sectors(summer, [])
    retrying = with_key(abs, "once")
    first = cancel(retrying, summer.text_at("revision"))
    revision = open_flash(abs, "winter")

    kill()
    start([])
    again = cancel(retrying, summer.text_at("revision"))
    expect first.status() == 200 and again.status() == 200 and again.body == first.body
    bench = abs.get("/benches/rig")
    expect bench.text_at("revision") == revision
    expect bench.text_at("flashing.team") == "abs" and bench.text_at("flashing.image") == "winter"
  })
}

// The server library keeps no response to what claims to be a form, on any route.
test "a file that's labeled as a multipart form is taken, and is retried as JSON would be" {
  with_server(() => {
    abs = sign_up("abs").with_header("content-type", "multipart/form-data; boundary=x")
    (file, text) = (with_key(abs, "a"), with_key(abs, "b"))
    expect upload_file(file, "a", file_of(file_a)).status() == 201
    expect upload(text, "b", "tuning", [(0x1E_0000, "b")]).status() == 201
    again = upload_file(file, "a", file_of(file_a))
    expect_conflict(again, "already_done")
    expect upload(text, "b", "tuning", [(0x1E_0000, "b")]).body == again.body
  })
}

// Writes that were refused.

test "a late copy of a refused removal leaves the bench and its flash alone, even after a kill" {
  with_server(() => {
    (abs, lab) = (sign_up("abs"), sign_up("lab"))
    first = with_key(lab, "early").delete("/benches/rig")
    expect first.status() == 404
    _ = set_up_rig(lab, ["summer", "winter"])
    revision = open_flash(abs, "winter")
    bench = lab.get("/benches/rig")

    kill()
    start([])
    expect_same(with_key(lab, "early").delete("/benches/rig"), first)
    expect_same(lab.get("/benches/rig"), bench)
    expect confirm(abs, "winter", revision).status() == 200
    expect with_key(lab, "new").delete("/benches/rig").status() == 204
  })
}

test "a refused flash or cancellation gets the same refusal once the bench is free" {
  with_server(() => {
    (abs, esc) = (sign_up("abs"), sign_up("esc"))
    _ = set_up_rig(sign_up("lab"), ["summer", "winter"])
    revision = open_flash(abs, "winter")
    busy = flash(with_key(esc, "flash"), "winter")
    expect_conflict(busy, "bench_busy")
    expect busy.text_at("team") == "abs"
    unserved = cancel(with_key(esc, "cancel"), revision)
    expect_conflict(unserved, "not_served")

    freed = cancel(abs, revision)
    expect_same(flash(with_key(esc, "flash"), "winter"), busy)
    expect_same(cancel(with_key(esc, "cancel"), revision), unserved)
    expect abs.get("/benches/rig").body == freed.body and freed.json_at("flashing") == "null"
    expect sectors_of(flash(with_key(esc, "new"), "winter"))
      == [(0x1E_0000, [u8(1), 3] + List.filled(4094, u8(0xFF)))]
  })
}

test "a write that named something unknown is still refused once that's stored" {
  with_server(() => {
    abs = sign_up("abs")
    bench = set_up_rig(sign_up("lab"), ["summer"])
    composed = compose(with_key(abs, "compose"), "spring", ["thaw"])
    expect composed.text_at("error") == "unknown_piece"
    flashed = flash(with_key(abs, "flash"), "spring")
    registered = register(with_key(abs, "register"), "other", "spring")
    for refused in [flashed, registered] { expect refused.text_at("error") == "unknown_image" }

    expect upload(abs, "thaw", "tuning", [(0x1E_0000, [1, 4])]).status() == 201
    expect_same(compose(with_key(abs, "compose"), "spring", ["thaw"]), composed)
    expect abs.get("/images/spring").status() == 404

    expect compose(abs, "spring", ["thaw"]).status() == 201
    expect_same(flash(with_key(abs, "flash"), "spring"), flashed)
    expect_same(register(with_key(abs, "register"), "other", "spring"), registered)
    expect abs.get("/benches/rig").body == bench.body and abs.get("/benches/other").status() == 404
  })
}

test "a conflict whose report is too large to keep is the same when it's retried" {
  with_server(() => {
    lab = sign_up("lab")
    for name in ["a", "b"] {
      _ = upload(lab, name, "tuning", List.filled_by(32, i => (0x1E_0000 + 2 * i, name)))
    }

    first = compose(with_key(lab, "once"), "v1", ["a", "b"])
    expect_conflict(first, "conflicting_pieces")
    expect first.body.size > 2000
    expect_same(compose(with_key(lab, "once"), "v1", ["a", "b"]), first)
    expect compose(with_key(lab, "once"), "v1", ["a"]).status() == 201
  })
}

test "a composition under a name that's taken is refused again when it's retried" {
  with_server(() => {
    lab = sign_up("lab")
    _ = set_up_rig(lab, ["summer", "winter"])
    for _ in 0..2 {
      expect_conflict(compose(with_key(lab, "once"), "summer", ["winter"]), "name_taken")
    }
  })
}

test "a refusal lasts for a day" {
  with_server(() => {
    lab = sign_up("lab")
    first = with_key(lab, "early").delete("/benches/rig")
    _ = set_up_rig(lab, ["summer"])
    wait(24h - 1m)
    expect_same(with_key(lab, "early").delete("/benches/rig"), first)
    wait(2m)
    expect with_key(lab, "early").delete("/benches/rig").status() == 204
  })
}

// Different requests under one key.

test "an idempotency key can't be used for another composition, even under the same name" {
  with_server(() => {
    lab = sign_up("lab")
    _ = set_up_rig(lab, ["road"])
    retrying = with_key(lab, "once")
    expect compose(retrying, "v1", ["brakes"]).status() == 201
    expect_conflict(compose(retrying, each("v1", "v2"), ["curve"]), "key_reused")
  })
}

test "a different request may use a refused one's key" {
  with_server(() => {
    abs = with_key(sign_up("abs"), "once")
    _ = set_up_rig(sign_up("lab"), ["summer"])
    expect register(abs, "other", "spring").text_at("error") == "unknown_image"
    registered = register(abs, "other", "summer")
    expect registered.status() == 201
    expect_same(register(abs, "other", "summer"), registered)
    expect_conflict(register(abs, "other", "spring"), "key_reused")
  })
}

test "a success's key refuses its own team's other writes, unless their own bytes are at fault" {
  with_server(() => {
    (abs, esc) = (with_key(sign_up("abs"), "k"), with_key(sign_up("esc"), "k"))
    _ = set_up_rig(sign_up("lab"), ["summer", "winter", "frost"])
    expect compose(abs, "a", ["ice"]).status() == 201
    expect_conflict(compose(abs, "b", ["none"]), "key_reused")
    expect_conflict(compose(abs, "b", ["ice", "ice"]), "key_reused")
    expect_conflict(compose(abs, "b", ["summer", "winter"]), "key_reused")
    outside = upload(abs, "p", "program", [(0x1E_0000, [1])])
    expect outside.status() == 422 and outside.text_at("error") == "outside_area"
    expect compose(esc, "b", ["ice"]).status() == 201
  })
}

test "a key remembers only its latest refusal" {
  with_server(() => {
    lab = sign_up("lab")
    _ = set_up_rig(lab, ["summer", "winter", "frost"])
    for name in ["x", "y"] {
      expect with_key(lab, "k").delete("/benches/{name}").status() == 404
    }

    for name in ["x", "y"] { expect register(lab, name, "summer").status() == 201 }
    expect with_key(lab, "k").delete("/benches/y").status() == 404
    expect with_key(lab, "k").delete("/benches/x").status() == 204
  })
}

// Successes and refusals together.

// Sends a composition that works, two that are refused, and a flash, each under its own key.
fn compose_and_flash(team: TestClient) -> List<Reply> {
  [
    compose(with_key(team, "a"), "a", ["ice"]),
    compose(with_key(team, "b"), "b", ["summer", "winter"]),
    compose(with_key(team, "c"), "c", ["none"]),
    flash(with_key(team, "flash"), "winter"),
  ]
}

test "retries after a kill get their first responses, and leave what's unsure as it was" {
  is_flashed_again = each(true, false)
  with_server(() => {
    (abs, esc, lab) = (sign_up("abs"), sign_up("esc"), sign_up("lab"))
    _ = set_up_rig(lab, ["summer", "winter", "frost"])
    firsts = compose_and_flash(abs)
    expect firsts.map(reply => reply.status()) == [201, 409, 422, 200]
    expect cancel(abs, firsts[3].text_at("revision")).status() == 200
    if is_flashed_again { expect flash(esc, "frost").status() == 200 }
    expect upload(lab, "none", "tuning", [(0x1E_2000, [1])]).status() == 201

    kill()
    start([])
    for i, again in compose_and_flash(abs) { expect_same(again, firsts[i]) }

    bench = lab.get("/benches/rig")
    blank = List.filled(4096, u8(0xFF))
    restored = (0x1E_0000, [u8(1), 2] + blank[2..])
    if is_flashed_again {
      expect bench.text_at("flashing.team") == "esc" and bench.text_at("flashing.image") == "frost"
      expect bench.json_at("unsure") == `["0x1e0000","0x1e1000"]`
      expect sectors_of(flash(esc, "summer")) == [restored, (0x1E_1000, blank)]
    } else {
      expect bench.json_at("flashing") == "null" and bench.json_at("unsure") == `["0x1e0000"]`
      expect sectors_of(flash(esc, "summer")) == [restored]
    }
  })
}
