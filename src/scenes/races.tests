// Requests that are sent at once. Each `simulate` tries its requests in many orders.
import codec
import tasks
import server/scenarios
import ../main { with_server }
import ../sample_files { file_of, intel }
import ./replies { apply, expect_conflict, expect_same, expect_sectors }
import ./requests {
  cancel, compose, confirm, fetch_file, flash, open_flash, register, sign_up, take_over, upload,
  upload_file, with_key,
}
import ./samples { set_up_rig }

with scenarios

// Uploads.

test "when two teams upload under one name, the one that's credited supplied the bytes" {
  with_server(() => {
    names = ["abs", "lab"]
    teams = names.map(name => sign_up(name))
    statuses = simulate(
      only: [],
      () => tasks.map_index(
        2,
        i => upload(teams[i], "boot", "startup", [(0x1000, names[i])]).status(),
      ),
    )
    expect statuses.sorted() == [201, 409]
    piece = teams[0].get("/pieces/boot")
    expect piece.text_at("supplier") == names[if statuses[0] == 201 { 0 } else { 1 }]
    expect piece.text_at("segments.0.data") == codec.base64(piece.text_at("supplier"))
  })
}

test "when two files and some JSON are sent under one name at once, just one is stored" {
  with_server(() => {
    teams = List.filled_by(3, i => sign_up("team-{i}"))
    statuses = simulate(only: [], () => tasks.map_index(3, i => {
      if i == 0 {
        return upload(teams[0], "p", "startup", [(0x1000, [0])]).status()
      }

      file = file_of([intel(0, 0x1000, [u8(i)]), intel(1, 0, [])])
      upload_file(teams[i], "p", file, "startup").status()
    }))

    expect statuses.sorted() == [201, 409, 409]
    winner = statuses.find(201) else panic("nothing was stored")
    piece = teams[0].get("/pieces/p")
    expect piece.text_at("supplier") == "team-{winner}"
    expect piece.text_at("segments.0.data") == codec.base64([u8(winner)])
  })
}

// Flashes.

test "when eight teams flash at once, one is served, and the others are told which" {
  set_time_limit(120s)
  with_server(() => {
    teams = List.filled_by(8, i => sign_up("team-{i}"))
    _ = set_up_rig(teams[0], ["base", "wet"])
    replies = simulate(only: [], () => tasks.map_index(8, i => flash(teams[i], "wet")))
    winner = replies.find_where(reply => reply.status() == 200) else panic("nobody was served")
    for i, reply in replies {
      if i == winner { continue }
      expect_conflict(reply, "bench_busy")
      expect reply.text_at("team") == "team-{winner}"
    }

    expect confirm(teams[winner], "wet", replies[winner].text_at("revision")).status() == 200
  })
}

test "when two teams take over at once, the later flash undoes the earlier" {
  with_server(() => {
    teams = [sign_up("abs"), sign_up("esc")]
    _ = set_up_rig(teams[0], ["base", "wet", "snow"])
    images = ["wet", "snow"]
    replies = simulate(only: [], () => tasks.map_index(2, i => take_over(teams[i], images[i])))
    bench = teams[0].get("/benches/rig")
    later = if bench.text_at("revision") == replies[0].text_at("revision") { 0 } else { 1 }
    expect bench.json_at("unsure") == `["0x1e0000","0x1e1000"]`
    expect replies[1 - later].int_at("sectors.size") == 1
    held = apply(teams[0].get("/images/base/memory").bytes(), replies[1 - later])
    expect apply(held, replies[later]) == teams[0].get("/images/{images[later]}/memory").bytes()
  })
}

test "when two teams confirm changes from one revision, only one is recorded" {
  with_server(() => {
    teams = [sign_up("lab"), sign_up("tuners")]
    _ = set_up_rig(teams[0], ["road", "track"])
    _ = compose(teams[0], "untuned", ["brakes"])
    images = ["track", "untuned"]
    holder = each(0, 1)
    revision = open_flash(teams[holder], images[holder])
    statuses = simulate(
      only: [],
      () => tasks.map_index(2, i => confirm(teams[i], images[i], revision).status()),
    )
    expect statuses[holder] == 200 and statuses[1 - holder] == 409
    expect teams[0].get("/benches/rig").text_at("image") == images[holder]
  })
}

test "when a flash is confirmed and cancelled at once, just one of those happens" {
  with_server(() => {
    abs = sign_up("abs")
    _ = set_up_rig(sign_up("lab"), ["summer", "winter"])
    revision = open_flash(abs, "winter")
    replies = simulate(only: [], () => tasks.map_index(2, i => {
      if i == 0 { confirm(abs, "winter", revision) } else { cancel(abs, revision) }
    }))

    winner = replies.find_where(reply => reply.status() == 200) else panic("both were refused")
    expect_conflict(replies[1 - winner], "stale_revision")
    bench = abs.get("/benches/rig")
    expect bench.json_at("flashing") == "null"
    expect bench.text_at("image") == ["winter", "summer"][winner]
    expect bench.json_at("unsure") == ["[]", `["0x1e0000"]`][winner]
  })
}

test "a flash that races with a confirmation starts from whichever record it finds" {
  with_server(() => {
    (abs, esc) = (sign_up("abs"), sign_up("esc"))
    _ = set_up_rig(abs, ["base", "wet"])
    revision = open_flash(abs, "wet")
    replies = simulate(only: [], () => tasks.map_index(2, i => {
      if i == 0 { confirm(abs, "wet", revision) } else { take_over(esc, "wet") }
    }))

    if replies[0].status() == 200 {
      expect replies[1].text_at("from") == "wet"
      expect_sectors(replies[1], [])
    } else {
      expect_conflict(replies[0], "stale_revision")
      expect replies[1].text_at("from") == "base"
      expect_sectors(replies[1], [("0x1e0000", 2)])
    }

    expect confirm(esc, "wet", replies[1].text_at("revision")).status() == 200
  })
}

test "a take-over that races with a cancellation stays open, and undoes the other flash" {
  with_server(() => {
    (abs, esc) = (sign_up("abs"), sign_up("esc"))
    _ = set_up_rig(abs, ["base", "wet", "snow"])
    revision = open_flash(abs, "wet")
    replies = simulate(only: [], () => tasks.map_index(2, i => {
      if i == 0 { cancel(abs, revision) } else { take_over(esc, "snow") }
    }))

    expect replies[0].status() == 200 or replies[0].text_at("error") == "stale_revision"
    expect_sectors(replies[1], [("0x1e0000", 1), ("0x1e1000", 3)])
    expect confirm(esc, "snow", replies[1].text_at("revision")).status() == 200
  })
}

test "a confirmation that races with registering the bench again never lands on the new record" {
  with_server(() => {
    lab = sign_up("lab")
    _ = set_up_rig(lab, ["summer", "winter"])
    revision = open_flash(lab, "winter")
    replies = simulate(only: [], () => tasks.map_index(2, i => {
      if i == 0 { return confirm(lab, "winter", revision) }
      expect lab.delete("/benches/rig").status() == 204
      register(lab, "rig", "summer")
    }))

    expect replies[0].status() is 200 | 404 or replies[0].text_at("error") == "stale_revision"
    expect lab.get("/benches/rig").body == replies[1].body
  })
}

test "a change that's previewed during a confirmation starts from the revision that it names" {
  with_server(() => {
    lab = sign_up("lab")
    _ = set_up_rig(lab, ["road", "track"])
    revision = open_flash(lab, "track")
    replies = simulate(only: [], () => tasks.map_index(2, i => {
      if i == 0 {
        confirm(lab, "track", revision)
      } else {
        lab.get("/benches/rig/change?image=track")
      }
    }))

    expect replies[1].int_at("sectors.size")
      == if replies[1].text_at("revision") == revision { 1 } else { 0 }
  })
}

test "a file that's fetched during a take-over is its own revision's, or is refused" {
  with_server(() => {
    (abs, esc) = (sign_up("abs"), sign_up("esc"))
    _ = set_up_rig(abs, ["five", "file-a"])
    revision = open_flash(abs, "file-a")
    file = fetch_file(abs, revision, "hex")
    replies = simulate(only: [], () => tasks.map_index(2, i => {
      if i == 0 { fetch_file(abs, revision, "hex") } else { take_over(esc, "five") }
    }))

    expect replies[1].status() == 200
    expect replies[0].body == file.body or replies[0].text_at("error") == "stale_revision"
  })
}

// A write and its own retry.

test "a flash that races with its own retry is opened once" {
  with_server(() => {
    abs = sign_up("abs")
    _ = set_up_rig(abs, ["base", "wet"])
    retrying = with_key(abs, "once")
    replies = simulate(only: [], () => tasks.map_index(2, _ => flash(retrying, "wet")))
    expect replies[0].body == replies[1].body
    expect confirm(abs, "wet", replies[0].text_at("revision")).status() == 200
  })
}

test "a composition that races with its own retry gets the same response" {
  with_server(() => {
    retrying = with_key(sign_up("lab"), "once")
    _ = upload(sign_up("abs"), "boot", "startup", [(0x1000, "go")])
    replies = simulate(only: [], () => tasks.map_index(2, _ => compose(retrying, "v1", ["boot"])))
    for reply in replies {
      expect reply.status() == 201 and reply.body == retrying.get("/images/v1").body
    }
  })
}

test "a composition that races with its own retry and its piece gets one answer, which is true" {
  with_server(() => {
    lab = sign_up("lab")
    _ = set_up_rig(lab, ["summer"])
    has_conflict = each(false, true)
    pieces: List<Text> = if has_conflict { ["thaw", "summer"] } else { ["thaw"] }
    status = if has_conflict { 409 } else { 201 }
    replies = simulate(only: [], () => tasks.map_index(3, i => {
      if i == 0 {
        upload(with_key(lab, "piece"), "thaw", "tuning", [(0x1E_0000, "i")])
      } else {
        compose(with_key(lab, "once"), "spring", pieces)
      }
    }))

    expect replies[0].status() == 201 and [422, status].has(replies[1].status())
    expect_same(replies[2], replies[1])
    expect_same(compose(with_key(lab, "once"), "spring", pieces), replies[1])
    expect lab.get("/images/spring").status() == if replies[1].status() == 201 { 200 } else { 404 }
  })
}

test "a removal that races with its own retry and a registration gets one answer, which is true" {
  with_server(() => {
    lab = sign_up("lab")
    _ = set_up_rig(lab, ["summer"])
    replies = simulate(only: [], () => tasks.map_index(3, i => {
      if i == 0 {
        register(lab, "other", "summer")
      } else {
        with_key(lab, "once").delete("/benches/other")
      }
    }))

    expect replies[0].status() == 201 and replies[1].status() is 204 | 404
    expect_same(replies[2], replies[1])
    expect_same(with_key(lab, "once").delete("/benches/other"), replies[1])
    expect lab.get("/benches/other").status() == if replies[1].status() == 204 { 404 } else { 200 }
  })
}
