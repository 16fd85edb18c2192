// Registering, listing and removing benches.
import server/scenarios { Reply, anonymous, kill, start }
import ../main { with_server }
import ./replies { expect_conflict, expect_same, expect_sectors }
import ./requests { compose, confirm, flash, open_flash, register, sign_up, upload }
import ./samples { set_up_rig }

with scenarios

test "a bench is registered with the image that it holds, and only its team removes it" {
  with_server(() => {
    (abs, lab) = (sign_up("abs"), sign_up("lab"))
    _ = upload(abs, "boot", "startup", [(0x1000, "go")])
    _ = compose(abs, "v1", ["boot"])
    expect lab.post("/benches", `{"name":"rig"}`).text_at("field") == "image"
    expect register(lab, "rig", "v2").text_at("error") == "unknown_image"
    expect register(lab, "rig", "v1").status() == 201
    expect abs.get("/benches/rig").text_at("image") == "v1"
    expect abs.get("/benches").text_at("benches.0.name") == "rig"

    expect abs.delete("/benches/rig").status() == 403
    expect lab.delete("/benches/rig").status() == 204
    expect lab.get("/benches/rig").status() == 404 and lab.delete("/benches/rig").status() == 404
  })
}

test "a bench survives a crash, and its name can't be used again" {
  with_server(() => {
    lab = sign_up("lab")
    expect anonymous().post("/benches", `{"name":"rig","image":null}`).status() == 401
    expect lab.post("/benches", `{"name":"rig","image":null}`).text_at("registered_by") == "lab"
    kill()
    start([])
    expect_conflict(lab.post("/benches", `{"name":"rig","image":null}`), "name_taken")
  })
}

test "a registration is refused for a taken name before an unknown image" {
  with_server(() => {
    _ = set_up_rig(sign_up("lab"), ["summer", "winter", "frost"])
    expect_conflict(register(sign_up("abs"), "rig", "none"), "name_taken")
  })
}

test "a bench that's removed during a flash starts afresh when it's registered again" {
  with_server(() => {
    (abs, esc) = (sign_up("abs"), sign_up("esc"))
    _ = set_up_rig(abs, ["base", "wet", "snow"])
    revision = open_flash(esc, "wet")
    expect esc.delete("/benches/rig").status() == 403 and abs.delete("/benches/rig").status() == 204
    bench = register(abs, "rig", "base")
    expect bench.json_at("flashing") == "null" and bench.json_at("unsure") == "[]"
    expect_conflict(confirm(esc, "wet", revision), "stale_revision")
    expect_sectors(flash(abs, "snow"), [("0x1e1000", 3)])
  })
}

test "a page has 50 rows unless it asks for 1 to 200, and an unknown cursor starts again" {
  with_server(() => {
    lab = sign_up("lab")
    _ = set_up_rig(lab, ["summer", "winter", "frost"])
    blanks = List.filled_by(50, i => "b{i.zero_pad(2)}")
    for name in blanks {
      _ = lab.post("/benches", "\{\"name\":\"{name}\",\"image\":null}")
    }

    first = lab.get("/benches")
    expect names_in(first) == blanks
    rest = lab.get("/benches?from={first.text_at("next")}")
    expect names_in(rest) == ["rig"] and rest.json_at("next") == "null"
    expect_same(lab.get("/benches?from=junk"), first)
    expect names_in(lab.get("/benches?limit=200")) == blanks + ["rig"]
    for list in ["pieces", "images", "benches"] {
      for limit in [0, 201] { expect lab.get("/{list}?limit={limit}").status() == 400 }
    }
  })
}

fn names_in(page: Reply) -> List<Text> {
  List.filled_by(page.int_at("benches.size"), i => page.text_at("benches.{i}.name"))
}
