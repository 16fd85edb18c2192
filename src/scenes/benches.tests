// Registering and removing benches.
import server/scenarios { anonymous, kill, start }
import ../main { with_server }
import ./replies { expect_conflict, expect_sectors }
import ./requests { compose, confirm, flash, open_flash, register, sign_up, upload }
import ./samples { set_up_rig }

with scenarios

test "a bench is registered with the image that it holds, and only its team removes it" {
  with_server(() => {
    (abs, lab) = (sign_up("abs"), sign_up("lab"))
    _ = upload(abs, "boot", "startup", [(0x1000, "go")])
    _ = compose(abs, "v1", ["boot"])
    expect lab.post("/benches", `{"name":"rig"}`).text_at("field") == "image"
    expect register(lab, "rig", "v2").text_at("error") == "unknown_image"
    expect register(lab, "rig", "v1").status() == 201
    expect abs.get("/benches/rig").text_at("image") == "v1"
    expect abs.get("/benches").text_at("benches.0.name") == "rig"

    expect abs.delete("/benches/rig").status() == 403
    expect lab.delete("/benches/rig").status() == 204
    expect lab.get("/benches/rig").status() == 404 and lab.delete("/benches/rig").status() == 404
  })
}

test "a bench survives a crash, and its name can't be used again" {
  with_server(() => {
    lab = sign_up("lab")
    expect anonymous().post("/benches", `{"name":"rig","image":null}`).status() == 401
    expect lab.post("/benches", `{"name":"rig","image":null}`).text_at("registered_by") == "lab"
    kill()
    start([])
    expect_conflict(lab.post("/benches", `{"name":"rig","image":null}`), "name_taken")
  })
}

test "a bench that's removed during a flash starts afresh when it's registered again" {
  with_server(() => {
    (abs, esc) = (sign_up("abs"), sign_up("esc"))
    _ = set_up_rig(abs, ["base", "wet", "snow"])
    revision = open_flash(esc, "wet")
    expect esc.delete("/benches/rig").status() == 403 and abs.delete("/benches/rig").status() == 204
    bench = register(abs, "rig", "base")
    expect bench.json_at("flashing") == "null" and bench.json_at("unsure") == "[]"
    expect_conflict(confirm(esc, "wet", revision), "stale_revision")
    expect_sectors(flash(abs, "snow"), [("0x1e1000", 3)])
  })
}
