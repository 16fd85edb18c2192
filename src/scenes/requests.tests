// The requests that scenes send. Those about a flash go to the bench "rig".
import json
import server/scenarios { Reply, TestClient, anonymous, as_user }

pub fn sign_up(name: Str) -> TestClient {
  as_user(name).with_login(anonymous().post("/join", "name={name}&password={name}+password", :form))
}

pub fn try_join(name: Str) -> Reply {
  anonymous().post("/join", json.object().put("name", name).put("password", "a password!").finish())
}

pub fn log_in(name: Str) -> Reply {
  anonymous().post("/login", "name={name}&password={name}+password", :form)
}

pub fn with_key(team: TestClient, key: Str) -> TestClient {
  team.with_header("idempotency-key", key)
}

// Uploads a piece. Each segment is an address and its bytes.
pub fn upload(team: TestClient, name: Str, kind: Str, segments: [(Int, [u8])]) -> Reply {
  items = segments.map(((address, bytes)) => {
    json.object().put("address", "0x{address.hex(1)}").put("data", copy bytes).finish()
  })

  team.post(
    "/pieces",
    "\{\"name\":\"{name}\",\"kind\":\"{kind}\",\"segments\":[{items.join(",")}]}",
  )
}

pub fn upload_file(team: TestClient, name: Str, file: [u8], kind: Str = "tuning") -> Reply {
  team.call_with_bytes("POST", "/pieces/{name}/file?kind={kind}", file)
}

pub fn compose(team: TestClient, name: Str, pieces: List<Text>) -> Reply {
  team.post("/images", json.object().put("name", name).put("pieces", pieces).finish())
}

pub fn register(team: TestClient, name: Str, image: Str) -> Reply {
  team.post("/benches", json.object().put("name", name).put("image", image).finish())
}

pub fn preview(team: TestClient, image: Str) -> Reply {
  team.get("/benches/rig/change?image={image}")
}

pub fn flash(team: TestClient, image: Str) -> Reply {
  team.post("/benches/rig/flash", json.object().put("image", image).finish())
}

pub fn take_over(team: TestClient, image: Str) -> Reply {
  team.post("/benches/rig/flash", json.object().put("image", image).put("take_over", true).finish())
}

// Returns the revision that confirms the flash.
pub fn open_flash(team: TestClient, image: Str) -> Text { flash(team, image).text_at("revision") }

pub fn fetch_file(team: TestClient, revision: Str, format: Str) -> Reply {
  team.get("/benches/rig/flash/file?revision={revision}&format={format}")
}

pub fn confirm(team: TestClient, image: Str, revision: Str) -> Reply {
  team.post(
    "/benches/rig/confirm",
    json.object().put("image", image).put("revision", revision).finish(),
  )
}

pub fn cancel(team: TestClient, revision: Str) -> Reply {
  team.post("/benches/rig/cancel", json.object().put("revision", revision).finish())
}
