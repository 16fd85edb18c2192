// A scene is a test that runs the real server on a simulated network, disk and clock. The two here
// cover every route. The rest are in src/scenes, with a file for each topic, and these helpers:
// - requests.tests sends each kind of request.
// - replies.tests checks replies, and writes their sectors as a bench would.
// - samples.tests has the pieces, the images and the bench that a scene starts from.
import json
import server/access_test { Customer }
import server/request_search
import server/scenarios { anonymous }
import ./sample_files { file_a, file_of }
import ./scenes/requests {
  cancel, compose, confirm, fetch_file, flash, register, sign_up, upload, upload_file,
}
import ./scenes/samples { set_up_rig }

with scenarios

pub fn with_server(scenario: fn()) { scenarios.run(main, scenario) }

test "nothing is shown or changed for someone who isn't signed in" {
  with_server(() => {
    revision = set_up_rig(sign_up("lab"), ["road", "track"]).text_at("revision")
    guest = anonymous()
    for path in [
      "/map", "/pieces", "/pieces/brakes", "/images", "/images/road", "/images/road/memory",
      "/benches", "/benches/rig", "/benches/rig/change?image=track",
    ] {
      expect guest.get(path).status() == 401
    }

    expect upload(guest, "boot", "startup", [(0x1000, "go")]).status() == 401
    expect upload_file(guest, "a", file_of(file_a)).status() == 401
    expect compose(guest, "v1", ["brakes"]).status() == 401
    expect flash(guest, "track").status() == 401
    expect fetch_file(guest, revision, "hex").status() == 401
    expect confirm(guest, "track", revision).status() == 401
    expect cancel(guest, revision).status() == 401
    expect guest.delete("/benches/rig").status() == 401
  })
}

// Sends one request that works to each route that writes, for the search to vary.
fn set_up_team(name: Str) -> Customer {
  team = sign_up(name)
  for value in ["a", "b"] {
    _ = upload(team, "{name}-{value}", "tuning", [(0x1E_0000, value)])
    _ = compose(team, "{name}-{value}", ["{name}-{value}"])
  }

  expect upload_file(team, "{name}-file", file_of(file_a)).status() == 201
  _ = register(team, name, "{name}-a")
  wanted = json.object().put("image", "{name}-b").finish()
  unwanted = team.post("/benches/{name}/flash", wanted).text_at("revision")
  expect team.post("/benches/{name}/cancel", json.object().put("revision", unwanted).finish())
      .status()
    == 200
  revision = team.post("/benches/{name}/flash", wanted).text_at("revision")
  expect team.get("/benches/{name}/flash/file?revision={revision}&format=hex").status() == 200
  confirmation = json.object().put("image", "{name}-b").put("revision", revision).finish()
  expect team.post("/benches/{name}/confirm", confirmation).status() == 200
  Customer { people: [team] }
}

test "no sequence of requests breaks a rule, panics or gets a 500" (seed: request_search.Seed) {
  set_time_limit(120s)
  request_search.run(with_server, seed, set_up_team)
}
