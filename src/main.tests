// These tests run the real server on a simulated network, disk and clock.
import server/scenarios { TestClient, anonymous, as_user, kill, start }

with scenarios

fn with_server(scenario: fn()) { scenarios.run(main, scenario) }

fn sign_up(name: Str) -> TestClient {
  as_user(name).with_login(anonymous().post("/join", "name={name}&password={name}+password", :form))
}

test "a bench survives a crash, and its name can't be used again" {
  with_server(() => {
    lab = sign_up("lab")
    expect anonymous().post("/benches", `{"name":"rig"}`).status() == 401
    expect lab.post("/benches", `{"name":"rig"}`).text_at("registered_by") == "lab"
    kill()
    start([])
    expect lab.post("/benches", `{"name":"rig"}`).text_at("error") == "name_taken"
  })
}

test "the map lists each area and protected range" {
  with_server(() => {
    map = sign_up("lab").get("/map")
    expect map.int_at("size") == 2 << 20 and map.int_at("areas.size") == 3
    expect map.json_at("areas.2")
      == `{"kind":"tuning","address":"0x1e0000","size":131072,"sector_size":4096}`
    expect map.json_at("protected.1")
      == `{"name":"serial_and_keys","address":"0x1fff00","size":256}`
  })
}
