// These tests run the real server on a simulated network, disk and clock.
import server/scenarios { TestClient, anonymous, as_user, kill, start }

with scenarios

fn with_server(scenario: fn()) { scenarios.run(main, scenario) }

fn sign_up(name: Str) -> TestClient {
  as_user(name).with_login(anonymous().post("/join", "name={name}&password={name}+password", :form))
}

test "a bench survives a crash, and its name can't be used again" {
  with_server(() => {
    lab = sign_up("lab")
    expect anonymous().post("/benches", `{"name":"rig"}`).status() == 401
    expect lab.post("/benches", `{"name":"rig"}`).text_at("registered_by") == "lab"
    kill()
    start([])
    expect lab.post("/benches", `{"name":"rig"}`).text_at("error") == "name_taken"
  })
}
