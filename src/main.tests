// These tests run the real server on a simulated network, disk and clock.
import json
import server/access_test { Customer }
import server/request_search
import server/scenarios { anonymous, kill, power_loss, start }
import ./flash_model { Dot, Spot, Value }
import ./sample_files { file_a, file_of }
import ./scenes/replies { apply, apply_file, sectors_of }
import ./scenes/requests {
  cancel, compose, confirm, fetch_file, flash, register, sign_up, take_over, upload, upload_file,
}
import ./scenes/samples { Team, compose_dots, set_up_rig }

with scenarios

pub fn with_server(scenario: fn()) { scenarios.run(main, scenario) }

type Tuning = base | wet | snow
type Act = fetch(Team, Tuning) | confirm(Team, Tuning) | cancel(Team) | crash
type Acts = List<Act> where it.size <= 16

// Each confirmation or cancellation has the bench's latest revision, which any team can look up.
test "a bench's record only moves to what was last served, when that team confirms it" (
  acts: Acts,
) {
  set_time_limit(120s)
  with_server(() => {
    teams = Team.all.map(team => sign_up(team.name))
    _ = set_up_rig(teams[0], Tuning.all.map(image => image.name))
    var recorded = Tuning.base, served: (Team, Tuning)? = none
    for act in acts {
      match act {
        :fetch(team, image) => {
          expect take_over(teams[Int(team)], image.name).status() == 200
          served = (team, image)
        }
        :confirm(team, image) => {
          revision = teams[0].get("/benches/rig").text_at("revision")
          is_theirs = served == (team, image)
          expect confirm(teams[Int(team)], image.name, revision).status()
            == if is_theirs { 200 } else { 409 }
          if is_theirs {
            recorded = image
            served = none
          }
        }
        :cancel(team) => {
          revision = teams[0].get("/benches/rig").text_at("revision")
          is_theirs = served is some((holder, _)) and holder == team
          expect cancel(teams[Int(team)], revision).status() == if is_theirs { 200 } else { 409 }
          if is_theirs { served = none }
        }
        :crash => {
          kill()
          start([])
        }
      }

      expect teams[0].get("/benches/rig").text_at("image") == recorded.name
    }
  })
}

// How far a flash gets. One that's `torn` stops in one of its sectors, and leaves junk there.
type Progress = unwritten | torn(sector: u8) | unconfirmed | confirmed

// `values` are the image's bytes, one in each area.
data Attempt {
  team: Team,
  values: [Value; 3],
  progress: Progress,
  then_cancels: Bool,
  then_crashes: Bool,
}

type Attempts = List<Attempt> where it.size <= 6

// This keeps the bench's own bytes, and knows nothing of how the service chooses sectors.
test "whatever earlier flashes left on a bench, writing the open one gives its image" (
  attempts: Attempts,
) {
  set_time_limit(120s)
  spots = [Spot.second_sector, :program_start, :tuning_start]
  with_server(() => {
    teams = Team.all.map(team => sign_up(team.name))
    _ = teams[0].post("/benches", `{"name":"rig","image":null}`)
    var held = List.filled(2 << 20, u8(0xFF))
    for number, attempt in attempts {
      (team, image) = (teams[Int(attempt.team)], "v{number}")
      dots = List.filled_by(3, i => Dot { spot: spots[i], value: attempt.values[i] })
      _ = compose_dots(team, image, dots)
      var wanted = List.filled(2 << 20, u8(0xFF))
      for dot in dots { wanted[dot.spot.address] = dot.value.byte }

      served = take_over(team, image)
      gives_image = apply(held, served) == wanted
      expect gives_image
      file = fetch_file(team, served.text_at("revision"), ["hex", "srec"][number % 2])
      file_gives_image = apply_file(held, file) == wanted
      expect file_gives_image

      sectors = sectors_of(served)
      match attempt.progress {
        :unwritten => {}
        :torn(stop) => for i, (address, bytes) in sectors {
          if i == Int(stop) % sectors.size {
            held[address..address + bytes.size].fill(0x55)
            break
          }

          held[address..address + bytes.size].copy_from(bytes)
        }
        :unconfirmed => held = apply(held, served)
        :confirmed => {
          held = apply(held, served)
          expect confirm(team, image, served.text_at("revision")).status() == 200
        }
      }

      if attempt.then_cancels {
        expect cancel(team, served.text_at("revision")).status()
          == if attempt.progress is :confirmed { 409 } else { 200 }
      }

      if attempt.then_crashes {
        power_loss()
        start([])
      }
    }
  })
}

test "nothing is shown or changed for someone who isn't signed in" {
  with_server(() => {
    revision = set_up_rig(sign_up("lab"), ["road", "track"]).text_at("revision")
    guest = anonymous()
    for path in [
      "/map", "/pieces", "/pieces/brakes", "/images", "/images/road", "/images/road/memory",
      "/benches", "/benches/rig", "/benches/rig/change?image=track",
    ] {
      expect guest.get(path).status() == 401
    }

    expect upload(guest, "boot", "startup", [(0x1000, "go")]).status() == 401
    expect upload_file(guest, "a", file_of(file_a)).status() == 401
    expect compose(guest, "v1", ["brakes"]).status() == 401
    expect flash(guest, "track").status() == 401
    expect fetch_file(guest, revision, "hex").status() == 401
    expect confirm(guest, "track", revision).status() == 401
    expect cancel(guest, revision).status() == 401
    expect guest.delete("/benches/rig").status() == 401
  })
}

// Sends one request that works to each route that writes, for the search to vary.
fn set_up_team(name: Str) -> Customer {
  team = sign_up(name)
  for value in ["a", "b"] {
    _ = upload(team, "{name}-{value}", "tuning", [(0x1E_0000, value)])
    _ = compose(team, "{name}-{value}", ["{name}-{value}"])
  }

  expect upload_file(team, "{name}-file", file_of(file_a)).status() == 201
  _ = register(team, name, "{name}-a")
  wanted = json.object().put("image", "{name}-b").finish()
  unwanted = team.post("/benches/{name}/flash", wanted).text_at("revision")
  expect team.post("/benches/{name}/cancel", json.object().put("revision", unwanted).finish())
      .status()
    == 200
  revision = team.post("/benches/{name}/flash", wanted).text_at("revision")
  expect team.get("/benches/{name}/flash/file?revision={revision}&format=hex").status() == 200
  flashed = json.object().put("image", "{name}-b").put("revision", revision).finish()
  expect team.post("/benches/{name}/confirm", flashed).status() == 200
  Customer { people: [team] }
}

test "no sequence of requests breaks a rule, panics or gets a 500" (seed: request_search.Seed) {
  set_time_limit(120s)
  request_search.run(with_server, seed, set_up_team)
}
