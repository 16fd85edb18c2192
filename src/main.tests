// These tests run the real server on a simulated network, disk and clock.
import codec
import json
import server/access_test { Customer }
import server/request_search
import server/scenarios { Reply, TestClient, anonymous, kill, power_loss, start }
import ./flash_model { Dot, Spot, Value, changed_sectors, have_conflict, sector_bytes }
import ./sample_files { file_a, file_of }
import ./scenes/replies { apply, apply_file, expect_conflict, sectors_in, sectors_of }
import ./scenes/requests {
  cancel, compose, confirm, fetch_file, flash, preview, register, sign_up, take_over, upload,
  upload_file,
}
import ./scenes/samples { Team, compose_dots, set_up_rig }

with scenarios

pub fn with_server(scenario: fn()) { scenarios.run(main, scenario) }

// Expects the model's sectors or the model's refusal, and returns whether there are sectors. A
// preview has no data.
fn expect_change(change: Reply, sectors: [Spot], to: [Dot], has_data: Bool = true) -> Bool {
  if sectors.first_where(spot => spot.beside != "") is some(spot) {
    expect_conflict(change, "erases_protected")
    expect change.text_at("protected") == spot.beside
    return false
  }

  expect change.int_at("sectors.size") == sectors.size
  for i, spot in sectors {
    expect change.text_at("sectors.{i}.address") == "0x{spot.sector.hex(6)}"
    expect change.int_at("sectors.{i}.size") == spot.sector_size
    if has_data {
      expect change.text_at("sectors.{i}.data") == codec.base64(sector_bytes(to, spot))
    }
  }

  if not has_data { expect not change.body.contains("data") }

  true
}

test "a byte at any edge is added, changed or dropped in its own sector, unless that's protected" {
  set_time_limit(120s)
  spot = each(Spot.all)
  with_server(() => {
    lab = sign_up("lab")

    // The factory has put bytes beside both protected ranges. They mustn't block other changes.
    kept = [Spot.after_loader, :second_sector_end, :program_end, :before_keys]
      .filter(other => other != spot)
      .map(other => Dot { spot: other, value: :a })
    images = [kept, kept + [Dot { spot, value: :a }], kept + [Dot { spot, value: :b }]]
    for i, dots in images { expect compose_dots(lab, "v{i}", dots).status() == 201 }

    for (from, to) in [(0, 1), (1, 2), (2, 0)] {
      expect register(lab, "rig", "v{from}").status() == 201
      sectors = changed_sectors(images[from], images[to])
      _ = expect_change(preview(lab, "v{to}"), sectors, images[to], has_data: false)
      is_served = expect_change(flash(lab, "v{to}"), sectors, images[to])
      revision = lab.get("/benches/rig").text_at("revision")
      expect is_served == (spot.beside == "")
      expect confirm(lab, "v{to}", revision).status() == if is_served { 200 } else { 409 }
      expect lab.get("/benches/rig").text_at("image") == "v{if is_served { to } else { from }}"
      expect lab.delete("/benches/rig").status() == 204
    }
  })
}

type Version = Int where 0 <= it < 3
type Dots = List<Dot> where 1 <= it.size <= 3

// `age` says how many revisions old the one that's sent is. `finish` confirms the open flash, and
// `give_up` cancels it.
type Step =
  | flash(Team, image: Version, takes_over: Bool)
  | confirm(Team, image: Version, age: Version)
  | cancel(Team, age: Version)
  | finish
  | give_up
  | register_again(Version?)
  | crash

type Steps = List<Step> where it.size <= 16

// What the service should know of a bench. `revisions` has every one that its name has had.
data Rig {
  held: Version? = none,
  open: (Team, Version)? = none,
  unsure: List<Spot> = [],
  revisions: List<Text>,
}

fn Rig.sectors_for(self, images: [Dots; 3], image: Version) -> List<Spot> {
  changed_sectors(if @held is some(i) { images[i][..] } else { [] }, images[image], @unsure)
}

fn Rig.flash(
  edit self,
  client: TestClient,
  images: [Dots; 3],
  team: Team,
  image: Version,
  takes_over: Bool,
) {
  previewed = preview(client, "v{image}")
  served = if takes_over { take_over(client, "v{image}") } else { flash(client, "v{image}") }
  if have_conflict(images[image]) {
    expect previewed.status() == 422 and served.status() == 422
    return
  }

  sectors = @sectors_for(images, image)
  if expect_change(previewed, sectors, images[image], has_data: false) {
    expect previewed.text_at("revision") == @revisions.last()
  }

  if @open is some((holder, _)) and holder != team and not takes_over {
    expect_conflict(served, "bench_busy")
    expect served.text_at("team") == holder.name
  } else if expect_change(served, sectors, images[image]) {
    @open = (team, image)
    @unsure.extend(sectors)
    @revisions.push(served.text_at("revision"))
  }
}

// If the bench has no revision that old, this is its latest.
fn Rig.revision_aged(self, age: Version) -> Text {
  @revisions[@revisions.size - 1 - if age < @revisions.size { age } else { 0 }]
}

fn Rig.confirm(
  edit self,
  client: TestClient,
  images: [Dots; 3],
  team: Team,
  image: Version,
  age: Version,
) {
  revision = @revision_aged(age)
  confirmed = confirm(client, "v{image}", revision)
  if have_conflict(images[image]) {
    expect confirmed.status() == 422
  } else if revision != @revisions.last() {
    expect_conflict(confirmed, "stale_revision")
  } else if @sectors_for(images, image).any(spot => spot.beside != "") {
    expect_conflict(confirmed, "erases_protected")
  } else if @open != (team, image) {
    expect_conflict(confirmed, "not_served")
  } else {
    expect confirmed.status() == 200
    self = Rig { held: image, revisions: @revisions + [confirmed.text_at("revision")] }
  }
}

fn Rig.cancel(edit self, client: TestClient, team: Team, age: Version) {
  revision = @revision_aged(age)
  freed = cancel(client, revision)
  if revision != @revisions.last() {
    expect_conflict(freed, "stale_revision")
  } else if @open is some((holder, _)) and holder == team {
    expect freed.status() == 200
    @open = none
    @revisions.push(freed.text_at("revision"))
    @expect_shown(freed)
  } else {
    expect_conflict(freed, "not_served")
  }
}

fn Rig.expect_shown(self, bench: Reply) {
  expect bench.json_at("image") == if @held is some(i) { "\"v{i}\"" } else { "null" }
  expect bench.text_at("revision") == @revisions.last()
  expect Set.of(@revisions).size == @revisions.size
  addresses = Set.of(@unsure.map(spot => "0x{spot.sector.hex(6)}")).keys().sorted()
  expect bench.json_at("unsure") == json.encode(addresses)
  if @open is some((team, image)) {
    expect bench.text_at("flashing.team") == team.name
      and bench.text_at("flashing.image") == "v{image}"
  } else {
    expect bench.json_at("flashing") == "null"
  }
}

// Asks for the flash's file at the bench's latest revision, and at the one before.
fn Rig.expect_file(self, client: TestClient, images: [Dots; 3], team: Team, format: Str) {
  for revision in @revisions.last_items(2) {
    file = fetch_file(client, revision, format)
    if revision != @revisions.last() {
      expect_conflict(file, "stale_revision")
    } else if @open is some((holder, image)) and holder == team {
      expect sectors_in(file)
        == @sectors_for(images, image).map(spot => (spot.sector, sector_bytes(images[image], spot)))
    } else {
      expect_conflict(file, "not_served")
    }
  }
}

test "the server agrees with a plain model of a bench" (images: [Dots; 3], steps: Steps) {
  set_time_limit(120s)
  with_server(() => {
    teams = Team.all.map(team => sign_up(team.name))
    owner = teams[0]
    for i, dots in images {
      expect compose_dots(teams[1], "v{i}", dots).status()
        == if have_conflict(dots) { 409 } else { 201 }
    }

    blank = `{"name":"rig","image":null}`
    var rig = Rig { revisions: [owner.post("/benches", blank).text_at("revision")] }
    for number, step in steps {
      match step {
        :flash(team, image, takes_over) =>
          rig.flash(teams[Int(team)], images, team, image, takes_over)
        :confirm(team, image, age) => rig.confirm(teams[Int(team)], images, team, image, age)
        :cancel(team, age) => rig.cancel(teams[Int(team)], team, age)
        :finish => if rig.open is some((team, image)) {
          rig.confirm(teams[Int(team)], images, team, image, 0)
        }
        :give_up => if rig.open is some((team, _)) { rig.cancel(teams[Int(team)], team, 0) }
        :register_again(image) => {
          held = if image is some(i) and not have_conflict(images[i]) { image } else { none }
          expect owner.delete("/benches/rig").status() == 204
          bench = if held is some(i) {
            register(owner, "rig", "v{i}")
          } else {
            owner.post("/benches", blank)
          }

          rig = Rig { held, revisions: rig.revisions + [bench.text_at("revision")] }
        }
        :crash => {
          kill()
          start([])
        }
      }

      for team in Team.all {
        rig.expect_file(teams[Int(team)], images, team, ["hex", "srec"][number % 2])
      }

      rig.expect_shown(owner.get("/benches/rig"))
    }
  })
}

type Tuning = base | wet | snow
type Act = fetch(Team, Tuning) | confirm(Team, Tuning) | cancel(Team) | crash
type Acts = List<Act> where it.size <= 16

// Each confirmation or cancellation has the bench's latest revision, which any team can look up.
test "a bench's record only moves to what was last served, when that team confirms it" (
  acts: Acts,
) {
  set_time_limit(120s)
  with_server(() => {
    teams = Team.all.map(team => sign_up(team.name))
    _ = set_up_rig(teams[0], Tuning.all.map(image => image.name))
    var recorded = Tuning.base, served: (Team, Tuning)? = none
    for act in acts {
      match act {
        :fetch(team, image) => {
          expect take_over(teams[Int(team)], image.name).status() == 200
          served = (team, image)
        }
        :confirm(team, image) => {
          revision = teams[0].get("/benches/rig").text_at("revision")
          is_theirs = served == (team, image)
          expect confirm(teams[Int(team)], image.name, revision).status()
            == if is_theirs { 200 } else { 409 }
          if is_theirs {
            recorded = image
            served = none
          }
        }
        :cancel(team) => {
          revision = teams[0].get("/benches/rig").text_at("revision")
          is_theirs = served is some((holder, _)) and holder == team
          expect cancel(teams[Int(team)], revision).status() == if is_theirs { 200 } else { 409 }
          if is_theirs { served = none }
        }
        :crash => {
          kill()
          start([])
        }
      }

      expect teams[0].get("/benches/rig").text_at("image") == recorded.name
    }
  })
}

// How far a flash gets. One that's `torn` stops in one of its sectors, and leaves junk there.
type Progress = unwritten | torn(sector: u8) | unconfirmed | confirmed

// `values` are the image's bytes, one in each area.
data Attempt {
  team: Team,
  values: [Value; 3],
  progress: Progress,
  then_cancels: Bool,
  then_crashes: Bool,
}

type Attempts = List<Attempt> where it.size <= 6

// This keeps the bench's own bytes, and knows nothing of how the service chooses sectors.
test "whatever earlier flashes left on a bench, writing the open one gives its image" (
  attempts: Attempts,
) {
  set_time_limit(120s)
  spots = [Spot.second_sector, :program_start, :tuning_start]
  with_server(() => {
    teams = Team.all.map(team => sign_up(team.name))
    _ = teams[0].post("/benches", `{"name":"rig","image":null}`)
    var held = List.filled(2 << 20, u8(0xFF))
    for number, attempt in attempts {
      (team, image) = (teams[Int(attempt.team)], "v{number}")
      dots = List.filled_by(3, i => Dot { spot: spots[i], value: attempt.values[i] })
      _ = compose_dots(team, image, dots)
      var wanted = List.filled(2 << 20, u8(0xFF))
      for dot in dots { wanted[dot.spot.address] = dot.value.byte }

      served = take_over(team, image)
      gives_image = apply(held, served) == wanted
      expect gives_image
      file = fetch_file(team, served.text_at("revision"), ["hex", "srec"][number % 2])
      file_gives_image = apply_file(held, file) == wanted
      expect file_gives_image

      sectors = sectors_of(served)
      match attempt.progress {
        :unwritten => {}
        :torn(stop) => for i, (address, bytes) in sectors {
          if i == Int(stop) % sectors.size {
            held[address..address + bytes.size].fill(0x55)
            break
          }

          held[address..address + bytes.size].copy_from(bytes)
        }
        :unconfirmed => held = apply(held, served)
        :confirmed => {
          held = apply(held, served)
          expect confirm(team, image, served.text_at("revision")).status() == 200
        }
      }

      if attempt.then_cancels {
        expect cancel(team, served.text_at("revision")).status()
          == if attempt.progress is :confirmed { 409 } else { 200 }
      }

      if attempt.then_crashes {
        power_loss()
        start([])
      }
    }
  })
}

test "nothing is shown or changed for someone who isn't signed in" {
  with_server(() => {
    revision = set_up_rig(sign_up("lab"), ["road", "track"]).text_at("revision")
    guest = anonymous()
    for path in [
      "/map", "/pieces", "/pieces/brakes", "/images", "/images/road", "/images/road/memory",
      "/benches", "/benches/rig", "/benches/rig/change?image=track",
    ] {
      expect guest.get(path).status() == 401
    }

    expect upload(guest, "boot", "startup", [(0x1000, "go")]).status() == 401
    expect upload_file(guest, "a", file_of(file_a)).status() == 401
    expect compose(guest, "v1", ["brakes"]).status() == 401
    expect flash(guest, "track").status() == 401
    expect fetch_file(guest, revision, "hex").status() == 401
    expect confirm(guest, "track", revision).status() == 401
    expect cancel(guest, revision).status() == 401
    expect guest.delete("/benches/rig").status() == 401
  })
}

// Sends one request that works to each route that writes, for the search to vary.
fn set_up_team(name: Str) -> Customer {
  team = sign_up(name)
  for value in ["a", "b"] {
    _ = upload(team, "{name}-{value}", "tuning", [(0x1E_0000, value)])
    _ = compose(team, "{name}-{value}", ["{name}-{value}"])
  }

  expect upload_file(team, "{name}-file", file_of(file_a)).status() == 201
  _ = register(team, name, "{name}-a")
  wanted = json.object().put("image", "{name}-b").finish()
  unwanted = team.post("/benches/{name}/flash", wanted).text_at("revision")
  expect team.post("/benches/{name}/cancel", json.object().put("revision", unwanted).finish())
      .status()
    == 200
  revision = team.post("/benches/{name}/flash", wanted).text_at("revision")
  expect team.get("/benches/{name}/flash/file?revision={revision}&format=hex").status() == 200
  flashed = json.object().put("image", "{name}-b").put("revision", revision).finish()
  expect team.post("/benches/{name}/confirm", flashed).status() == 200
  Customer { people: [team] }
}

test "no sequence of requests breaks a rule, panics or gets a 500" (seed: request_search.Seed) {
  set_time_limit(120s)
  request_search.run(with_server, seed, set_up_team)
}
