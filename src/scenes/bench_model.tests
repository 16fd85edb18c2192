// Compares the server with a plain model of a bench, which works from src/flash_model.tests.
import codec
import json
import server/scenarios { Reply, TestClient, kill, start }
import ../flash_model { Dot, Spot, changed_sectors, have_conflict, sector_bytes }
import ../main { with_server }
import ./replies { expect_conflict, sectors_in }
import ./requests { cancel, confirm, fetch_file, flash, preview, register, sign_up, take_over }
import ./samples { Team, compose_dots }

with scenarios

// Expects the model's sectors or the model's refusal, and returns whether there are sectors. A
// preview has no data.
fn expect_change(change: Reply, sectors: [Spot], to: [Dot], has_data: Bool = true) -> Bool {
  if sectors.first_where(spot => spot.beside != "") is some(spot) {
    expect_conflict(change, "erases_protected")
    expect change.text_at("protected") == spot.beside
    return false
  }

  expect change.int_at("sectors.size") == sectors.size
  for i, spot in sectors {
    expect change.text_at("sectors.{i}.address") == "0x{spot.sector.hex(6)}"
    expect change.int_at("sectors.{i}.size") == spot.sector_size
    if has_data {
      expect change.text_at("sectors.{i}.data") == codec.base64(sector_bytes(to, spot))
    }
  }

  if not has_data { expect not change.body.contains("data") }

  true
}

test "a byte at any edge is added, changed or dropped in its own sector, unless that's protected" {
  set_time_limit(120s)
  spot = each(Spot.all)
  with_server(() => {
    lab = sign_up("lab")

    // The factory has put bytes beside both protected ranges. They mustn't block other changes.
    kept = [Spot.after_loader, :second_sector_end, :program_end, :before_keys]
      .filter(other => other != spot)
      .map(other => Dot { spot: other, value: :a })
    images = [kept, kept + [Dot { spot, value: :a }], kept + [Dot { spot, value: :b }]]
    for i, dots in images { expect compose_dots(lab, "v{i}", dots).status() == 201 }

    for (from, to) in [(0, 1), (1, 2), (2, 0)] {
      expect register(lab, "rig", "v{from}").status() == 201
      sectors = changed_sectors(images[from], images[to])
      _ = expect_change(preview(lab, "v{to}"), sectors, images[to], has_data: false)
      is_served = expect_change(flash(lab, "v{to}"), sectors, images[to])
      revision = lab.get("/benches/rig").text_at("revision")
      expect is_served == (spot.beside == "")
      expect confirm(lab, "v{to}", revision).status() == if is_served { 200 } else { 409 }
      expect lab.get("/benches/rig").text_at("image") == "v{if is_served { to } else { from }}"
      expect lab.delete("/benches/rig").status() == 204
    }
  })
}

type Version = Int where 0 <= it < 3
type Dots = List<Dot> where 1 <= it.size <= 3

// `age` says how many revisions old the one that's sent is. `finish` confirms the open flash, and
// `give_up` cancels it.
type Step =
  | flash(Team, image: Version, takes_over: Bool)
  | confirm(Team, image: Version, age: Version)
  | cancel(Team, age: Version)
  | finish
  | give_up
  | register_again(Version?)
  | crash

type Steps = List<Step> where it.size <= 16

// What the service should know of a bench. `revisions` has every one that its name has had.
data Rig {
  held: Version? = none,
  open: (Team, Version)? = none,
  unsure: List<Spot> = [],
  revisions: List<Text>,
}

fn Rig.sectors_for(self, images: [Dots; 3], image: Version) -> List<Spot> {
  changed_sectors(if @held is some(i) { images[i][..] } else { [] }, images[image], @unsure)
}

fn Rig.flash(
  edit self,
  client: TestClient,
  images: [Dots; 3],
  team: Team,
  image: Version,
  takes_over: Bool,
) {
  previewed = preview(client, "v{image}")
  served = if takes_over { take_over(client, "v{image}") } else { flash(client, "v{image}") }
  if have_conflict(images[image]) {
    expect previewed.status() == 422 and served.status() == 422
    return
  }

  sectors = @sectors_for(images, image)
  if expect_change(previewed, sectors, images[image], has_data: false) {
    expect previewed.text_at("revision") == @revisions.last()
  }

  if @open is some((holder, _)) and holder != team and not takes_over {
    expect_conflict(served, "bench_busy")
    expect served.text_at("team") == holder.name
  } else if expect_change(served, sectors, images[image]) {
    @open = (team, image)
    @unsure.extend(sectors)
    @revisions.push(served.text_at("revision"))
  }
}

// If the bench has no revision that old, this is its latest.
fn Rig.revision_aged(self, age: Version) -> Text {
  @revisions[@revisions.size - 1 - if age < @revisions.size { age } else { 0 }]
}

fn Rig.confirm(
  edit self,
  client: TestClient,
  images: [Dots; 3],
  team: Team,
  image: Version,
  age: Version,
) {
  revision = @revision_aged(age)
  confirmed = confirm(client, "v{image}", revision)
  if have_conflict(images[image]) {
    expect confirmed.status() == 422
  } else if revision != @revisions.last() {
    expect_conflict(confirmed, "stale_revision")
  } else if @sectors_for(images, image).any(spot => spot.beside != "") {
    expect_conflict(confirmed, "erases_protected")
  } else if @open != (team, image) {
    expect_conflict(confirmed, "not_served")
  } else {
    expect confirmed.status() == 200
    self = Rig { held: image, revisions: @revisions + [confirmed.text_at("revision")] }
  }
}

fn Rig.cancel(edit self, client: TestClient, team: Team, age: Version) {
  revision = @revision_aged(age)
  freed = cancel(client, revision)
  if revision != @revisions.last() {
    expect_conflict(freed, "stale_revision")
  } else if @open is some((holder, _)) and holder == team {
    expect freed.status() == 200
    @open = none
    @revisions.push(freed.text_at("revision"))
    @expect_shown(freed)
  } else {
    expect_conflict(freed, "not_served")
  }
}

fn Rig.expect_shown(self, bench: Reply) {
  expect bench.json_at("image") == if @held is some(i) { "\"v{i}\"" } else { "null" }
  expect bench.text_at("revision") == @revisions.last()
  expect Set.of(@revisions).size == @revisions.size
  addresses = Set.of(@unsure.map(spot => "0x{spot.sector.hex(6)}")).keys().sorted()
  expect bench.json_at("unsure") == json.encode(addresses)
  if @open is some((team, image)) {
    expect bench.text_at("flashing.team") == team.name
      and bench.text_at("flashing.image") == "v{image}"
  } else {
    expect bench.json_at("flashing") == "null"
  }
}

// Asks for the flash's file at the bench's latest revision, and at the one before.
fn Rig.expect_file(self, client: TestClient, images: [Dots; 3], team: Team, format: Str) {
  for revision in @revisions.last_items(2) {
    file = fetch_file(client, revision, format)
    if revision != @revisions.last() {
      expect_conflict(file, "stale_revision")
    } else if @open is some((holder, image)) and holder == team {
      expect sectors_in(file)
        == @sectors_for(images, image).map(spot => (spot.sector, sector_bytes(images[image], spot)))
    } else {
      expect_conflict(file, "not_served")
    }
  }
}

test "the server agrees with a plain model of a bench" (images: [Dots; 3], steps: Steps) {
  set_time_limit(120s)
  with_server(() => {
    teams = Team.all.map(team => sign_up(team.name))
    owner = teams[0]
    for i, dots in images {
      expect compose_dots(teams[1], "v{i}", dots).status()
        == if have_conflict(dots) { 409 } else { 201 }
    }

    blank = `{"name":"rig","image":null}`
    var rig = Rig { revisions: [owner.post("/benches", blank).text_at("revision")] }
    for number, step in steps {
      match step {
        :flash(team, image, takes_over) =>
          rig.flash(teams[Int(team)], images, team, image, takes_over)
        :confirm(team, image, age) => rig.confirm(teams[Int(team)], images, team, image, age)
        :cancel(team, age) => rig.cancel(teams[Int(team)], team, age)
        :finish => if rig.open is some((team, image)) {
          rig.confirm(teams[Int(team)], images, team, image, 0)
        }
        :give_up => if rig.open is some((team, _)) { rig.cancel(teams[Int(team)], team, 0) }
        :register_again(image) => {
          held = if image is some(i) and not have_conflict(images[i]) { image } else { none }
          expect owner.delete("/benches/rig").status() == 204
          bench = if held is some(i) {
            register(owner, "rig", "v{i}")
          } else {
            owner.post("/benches", blank)
          }

          rig = Rig { held, revisions: rig.revisions + [bench.text_at("revision")] }
        }
        :crash => {
          kill()
          start([])
        }
      }

      for team in Team.all {
        rig.expect_file(teams[Int(team)], images, team, ["hex", "srec"][number % 2])
      }

      rig.expect_shown(owner.get("/benches/rig"))
    }
  })
}
