// Generated histories of writes, in which every write is sent again after each later one.
import server/scenarios { Reply, TestClient }
import ../main { with_server }
import ../sample_files { file_a, file_of }
import ./replies { expect_same }
import ./requests {
  cancel, compose, confirm, flash, open_flash, register, sign_up, upload, upload_file, with_key,
}
import ./samples { Team, set_up_rig }

with scenarios

// The image "spring" and its piece "thaw" aren't stored at first.
type Season = summer | winter | spring

// `beside` is another piece to compose "thaw" with. "summer" conflicts with it.
type Beside = nothing | thaw | summer

type Write =
  | upload
  | upload_file
  | upload_thaw(fits: Bool)
  | compose
  | compose_spring(Beside)
  | register(Season)
  | flash(Season)
  | confirm(Season)
  | cancel
  | remove

type Writes = List<(Team, Write)> where it.size <= 8

// Each `number` has its own idempotency key, and names its own new piece or image.
fn send_write(client: TestClient, number: Int, write: Write, revision: Str) -> Reply {
  team = with_key(client, "key-{number}")
  match write {
    :upload => upload(team, "new-{number}", "tuning", [(0x1E_0000, "n")])
    :upload_file => upload_file(team, "new-{number}", file_of(file_a))
    :upload_thaw(fits) => upload(team, "thaw", "tuning", [(if fits { 0x1E_0000 } else { 0 }, "i")])
    :compose => compose(team, "new-{number}", ["summer"])
    :compose_spring(:nothing) => compose(team, "spring", ["thaw"])
    :compose_spring(beside) => compose(team, "spring", ["thaw", beside.name])
    :register(season) => register(team, "rig", season.name)
    :flash(season) => flash(team, season.name)
    :confirm(season) => confirm(team, season.name, revision)
    :cancel => cancel(team, revision)
    :remove => team.delete("/benches/rig")
  }
}

// These take away the reason for nearly any refusal, so every history ends with them.
const last_writes: List<(Team, Write)> = [
  (:abs, :upload_thaw(true)),
  (:abs, :compose_spring(:nothing)),
  (:abs, :remove),
  (:esc, :remove),
  (:esc, :register(:summer)),
]

data Sent { team: TestClient, write: Write, revision: Text, reply: Reply }

fn everything_stored(team: TestClient) -> List<Text> {
  ["/pieces", "/images", "/benches"].map(path => team.get(path).body)
}

// Sends each write, and after it sends all of those so far again.
fn expect_retries_match(writes: [(Team, Write)]) {
  with_server(() => {
    teams = Team.all.map(team => sign_up(team.name))
    _ = set_up_rig(teams[0], ["summer", "winter"])
    var revision = open_flash(teams[0], "winter"), sent = List<Sent>()
    for (by, write) in writes + last_writes {
      team = teams[Int(by)]
      reply = send_write(team, sent.size, write, revision)
      sent.push(Sent { team, write, revision, reply })
      bench = team.get("/benches/rig")
      if bench.status() == 200 { revision = bench.text_at("revision") }

      stored = everything_stored(team)
      for number, first in sent {
        again = send_write(first.team, number, first.write, first.revision)
        expect_same(again, first.reply)
        if again.status() < 300 { expect again.header("x-already-done") == "1" }
      }

      expect everything_stored(team) == stored
    }
  })
}

test "a retry gets its first response and changes nothing, whatever came between" (writes: Writes) {
  set_time_limit(120s)
  expect_retries_match(writes)
}

test "each kind of refusal outlasts its reason" {
  set_time_limit(120s)
  expect_retries_match([
    (:esc, :remove),
    (:esc, :register(:summer)),
    (:esc, :flash(:summer)),
    (:esc, :confirm(:winter)),
    (:esc, :cancel),
    (:abs, :flash(:spring)),
    (:abs, :confirm(:spring)),
    (:abs, :compose_spring(:thaw)),
    (:abs, :compose_spring(:summer)),
    (:abs, :upload_thaw(true)),
    (:abs, :compose_spring(:summer)),
    (:abs, :remove),
    (:abs, :flash(:winter)),
    (:abs, :register(:spring)),
  ])
}
