// Generated histories that look for harm to a bench or its record. They don't use its model.
import server/scenarios { kill, power_loss, start }
import ../flash_model { Dot, Spot, Value }
import ../main { with_server }
import ./replies { apply, apply_file, sectors_of }
import ./requests { cancel, confirm, fetch_file, sign_up, take_over }
import ./samples { Team, compose_dots, set_up_rig }

with scenarios

type Tuning = base | wet | snow
type Act = fetch(Team, Tuning) | confirm(Team, Tuning) | cancel(Team) | crash
type Acts = List<Act> where it.size <= 16

// Each confirmation or cancellation has the bench's latest revision, which any team can look up.
test "a bench's record only moves to what was last served, when that team confirms it" (
  acts: Acts,
) {
  set_time_limit(120s)
  with_server(() => {
    teams = Team.all.map(team => sign_up(team.name))
    _ = set_up_rig(teams[0], Tuning.all.map(image => image.name))
    var recorded = Tuning.base, served: (Team, Tuning)? = none
    for act in acts {
      match act {
        :fetch(team, image) => {
          expect take_over(teams[Int(team)], image.name).status() == 200
          served = (team, image)
        }
        :confirm(team, image) => {
          revision = teams[0].get("/benches/rig").text_at("revision")
          is_theirs = served == (team, image)
          expect confirm(teams[Int(team)], image.name, revision).status()
            == if is_theirs { 200 } else { 409 }
          if is_theirs {
            recorded = image
            served = none
          }
        }
        :cancel(team) => {
          revision = teams[0].get("/benches/rig").text_at("revision")
          is_theirs = served is some((holder, _)) and holder == team
          expect cancel(teams[Int(team)], revision).status() == if is_theirs { 200 } else { 409 }
          if is_theirs { served = none }
        }
        :crash => {
          kill()
          start([])
        }
      }

      expect teams[0].get("/benches/rig").text_at("image") == recorded.name
    }
  })
}

// How far a flash gets. One that's `torn` stops in one of its sectors, and leaves junk there.
type Progress = unwritten | torn(sector: u8) | unconfirmed | confirmed

// `values` are the image's bytes, one in each area.
data Attempt {
  team: Team,
  values: [Value; 3],
  progress: Progress,
  then_cancels: Bool,
  then_crashes: Bool,
}

type Attempts = List<Attempt> where it.size <= 6

// This keeps the bench's own bytes, and knows nothing of how the service chooses sectors.
test "whatever earlier flashes left on a bench, writing the open one gives its image" (
  attempts: Attempts,
) {
  set_time_limit(120s)
  spots = [Spot.second_sector, :program_start, :tuning_start]
  with_server(() => {
    teams = Team.all.map(team => sign_up(team.name))
    _ = teams[0].post("/benches", `{"name":"rig","image":null}`)
    var held = List.filled(2 << 20, u8(0xFF))
    for number, attempt in attempts {
      (team, image) = (teams[Int(attempt.team)], "v{number}")
      dots = List.filled_by(3, i => Dot { spot: spots[i], value: attempt.values[i] })
      _ = compose_dots(team, image, dots)
      var wanted = List.filled(2 << 20, u8(0xFF))
      for dot in dots { wanted[dot.spot.address] = dot.value.byte }

      served = take_over(team, image)
      gives_image = apply(held, served) == wanted
      expect gives_image
      file = fetch_file(team, served.text_at("revision"), ["hex", "srec"][number % 2])
      file_gives_image = apply_file(held, file) == wanted
      expect file_gives_image

      sectors = sectors_of(served)
      match attempt.progress {
        :unwritten => {}
        :torn(stop) => for i, (address, bytes) in sectors {
          if i == Int(stop) % sectors.size {
            held[address..address + bytes.size].fill(0x55)
            break
          }

          held[address..address + bytes.size].copy_from(bytes)
        }
        :unconfirmed => held = apply(held, served)
        :confirmed => {
          held = apply(held, served)
          expect confirm(team, image, served.text_at("revision")).status() == 200
        }
      }

      if attempt.then_cancels {
        expect cancel(team, served.text_at("revision")).status()
          == if attempt.progress is :confirmed { 409 } else { 200 }
      }

      if attempt.then_crashes {
        power_loss()
        start([])
      }
    }
  })
}
