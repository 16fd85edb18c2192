// These tests break each rule in `State.rules` on purpose. The routes never do, so nothing else
// would notice if a rule were weakened or removed.
import error
import server/members
import ./contents { Segment }

fn stamp(team: Str) -> Stamp { Stamp { team_id: team, team, at: Moment.epoch() } }

fn piece_from(supplied: Stamp, size: Size = 1) -> Piece { Piece { kind: :startup, size, supplied } }

fn piece_by(team: Str) -> Piece { piece_from(stamp(team)) }

fn one_byte(byte: u8) -> Contents {
  Contents.check(:startup, [Segment { address: 0x1000, bytes: [byte] }]) catch _ {
    panic("it fits")
  }
}

fn add_piece(edit state: State, name: Str, team: Str) {
  state.pieces.insert(name, piece_by(team))
  state.contents.insert(name, one_byte(1))
}

fn image_of(piece: Str) -> Image {
  Image { pieces: [piece], sha256: "", composed: stamp("lab") }
}

fn bench_of(team: Str, image: Text? = none) -> Bench {
  Bench { image, revision: "r1", registered: stamp(team), recorded: stamp(team) }
}

// A blank bench of lab's, on which abs has started to flash "v1".
fn busy_bench() -> Bench {
  Bench {
    ..bench_of("lab"),
    flashing: Flash { image: "v1", started: stamp("abs") },
    unsure: [0x4000],
  }
}

// The same, once abs has cancelled that flash.
fn freed_bench() -> Bench {
  Bench { ..bench_of("lab"), revision: "r2", unsure: [0x4000] }
}

// Returns whether the rules let `team` make this edit, to a State that has a piece, an image, and
// three benches.
fn is_allowed(team: Str, make_edit: fn(edit State)) -> Bool {
  var tx = saved_state.fake_tx(team, Moment.epoch())
  passes_rules(edit tx, make_edit)
}

// The same for adding a piece, which takes an account. `make_piece` is given the account's stamp.
fn may_add_piece(make_piece: fn(Stamp) -> Piece, with_contents: Bool = true) -> Bool {
  var tx = saved_state.fake_tx("", Moment.epoch())
  id = members.add_account(edit tx, "tuners", members.no_password(), database).id
  saved_state.act_as(edit tx, id)
  piece = make_piece(Stamp { team_id: id, team: "tuners", at: Moment.epoch() })
  passes_rules(edit tx, state => {
    state.pieces.insert("new", piece)
    if with_contents { state.contents.insert("new", one_byte(1)) }
  })
}

fn passes_rules(edit tx: Tx, make_edit: fn(edit State)) -> Bool {
  var before = State {}
  add_piece(edit before, "boot", "abs")
  before.images.insert("v1", image_of("boot"))
  before.benches.insert("rig", bench_of("lab"))
  before.benches.insert("busy", busy_bench())
  before.benches.insert("freed", freed_bench())
  var after = copy before
  make_edit(edit after)
  saved_state.run_rules(before, after, edit tx)
  tx.broken_rule is none
}

test "a stored piece never changes" {
  expect not is_allowed("abs", state => state.pieces.remove("boot"))
  expect not is_allowed("abs", state => state.pieces.put("boot", Piece {
    ..piece_by("abs"),
    size: 2,
  }))

  expect not is_allowed("abs", state => state.contents.put("boot", one_byte(2)))
}

test "a piece is credited to the team that uploaded it" {
  expect may_add_piece(own => piece_from(own))
  expect not may_add_piece(own => piece_from(Stamp { ..own, team_id: "abs" }))
  expect not may_add_piece(own => piece_from(Stamp { ..own, team: "abs" }))
}

test "a piece is saved along with its contents" {
  expect not may_add_piece(own => piece_from(own), with_contents: false)
}

test "a stored image never changes" {
  expect not is_allowed("lab", state => state.images.remove("v1"))
  expect not is_allowed("lab", state => state.images.put("v1", Image {
    ..image_of("boot"),
    pieces: [],
  }))
}

test "an image is made of stored pieces" {
  expect is_allowed("lab", state => state.images.insert("v2", image_of("boot")))
  expect not is_allowed("lab", state => state.images.insert("v2", image_of("other")))
}

test "a bench belongs to the team that registered it" {
  bench = bench_of("lab")
  expect is_allowed("lab", state => state.benches.insert("rig-2", bench))
  expect not is_allowed("abs", state => state.benches.insert("rig-2", bench))
  expect is_allowed("lab", state => state.benches.remove("rig"))
  expect not is_allowed("abs", state => state.benches.remove("rig"))
  taken = Bench { ..bench_of("abs"), revision: "r2" }
  expect not is_allowed("abs", state => state.benches.put("rig", taken))
}

test "a bench's recorded image is stored" {
  expect is_allowed("lab", state => state.benches.insert("rig-2", bench_of("lab", "v1")))
  expect not is_allowed("lab", state => state.benches.insert("rig-2", bench_of("lab", "v2")))
}

test "a bench's image only changes when its flash is confirmed" {
  confirmed = Bench { ..bench_of("lab", "v1"), revision: "r2" }
  expect is_allowed("abs", state => state.benches.put("busy", confirmed))
  expect not is_allowed("lab", state => state.benches.put("busy", confirmed))
  expect not is_allowed("abs", state => state.benches.put("rig", confirmed))
  expect not is_allowed("abs", state => {
    state.images.insert("v2", image_of("boot"))
    state.benches.put("busy", Bench { ..confirmed, image: "v2" })
  })
}

test "a served sector is unsure until a confirmation" {
  team = each("abs", "lab")
  replaced = Bench {
    ..busy_bench(),
    revision: "r2",
    flashing: Flash { image: "v1", started: stamp(team) },
  }

  wider = Bench { ..replaced, unsure: [0x4000, 0x8000] }
  expect is_allowed(team, state => state.benches.put("busy", wider))
  for forgetful in [
    Bench { ..replaced, unsure: [0x8000] },
    Bench { ..replaced, flashing: none, unsure: [] },
  ] {
    expect not is_allowed(team, state => state.benches.put("busy", forgetful))
  }
}

test "a cancelled flash's sector is still unsure" {
  reopened = Bench { ..busy_bench(), revision: "r3" }
  wider = Bench { ..reopened, unsure: [0x4000, 0x8000] }
  expect is_allowed("abs", state => state.benches.put("freed", wider))
  for forgetful in [
    Bench { ..reopened, unsure: [0x8000] },
    Bench { ..reopened, flashing: none, unsure: [] },
  ] {
    expect not is_allowed("abs", state => state.benches.put("freed", forgetful))
  }
}

test "only its own team closes a flash" {
  expect is_allowed("abs", state => state.benches.put("busy", freed_bench()))
  expect not is_allowed(each("esc", "lab"), state => state.benches.put("busy", freed_bench()))
}

test "each edit gives a bench a later revision" {
  changed = bench_of("lab", "v1")
  expect is_allowed("abs", state => state.benches.put("busy", Bench { ..changed, revision: "r2" }))
  expect not is_allowed("abs", state => state.benches.put("busy", changed))
  expect not is_allowed("abs", state => state.benches.put("busy", Bench {
    ..changed,
    revision: "r0",
  }))

  same_image = Bench { ..bench_of("lab"), recorded: stamp("abs") }
  expect not is_allowed("abs", state => state.benches.put("rig", same_image))
}

test "a team may store 16 GiB of pieces" {
  expect may_add_piece(own => piece_from(own, size: 16 << 30))
  expect not may_add_piece(own => piece_from(own, size: (16 << 30) + 1))
}

type Row = piece | image | bench

test "a team may store 100,000 pieces, images and benches" {
  set_time_limit(120s)
  row = each(Row.all)
  var state = State {}
  for count in 1..=100_001 {
    expect state.is_within_quotas("lab")
    match row {
      :piece => state.pieces.insert("{count}", piece_by("lab"))
      :image => state.images.insert("{count}", image_of("boot"))
      :bench => state.benches.insert("{count}", bench_of("lab"))
    }
  }

  expect not state.is_within_quotas("lab") and state.is_within_quotas("abs")
}

test "adding any row is refused with 409 if its own team is then over a quota" {
  row = each(Row.all)
  var state = State {}
  add_piece(edit state, "boot", "abs")
  state.pieces.insert("huge", piece_from(stamp("lab"), size: (16 << 30) + 1))
  expect add_row(edit state, row, "abs") succeeds
  expect add_row(edit state, row, "lab") fails error.Error { status: 409, .. }
}

// Adds a row that's named after its team, as a route would.
fn add_row(edit state: State, row: Row, team: Str) {
  match row {
    :piece => _ = state.add_piece(team, one_byte(1), stamp(team))
    :image => {
      :agreed(made) = composition.combine(state, ["boot"]).agreement else panic("one piece agrees")
      _ = state.add_image(team, made, stamp(team))
    }
    :bench => state.add_bench(team, bench_of(team))
  }
}

test "an old bench's unsure sectors are its open flash's, or else its cancelled one's" {
  freed = BenchV1 {
    image: "v1",
    revision: "r2",
    registered: stamp("lab"),
    recorded: stamp("esc"),
    cancelled_sectors: [0x4000],
  }

  upgraded = Bench {
    ..bench_of("lab", "v1"),
    revision: "r2",
    recorded: stamp("esc"),
    unsure: [0x4000],
  }

  expect freed.upgraded() == upgraded

  open = FlashV1 { image: "v2", sectors: [0x4000, 0x8000], started: stamp("abs") }
  expect BenchV1 { ..freed, flashing: open }.upgraded() == Bench {
    ..upgraded,
    flashing: Flash { image: "v2", started: stamp("abs") },
    unsure: [0x4000, 0x8000],
  }
}
