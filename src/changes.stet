// The routes that serve the sectors for a bench, and record that they've been written.
import error
import json { Json }
import server/http { Request, Response, SignedIn }
import server/verbs { Verbs }
import ./benches
import ./composition
import ./memory
import ./reflash { ErasesProtected, Replacement }
import ./state { database, Bench, Name, Stamp, State }
import ./wire { hex, HexAddress }

pub fn add_routes(edit router: http.Router<Text>) {
  router.read("GET /benches/:name/change", serve)
  router.write("POST /benches/:name/confirm", confirm)
}

type Outcome = allowed(List<Replacement>) | refused(ErasesProtected)

fn plan_change(state: State, bench: Bench, image: Str) -> Outcome {
  if not state.images.has(image) { fail benches.unknown_image() }
  recorded = if bench.image is some(held) {
    composition.memory_of(state, held)
  } else {
    memory.blank()
  }

  wanted = composition.memory_of(state, image)
  :allowed(reflash.plan(recorded, wanted) catch refusal { return :refused(refusal) })
}

data Wanted is http.Query { image: Name }

data SectorView { address: HexAddress, size: Int, data: List<u8> }
data ChangeView { bench: Text, revision: Text, from: Text?, to: Text, sectors: List<SectorView> }
ChangeView is Json { writes_null = true }

// This leaves the record alone, since the bench may never get the sectors, or fail to write them.
fn serve(_: SignedIn<Text>, request: Request, name: Str, wanted: Wanted) -> Response {
  (bench, outcome) = read_change(request, name, wanted.image)
  match outcome {
    :refused(refusal) => refuse(refusal)
    :allowed(replacements) => http.json_of(200, ChangeView {
      bench: name,
      revision: bench.revision,
      from: bench.image,
      to: wanted.image,
      sectors: replacements.map(each => SectorView {
        address: hex(each.address),
        size: each.bytes.size,
        data: each.bytes,
      }),
    })
  }
}

// Returns the bench's record, and the change from that very record to `image`.
fn read_change(request: Request, name: Str, image: Str) -> (Bench, Outcome) {
  database.read(request, state => {
    bench = error.found(state.benches.get(name))
    outcome = plan_change(state, bench, image)
    (bench, outcome)
  })
}

// `revision` is the one that the sectors were served with.
data Flashed is Json { image: Name, revision: Text }

// The change is planned before the write, so as not to hold up other writers. It's only refused
// inside the write, so that a retry with the same idempotency key gets its first response.
fn confirm(caller: SignedIn<Text>, request: Request, name: Str, flashed: Flashed) -> Response {
  (planned_from, outcome) = read_change(request, name, flashed.image)
  database.write(request, caller, (state, tx) => {
    bench = error.found(state.benches.get(name))
    if bench.revision != flashed.revision or bench.revision != planned_from.revision {
      fail error.conflict(
        "The bench's record has changed since that revision.",
        code: "stale_revision",
      )
    }

    if not state.images.has(flashed.image) { fail benches.unknown_image() }
    if outcome is :refused(refusal) { return refuse(refusal) }

    changed = Bench { ..bench, image: flashed.image, revision: tx.new_id(), recorded: Stamp.of(tx) }
    state.benches.put(name, changed)
    http.json_of(200, benches.bench_view(name, changed))
  })
}

data RefusalView is Json { error: Text, message: Text, sector: HexAddress, protected: Text }

fn refuse(refusal: ErasesProtected) -> Response {
  (sector, protected) = (hex(refusal.sector.start), refusal.range.name)
  message = "Erasing the sector at {sector} would destroy {protected}, which is protected."
  http.json(409, json.encode(RefusalView { error: "erases_protected", message, sector, protected }))
}
