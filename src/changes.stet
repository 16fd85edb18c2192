// The routes that serve the sectors for a bench, and record that they've been written.
import error
import json { Json }
import server/http { Request, Response, SignedIn }
import server/verbs { Verbs }
import ./benches
import ./planning { Change }
import ./reflash { ErasesProtected, Replacement }
import ./state { database, Name, State }
import ./wire { hex, HexAddress }

pub fn add_routes(edit router: http.Router<Text>) {
  router.read("GET /benches/:name/change", serve)
  router.write("POST /benches/:name/confirm", confirm)
}

data Wanted is http.Query { image: Name }

data SectorView { address: HexAddress, size: Int, data: List<u8> }
data ChangeView { bench: Text, revision: Text, from: Text?, to: Text, sectors: List<SectorView> }
ChangeView is Json { writes_null = true }

// This leaves the record alone, since the bench may never get the sectors, or fail to write them.
fn serve(_: SignedIn<Text>, request: Request, name: Str, wanted: Wanted) -> Response {
  claim before planning.plan(_, bench, image) { bench == name and image == wanted.image }

  reply_with(database.read(request, state => planning.plan(state, name, wanted.image)))
}

fn reply_with(change: Change) -> Response {
  claim result.status == if change.outcome is :allowed(_) { 200 } else { 409 }
  claim if change.outcome is :allowed(_) {
    any http.json_of<ChangeView>(_, view) returned sent {
      view.shows(change) and identical(sent, result)
    }
  }

  match change.outcome {
    :refused(refusal) => refuse(refusal)
    :allowed(replacements) => http.json_of(200, ChangeView {
      bench: change.bench,
      revision: change.record.revision,
      from: change.record.image,
      to: change.to,
      sectors: replacements.map(each => SectorView {
        address: hex(each.address),
        size: each.bytes.size,
        data: each.bytes,
      }),
    })
  }
}

// Whether this has the change's sectors, and the revision of the record that they were planned
// from.
spec fn ChangeView.shows(self, change: Change) -> Bool {
  :allowed(replacements) = change.outcome else return false
  @bench == change.bench
    and @revision == change.record.revision
    and @from == change.record.image
    and @to == change.to
    and @sectors.size == replacements.size
    and every i, each in replacements {
      @sectors[i].address.value == each.address
        and @sectors[i].size == each.bytes.size
        and @sectors[i].data == each.bytes
    }
}

// `revision` is the one that the sectors were served with.
data Flashed is Json { image: Name, revision: Text }

// The change is planned before the write, so as not to hold up other writers. It's only refused
// inside the write, so that a retry with the same idempotency key gets its first response.
fn confirm(caller: SignedIn<Text>, request: Request, name: Str, flashed: Flashed) -> Response {
  claim before planning.plan(_, bench, image) { bench == name and image == flashed.image }
  claim before State.record_change(_, _, revision, _) { revision == flashed.revision }

  planned = database.read(request, state => {
    if state.benches.has(name) { some(planning.plan(state, name, flashed.image)) } else { none }
  })

  database.write(request, caller, (state, tx) => {
    change = planned else fail error.not_found()
    changed = state.record_change(change, flashed.revision, edit tx) catch reason {
      match reason {
        :no_bench => fail error.not_found()
        :stale => fail error.conflict(
          "The bench's record has changed since that revision.",
          code: "stale_revision",
        )
        :protected(refusal) => return refuse(refusal)
      }
    }

    http.json_of(200, benches.bench_view(name, changed))
  })
}

data RefusalView is Json { error: Text, message: Text, sector: HexAddress, protected: Text }

fn refuse(refusal: ErasesProtected) -> Response {
  (sector, protected) = (hex(refusal.sector.start), refusal.range.name)
  message = "Erasing the sector at {sector} would destroy {protected}, which is protected."
  http.json(409, json.encode(RefusalView { error: "erases_protected", message, sector, protected }))
}
