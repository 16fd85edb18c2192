// The routes that keep a record of what each test bench holds.
import error
import json { Json }
import server/http { Created, Reply, Request, Response, SignedIn }
import server/verbs { Verbs }
import ./names { Name }
import ./refusals
import ./state { database, Bench, Stamp, State }
import ./wire { hex, HexAddress, Paging }

pub fn add_routes(edit router: http.Router<Text>) {
  router.read("GET /benches", list)
  router.read("GET /benches/:name", show)
  router.write("POST /benches", register)
  router.write("DELETE /benches/:name", remove)
}

pub data FlashView { team: Text, image: Text, started_at: Moment }

pub data BenchView {
  name: Text,
  image: Text?,
  revision: Text,
  registered_by: Text,
  recorded_by: Text,
  recorded_at: Moment,
  flashing: FlashView?,
  unsure: List<HexAddress>,
}

pub BenchView is Json { writes_null = true }

pub fn bench_view(name: Str, bench: Bench) -> BenchView {
  BenchView {
    name,
    image: bench.image,
    revision: bench.revision,
    registered_by: bench.registered.team,
    recorded_by: bench.recorded.team,
    recorded_at: bench.recorded.at,
    flashing: bench.flashing.map(flash => FlashView {
      team: flash.started.team,
      image: flash.image,
      started_at: flash.started.at,
    }),
    unsure: bench.unsure.map(start => hex(start)),
  }
}

data BenchPage { benches: List<BenchView>, next: Text? }
BenchPage is Json { writes_null = true }

fn list(_: SignedIn<Text>, request: Request, paging: Paging) -> BenchPage {
  database.read(request, state => {
    page = state.benches.all()
      .page(paging.from, paging.limit, (name, bench) => some(bench_view(name, bench)))
    BenchPage { benches: page.items, next: page.next }
  })
}

fn show(_: SignedIn<Text>, request: Request, name: Str) -> BenchView {
  database.read(request, state => bench_view(name, error.found(state.benches.get(name))))
}

// `image` has no default, since a bench that's wrongly taken for blank would keep stale sectors.
data NewBench is Json { name: Name, image: Name?? }

fn register(caller: SignedIn<Text>, request: Request, new: NewBench) -> Response {
  claim before State.add_bench(_, name, bench) {
    name == new.name and new.image == some(bench.image)
  }

  image = error.check_field("image", new.image, "is needed, and is null for a blank bench")
  database.write(request, caller, (state, tx) => {
    if state.benches.has(new.name) { fail refusals.name_taken() }
    if image is some(name) and not state.images.has(name) { fail refusals.unknown_image() }

    stamp = Stamp.of(tx)
    bench = Bench { image, revision: tx.new_id(), registered: stamp, recorded: stamp }
    state.add_bench(new.name, bench)
    Created(bench_view(new.name, bench)).respond()
  })
}

fn remove(caller: SignedIn<Text>, request: Request, name: Str) -> Response {
  database.write(request, caller, (state, tx) => {
    if error.found(state.benches.get(name)).registered.team_id != tx.user_id {
      fail refusals.not_yours()
    }

    state.remove_bench(name)
    http.empty(204)
  })
}
