// The routes for test benches.
import json { Json }
import server/http { Created, Reply, Request, Response, SignedIn }
import server/verbs { Verbs }
import ./state { database, Bench, Name, Stamp }
import ./wire

pub fn add_routes(edit router: http.Router<Text>) { router.write("POST /benches", register) }

data BenchView is Json { name: Text, registered_by: Text }

fn bench_view(name: Str, bench: Bench) -> BenchView {
  BenchView { name, registered_by: bench.registered.team }
}

data NewBench is Json { name: Name }

fn register(caller: SignedIn<Text>, request: Request, new: NewBench) -> Response {
  database.write(request, caller, (state, tx) => {
    if state.benches.has(new.name) { fail wire.name_taken() }
    bench = Bench { registered: Stamp.of(tx) }
    state.benches.insert(new.name, bench)
    Created(bench_view(new.name, bench)).respond()
  })
}
