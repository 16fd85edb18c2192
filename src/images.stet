// The routes that combine pieces into images, and show them.
import error
import format
import json { Json }
import server/http { Created, Reply, Request, Response, SignedIn }
import server/saved_state
import server/verbs { Verbs }
import ./composition { Findings }
import ./long_write { Ahead, in_place_of, work_ahead }
import ./names { Name }
import ./refusals
import ./report { Report }
import ./state { database, Image, Stamp, State }
import ./wire { Paging }

pub fn add_routes(edit router: http.Router<Text>) {
  router.read("GET /images", list)
  router.read("GET /images/:name", show)
  router.read("GET /images/:name/memory", download)
  router.write("POST /images", compose)
}

data ImageView is Json {
  name: Text,
  pieces: List<Text>,
  sha256: Text,
  composed_by: Text,
  composed_at: Moment,
}

fn image_view(name: Str, image: Image) -> ImageView {
  ImageView {
    name,
    pieces: image.pieces,
    sha256: image.sha256,
    composed_by: image.composed.team,
    composed_at: image.composed.at,
  }
}

data ImagePage { images: List<ImageView>, next: Text? }
ImagePage is Json { writes_null = true }

fn list(_: SignedIn<Text>, request: Request, paging: Paging) -> ImagePage {
  database.read(request, state => {
    page = state.images.all()
      .page(paging.from, paging.limit, (name, image) => some(image_view(name, image)))
    ImagePage { images: page.items, next: page.next }
  })
}

data WholeImage is Json { image: format.Flat<ImageView>, report: format.Flat<Report> }

fn whole_image(name: Str, image: Image, take report: Report) -> WholeImage {
  WholeImage { image: format.Flat(image_view(name, image)), report: format.Flat(report) }
}

fn show(_: SignedIn<Text>, request: Request, name: Str) -> WholeImage {
  claim before composition.report_on(state, names) { state.images.row(name)?.pieces == names }

  database.read(request, state => {
    image = error.found(state.images.get(name))
    whole_image(name, image, composition.report_on(state, image.pieces))
  })
}

fn download(_: SignedIn<Text>, request: Request, name: Str) -> Response {
  claim before composition.memory_of(_, image) { image == name }

  bytes = database.read(request, state => composition.memory_of(state, name).bytes)
  http.bytes(200, "application/octet-stream", bytes)
}

type PieceNames = List<Text> where 1 <= it.size <= 64, "must name 1 to 64 pieces"
data NewImage is Json { name: Name, pieces: PieceNames }

// What the store keeps of a composition's response, for a retry. It leaves out the report, and is
// saved as just its status. Data folders hold these statuses, so they can't change.
table ImageReceipt | status: u16 {
  stored           | 204
  conflicting      | 409
}

fn ImageReceipt.to_saved(self) -> Response { http.empty(@status) }

fn ImageReceipt.from_saved(saved: Response) -> ImageReceipt {
  ImageReceipt.all.first_where(receipt => receipt.status == saved.status)
    else panic("a receipt reads back")
}

fn compose(caller: SignedIn<Text>, request: Request, new: NewImage) -> Response {
  claim before composition.combine(_, names) { names == new.pieces }
  claim before State.add_image(_, name, _, _) { name == new.name }

  // It's never refused before the write, which is what remembers a refusal for a retry.
  claim saved_state.Database.write called

  combined = work_ahead(request, state => {
    check_names(state, new.pieces)
    composition.combine(state, new.pieces)
  })

  saved = database.write(request, caller, (state, tx) => {
    :agreed(made) = combined.result().agreement else return ImageReceipt.conflicting.to_saved()
    if state.images.has(new.name) { fail refusals.name_taken() }
    _ = state.add_image(new.name, made, Stamp.of(tx))
    ImageReceipt.stored.to_saved()
  })

  report = report_for(request, new.pieces, combined)
  full = match ImageReceipt.from_saved(saved) {
    :stored => created(new.name, report)
    :conflicting => refusals.conflicting_pieces(report)
  }

  in_place_of(saved, full)
}

// The report for a composition that has a receipt.
fn report_for(request: Request, names: [Text], take combined: Ahead<Findings>) -> Report {
  match take combined {
    :done(findings) => take findings.report

    // The receipt is then from another copy of this request, such as one that found a piece which
    // this one missed, and reached the write first.
    :refused(_) => database.read(request, state => composition.report_on(state, names))
  }
}

fn created(name: Str, take report: Report) -> Response {
  image = database.state().images.get(name) else panic("an image is never removed")
  Created(whole_image(name, image, report)).respond()
}

fn check_names(state: State, names: [Text]) {
  for i, name in names {
    if not state.pieces.has(name) { fail refusals.unknown_piece(i) }
    if names[..i].has(name) { fail refusals.repeated_piece(i) }
  }
}
