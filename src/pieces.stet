// The routes that store pieces and show them.
import error
import format
import json { Json }
import server/http { Created, Reply, Request, Response, SignedIn }
import server/verbs { Verbs }
import ./contents { Contents, Segment, all_apart, fits, max_segments }
import ./memory_map { Area }
import ./names { Name }
import ./piece_file { FileRefusal }
import ./refusals
import ./state { database, Piece, Stamp, State }
import ./wire { hex, HexAddress, Paging }

pub fn add_routes(edit router: http.Router<Text>) {
  router.read("GET /pieces", list)
  router.read("GET /pieces/:name", show)

  // The largest area takes 2.4 MB in base64, and up to twice that from a client that escapes
  // slashes.
  router.with(http.Options { max_body: 6 << 20 }, group => group.write("POST /pieces", upload))
  router.with(
    http.Options { max_body: 8 << 20 },
    group => group.write("POST /pieces/:name/file", upload_file),
  )
}

data PieceView is Json { name: Text, kind: Area, size: Int, supplier: Text, uploaded_at: Moment }

fn piece_view(name: Str, piece: Piece) -> PieceView {
  PieceView {
    name,
    kind: piece.kind,
    size: piece.size,
    supplier: piece.supplied.team,
    uploaded_at: piece.supplied.at,
  }
}

data PiecePage { pieces: List<PieceView>, next: Text? }
PiecePage is Json { writes_null = true }

fn list(_: SignedIn<Text>, request: Request, paging: Paging) -> PiecePage {
  database.read(request, state => {
    page = state.pieces.all()
      .page(paging.from, paging.limit, (name, piece) => some(piece_view(name, piece)))
    PiecePage { pieces: page.items, next: page.next }
  })
}

data SegmentJson { address: HexAddress, data: List<u8> }
data WholePiece is Json { piece: format.Flat<PieceView>, segments: List<SegmentJson> }

fn show(_: SignedIn<Text>, request: Request, name: Str) -> WholePiece {
  database.read(request, state => {
    piece = error.found(state.pieces.get(name))
    WholePiece {
      piece: format.Flat(piece_view(name, piece)),
      segments: state.contents_of(name).segments
        .map(segment => SegmentJson { address: hex(segment.address), data: segment.bytes }),
    }
  })
}

type Segments = List<SegmentJson> where 1 <= it.size <= max_segments, "must have 1 to 1024 segments"
data NewPiece is Json { name: Name, kind: Area, segments: Segments }

spec fn NewPiece.as_sent(self) -> [Segment] {
  @segments.map(sent => Segment { address: sent.address.value, bytes: sent.data })
}

fn upload(caller: SignedIn<Text>, request: Request, new: NewPiece) -> Response {
  // What's stored is what was sent.
  claim before State.add_piece(_, name, stored, _) {
    name == new.name and stored.kind == new.kind and is_permutation(stored.segments, new.as_sent())
  }

  // It's never refused for not fitting, if it does.
  claim if all_apart(new.as_sent()) and every segment in new.as_sent() { fits(segment, new.kind) } {
    refusals.of_segment never called
  }

  segments = new.segments.map(sent => Segment { address: sent.address.value, bytes: sent.data })
  checked = Contents.check(new.kind, segments) catch misfit {
    return refusals.of_segment(misfit, new.kind)
  }

  save(caller, request, new.name, checked)
}

data FileKind is http.Query { kind: Area }

fn upload_file(
  caller: SignedIn<Text>,
  request: Request,
  name: Str,
  sent: FileKind,
  file: http.Body,
) -> Response {
  claim before piece_file.read(kind, bytes) { kind == sent.kind and bytes == file.bytes }
  claim before State.add_piece(_, stored_name, _, _) { stored_name == name }

  new_name = names.from_path(name)
  outcome = request.compute(() => {
    FileOutcome.sound(piece_file.read(sent.kind, file.bytes)) catch refusal { :refused(refusal) }
  })

  match outcome {
    :sound(contents) => save(caller, request, new_name, contents)
    :refused(refusal) => refusals.of_file(refusal, sent.kind)
  }
}

type FileOutcome = sound(Contents) | refused(FileRefusal)

fn save(caller: SignedIn<Text>, request: Request, name: Name, contents: Contents) -> Response {
  database.write(request, caller, (state, tx) => {
    if state.pieces.has(name) { fail refusals.name_taken() }
    piece = state.add_piece(name, contents, Stamp.of(tx))
    Created(piece_view(name, piece)).respond()
  })
}
