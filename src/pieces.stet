// The routes that store pieces and show them.
import error
import format
import json { Json }
import server/http { Created, Reply, Request, Response, SignedIn }
import server/verbs { Verbs }
import ./contents { Contents, Misfit, Segment, all_apart, fits, max_segments }
import ./memory_map { Area }
import ./state { database, Name, Piece, Stamp, State }
import ./wire { hex, HexAddress, Paging }

pub fn add_routes(edit router: http.Router<Text>) {
  router.read("GET /pieces", list)
  router.read("GET /pieces/:name", show)

  // The largest area takes 2.4 MB in base64, and up to twice that from a client that escapes
  // slashes.
  router.with(http.Options { max_body: 6 << 20 }, group => group.write("POST /pieces", upload))
}

data PieceView is Json { name: Text, kind: Area, size: Int, supplier: Text, uploaded_at: Moment }

fn piece_view(name: Str, piece: Piece) -> PieceView {
  PieceView {
    name,
    kind: piece.kind,
    size: piece.size,
    supplier: piece.supplied.team,
    uploaded_at: piece.supplied.at,
  }
}

data PiecePage { pieces: List<PieceView>, next: Text? }
PiecePage is Json { writes_null = true }

fn list(_: SignedIn<Text>, request: Request, paging: Paging) -> PiecePage {
  database.read(request, state => {
    page = state.pieces.all()
      .page(paging.from, paging.limit, (name, piece) => some(piece_view(name, piece)))
    PiecePage { pieces: page.items, next: page.next }
  })
}

data SegmentJson { address: HexAddress, data: List<u8> }
data WholePiece is Json { piece: format.Flat<PieceView>, segments: List<SegmentJson> }

fn show(_: SignedIn<Text>, request: Request, name: Str) -> WholePiece {
  database.read(request, state => {
    piece = error.found(state.pieces.get(name))
    WholePiece {
      piece: format.Flat(piece_view(name, piece)),
      segments: state.contents_of(name).segments
        .map(segment => SegmentJson { address: hex(segment.address), data: segment.bytes }),
    }
  })
}

type Segments = List<SegmentJson> where 1 <= it.size <= max_segments, "must have 1 to 1024 segments"
data NewPiece is Json { name: Name, kind: Area, segments: Segments }

spec fn NewPiece.as_sent(self) -> [Segment] {
  @segments.map(sent => Segment { address: sent.address.value, bytes: sent.data })
}

fn upload(caller: SignedIn<Text>, request: Request, new: NewPiece) -> Response {
  // What's stored is what was sent.
  claim before State.add_piece(_, name, stored, _) {
    name == new.name and stored.kind == new.kind and is_permutation(stored.segments, new.as_sent())
  }

  // It's never refused for not fitting, if it does.
  claim if all_apart(new.as_sent()) and every segment in new.as_sent() { fits(segment, new.kind) } {
    refuse never called
  }

  segments = new.segments.map(sent => Segment { address: sent.address.value, bytes: sent.data })
  checked = Contents.check(new.kind, segments) catch misfit { return refuse(misfit, new.kind) }
  database.write(request, caller, (state, tx) => {
    if state.pieces.has(new.name) { fail wire.name_taken() }
    piece = state.add_piece(new.name, checked, Stamp.of(tx))
    Created(piece_view(new.name, piece)).respond()
  })
}

data MisfitView is Json { error: Text, message: Text, address: HexAddress }

fn refuse(misfit: Misfit, kind: Area) -> Response {
  (code, problem) = match misfit.reason {
    :empty => ("empty_segment", "has no bytes")
    :outside_area => (
      "outside_area",
      "isn't within the {kind.name} area, {hex(kind.start)} to {hex(kind.end - 1)}",
    )
    :protected(range) => ("protected_address", "has bytes in {range.name}, which is protected")
    :overlaps_itself => ("overlapping_segments", "overlaps another segment of the same piece")
  }

  address = hex(misfit.address)
  message = "The segment at {address} {problem}."
  http.json(422, json.encode(MisfitView { error: code, message, address }))
}
