// The routes that store pieces and show them.
import error
import format
import json { Json }
import server/http { Created, Reply, Request, Response, SignedIn }
import server/verbs { Verbs }
import ./contents { Contents, Misfit, Segment, all_apart, fits, max_segments }
import ./memory_map { Area }
import ./names { Name }
import ./piece_file { Fault, Refusal }
import ./state { database, Piece, Stamp, State }
import ./wire { hex, HexAddress, Paging }

pub fn add_routes(edit router: http.Router<Text>) {
  router.read("GET /pieces", list)
  router.read("GET /pieces/:name", show)

  // The largest area takes 2.4 MB in base64, and up to twice that from a client that escapes
  // slashes.
  router.with(http.Options { max_body: 6 << 20 }, group => group.write("POST /pieces", upload))
  router.with(
    http.Options { max_body: 8 << 20 },
    group => group.write("POST /pieces/:name/file", upload_file),
  )
}

data PieceView is Json { name: Text, kind: Area, size: Int, supplier: Text, uploaded_at: Moment }

fn piece_view(name: Str, piece: Piece) -> PieceView {
  PieceView {
    name,
    kind: piece.kind,
    size: piece.size,
    supplier: piece.supplied.team,
    uploaded_at: piece.supplied.at,
  }
}

data PiecePage { pieces: List<PieceView>, next: Text? }
PiecePage is Json { writes_null = true }

fn list(_: SignedIn<Text>, request: Request, paging: Paging) -> PiecePage {
  database.read(request, state => {
    page = state.pieces.all()
      .page(paging.from, paging.limit, (name, piece) => some(piece_view(name, piece)))
    PiecePage { pieces: page.items, next: page.next }
  })
}

data SegmentJson { address: HexAddress, data: List<u8> }
data WholePiece is Json { piece: format.Flat<PieceView>, segments: List<SegmentJson> }

fn show(_: SignedIn<Text>, request: Request, name: Str) -> WholePiece {
  database.read(request, state => {
    piece = error.found(state.pieces.get(name))
    WholePiece {
      piece: format.Flat(piece_view(name, piece)),
      segments: state.contents_of(name).segments
        .map(segment => SegmentJson { address: hex(segment.address), data: segment.bytes }),
    }
  })
}

type Segments = List<SegmentJson> where 1 <= it.size <= max_segments, "must have 1 to 1024 segments"
data NewPiece is Json { name: Name, kind: Area, segments: Segments }

spec fn NewPiece.as_sent(self) -> [Segment] {
  @segments.map(sent => Segment { address: sent.address.value, bytes: sent.data })
}

fn upload(caller: SignedIn<Text>, request: Request, new: NewPiece) -> Response {
  // What's stored is what was sent.
  claim before State.add_piece(_, name, stored, _) {
    name == new.name and stored.kind == new.kind and is_permutation(stored.segments, new.as_sent())
  }

  // It's never refused for not fitting, if it does.
  claim if all_apart(new.as_sent()) and every segment in new.as_sent() { fits(segment, new.kind) } {
    refuse never called
  }

  segments = new.segments.map(sent => Segment { address: sent.address.value, bytes: sent.data })
  checked = Contents.check(new.kind, segments) catch misfit { return refuse(misfit, new.kind) }
  save(caller, request, new.name, checked)
}

data FileKind is http.Query { kind: Area }

fn upload_file(
  caller: SignedIn<Text>,
  request: Request,
  name: Str,
  sent: FileKind,
  file: http.Body,
) -> Response {
  claim before piece_file.read(kind, bytes) { kind == sent.kind and bytes == file.bytes }
  claim before State.add_piece(_, stored_name, _, _) { stored_name == name }

  new_name = names.from_path(name)
  outcome = request.compute(() => {
    FileOutcome.sound(piece_file.read(sent.kind, file.bytes)) catch refusal { :refused(refusal) }
  })

  match outcome {
    :sound(contents) => save(caller, request, new_name, contents)
    :refused(refusal) => refuse_file(refusal, sent.kind)
  }
}

type FileOutcome = sound(Contents) | refused(Refusal)

fn save(caller: SignedIn<Text>, request: Request, name: Name, contents: Contents) -> Response {
  database.write(request, caller, (state, tx) => {
    if state.pieces.has(name) { fail wire.name_taken() }
    piece = state.add_piece(name, contents, Stamp.of(tx))
    Created(piece_view(name, piece)).respond()
  })
}

// Only a file has a `line`, and only a segment or a data record has an `address`.
data RefusalView is Json {
  error: Text,
  message: Text,
  line: Int? = none,
  address: HexAddress? = none,
}

fn refuse(misfit: Misfit, kind: Area) -> Response {
  http.json(422, json.encode(misfit_view(misfit, kind, "segment")))
}

// `noun` is what the client calls the bytes that don't fit.
fn misfit_view(misfit: Misfit, kind: Area, noun: Str) -> RefusalView {
  (code, problem) = match misfit.reason {
    :empty => ("empty_segment", "has no bytes")
    :outside_area => (
      "outside_area",
      "isn't within the {kind.name} area, {hex(kind.start)} to {hex(kind.end - 1)}",
    )
    :protected(range) => ("protected_address", "has bytes in {range.name}, which is protected")
    :overlaps_itself => ("overlapping_segments", "overlaps another {noun} of the same piece")
  }

  address = hex(misfit.address)
  RefusalView { error: code, message: "The {noun} at {address} {problem}.", address }
}

fn refuse_file(refusal: Refusal, kind: Area) -> Response {
  view = match refusal {
    :faulty(line, fault) => RefusalView { ..fault_view(fault, kind), line }
    :incomplete => RefusalView {
      error: "incomplete_file",
      message: "The file has no record that ends it.",
    }
    :no_data => RefusalView { error: "no_data", message: "The file supplies no bytes." }
    :too_many_segments => RefusalView {
      error: "too_many_segments",
      message: "The file has more than {max_segments} separate runs of addresses.",
    }
  }

  http.json(422, json.encode(view))
}

fn fault_view(fault: Fault, kind: Area) -> RefusalView {
  (code, problem) = match fault {
    :misfit(misfit) => return misfit_view(misfit, kind, "record")
    :flawed(:bad_checksum) => ("bad_checksum", "has the wrong checksum")
    :flawed(:malformed) => ("bad_record", "isn't well formed, or isn't in the first one's format")
    :misplaced(:after_end) => ("bad_record", "comes after the end of the file's data")
    :misplaced(:wrong_count) => ("bad_record", "doesn't give the number of data records before it")
    :misplaced(:past_segment_end) => ("bad_record", "runs past offset 0xffff under a type 02 base")
    :misplaced(:two_bases) => (
      "bad_record",
      "comes after both a type 02 and a type 04 base, and tools disagree on whether to add them",
    )
  }

  RefusalView { error: code, message: "The record {problem}." }
}
