// The status, code and wording of each refusal that has a code or a body of its own, apart from
// those for a name's spelling, which are in src/names.stet.
//
// One that's an `error.Error` is failed with. One that has more fields than an error can carry is a
// `Response`, and is returned.
import error
import format
import json { Json }
import server/http { Response }
import ./contents { Misfit, max_segments }
import ./memory_map { Area }
import ./piece_file { Fault, FileRefusal }
import ./reflash { ErasesProtected }
import ./report { Report }
import ./state { FlashRefusal }
import ./wire { hex, HexAddress }

// Any new piece, image or bench.

pub fn name_taken() -> error.Error { error.conflict("That name is in use.", code: "name_taken") }

pub fn over_quota() -> error.Error { error.conflict("Your team has stored as much as it may.") }

// Uploads.

// Only a file has a `line`, and only a segment or a data record has an `address`.
data BadPieceView is Json {
  error: Text,
  message: Text,
  line: Int? = none,
  address: HexAddress? = none,
}

pub fn of_segment(misfit: Misfit, kind: Area) -> Response {
  http.json(422, json.encode(misfit_view(misfit, kind, "segment")))
}

// `noun` is what the client calls the bytes that don't fit.
fn misfit_view(misfit: Misfit, kind: Area, noun: Str) -> BadPieceView {
  (code, problem) = match misfit.reason {
    :empty => ("empty_segment", "has no bytes")
    :outside_area => (
      "outside_area",
      "isn't within the {kind.name} area, {hex(kind.start)} to {hex(kind.end - 1)}",
    )
    :protected(range) => ("protected_address", "has bytes in {range.name}, which is protected")
    :overlaps_itself => ("overlapping_segments", "overlaps another {noun} of the same piece")
  }

  address = hex(misfit.address)
  BadPieceView { error: code, message: "The {noun} at {address} {problem}.", address }
}

pub fn of_file(refusal: FileRefusal, kind: Area) -> Response {
  view = match refusal {
    :faulty(line, fault) => BadPieceView { ..fault_view(fault, kind), line }
    :incomplete => BadPieceView {
      error: "incomplete_file",
      message: "The file has no record that ends it.",
    }
    :no_data => BadPieceView { error: "no_data", message: "The file supplies no bytes." }
    :too_many_segments => BadPieceView {
      error: "too_many_segments",
      message: "The file has more than {max_segments} separate runs of addresses.",
    }
  }

  http.json(422, json.encode(view))
}

fn fault_view(fault: Fault, kind: Area) -> BadPieceView {
  (code, problem) = match fault {
    :misfit(misfit) => return misfit_view(misfit, kind, "record")
    :flawed(:bad_checksum) => ("bad_checksum", "has the wrong checksum")
    :flawed(:malformed) => ("bad_record", "isn't well formed, or isn't in the first one's format")
    :misplaced(:after_end) => ("bad_record", "comes after the end of the file's data")
    :misplaced(:wrong_count) => ("bad_record", "doesn't give the number of data records before it")
    :misplaced(:past_segment_end) => ("bad_record", "runs past offset 0xffff under a type 02 base")
    :misplaced(:two_bases) => (
      "bad_record",
      "comes after both a type 02 and a type 04 base, and tools disagree on whether to add them",
    )
  }

  BadPieceView { error: code, message: "The record {problem}." }
}

// Compositions.

pub fn unknown_piece(index: Int) -> error.Error {
  error.with_field(
    error.new(422, "No piece has that name.", code: "unknown_piece"),
    "pieces[{index}]",
  )
}

pub fn repeated_piece(index: Int) -> error.Error {
  error.with_field(
    error.new(422, "That piece is named twice.", code: "repeated_piece"),
    "pieces[{index}]",
  )
}

data ConflictingPiecesView is Json { error: Text, message: Text, report: format.Flat<Report> }

pub fn conflicting_pieces(take report: Report) -> Response {
  message = "The pieces put different bytes at one address. See the overlaps that have a conflict."
  http.json(409, json.encode(ConflictingPiecesView {
    error: "conflicting_pieces",
    message,
    report: format.Flat(report),
  }))
}

// Benches and their flashes.

pub fn unknown_image() -> error.Error {
  error.with_field(error.new(422, "No image has that name.", code: "unknown_image"), "image")
}

pub fn not_yours() -> error.Error {
  error.forbidden("Only the team that registered a bench can remove it.", code: "not_yours")
}

// Returns the refusal or fails with it, according to its kind.
pub fn of_flash(reason: FlashRefusal) -> Response {
  match reason {
    :no_bench => fail error.not_found()
    :busy(team) => bench_busy(team)
    :stale => fail stale_revision()
    :protected(refusal) => erases_protected(refusal)
    :no_own_flash => fail no_own_flash()
    :no_own_flash_of_image => fail no_own_flash_of_image()
  }
}

pub fn stale_revision() -> error.Error {
  error.conflict("The bench's record has changed since that revision.", code: "stale_revision")
}

pub fn no_own_flash() -> error.Error {
  error.conflict("Your team has no open flash on this bench.", code: "not_served")
}

fn no_own_flash_of_image() -> error.Error {
  error.conflict("Your team has no open flash of that image on this bench.", code: "not_served")
}

data BenchBusyView is Json { error: Text, message: Text, team: Text }

fn bench_busy(team: Str) -> Response {
  message = "Another team has an open flash on this bench. Send take_over to replace it."
  http.json(409, json.encode(BenchBusyView { error: "bench_busy", message, team }))
}

data ErasesProtectedView is Json { error: Text, message: Text, sector: HexAddress, protected: Text }

pub fn erases_protected(refusal: ErasesProtected) -> Response {
  (sector, protected) = (hex(refusal.sector.start), refusal.range.name)
  message = "Erasing the sector at {sector} would destroy {protected}, which is protected."
  http.json(409, json.encode(ErasesProtectedView {
    error: "erases_protected",
    message,
    sector,
    protected,
  }))
}
