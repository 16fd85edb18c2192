// Combines stored pieces, and reports on them.
import codec
import error
import sha256
import ./contents { Contents }
import ./memory { Memory, disagree }
import ./report { Report, Source }
import ./state { State }

// Pieces that have been found to agree. `State.add_image` takes nothing else. `source` is the State
// that they were read from.
pub type Composition {
  pub readonly pieces: List<Text>,
  pub readonly sha256: Text,
  pub readonly source: ProofOnly<State>,
}
  claim @source.can_combine(@pieces)

pub type Agreement = agreed(Composition) | conflicting

// What's found by trying to combine pieces. If they conflict, the report says where.
pub data Findings { agreement: Agreement, report: Report }

pub fn combine(state: State, names: [Text]) -> Findings {
  claim (result.agreement is :agreed(_)) == state.can_combine(names)
  claim if result.agreement is :agreed(made) {
    made.pieces == names and identical(made.source, state)
  }

  claim is_report_on(result.report, state, names)

  pieces = load(state, names)
  digest = memory.combine(pieces).map(combined => codec.hex(sha256.sha256(combined.bytes)))
  report = Report.of(pieces, sources(state, names))
  hash = digest else return Findings { agreement: :conflicting, report }
  made = Composition { pieces: names, sha256: hash, source: proof_only(state) }
  Findings { agreement: :agreed(made), report }
}

pub fn report_on(state: State, names: [Text]) -> Report {
  claim is_report_on(result, state, names)

  Report.of(load(state, names), sources(state, names))
}

// Whether the report is true of these stored pieces, and of the teams that are credited with them.
pub spec fn is_report_on(report: Report, state: State, names: [Text]) -> Bool {
  pieces = state.contents_named(names)
  report.has_true_ranges(pieces, credits(state, names))
    and report.has_true_overlaps(pieces, credits(state, names))
}

spec fn credits(state: State, names: [Text]) -> [Source] {
  names.map(name => Source { piece: name, supplier: state.pieces.row(name)?.supplied.team else "" })
}

// An image is stored as the names of its pieces, which never change, so its bytes are worked out
// again whenever they're needed.
pub fn memory_of(state: State, name: Str) -> Memory {
  claim succeeds == (state.images.row(name) is not none)
  claim if succeeds {
    state.has_image(name) and result.is_image_of(state.pieces_of(name))
  }

  image = error.found(state.images.get(name))
  memory.combine(load(state, image.pieces)) else panic("a stored image's pieces agree")
}

fn load(state: State, names: [Text]) -> List<Contents> {
  claim state.has_contents(names) and result == state.contents_named(names)

  names.map(name => state.contents_of(name))
}

fn sources(state: State, names: [Text]) -> List<Source> {
  claim result == credits(state, names)

  names.map(name => {
    piece = state.pieces.get(name) else panic("a piece is never removed")
    Source { piece: name, supplier: piece.supplied.team }
  })
}
