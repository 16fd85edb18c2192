// Plans the change from a bench's recorded image to another stored one.
import error
import ./composition
import ./memory
import ./memory_map { ErasableSector }
import ./reflash { ErasesProtected, is_plan_for, must_erase_protected }
import ./refusals
import ./state { Bench, State }

pub type Outcome = allowed(differing: List<ErasableSector>) | refused(ErasesProtected)

// What it takes to change `bench` from its `record` to the image `to`. `source` is the State that
// they were read from.
pub type Change {
  pub readonly bench: Text,
  pub readonly record: Bench,
  pub readonly to: Text,
  pub readonly outcome: Outcome,
  pub readonly source: ProofOnly<State>,
}
  claim @source.benches.row(@bench) == @record
  claim @source.has_image(@record.image) and @source.has_image(@to)
  claim (@outcome is :refused(_))
    == must_erase_protected(@source.pieces_of(@record.image), @source.pieces_of(@to))
  claim if @outcome is :allowed(differing) {
    is_plan_for(differing, @source.pieces_of(@record.image), @source.pieces_of(@to), unsure: [])
  }

pub fn plan(state: State, bench: Str, image: Str) -> Change {
  claim succeeds
    == (state.benches.row(bench) is some(was)
      and state.has_image(was.image)
      and state.has_image(image))
  claim if succeeds {
    result.bench == bench and result.to == image and identical(result.source, state)
  }

  record = error.found(state.benches.get(bench))
  if not state.images.has(image) { fail refusals.unknown_image() }
  recorded = if record.image is some(held) {
    composition.memory_of(state, held)
  } else {
    memory.blank()
  }

  wanted = composition.memory_of(state, image)
  outcome = Outcome.allowed(reflash.plan(recorded, wanted)) catch refusal { :refused(refusal) }
  Change { bench, record, to: image, outcome, source: proof_only(state) }
}
