// The three edits to a registered bench: a flash is started, and then confirmed or cancelled.
part of state

// Why a flash wasn't started, confirmed or cancelled. A confirmation names an image, so it gets
// `no_own_flash_of_image` where a cancellation gets `no_own_flash`.
pub type FlashRefusal =
  | no_bench
  | busy(team: Text)
  | stale
  | protected(ErasesProtected)
  | no_own_flash_of_image
  | no_own_flash

// This is the only way to open a flash. It replaces any that's open.
pub fn State.start_flash(edit self, planned: Change, take_over: Bool, edit tx: Tx) -> Bench {
  spec before = (old @benches).row(planned.bench)
  spec is_current = (old self).keeps_all_of(planned.source)

  // It's opened just if no other team is in the way, and nothing protected would be erased.
  claim if succeeds {
    before is some(was) and (take_over or not was.is_busy_for((old tx).user_id))
  }

  claim if is_current and before is some(was) and (old self).has_image(was.image) {
    succeeds
      == ((take_over or not was.is_busy_for((old tx).user_id))
        and not must_erase_protected(
          (old self).pieces_of(was.image),
          (old self).pieces_of(planned.to),
        ))
  }

  // It's the caller's, and has the sectors for the record as it is now, whatever was planned.
  claim if succeeds {
    result.flashing is some(flash)
      and flash.image == planned.to
      and flash.started.team_id == (old tx).user_id
  }

  claim if succeeds and is_current and before is some(was) {
    is_plan_for(result.unsure, @pieces_of(was.image), @pieces_of(planned.to), was.unsure)
  }

  claim if succeeds and before is some(was) {
    @benches.row(planned.bench) == result
      and result.image == was.image
      and result.recorded == was.recorded
  }

  claim if fails { identical(self, old self) }
  claim @benches.differs_only_at(old @benches, planned.bench)

  bench = @benches.get(planned.bench) else fail FlashRefusal.no_bench
  if bench.flashing is some(open) and bench.flash_of(tx.user_id) is none and not take_over {
    fail FlashRefusal.busy(open.started.team)
  }

  // Planning here holds up other writers, so it's only done again if another request has changed
  // the recorded image meanwhile.
  change = if bench.image == planned.record.image {
    planned
  } else {
    planning.plan(self, planned.bench, planned.to)
  }

  // Images never change, so a plan from an earlier State is as good as a new one.
  prove if is_current {
    change.source.pieces_of(change.record.image) == @pieces_of(bench.image)
      and change.source.pieces_of(change.to) == @pieces_of(planned.to)
  } by {
    if is_current { image_lasts(change.source, self, change.record.image) }
  }

  sectors = match change.outcome {
    :allowed(differing) => reflash.with_unsure(differing, bench.unsure)
    :refused(refusal) => fail FlashRefusal.protected(refusal)
  }

  flash = Flash { image: change.to, started: Stamp.of(tx) }
  started = Bench { ..bench, revision: tx.new_id(), flashing: flash, unsure: sectors }
  @benches.put(change.bench, started)
  started
}

// This is the only way to change a bench's recorded image. `revision` is the one that the sectors
// were served with.
pub fn State.confirm_flash(edit self, change: Change, revision: Str, edit tx: Tx) -> Bench {
  spec before = (old @benches).row(change.bench)

  // It's recorded just if the record is still the one that was served and planned from, the
  // change is allowed, and it's the caller's open flash.
  claim succeeds
    == (before is some(was)
      and was.revision == revision
      and was == change.record
      and change.outcome is :allowed(_)
      and was.flashing?.started.team_id == (old tx).user_id
      and was.flashing?.image == change.to)
  claim if succeeds {
    @benches.row(change.bench) == result
      and result.image == change.to
      and result.flashing is none
      and result.unsure.is_empty()
  }

  claim if fails { identical(self, old self) }
  claim @benches.differs_only_at(old @benches, change.bench)

  // Whatever was planned, going from the old record to the new one erases nothing protected.
  claim if succeeds and (old self).keeps_all_of(change.source) and before is some(was) {
    not must_erase_protected(@pieces_of(was.image), @pieces_of(result.image))
  }

  bench = @benches.get(change.bench) else fail FlashRefusal.no_bench
  if bench.revision != revision or bench != change.record { fail FlashRefusal.stale }
  if change.outcome is :refused(refusal) { fail FlashRefusal.protected(refusal) }
  if bench.flash_of(tx.user_id)?.image != change.to { fail FlashRefusal.no_own_flash_of_image }
  if not @images.has(change.to) { panic("an image is never removed") }

  confirmed = Bench {
    ..bench,
    image: change.to,
    revision: tx.new_id(),
    recorded: Stamp.of(tx),
    flashing: none,
    unsure: [],
  }

  @benches.put(change.bench, confirmed)
  confirmed
}

// Closes the caller's open flash. Its sectors stay unsure, since any of them may have been written.
pub fn State.cancel_flash(edit self, name: Str, revision: Str, edit tx: Tx) -> Bench {
  spec before = (old @benches).row(name)

  // It's cancelled just for the team that has the open flash, and only at the bench's revision.
  claim succeeds
    == (before is some(was)
      and was.revision == revision
      and was.flashing?.started.team_id == (old tx).user_id)
  claim if succeeds { @benches.row(name) == result and result.flashing is none }

  // The record says just what it did about the bench's bytes, so the next flash mends them all.
  claim if succeeds and before is some(was) {
    result.image == was.image and result.recorded == was.recorded and result.unsure == was.unsure
  }

  claim if fails { identical(self, old self) }
  claim @benches.differs_only_at(old @benches, name)

  bench = @benches.get(name) else fail FlashRefusal.no_bench
  if bench.revision != revision { fail FlashRefusal.stale }
  if bench.flash_of(tx.user_id) is none { fail FlashRefusal.no_own_flash }

  freed = Bench { ..bench, revision: tx.new_id(), flashing: none }
  @benches.put(name, freed)
  freed
}
