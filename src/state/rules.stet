// The rules that every change to the tables has to pass. src/state.tests breaks each on purpose.
//
// All of them are checked as the server runs. One that uses `keeps_rule` is also proved of every
// route. None has a `message`, since that would make it a 409 that isn't remembered for a retry.
part of state

pub State is saved_state.Stored {
  keeps_members = true

  // This runs after every change. If a rule is broken, nothing is saved, and the client gets 500.
  fn rules(before: State, after: State, edit tx: Tx) {
    // A new table won't compile until it's listed here.
    State { pieces: _, contents: _, images: _, benches: _ } = after

    piece_rules(before, after, edit tx)
    image_rules(before, after, edit tx)
    bench_rules(before, after, edit tx)
    flash_rules(before, after, edit tx)
    tx.guard_rule("a team keeps within its quotas", after.is_within_quotas(tx.user_id))

    if not tx.skips_proof {
      proved require after.keeps_all_of(before)
    }
  }
}

inline fn piece_rules(before: State, after: State, edit tx: Tx) {
  pieces_are_fixed = after.pieces.all_old_rows(before.pieces, _ => false)
    and after.contents.all_old_rows(before.contents, _ => false)
  kept_pieces_are_fixed = tx.keeps_rule("a stored piece never changes", pieces_are_fixed)
  proved require kept_pieces_are_fixed

  true_supplier = after.pieces.all_new_values(
    before.pieces,
    piece => piece.supplied,
    stamp => stamp.team_id == tx.user_id and tx.members.get(tx.user_id)?.name == stamp.team,
  )
  kept_true_supplier =
    tx.keeps_rule("a piece is credited to the team that uploaded it", true_supplier)
  proved require kept_true_supplier

  contents_exist = after.pieces.all_changes(before.pieces, (name, _, _) => after.contents.has(name))
  kept_contents_exist = tx.keeps_rule("a piece is saved along with its contents", contents_exist)
  proved require kept_contents_exist
}

inline fn image_rules(before: State, after: State, edit tx: Tx) {
  images_are_fixed = after.images.all_old_rows(before.images, _ => false)
  kept_images_are_fixed = tx.keeps_rule("a stored image never changes", images_are_fixed)
  proved require kept_images_are_fixed

  pieces_exist = after.images.all_new_values(
    before.images,
    image => image.pieces,
    names => names.all(name => after.pieces.has(name)),
  )
  tx.guard_rule("an image is made of stored pieces", pieces_exist)
}

inline fn bench_rules(before: State, after: State, edit tx: Tx) {
  image_exists = after.benches.all_new_values(
    before.benches,
    bench => bench.image,
    image => if image is some(name) { after.images.has(name) } else { true },
  )
  kept_image_exists = tx.keeps_rule("a bench's recorded image is stored", image_exists)
  proved require kept_image_exists

  true_registrant = after.benches.all_changes(before.benches, (_, old_bench, new_bench) => {
    match (old_bench?.registered, new_bench?.registered) {
      (none, some(stamp)) | (some(stamp), none) => stamp.team_id == tx.user_id
      (was, now) => was == now
    }
  })

  kept_true_registrant =
    tx.keeps_rule("only its own team registers or removes a bench", true_registrant)
  proved require kept_true_registrant

  // So a revision that a bench has left never comes back. `tx.new_id()` only goes up.
  new_revisions = all_bench_edits(before, after, (was, now) => was.revision < now.revision)
  tx.guard_rule("each edit gives a bench a later revision", new_revisions)
}

inline fn flash_rules(before: State, after: State, edit tx: Tx) {
  confirmed_only = all_bench_edits(before, after, (was, now) => {
    now.image == was.image or closes_flash_on_its_image(was, now, tx.user_id)
  })

  kept_confirmed_only =
    tx.keeps_rule("a bench's image only changes when its flash is confirmed", confirmed_only)
  proved require kept_confirmed_only

  stay_unsure = all_bench_edits(before, after, (was, now) => {
    was.unsure.all(sector => now.unsure.has(sector))
      or closes_flash_on_its_image(was, now, tx.user_id)
  })

  kept_stay_unsure = tx.keeps_rule("a served sector is unsure until a confirmation", stay_unsure)
  proved require kept_stay_unsure

  closed_by_its_team = all_bench_edits(before, after, (was, now) => {
    now.flashing is not none or was.flashing is none or was.flash_of(tx.user_id) is not none
  })

  kept_closed_by_its_team = tx.keeps_rule("only its own team closes a flash", closed_by_its_team)
  proved require kept_closed_by_its_team
}

// Whether `is_allowed` passes each bench that was edited, as it was and as it is now. It isn't
// asked about one that was added or removed.
inline fn all_bench_edits(
  before: State,
  after: State,
  is_allowed: fn(Bench, Bench) -> Bool,
) -> Bool {
  after.benches.all_changes(before.benches, (_, old_bench, new_bench) => {
    (some(was), some(now)) = (old_bench, new_bench) else return true
    is_allowed(was, now)
  })
}

// Whether the open flash's team closes it, and leaves the bench recorded as holding its image.
// That's true of a confirmation, and also of cancelling a flash of the image that was already
// recorded. So it's the claim on `State.cancel_flash`, and not a rule, that keeps such a flash's
// sectors unsure.
fn closes_flash_on_its_image(was: Bench, now: Bench, team_id: Str) -> Bool {
  flash = was.flash_of(team_id) else return false
  now.image == flash.image and now.flashing is none
}
