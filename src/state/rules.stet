// The rules that every change to the tables has to pass. src/state.tests breaks each on purpose.
part of state

// Whether this edit records the open flash's image and closes it, and is made by that flash's team.
fn is_confirmation(was: Bench, now: Bench, team_id: Str) -> Bool {
  flash = was.flash_of(team_id) else return false
  now.image == flash.image and now.flashing is none
}

pub State is saved_state.Stored {
  keeps_members = true

  // This runs after every change. If a rule is broken, nothing is saved, and the client gets 500.
  // No rule has a `message`, since that would make it a 409 that isn't remembered for a retry.
  fn rules(before: State, after: State, edit tx: Tx) {
    // A new table won't compile until it's listed here.
    State { pieces, contents, images, benches } = after

    pieces_are_fixed = pieces.all_old_rows(before.pieces, _ => false)
      and contents.all_old_rows(before.contents, _ => false)
    kept_pieces_are_fixed = tx.keeps_rule("a stored piece never changes", pieces_are_fixed)
    proved require kept_pieces_are_fixed

    true_supplier = pieces.all_new_values(
      before.pieces,
      piece => piece.supplied,
      stamp => stamp.team_id == tx.user_id and tx.members.get(tx.user_id)?.name == stamp.team,
    )
    kept_true_supplier =
      tx.keeps_rule("a piece is credited to the team that uploaded it", true_supplier)
    proved require kept_true_supplier

    contents_exist = pieces.all_changes(before.pieces, (name, _, _) => contents.has(name))
    kept_contents_exist = tx.keeps_rule("a piece is saved along with its contents", contents_exist)
    proved require kept_contents_exist

    images_are_fixed = images.all_old_rows(before.images, _ => false)
    kept_images_are_fixed = tx.keeps_rule("a stored image never changes", images_are_fixed)
    proved require kept_images_are_fixed

    pieces_exist = images.all_new_values(
      before.images,
      image => image.pieces,
      names => names.all(name => pieces.has(name)),
    )
    tx.guard_rule("an image is made of stored pieces", pieces_exist)

    image_exists = benches.all_new_values(
      before.benches,
      bench => bench.image,
      image => if image is some(name) { images.has(name) } else { true },
    )
    kept_image_exists = tx.keeps_rule("a bench's recorded image is stored", image_exists)
    proved require kept_image_exists

    confirmed_only = benches.all_changes(before.benches, (_, old_bench, new_bench) => {
      (some(was), some(now)) = (old_bench, new_bench) else return true
      now.image == was.image or is_confirmation(was, now, tx.user_id)
    })

    kept_confirmed_only =
      tx.keeps_rule("a bench's image only changes when its flash is confirmed", confirmed_only)
    proved require kept_confirmed_only

    stay_unsure = benches.all_changes(before.benches, (_, old_bench, new_bench) => {
      (some(was), some(now)) = (old_bench, new_bench) else return true
      was.unsure().all(sector => now.unsure().has(sector)) or is_confirmation(was, now, tx.user_id)
    })

    kept_stay_unsure = tx.keeps_rule("a served sector is unsure until a confirmation", stay_unsure)
    proved require kept_stay_unsure

    closed_by_its_team = benches.all_changes(before.benches, (_, old_bench, new_bench) => {
      (some(was), some(now)) = (old_bench, new_bench) else return true
      now.flashing is not none or was.flashing is none or was.flash_of(tx.user_id) is not none
    })

    kept_closed_by_its_team = tx.keeps_rule("only its own team closes a flash", closed_by_its_team)
    proved require kept_closed_by_its_team

    // So a revision that a bench has left never comes back. `tx.new_id()` only goes up.
    new_revisions = benches.all_changes(before.benches, (_, old_bench, new_bench) => {
      (some(was), some(now)) = (old_bench, new_bench) else return true
      was.revision < now.revision
    })

    tx.guard_rule("each edit gives a bench a later revision", new_revisions)

    true_registrant = benches.all_changes(before.benches, (_, old_bench, new_bench) => {
      match (old_bench?.registered, new_bench?.registered) {
        (none, some(stamp)) | (some(stamp), none) => stamp.team_id == tx.user_id
        (was, now) => was == now
      }
    })

    kept_true_registrant =
      tx.keeps_rule("only its own team registers or removes a bench", true_registrant)
    proved require kept_true_registrant

    tx.guard_rule("a team keeps within its quotas", after.is_within_quotas(tx.user_id))

    if not tx.skips_proof {
      proved require after.keeps_all_of(before)
    }
  }
}
