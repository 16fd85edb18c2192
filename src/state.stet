// The stored data, and the rules that every change to it follows.
import error
import server/saved_state { Tx }
import server/store
import ./composition { Composition }
import ./contents { Contents }
import ./memory { disagree }
import ./memory_map { Area, ErasableSector }
import ./planning { Change }
import ./reflash { ErasesProtected, is_plan_for, must_erase_protected }

// Which team did something, and when.
pub data Stamp { team_id: Text, team: Text, at: Moment }

pub fn Stamp.of(tx: Tx) -> Stamp {
  member = tx.members.get(tx.user_id) else panic("a signed-in team has an account")
  Stamp { team_id: tx.user_id, team: member.name, at: tx.now }
}

pub data Piece { kind: Area, size: Size, supplied: Stamp }

// `sha256` is the hash of the whole memory, in hexadecimal.
pub data Image { pieces: List<Text>, sha256: Text, composed: Stamp }

// A change to `image` whose `sectors` have been served, and that hasn't been confirmed.
pub data Flash { image: Text, sectors: List<ErasableSector>, started: Stamp }

// `image` is what the bench is recorded to hold, and is none if it's blank. `revision` is new
// whenever that's recorded or a flash is started or cancelled. It isn't a count, which would start
// again if a bench's name were reused. `cancelled_sectors` are those of the last flash that was
// cancelled since the last confirmation.
pub data Bench {
  image: Text?,
  revision: Text,
  registered: Stamp,
  recorded: Stamp,
  flashing: Flash? = none,
  cancelled_sectors: List<ErasableSector> = [],
}

// The sectors that may not hold the recorded image. A flash serves all of those that were unsure
// before it, so the latest one has every sector that was served since the last confirmation.
pub fn Bench.unsure(self) -> [ErasableSector] {
  if @flashing is some(flash) { flash.sectors } else { @cancelled_sectors }
}

spec fn Bench.is_busy_for(self, team_id: Str) -> Bool {
  @flashing is some(flash) and flash.started.team_id != team_id
}

// Returns the open flash, if it's this team's.
pub fn Bench.flash_of(self, team_id: Str) -> read Flash? {
  if @flashing is some(flash) and flash.started.team_id == team_id { flash } else { none }
}

fn Bench.was_served(self, team_id: Str, image: Str) -> Bool {
  @flashing is some(flash) and flash.started.team_id == team_id and flash.image == image
}

// These find what each team has stored, for its quotas.
pub data PieceIndexes { team: store.Index<Text> }
pub data ImageIndexes { team: store.Index<Text> }
pub data BenchIndexes { team: store.Index<Text> }

PieceIndexes is store.Indexes<Text, Piece> {
  fn add_keys(edit self, _name: Text, piece: Piece) {
    @team.add_amount(piece.supplied.team_id, piece.size)
  }
}

ImageIndexes is store.Indexes<Text, Image> {
  fn add_keys(edit self, _name: Text, image: Image) { @team.add(image.composed.team_id) }
}

BenchIndexes is store.Indexes<Text, Bench> {
  fn add_keys(edit self, _name: Text, bench: Bench) { @team.add(bench.registered.team_id) }
}

// Each table's key is a name. A piece's bytes are kept apart from it, on disk, since they may
// outgrow memory.
pub type State {
  pub readonly pieces: store.Table<Text, Piece, store.InMemory, PieceIndexes> = store.Table(),
  pub readonly contents: store.Table<Text, Contents, store.OnDisk> = store.Table(),
  pub readonly images: store.Table<Text, Image, store.InMemory, ImageIndexes> = store.Table(),
  pub readonly benches: store.Table<Text, Bench, store.InMemory, BenchIndexes> = store.Table(),
}

pub State is store.Tables

// The bytes of a piece that's known to be stored.
pub fn State.contents_of(self, piece: Str) -> Contents {
  claim @contents.row(piece) == result

  @contents.get(piece) else panic("a piece is saved along with its contents")
}

pub spec fn State.has_contents(self, names: [Text]) -> Bool {
  every name in names { @contents.row(name) is not none }
}

pub spec fn State.contents_named(self, names: [Text]) -> [Contents] {
  names.filter_map(name => @contents.row(name))
}

pub spec fn State.can_combine(self, names: [Text]) -> Bool {
  @has_contents(names) and not disagree(@contents_named(names))
}

// `image` is none for a blank bench, which is like an image with no pieces.
pub spec fn State.has_image(self, image: Text?) -> Bool {
  name = image else return true
  @images.row(name) is some(stored) and @can_combine(stored.pieces)
}

pub spec fn State.pieces_of(self, image: Text?) -> [Contents] {
  if image is some(name) and @images.row(name) is some(stored) {
    @contents_named(stored.pieces)
  } else {
    []
  }
}

// Whether every piece's bytes and every image of `earlier` are still here, as they were. The rules
// prove that of each change, so it's true of any two States that the store hands out in turn.
pub spec fn State.keeps_all_of(self, earlier: State) -> Bool {
  every name: Text {
    (earlier.contents.row(name) is none or @contents.row(name) == earlier.contents.row(name))
      and (earlier.images.row(name) is none or @images.row(name) == earlier.images.row(name))
  }
}

// Pieces that agree go on agreeing, and make the same image.
pub proof fn agreement_lasts(earlier: State, later: State, names: [Text]) {
  require later.keeps_all_of(earlier), earlier.can_combine(names)
  claim later.can_combine(names) and later.contents_named(names) == earlier.contents_named(names)
}

proof fn image_lasts(earlier: State, later: State, image: Text?) {
  require later.keeps_all_of(earlier), earlier.has_image(image)
  claim later.pieces_of(image) == earlier.pieces_of(image)
}

pub fn State.add_piece(edit self, name: Str, take contents: Contents, supplied: Stamp) -> Piece {
  claim @contents.row(name) == old contents and @pieces.row(name) == result
  claim result.kind == (old contents).kind
    and result.size == (old contents).segments.sum(segment => segment.bytes.size)

  piece = Piece { kind: contents.kind, size: contents.size(), supplied }
  @pieces.insert(name, piece)
  @contents.insert(name, contents)
  piece
}

// This is the only way to store an image.
pub fn State.add_image(edit self, name: Str, made: Composition, composed: Stamp) -> Image {
  claim @images.row(name) == result and result.pieces == made.pieces
  claim if (old self).keeps_all_of(made.source) { @can_combine(result.pieces) }

  image = Image { pieces: made.pieces, sha256: made.sha256, composed }
  @images.insert(name, image)
  image
}

pub fn State.add_bench(edit self, name: Str, take bench: Bench) {
  claim (old @benches).row(name) is none and @benches.row(name) == bench

  @benches.insert(name, bench)
}

pub fn State.remove_bench(edit self, name: Str) { @benches.remove(name) }

// Why a flash wasn't started, confirmed or cancelled.
pub type Refusal =
  | no_bench
  | busy(team: Text)
  | stale
  | protected(ErasesProtected)
  | not_served
  | no_flash

// This is the only way to open a flash. It replaces any that's open.
pub fn State.start_flash(edit self, planned: Change, take_over: Bool, edit tx: Tx) -> Bench {
  spec before = (old @benches).row(planned.bench)
  spec is_current = (old self).keeps_all_of(planned.source)

  // It's opened just if no other team is in the way, and nothing protected would be erased.
  claim if succeeds {
    before is some(was) and (take_over or not was.is_busy_for((old tx).user_id))
  }

  claim if is_current and before is some(was) and (old self).has_image(was.image) {
    succeeds
      == ((take_over or not was.is_busy_for((old tx).user_id))
        and not must_erase_protected(
          (old self).pieces_of(was.image),
          (old self).pieces_of(planned.to),
        ))
  }

  // It's the caller's, and has the sectors for the record as it is now, whatever was planned.
  claim if succeeds {
    result.flashing is some(flash)
      and flash.image == planned.to
      and flash.started.team_id == (old tx).user_id
  }

  claim if succeeds and is_current and before is some(was) {
    is_plan_for(result.unsure(), @pieces_of(was.image), @pieces_of(planned.to), was.unsure())
  }

  claim if succeeds and before is some(was) {
    @benches.row(planned.bench) == result
      and result.image == was.image
      and result.recorded == was.recorded
  }

  claim if fails { identical(self, old self) }
  claim @benches.differs_only_at(old @benches, planned.bench)

  bench = @benches.get(planned.bench) else fail Refusal.no_bench
  if bench.flashing is some(open) and open.started.team_id != tx.user_id and not take_over {
    fail Refusal.busy(open.started.team)
  }

  // Planning here holds up other writers, so it's only done again if another request has changed
  // the recorded image meanwhile.
  change = if bench.image == planned.record.image {
    planned
  } else {
    planning.plan(self, planned.bench, planned.to)
  }

  // Images never change, so a plan from an earlier State is as good as a new one.
  prove if is_current {
    change.source.pieces_of(change.record.image) == @pieces_of(bench.image)
      and change.source.pieces_of(change.to) == @pieces_of(planned.to)
  } by {
    if is_current { image_lasts(change.source, self, change.record.image) }
  }

  sectors = match change.outcome {
    :allowed(differing) => reflash.with_unsure(differing, bench.unsure())
    :refused(refusal) => fail Refusal.protected(refusal)
  }

  flash = Flash { image: change.to, sectors, started: Stamp.of(tx) }
  started = Bench { ..bench, revision: tx.new_id(), flashing: flash }
  @benches.put(change.bench, started)
  started
}

// This is the only way to change a bench's recorded image. `revision` is the one that the sectors
// were served with.
pub fn State.record_change(edit self, change: Change, revision: Str, edit tx: Tx) -> Bench {
  spec before = (old @benches).row(change.bench)

  // It's recorded just if the record is still the one that was served and planned from, the
  // change is allowed, and it's the caller's open flash.
  claim succeeds
    == (before is some(was)
      and was.revision == revision
      and was == change.record
      and change.outcome is :allowed(_)
      and was.flashing?.started.team_id == (old tx).user_id
      and was.flashing?.image == change.to)
  claim if succeeds {
    @benches.row(change.bench) == result
      and result.image == change.to
      and result.flashing is none
      and result.unsure().is_empty()
  }

  claim if fails { identical(self, old self) }
  claim @benches.differs_only_at(old @benches, change.bench)

  // Whatever was planned, going from the old record to the new one erases nothing protected.
  claim if succeeds and (old self).keeps_all_of(change.source) and before is some(was) {
    not must_erase_protected(@pieces_of(was.image), @pieces_of(result.image))
  }

  bench = @benches.get(change.bench) else fail Refusal.no_bench
  if bench.revision != revision or bench != change.record { fail Refusal.stale }
  if change.outcome is :refused(refusal) { fail Refusal.protected(refusal) }
  if not bench.was_served(tx.user_id, change.to) { fail Refusal.not_served }
  if not @images.has(change.to) { panic("an image is never removed") }

  changed = Bench {
    ..bench,
    image: change.to,
    revision: tx.new_id(),
    recorded: Stamp.of(tx),
    flashing: none,
    cancelled_sectors: [],
  }

  @benches.put(change.bench, changed)
  changed
}

// Closes the caller's open flash. Its sectors stay unsure, since any of them may have been written.
pub fn State.cancel_flash(edit self, name: Str, revision: Str, edit tx: Tx) -> Bench {
  spec before = (old @benches).row(name)

  // It's cancelled just for the team that has the open flash, and only at the bench's revision.
  claim succeeds
    == (before is some(was)
      and was.revision == revision
      and was.flashing?.started.team_id == (old tx).user_id)
  claim if succeeds { @benches.row(name) == result and result.flashing is none }

  // The record says just what it did about the bench's bytes, so the next flash mends them all.
  claim if succeeds and before is some(was) {
    result.image == was.image
      and result.recorded == was.recorded
      and result.unsure() == was.unsure()
  }

  claim if fails { identical(self, old self) }
  claim @benches.differs_only_at(old @benches, name)

  bench = @benches.get(name) else fail Refusal.no_bench
  if bench.revision != revision { fail Refusal.stale }
  open = bench.flash_of(tx.user_id) else fail Refusal.no_flash

  freed = Bench { ..bench, revision: tx.new_id(), flashing: none, cancelled_sectors: open.sectors }
  @benches.put(name, freed)
  freed
}

pub const database = saved_state.Database<State>.new()

const max_rows_per_team = 100_000
const max_bytes_per_team = 16 << 30

fn State.is_within_quotas(self, team_id: Str) -> Bool {
  @pieces.sum_by(it => it.team, team_id) <= max_bytes_per_team
    and @pieces.count_by(it => it.team, team_id) <= max_rows_per_team
    and @images.count_by(it => it.team, team_id) <= max_rows_per_team
    and @benches.count_by(it => it.team, team_id) <= max_rows_per_team
}

// A write calls this once it has added a row.
pub fn State.check_quotas(self, team_id: Str) {
  if not @is_within_quotas(team_id) {
    fail error.conflict("Your team has stored as much as it may.")
  }
}

// Whether this edit records the open flash's image and closes it, and is made by that flash's team.
fn is_confirmation(was: Bench, now: Bench, team_id: Str) -> Bool {
  flash = was.flashing else return false
  flash.started.team_id == team_id and now.image == flash.image and now.flashing is none
}

pub State is saved_state.Stored {
  keeps_members = true

  // This runs after every change. If a rule is broken, nothing is saved, and the client gets 500.
  // No rule has a `message`, since that would make it a 409 that isn't remembered for a retry.
  fn rules(before: State, after: State, edit tx: Tx) {
    // A new table won't compile until it's listed here.
    State { pieces, contents, images, benches } = after

    pieces_are_fixed = pieces.all_old_rows(before.pieces, _ => false)
      and contents.all_old_rows(before.contents, _ => false)
    kept_pieces_are_fixed = tx.keeps_rule("a stored piece never changes", pieces_are_fixed)
    proved require kept_pieces_are_fixed

    true_supplier = pieces.all_new_values(
      before.pieces,
      piece => piece.supplied,
      stamp => stamp.team_id == tx.user_id and tx.members.get(tx.user_id)?.name == stamp.team,
    )
    kept_true_supplier =
      tx.keeps_rule("a piece is credited to the team that uploaded it", true_supplier)
    proved require kept_true_supplier

    contents_exist = pieces.all_changes(before.pieces, (name, _, _) => contents.has(name))
    kept_contents_exist = tx.keeps_rule("a piece is saved along with its contents", contents_exist)
    proved require kept_contents_exist

    images_are_fixed = images.all_old_rows(before.images, _ => false)
    kept_images_are_fixed = tx.keeps_rule("a stored image never changes", images_are_fixed)
    proved require kept_images_are_fixed

    pieces_exist = images.all_new_values(
      before.images,
      image => image.pieces,
      names => names.all(name => pieces.has(name)),
    )
    tx.guard_rule("an image is made of stored pieces", pieces_exist)

    image_exists = benches.all_new_values(
      before.benches,
      bench => bench.image,
      image => if image is some(name) { images.has(name) } else { true },
    )
    kept_image_exists = tx.keeps_rule("a bench's recorded image is stored", image_exists)
    proved require kept_image_exists

    confirmed_only = benches.all_changes(before.benches, (_, old_bench, new_bench) => {
      (some(was), some(now)) = (old_bench, new_bench) else return true
      now.image == was.image or is_confirmation(was, now, tx.user_id)
    })

    kept_confirmed_only =
      tx.keeps_rule("a bench's image only changes when its flash is confirmed", confirmed_only)
    proved require kept_confirmed_only

    stay_unsure = benches.all_changes(before.benches, (_, old_bench, new_bench) => {
      (some(was), some(now)) = (old_bench, new_bench) else return true
      was.unsure().all(sector => now.unsure().has(sector)) or is_confirmation(was, now, tx.user_id)
    })

    kept_stay_unsure = tx.keeps_rule("a served sector is unsure until a confirmation", stay_unsure)
    proved require kept_stay_unsure

    closed_by_its_team = benches.all_changes(before.benches, (_, old_bench, new_bench) => {
      (some(was), some(now)) = (old_bench, new_bench) else return true
      now.flashing is not none or was.flashing is none or was.flash_of(tx.user_id) is not none
    })

    kept_closed_by_its_team = tx.keeps_rule("only its own team closes a flash", closed_by_its_team)
    proved require kept_closed_by_its_team

    // So a revision that a bench has left never comes back. `tx.new_id()` only goes up.
    new_revisions = benches.all_changes(before.benches, (_, old_bench, new_bench) => {
      (some(was), some(now)) = (old_bench, new_bench) else return true
      was.revision < now.revision
    })

    tx.guard_rule("each edit gives a bench a later revision", new_revisions)

    true_registrant = benches.all_changes(before.benches, (_, old_bench, new_bench) => {
      match (old_bench?.registered, new_bench?.registered) {
        (none, some(stamp)) | (some(stamp), none) => stamp.team_id == tx.user_id
        (was, now) => was == now
      }
    })

    kept_true_registrant =
      tx.keeps_rule("only its own team registers or removes a bench", true_registrant)
    proved require kept_true_registrant

    tx.guard_rule("a team keeps within its quotas", after.is_within_quotas(tx.user_id))

    if not tx.skips_proof {
      proved require after.keeps_all_of(before)
    }
  }
}
