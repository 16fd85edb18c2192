// The stored data. Only this module edits the tables, and this file adds and removes their rows.
part state/rows, state/old_rows, state/flashes, state/quotas, state/rules, proofs/state

import server/saved_state { Tx }
import server/store
import ./composition { Composition }
import ./contents { Contents }
import ./memory { disagree }
import ./memory_map { Area, ErasableSector }
import ./planning { Change }
import ./reflash { ErasesProtected, is_plan_for, must_erase_protected }
import ./refusals

// Each table's key is a name. A piece's bytes are kept apart from it, on disk, since they may
// outgrow memory.
pub type State {
  pub readonly pieces: store.Table<Text, Piece, store.InMemory, PieceIndexes> = store.Table(),
  pub readonly contents: store.Table<Text, Contents, store.OnDisk> = store.Table(),
  pub readonly images: store.Table<Text, Image, store.InMemory, ImageIndexes> = store.Table(),
  pub readonly benches: store.Table<Text, Bench, store.InMemory, BenchIndexes> = store.Table(),
}

pub State is store.Tables

// The bytes of a piece that's known to be stored.
pub fn State.contents_of(self, piece: Str) -> Contents {
  claim @contents.row(piece) == result

  @contents.get(piece) else panic("a piece is saved along with its contents")
}

pub fn State.add_piece(edit self, name: Str, take contents: Contents, supplied: Stamp) -> Piece {
  claim succeeds == @is_within_quotas(supplied.team_id)
  claim if succeeds {
    @contents.row(name) == old contents and @pieces.row(name) == result
  }

  claim if succeeds {
    result.kind == (old contents).kind
      and result.size == (old contents).segments.sum(segment => segment.bytes.size)
  }

  piece = Piece { kind: contents.kind, size: contents.size(), supplied }
  @pieces.insert(name, piece)
  @contents.insert(name, contents)
  @check_quotas(supplied.team_id)
  piece
}

// This is the only way to store an image.
pub fn State.add_image(edit self, name: Str, made: Composition, composed: Stamp) -> Image {
  claim succeeds == @is_within_quotas(composed.team_id)
  claim if succeeds { @images.row(name) == result and result.pieces == made.pieces }
  claim if succeeds and (old self).keeps_all_of(made.source) { @can_combine(result.pieces) }

  image = Image { pieces: made.pieces, sha256: made.sha256, composed }
  @images.insert(name, image)
  @check_quotas(composed.team_id)
  image
}

pub fn State.add_bench(edit self, name: Str, bench: Bench) {
  claim succeeds == @is_within_quotas(bench.registered.team_id)
  claim (old @benches).row(name) is none and @benches.row(name) == bench

  @benches.insert(name, bench)
  @check_quotas(bench.registered.team_id)
}

pub fn State.remove_bench(edit self, name: Str) { @benches.remove(name) }

pub const database = saved_state.Database<State>.new()
