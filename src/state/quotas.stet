// How much each team may store.
part of state

const max_rows_per_team = 100_000
const max_bytes_per_team = 16 << 30

fn State.is_within_quotas(self, team_id: Str) -> Bool {
  @pieces.sum_by(it => it.team, team_id) <= max_bytes_per_team
    and @pieces.count_by(it => it.team, team_id) <= max_rows_per_team
    and @images.count_by(it => it.team, team_id) <= max_rows_per_team
    and @benches.count_by(it => it.team, team_id) <= max_rows_per_team
}

// Each method that adds a row calls this once it has. Let the failure end the write, which discards
// the row and remembers the 409 for a retry.
fn State.check_quotas(self, team_id: Str) {
  if not @is_within_quotas(team_id) { fail refusals.over_quota() }
}

// These find what each team has stored, for its quotas.
pub data PieceIndexes { team: store.Index<Text> }
pub data ImageIndexes { team: store.Index<Text> }
pub data BenchIndexes { team: store.Index<Text> }

PieceIndexes is store.Indexes<Text, Piece> {
  fn add_keys(edit self, _name: Text, piece: Piece) {
    @team.add_amount(piece.supplied.team_id, piece.size)
  }
}

ImageIndexes is store.Indexes<Text, Image> {
  fn add_keys(edit self, _name: Text, image: Image) { @team.add(image.composed.team_id) }
}

BenchIndexes is store.Indexes<Text, Bench> {
  fn add_keys(edit self, _name: Text, bench: Bench) { @team.add(bench.registered.team_id) }
}
