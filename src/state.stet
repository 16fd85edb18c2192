// The stored data, and the rules that every change to it follows.
import server/saved_state { Tx }
import server/store

// What a piece, an image or a bench is called. It can go in a URL as it is.
pub type Name = Text
  where is_name(it),
    "must be 1 to 64 of a-z, 0-9, '.', '_' and '-', and start with a letter or digit"

fn is_name(text: Str) -> Bool {
  text.size <= 64
    and text.bytes.first() is some('a'..='z' | '0'..='9')
    and text.bytes.all(byte => byte is 'a'..='z' | '0'..='9' | '.' | '_' | '-')
}

// Which team did something, and when.
pub data Stamp { team_id: Text, team: Text, at: Moment }

pub fn Stamp.of(tx: Tx) -> Stamp {
  member = tx.members.get(tx.user_id) else panic("a signed-in team has an account")
  Stamp { team_id: tx.user_id, team: member.name, at: tx.now }
}

pub data Bench { registered: Stamp }

pub type State { pub benches: store.Table<Text, Bench> = store.Table() }
pub State is store.Tables

pub const database = saved_state.Database<State>.new()

pub State is saved_state.Stored {
  keeps_members = true

  // This runs after every change. If a rule is broken, nothing is saved.
  fn rules(before: State, after: State, edit tx: Tx) {
    State { benches } = after  // A new table won't compile until it's listed here.

    true_registrant = benches.all_new_values(
      before.benches,
      bench => bench.registered,
      stamp => stamp.team_id == tx.user_id,
    )

    tx.guard_rule("a bench belongs to the team that registered it", true_registrant)
  }
}
