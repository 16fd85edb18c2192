// The rows of the tables.
part of state

// Which team did something, and when.
pub data Stamp { team_id: Text, team: Text, at: Moment }

pub fn Stamp.of(tx: Tx) -> Stamp {
  member = tx.members.get(tx.user_id) else panic("a signed-in team has an account")
  Stamp { team_id: tx.user_id, team: member.name, at: tx.now }
}

pub data Piece { kind: Area, size: Size, supplied: Stamp }

// `sha256` is the hash of the whole memory, in hexadecimal.
pub data Image { pieces: List<Text>, sha256: Text, composed: Stamp }

// A change to `image` that has been served, and hasn't been confirmed or cancelled. Its sectors are
// its bench's `unsure` ones.
pub data Flash { image: Text, started: Stamp }

// `image` is what the bench is recorded to hold, and is none if it's blank. `revision` is new
// whenever that's recorded or a flash is started or cancelled. It isn't a count, which would start
// again if a bench's name were reused. `unsure` has every sector that was served since the last
// confirmation, and so may not hold `image`.
pub data Bench {
  image: Text?,
  revision: Text,
  registered: Stamp,
  recorded: Stamp,
  flashing: Flash? = none,
  unsure: List<ErasableSector> = [],
}

// Returns the open flash, if it's this team's.
pub fn Bench.flash_of(self, team_id: Str) -> read Flash? {
  // The rules use this as well as the code that they check, so it has a claim of its own.
  claim (result is not none) == (@flashing?.started.team_id == team_id)
  claim if result is some(flash) { @flashing == flash }

  if @flashing is some(flash) and flash.started.team_id == team_id { flash } else { none }
}
