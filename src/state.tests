// These tests break each rule in `State.rules` on purpose. The routes never do, so nothing else
// would notice if a rule were weakened or removed.

fn stamp(team: Str) -> Stamp { Stamp { team_id: team, team, at: Moment.epoch() } }

// Returns whether the rules let `team` make this edit.
fn is_allowed(team: Str, make_edit: fn(edit State)) -> Bool {
  before = State {}
  var after = copy before, tx = saved_state.fake_tx(team, Moment.epoch())
  make_edit(edit after)
  saved_state.run_rules(before, after, edit tx)
  tx.broken_rule is none
}

test "a bench belongs to the team that registered it" {
  bench = Bench { registered: stamp("lab") }
  expect is_allowed("lab", state => state.benches.insert("rig-2", bench))
  expect not is_allowed("abs", state => state.benches.insert("rig-2", bench))
}

test "a name is short, and can go in a URL" {
  expect is_name(each("a", "7", "abs-2.1_rc", "a".repeat(64)))
  expect not is_name(each("", "..", "-a", "Abs", "a/b", "a b", "é", "a".repeat(65)))
}
