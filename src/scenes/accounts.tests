// Joining, logging in and out, and tokens.
import server/scenarios { anonymous, as_user, kill, start, wait }
import ../main { with_server }
import ./replies { expect_conflict }
import ./requests { confirm, log_in, open_flash, sign_up, try_join, with_key }
import ./samples { set_up_rig }

with scenarios

test "a team can't join under a name that looks just like another's" {
  with_server(() => {
    expect try_join("abs-lab").status() == 200

    // These have a Cyrillic a, a Unicode hyphen, and a capital i.
    for name in ["\u{430}bs-lab", "abs\u{2010}lab", "abs-Iab"] {
      expect try_join(name).status() == 400
    }
  })
}

test "a team whose name is refused is told the rule" {
  with_server(() => {
    refused = try_join("Abs")
    expect refused.text_at("error") == "bad_name"
    expect refused.text_at("message")
      == "A team's name is 1 to 64 of a-z, 0-9, '.', '_' and '-', and starts with a letter or digit."
  })
}

type Place = Int where 0 <= it < 3

test "a team's name is accepted just if it's made of the plain characters" (char: Char, at: Place) {
  set_time_limit(120s)
  name = ["{char}ab", "a{char}b", "ab{char}"][at]
  is_plain = "abcdefghijklmnopqrstuvwxyz0123456789".contains("{char}")
    or (at > 0 and "._-".contains("{char}"))
  with_server(() => {
    expect try_join(name).status() == if is_plain { 200 } else { 400 }
  })
}

test "a team whose join's answer was lost can't join again, but can log in" {
  with_server(() => {
    (guest, form) = (with_key(anonymous(), "once"), "name=abs&password=abs+password")
    expect guest.post("/join", form, :form).status() == 200
    expect_conflict(guest.post("/join", form, :form), "taken")
    expect as_user("abs").with_login(log_in("abs")).get("/map").status() == 200
  })
}

test "a 21st login spares a token that was used over a minute before a kill" {
  set_time_limit(120s)
  with_server(() => {
    first = sign_up("abs")
    others = List.filled_by(19, i => as_user("abs-{i}").with_login(log_in("abs")))
    wait(2s)
    expect first.get("/map").status() == 200
    wait(70s)
    kill()
    start([])
    expect log_in("abs").status() == 200
    expect first.get("/map").status() == 200 and others[0].get("/map").status() == 401
  })
}

test "a logout ends just that token, and the team's flash is confirmed with another" {
  with_server(() => {
    first = sign_up("abs")
    _ = set_up_rig(sign_up("lab"), ["summer", "winter", "frost"])
    revision = open_flash(first, "winter")
    second = as_user("abs-again").with_login(log_in("abs"))
    expect first.post("/logout", "").status() == 204
    expect confirm(first, "winter", revision).status() == 401
    expect confirm(second, "winter", revision).status() == 200
  })
}
