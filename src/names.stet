// What a team, a piece, an image or a bench may be called.
//
// Each of the three refusals here spells the rule out, since a type's message and a field's have to
// be literals, and a team's is worded differently. Change them together.
import error

// A name can go in a URL as it is.
pub type Name = Text
  where is_name(it),
    "must be 1 to 64 of a-z, 0-9, '.', '_' and '-', and start with a letter or digit"

pub fn is_name(text: Str) -> Bool {
  text.size <= 64
    and text.bytes.first() is some('a'..='z' | '0'..='9')
    and text.bytes.all(byte => byte is 'a'..='z' | '0'..='9' | '.' | '_' | '-')
}

// Refuses a new name that's in a path just as one in a body is, with 400. A route's own `Name`
// parameter would give 404.
pub fn from_path(text: Str) -> Name {
  error.check_field(
    "name",
    Name.of(text),
    "must be 1 to 64 of a-z, 0-9, '.', '_' and '-', and start with a letter or digit",
  )
}

pub fn check_team_name(text: Str) {
  if not is_name(text) {
    fail error.bad_request(
      "A team's name is 1 to 64 of a-z, 0-9, '.', '_' and '-', and starts with a letter or digit.",
      code: "bad_name",
    )
  }
}
