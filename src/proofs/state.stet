// The terms that claims use for what's stored, and the lemmas about them.
part of state

spec fn Bench.is_busy_for(self, team_id: Str) -> Bool {
  @flashing is some(flash) and flash.started.team_id != team_id
}

pub spec fn State.has_contents(self, names: [Text]) -> Bool {
  every name in names { @contents.row(name) is not none }
}

pub spec fn State.contents_named(self, names: [Text]) -> [Contents] {
  names.filter_map(name => @contents.row(name))
}

pub spec fn State.can_combine(self, names: [Text]) -> Bool {
  @has_contents(names) and not disagree(@contents_named(names))
}

// `image` is none for a blank bench, which is like an image with no pieces.
pub spec fn State.has_image(self, image: Text?) -> Bool {
  name = image else return true
  @images.row(name) is some(stored) and @can_combine(stored.pieces)
}

pub spec fn State.pieces_of(self, image: Text?) -> [Contents] {
  if image is some(name) and @images.row(name) is some(stored) {
    @contents_named(stored.pieces)
  } else {
    []
  }
}

// Whether every piece's bytes and every image of `earlier` are still here, as they were. The rules
// prove that of each change, so it's true of any two States that the store hands out in turn.
pub spec fn State.keeps_all_of(self, earlier: State) -> Bool {
  every name: Text {
    (earlier.contents.row(name) is none or @contents.row(name) == earlier.contents.row(name))
      and (earlier.images.row(name) is none or @images.row(name) == earlier.images.row(name))
  }
}

// Pieces that agree go on agreeing, and make the same image.
pub proof fn agreement_lasts(earlier: State, later: State, names: [Text]) {
  require later.keeps_all_of(earlier), earlier.can_combine(names)
  claim later.can_combine(names) and later.contents_named(names) == earlier.contents_named(names)
}

proof fn image_lasts(earlier: State, later: State, image: Text?) {
  require later.keeps_all_of(earlier), earlier.has_image(image)
  claim later.pieces_of(image) == earlier.pieces_of(image)
}
