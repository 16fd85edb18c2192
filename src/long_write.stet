// A write that needs slow work, or has a large response, takes up to three steps:
// 1. `work_ahead` does the slow work in a read, where it doesn't hold up other writers.
// 2. `database.write` uses the `result` of that work. The store keeps the write's response for a
//    retry, but only if it's small, so the write returns a receipt in place of a large one.
// 3. The full response is built from the receipt, and sent `in_place_of` it. Pieces and images
//    never change, so a retry builds the same one.
import error
import server/http { Request, Response }
import ./state { database, State }

// A refusal is held back until the write, since only there is it remembered for a retry.
pub type Ahead<T> = done(T) | refused(error.Error)

pub fn work_ahead<T: Copy + Owned>(
  request: Request,
  work: fn(State) -> T fails error.Error,
) -> Ahead<T> {
  found = database.read(request, work) catch refusal { return :refused(refusal) }
  :done(found)
}

// Fails if the work was refused, so call this inside the write.
pub fn Ahead.result(self) -> read T {
  match self {
    :done(found) => found
    :refused(refusal) => fail refusal
  }
}

// Returns `full`, which says that it answers a retry if the `saved` receipt does.
pub fn in_place_of(saved: Response, take full: Response) -> Response {
  if saved.is_repeat { full.as_repeat() } else { full }
}
