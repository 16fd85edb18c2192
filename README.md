# Composing controller memory images

This is an HTTP service that stores software for the BC-20, an invented brake controller, and helps
teams put it on test benches. Teams upload **pieces** of startup code, program and tuning values,
each of which is bytes for particular addresses. The service combines chosen pieces into an
**image**, unless they disagree. It records which image each **bench** holds, and serves just the
whole sectors that take a bench to a new one. Writing those sectors is called a **flash**.

To build and start it, run:

    stet build
    PORT=8080 DATA=data tmp/main

It listens on 127.0.0.1 unless `HOST` says otherwise, and keeps its data in the folder `DATA`.
Anyone who can reach it can make an account and read everything, so keep it on a private network.

## An example

With a new server running, this script uploads three pieces, combines them into two images, and
takes a bench from one to the other. It needs curl and Python 3. Each step runs only if those before
it worked, so keep the `&&`s in a script that you copy from this.

```sh
url=http://127.0.0.1:8080
api() { route=$1; shift; curl -sS --fail-with-body -w '\n' -H "Authorization: Bearer $token" "$url$route" "$@"; }
field() { python3 -c "import json, sys; reply = json.load(sys.stdin); print(reply.get('$1') or sys.exit(reply))"; }

# Put your own flasher here. It has to exit with an error unless it wrote the whole file.
flasher() { echo "This is where $1 is written to the bench."; }

# `flash BENCH IMAGE` opens a flash, fetches all of its file, writes that, and then confirms it.
flash() {
  rm -f flash.hex &&
    revision=$(api "/benches/$1/flash" --json "{\"image\": \"$2\"}" | field revision) &&
    api "/benches/$1/flash/file?revision=$revision&format=hex" -o flash.part &&
    [ "$(tail -n 1 flash.part)" = :00000001FF ] &&
    mv flash.part flash.hex &&
    flasher flash.hex &&
    api "/benches/$1/confirm" --json "{\"image\": \"$2\", \"revision\": \"$revision\"}" &&
    return
  rm -f flash.hex flash.part
  echo "Flashing $2 to $1 failed, and the flash may still be open." >&2
  return 1
}

token=$(curl -sS $url/join --json '{"name": "abs-team", "password": "a long password"}' | field token) &&

# Upload three pieces, whose bytes are in base64, and combine them into two images.
api /pieces --json '{"name": "abs-2.1", "kind": "program", "segments": [{"address": "0x20000", "data": "3q2+7w=="}]}' &&
api /pieces --json '{"name": "dry", "kind": "tuning", "segments": [{"address": "0x1e0000", "data": "AQI="}]}' &&
api /pieces --json '{"name": "wet", "kind": "tuning", "segments": [{"address": "0x1e0000", "data": "AQM="}]}' &&
api /images --json '{"name": "summer", "pieces": ["abs-2.1", "dry"]}' &&
api /images --json '{"name": "winter", "pieces": ["abs-2.1", "wet"]}' &&

# This is refused, since the two pieces differ at 0x1e0001.
! api /images --json '{"name": "both", "pieces": ["dry", "wet"]}' &&

# Going from summer to winter takes one sector. Preview it, and flash it.
api /benches --json '{"name": "rig-1", "image": "summer"}' &&
api '/benches/rig-1/change?image=winter' &&
flash rig-1 winter
```

You can go on from there with an Intel HEX file, as a build tool writes it:

```sh
printf '%s\n' :02000004001EDC :020000000104F9 :00000001FF > ice.hex &&
api '/pieces/ice/file?kind=tuning' --data-binary @ice.hex &&
api /images --json '{"name": "frost", "pieces": ["abs-2.1", "ice"]}' &&
flash rig-1 frost
```

## Flashing a bench

Start a flash, write all of its sectors to the bench, and then confirm it. Each sector that a flash
serves is **unsure** until the bench's next confirmation. A flash serves the sectors that differ
from the recorded image and all the unsure ones, so it also undoes any that was cut short.

A bench has one open flash at a time, which never times out. Its team may replace it by starting
another. Any other team has to send `"take_over": true`.

**If you opened a flash of the wrong image, or give up on one, cancel it,** so that other teams can
flash the bench without `take_over`:

```sh
revision=$(api /benches/rig-1/flash --json '{"image": "summer"}' | field revision) &&
api /benches/rig-1/cancel --json "{\"revision\": \"$revision\"}"
```

That leaves the recorded image as it was, but doesn't undo anything that you wrote. So the flash's
sectors stay unsure, and the next flash serves them. To put the bench back as it was, flash its
recorded image and confirm that.

**The service can't stop a team from writing a flash's sectors after it was replaced, confirmed or
cancelled,** and the bench may then not hold what's recorded. So stop writing before you cancel, and
make sure that the other team has stopped before you take over. A late retry of a flash also gets
its old sectors, though it doesn't open the flash again, so only write them if the bench still has
that `revision`.

**The service never sees a bench,** and takes a team's word for what it holds. Only the team that
registered a bench may remove it, but it may do so at any time, even during a flash. That forgets the
bench's image, its open flash and its unsure sectors.

## The memory map

The flash is 2 MiB, and an erased byte is 0xFF. A piece has to lie within the area for its kind.

| Kind      | Addresses            | Sectors       | Protected                                |
|-----------|----------------------|---------------|------------------------------------------|
| `startup` | 0x000000 to 0x01ffff | 8 of 16 KiB   | `recovery_loader`, 0x000000 to 0x000fff  |
| `program` | 0x020000 to 0x1dffff | 14 of 128 KiB |                                          |
| `tuning`  | 0x1e0000 to 0x1fffff | 32 of 4 KiB   | `serial_and_keys`, 0x1fff00 to 0x1fffff  |

No piece may have a protected byte. Pieces may use the rest of the first and last sectors, but a
change that would have to erase either is refused, so only the factory can put those bytes on a bench.

## Intel HEX and S-record files

**An uploaded file** may take 8 MiB, and its first record decides its format. Lines end in LF or
CRLF, empty ones are skipped, and digits may be in either case. Data may come in any order, and each
unbroken run of addresses becomes a segment. Gaps aren't filled, and a 0xFF is kept. Headers, start
addresses and empty data records are checked, and supply nothing.

- Intel HEX has types 00 to 05, and ends with 01. A data record may run past offset 0xFFFF, except
  under a type 02 base.
- If a file has bases of both type 02 and type 04, some tools use the latest, and others, such as GNU
  binutils, add the two. The file can't settle which is meant. So a data record that has bytes is
  `bad_record` unless the other type of base than the latest is zero, as both are at the start. Zero
  one base before you set the other.
- S1, S2 and S3 may be mixed, and the file ends with one of S5 to S9. An S5 or S6 has to count the
  data records, and only an S7, S8 or S9 may follow it.

**A flash's file** has every byte of every sector of the open flash, even all-0xFF ones, since a
flasher erases only the sectors that a file touches. So don't let a tool drop its 0xFF records. Its
data records have 32 bytes each, and rise by address.

## Routes

| Route | What it does |
|-|-|
| `POST /join`, `/login`, `/logout` | The first two take a team's `name` and `password`, and return the bearer `token` that the routes below need |
| `GET /map` | Shows the memory map |
| `POST /pieces` | Stores `name`, `kind` and `segments`, each an `address` and its `data` |
| `POST /pieces/:name/file?kind=…` | Stores a piece from the Intel HEX or S-record file that's the body |
| `GET /pieces/:name` | Shows a piece, its `supplier` and its `segments` |
| `POST /images` | Combines `pieces` under `name`. Reports who supplied each of its `ranges`, and its `overlaps` |
| `GET /images/:name` | Shows that report again |
| `GET /images/:name/memory` | Sends the image's 2 MiB, whose hash is its `sha256`. Protected addresses read 0xFF, so this is for comparing, and never for flashing |
| `POST /benches` | Registers `name` with the `image` that it holds, or null if it's blank |
| `GET /benches/:name`, `DELETE /benches/:name` | Shows or removes its record. `flashing` is null, or the open flash's `team`, `image` and `started_at`, and `unsure` lists the unsure sectors' addresses, even with no flash open |
| `GET /benches/:name/change?image=…` | Previews the `sectors` that a flash would serve now, without their `data`, even on a busy bench |
| `POST /benches/:name/flash` | Opens a flash of `image`. Serves the `sectors` to erase and write, each an `address`, a `size` and its `data`, and the bench's new `revision` |
| `GET /benches/:name/flash/file?revision=…&format=…` | Sends your team's open flash as `hex` or `srec`, if the bench is still at `revision`. It changes nothing |
| `POST /benches/:name/confirm` | Records that the bench now holds `image`, if it's still at `revision` and that's your team's open flash |
| `POST /benches/:name/cancel` | Closes your team's open flash without recording it, if the bench is still at `revision`. Shows the bench's record, with a new `revision` |
| `GET /pieces`, `/images`, `/benches` | Lists up to `limit` (50, at most 200) by name. Pass a page's `next` as `from` |
| `GET /healthz` | Says whether the server is ready, and needs no token |

A report has one range for each segment, by address. An overlap names two `sources`. Its `conflict` is
null if they agree, and is otherwise the first `address` at which they differ, with the two `bytes`.

## Refusals

A refusal has an `error` and a `message`. A malformed request gets 400, and these have more to say:

| Status | `error` |
|-|-|
| 422 | `outside_area`, `protected_address`, `empty_segment` or `overlapping_segments`, with the segment's `address` |
| 422 | For a file, `bad_checksum` or `bad_record`, with the first faulty `line` |
| 422 | For a file, `outside_area`, `protected_address` or `overlapping_segments`, with that `line` and its record's `address` |
| 422 | For a file with no faulty line, `incomplete_file`, `no_data` or `too_many_segments` (over 1,024 runs) |
| 422 | `unknown_piece`, `repeated_piece` or `unknown_image`, with the `field` |
| 403 | `not_yours`, for removing another team's bench |
| 409 | `conflicting_pieces`, with the `ranges` and `overlaps` |
| 409 | `erases_protected`, with the `sector` and the `protected` range |
| 409 | `bench_busy`, with the `team` that has the open flash |
| 409 | `name_taken`, `stale_revision` or `not_served` |

## Retrying

Send each write to a piece, an image or a bench with an `Idempotency-Key` header of its own, and
retry it unchanged, under that key. For a day, even if the server is killed:

| If the write got | Its retry |
|-|-|
| A success | Gets the same response, and isn't done again. A different request under that key gets 409 `key_reused` |
| 403, 404, 409 or 422 | Gets the same refusal and changes nothing, even once the reason has gone. A fresh attempt needs a new key, or none. A different request may use the key |
| 401, 429, a 5xx or no answer | May still be carried out, but the write is done once at most |

**Any large request may get 500, 503, 504 or 507 when the server is busy,** even if it's sound: an
upload, a composition, a report, a preview, a flash, its file or a confirmation. Wait for any
`Retry-After`, or else a few seconds and longer each time, and send it again, with fewer at once.
Send a write under the same key, since it may have been saved. A flash may have been opened.

Keys do nothing for `/join`, `/login` or `/logout`. **If your join's answer was lost, log in** with
the same name and password. If the account was made, joining again only gets 409 `taken`.

**A refusal can't always be remembered.** In these cases its retry runs afresh, and may be carried out:

- **A different request has since been refused under the same key,** which remembers only its latest.
  If that request succeeded instead, the retry gets `key_reused` and changes nothing. That answer,
  like `already_done`, ends a day after the success. So don't reuse a key while a copy may still come.
- **The server was short of room:** its memory was half full, or its disk was low on space or failing.
- **The team had used 50,000 keys in the last day,** counting those of refusals. At 100,000, a new
  key gets 429.
- **The request was labeled `multipart/form-data`.**
- **It was 422 `over_cpu`,** which says that the server stopped the write for taking too long. Treat
  that as a 5xx.

## Disk and memory

**Allow disk for three times the pieces' bytes, plus 1 GB, plus 20 KB for each piece and image.**
That's about 55 GB for a team that stores its full 16 GiB as whole programs. The most that was
measured was twice the pieces' bytes plus 0.5 GB, during a bulk upload, so the rest is a margin.
Nothing but benches can be removed, so the need only grows. Once the disk is full, a write that adds
data gets 507.

**If you limit its memory with `STET_MEMORY`, give it at least 512M,** and 0.4 to 6 KB more for each
stored image, depending on how many pieces that names. The largest image has 64 pieces that each fill
the program area. Its report is 36 MB, and a request for it takes 0.2 to 0.3 s and about 200 MB. If
such requests at once would pass the limit, some or all of them get a 5xx.

Back up the data folder before you start a newer build on it, since an older build may not open it
afterwards.

## What's proved, and what's only tested

`stet prove` proves these for every input, and `stet prove --list-claims` gives their exact wording:

- **Pieces.** A piece passes the check against the memory map if and only if it fits. What's stored
  from JSON is what was sent. A piece that's read from a file has exactly that file's bytes, at the
  same addresses whether or not its two types of base are added. A file is refused if a record has
  the wrong length or checksum, or if it's cut short before its last data.
- **Images.** Pieces are combined if and only if no two put different bytes at one address. The image
  has all of their bytes, and 0xFF everywhere else. Its report has the true ranges and suppliers, and
  real overlaps that name every piece which shares an address.
- **Sectors.** A flash has just the sectors that differ or are unsure, each whole, and none with a
  protected address. They're only served once the store has accepted the write. Writing them, or the
  flash's file, leaves the bench holding exactly the new image, however earlier flashes ended.
- **Flashes.** A flash of a stored bench and image is opened if and only if it erases nothing
  protected, and no other team has one open or `take_over` was sent. Only its own team can confirm
  it, cancel it or fetch its file, and only at the bench's current revision. A confirmation records
  its image and leaves nothing unsure. A cancellation leaves the recorded image and the unsure
  sectors as they were.
- **Every route, including any that's added later.** None changes a stored piece or image, credits a
  piece to another team, removes another team's bench, or records an image that isn't stored. While a
  bench stays registered, none closes another team's flash except by replacing it. Nor does one change
  its recorded image or make a sector sure again, except by closing the caller's own flash with that
  flash's image recorded.

The proofs have these limits:

- They trust the store's and the server's libraries and the memory map's numbers, and say nothing of
  a request that panics. They suppose that a write still sees the pieces and images that a read
  before it saw. The store may still refuse a write that they accept, as when the disk is full.
- They suppose that a bench held the image that it was registered with, that a confirmed flash was
  written in full, and that only the open flash is ever written.
- Apart from those on every route, they cover the functions that today's routes call, one step at a
  time. That one step's result reaches the next is only tested, as when the flash that was saved is
  the one that's sent.
- They take what a file means from src/file_meaning.stet, and a checksum can't catch all damage. An
  S-record's doesn't cover its type. A lost line goes unnoticed in any Intel HEX file, and in an
  S-record file with no S5 or S6.

Some rules are checked as the server runs instead. Every write checks that an image's pieces are
stored, that an edited bench gets a later revision, and that the team keeps within its quotas.

The rest is only tested, by `stet test --thorough --scripts`:

- Generated files, pieces and histories of a bench are compared with plain models. That covers reading
  and writing JSON, that a sound file is accepted, and the form of a flash's file.
- Other tests cover the order and details of refusals, the lists, an image's `sha256`, which names are
  allowed, the limits on sizes, and that a bench never gets one of its old revisions back.
- Retries, races, crashes and disk faults are tried on a simulated server. Of the limits on
  remembering a refusal, only the reused key has a test.
- The largest requests are sent to the built server. So are the examples above, with each of their
  requests, and the flasher, made to fail in turn.
