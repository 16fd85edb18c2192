# Composing controller memory images

An HTTP artifact store for the BC-20, an invented brake controller. Teams upload **pieces** of
startup code, program and tuning values. The service combines chosen pieces into an **image**, and
serves just the whole sectors that take a test **bench** from its recorded image to a new one.

    stet build
    PORT=8080 DATA=data tmp/main

It listens on 127.0.0.1 unless `HOST` says otherwise, and keeps its data in the folder `DATA`.
Anyone who can reach it can make an account and read everything, so keep it on a private network.

## The memory map

The flash is 2 MiB, and an erased byte is 0xFF. A piece has to lie within the area for its kind.

| Kind      | Addresses            | Sectors       | Protected                                |
|-----------|----------------------|---------------|------------------------------------------|
| `startup` | 0x000000 to 0x01ffff | 8 of 16 KiB   | `recovery_loader`, 0x000000 to 0x000fff  |
| `program` | 0x020000 to 0x1dffff | 14 of 128 KiB |                                          |
| `tuning`  | 0x1e0000 to 0x1fffff | 32 of 4 KiB   | `serial_and_keys`, 0x1fff00 to 0x1fffff  |

No piece may have a protected byte. Pieces may use the rest of the first and last sectors, but a
change that would have to erase either is refused, so only the factory can put those bytes on a bench.

## An example

```sh
url=http://127.0.0.1:8080
field() { python3 -c "import json, sys; print(json.load(sys.stdin)['$1'])"; }
token=$(curl -s $url/join --json '{"name": "abs-team", "password": "a long password"}' | field token)
api() { path=$1; shift; curl -s -w '\n' -H "Authorization: Bearer $token" "$url$path" "$@"; }

# Upload three pieces, whose bytes are in base64, and combine them into two images.
api /pieces --json '{"name": "abs-2.1", "kind": "program", "segments": [{"address": "0x20000", "data": "3q2+7w=="}]}'
api /pieces --json '{"name": "dry", "kind": "tuning", "segments": [{"address": "0x1e0000", "data": "AQI="}]}'
api /pieces --json '{"name": "wet", "kind": "tuning", "segments": [{"address": "0x1e0000", "data": "AQM="}]}'
api /images --json '{"name": "summer", "pieces": ["abs-2.1", "dry"]}'
api /images --json '{"name": "winter", "pieces": ["abs-2.1", "wet"]}'

# This is refused, since the two pieces differ at 0x1e0001.
api /images --json '{"name": "both", "pieces": ["dry", "wet"]}'

# Going from summer to winter takes one sector. Write it to the bench, and then confirm that.
api /benches --json '{"name": "rig-1", "image": "summer"}'
revision=$(api '/benches/rig-1/change?image=winter' | field revision)
api /benches/rig-1/confirm --json "{\"image\": \"winter\", \"revision\": \"$revision\"}"
```

## Routes

| Route | What it does |
|-|-|
| `POST /join`, `/login`, `/logout` | The first two take a team's `name` and `password`, and return the bearer `token` that the routes below need |
| `GET /map` | Shows the memory map |
| `POST /pieces` | Stores `name`, `kind` and `segments`, each an `address` and its `data` |
| `GET /pieces/:name` | Shows a piece, its `supplier` and its `segments` |
| `POST /images` | Combines `pieces` under `name`. Reports who supplied each of its `ranges`, and its `overlaps` |
| `GET /images/:name` | Shows that report again |
| `GET /images/:name/memory` | Sends the image's 2 MiB, whose hash is its `sha256`. Protected addresses read 0xFF, so this is for comparing, and never for flashing |
| `POST /benches` | Registers `name` with the `image` that it holds, or null if it's blank |
| `GET /benches/:name`, `DELETE /benches/:name` | Shows or removes its record |
| `GET /benches/:name/change?image=…` | Serves the `sectors` to erase and write, each an `address`, a `size` and its `data`, and the `revision` of the record that they apply to |
| `POST /benches/:name/confirm` | Records that the bench now holds `image`, if its record is still at `revision` |
| `GET /pieces`, `/images`, `/benches` | Lists up to `limit` (50, at most 200) by name. Pass a page's `next` as `from` |
| `GET /healthz` | Says whether the server is ready, and needs no token |

An overlap names two `sources`. Its `conflict` is null if they agree, and is otherwise the first
`address` at which they differ, with the two `bytes`.

A refusal has an `error` and a `message`. A malformed request gets 400, and these have more to say:

| Status | `error` |
|-|-|
| 422 | `outside_area`, `protected_address`, `empty_segment` or `overlapping_segments`, with the segment's `address` |
| 422 | `unknown_piece`, `repeated_piece` or `unknown_image`, with the `field` |
| 409 | `conflicting_pieces`, with the `ranges` and `overlaps` |
| 409 | `erases_protected`, with the `sector` and the `protected` range |
| 409 | `name_taken` or `stale_revision` |

To retry a write safely, send it with an `Idempotency-Key` header.

## What's proved, and what isn't

Proved, for every input:
- A piece passes the check against the map if and only if its segments lie in its area, and none is
  empty, has a protected byte or overlaps another. It keeps the segments that it was given.
- Pieces are combined if and only if no two put different bytes at one address. The result holds
  every byte of every piece, and 0xFF everywhere else.
- A report's ranges are exactly its pieces' segments, by address, each under its own piece's source.
- Each overlap in a report is real, and its `conflict` is its first difference. Every piece that
  shares an address is named in an overlap there. Some overlap has a conflict if and only if the
  pieces can't be combined.
- Erasing and writing the planned sectors turns the recorded memory into exactly the new one. Each
  is a whole sector that differs, and none comes twice.
- No planned sector has a protected address, and a plan is refused only if such a sector differs.
- Those sectors are planned from the image that the named bench is recorded to hold, to the one
  that was asked for, and the reply has them all, with that record's revision.
- A change is recorded if and only if the bench's record has the revision that was sent, is the one
  that was planned from, and can be changed without erasing a protected address.
- An image is only stored if its pieces agree, and they agree ever after. Its memory and its report
  are made from its own stored pieces, and the suppliers that are recorded for them.
- No route changes or removes a stored piece or image, credits a piece to another account or name
  than the caller's, removes another team's bench, or records an image that isn't stored. These proofs trust
  the store's library.

Checked on every write: an image's pieces are stored, each edit gives a bench a later revision,
 and a team keeps within its quotas.

Only tested:
- That the routes give those proved functions the right pieces and images, and send what they return.
  Changes at the edges of every area, and generated histories of a bench, are compared with a model.
- That a revision is never used twice, what happens in a race, and that acknowledged writes survive
  crashes and disk faults.
- The largest image, of 64 overlapping pieces that each fill the program area. Its report is 36 MB,
  and a request for it takes about 0.2 s and 150 MB. If many such requests at once would pass the
  server's memory limit, some get 503 or 507.
