// Sends the largest requests that the limits allow to the built server, and kills it on the way.
// It runs in an empty folder, with the program's path in PROGRAM, a free port in PORT, and its
// address in URL.
import codec
import exec
import json { Json }
import settings
import tasks
import web

data Login is Json { name: Text, password: Text }
data Joined is Json { token: Text }
data Segment is Json { address: Text, data: List<u8> }
data NewPiece is Json { name: Text, kind: Text, segments: List<Segment> }
data NewImage is Json { name: Text, pieces: List<Text> }
data Range is Json { size: Int }
data Report is Json { ranges: List<Range>, overlaps: List<Range> }
data Change is Json { revision: Text, sectors: List<Segment> }
data Preview is Json { sectors: List<Range> }
data Confirmation is Json { image: Text, revision: Text }
data Bench is Json { image: Text }
data Freed is Json { unsure: List<Text> }

// An image's pieces, and the report that composing them gave.
data Composed { pieces: List<Text>, report: List<u8> }

const program_start = 0x2_0000
const program_size = 0x1C_0000
const most_pieces = 64
const most_segments = 1024
const most_benches = 100_000
const longest_file = 8 << 20
const longest_response = 64 << 20

fn main() {
  url = settings.url("URL") else panic("URL isn't set")
  var server = start()
  api = join(url, "t".repeat(64))

  upload_longest_body(api)
  upload_longest_files(api)
  round_trip_files(api, edit server)

  v1 = compose_largest_images(api)
  _ = api.post_json<Bench>("/benches", `{"name":"rig","image":"v1"}`)
  abandoned = start_flash(api, "widest")
  kill_and_restart(edit server)
  check_nothing_was_lost(api, v1, abandoned)

  change = flash_over_unsure_sectors(api)
  check_sectors_give_image(api, [json.decode<Change>(abandoned), change])
  cancel_and_flash_again(api, edit server, change)

  retry_past_quota(join(url, "hoarder"))
  if exec.stop(server, :term, 10s) is not :exited(0) { panic("the server didn't stop cleanly") }
}

// The checks, in the order that main makes them.

// Uploads the piece with the longest body that a usual JSON writer gives. It's indented, and its
// bytes are 0xFF, which is all slashes in base64, and each of those is escaped.
fn upload_longest_body(api: web.Client) {
  size = program_size / most_segments
  piece = NewPiece {
    name: "padded".pad_end(64, '_'),
    kind: "program",
    segments: List.filled_by(most_segments, i => Segment {
      address: "0x{(program_start + i * size).hex(6)}",
      data: List.filled(size, u8(0xFF)),
    }),
  }

  body = json.pretty(json.encode(piece)).replace("/", `\/`).replace("=", `\u003d`)
  _ = api.post("/pieces", :json(body))
  if api.get_json<NewPiece>("/pieces/{piece.name}") != piece { panic("the piece has changed") }
}

// Sends the longest files: one of empty lines, one of one-byte records, and one that's too long.
fn upload_longest_files(api: web.Client) {
  empty_lines = "\n".repeat(longest_file - 1) + "x"
  if not upload_file(api, "empty", empty_lines, 422).contains("\"line\":{longest_file}") {
    panic("the last line wasn't reached")
  }

  count = longest_file / 18 - 1
  bytes = List.filled_by(count, i => s3_record(program_start + count - 1 - i, [u8(i % 251)]))
  file = (bytes.join("") + "S9030000FC").pad_end(longest_file, '\n')
  _ = upload_file(api, "bytes", file, 201)
  if api.get_json<NewPiece>("/pieces/bytes").segments.map(each => each.data.size) != [count] {
    panic("the bytes weren't joined")
  }

  _ = upload_file(api, "too-long", file + "\n", 413)
}

// Fills the program area from a file, flashes it to a blank bench, and uploads that flash's files.
fn round_trip_files(api: web.Client, edit server: exec.Child) {
  data = List.filled_by(program_size, at => u8(at % 251))
  records = List.filled_by(
    program_size / 16,
    i => s3_record(program_start + 16 * i, data[16 * i..16 * i + 16]),
  )
  file = records.join("") + "S70500000000FA\r\n"
  first = upload_file(api, "full", file, 201)

  kill_and_restart(edit server)
  if upload_file(api, "full", file, 201) != first { panic("a retry got another response") }

  _ = api.post("/images", :json(`{"name":"full","pieces":["full"]}`))
  _ = api.post("/benches", :json(`{"name":"blank","image":null}`))
  revision = api.post_json<Change>("/benches/blank/flash", `{"image":"full"}`).revision
  for (format, lines) in [("hex", 57_373), ("srec", 57_346)] {
    served = fetch_file(api, "blank", revision, format)
    if served.lines().size != lines { panic("the {format} file has the wrong number of lines") }
    _ = upload_file(api, format, served, 201)
  }

  for name in ["full", "hex", "srec"] {
    [only] =
      api.get_json<NewPiece>("/pieces/{name}").segments else panic("{name} isn't one segment")
    if only.address != "0x020000" or only.data != data { panic("{name} has other bytes") }
  }
}

// Stores "v1" and "v2", which differ all through the program area, and "widest", which has bytes in
// every sector that can be erased. A mixture of the first two is refused. Returns "v1".
fn compose_largest_images(api: web.Client) -> Composed {
  (first, second) = (upload_pieces(api, 1), upload_pieces(api, 2))
  report = compose(api, "v1", first, 201)
  _ = compose(api, "v2", second, 201)
  _ = compose(api, "mixed", first[..32] + second[..32], 409)

  startup = upload_dots(api, "startup", 0x4000, program_start, 0x4000)
  tuning = upload_dots(api, "tuning", 0x1E_0000, 0x1F_F000, 0x1000)
  widest = NewImage { name: "widest", pieces: second[2..] + [startup, tuning] }
  _ = post_with_key(api, "/images", "widest", :json(json.encode(widest)), 201)
  Composed { pieces: first, report }
}

// `abandoned` is the response to the flash of "widest".
fn check_nothing_was_lost(api: web.Client, v1: Composed, abandoned: [u8]) {
  if api.request("/images/v1", web.Request { max_body: longest_response }).body != v1.report {
    panic("the image is lost")
  }

  if compose(api, "v1", v1.pieces, 201) != v1.report { panic("a retry got another response") }
  if api.get_json<NewPiece>("/pieces/{v1.pieces[0]}").segments.size != most_segments {
    panic("the piece is lost")
  }

  if start_flash(api, "widest") != abandoned { panic("a retry got other sectors") }
}

// Flashes "v2", whose preview, sectors and files have to cover all that "widest" left unsure.
fn flash_over_unsure_sectors(api: web.Client) -> Change {
  if api.get_json<Preview>("/benches/rig/change?image=v2").sectors.size != 52 {
    panic("the preview isn't the unsure sectors")
  }

  change = json.decode<Change>(start_flash(api, "v2"))
  if change.sectors.size != 52 { panic("the flash isn't the unsure sectors") }
  for (format, fixed_lines) in [("hex", 33), ("srec", 2)] {
    if fetch_file(api, "rig", change.revision, format).lines().size
        != 0x1F_B000 / 32 + fixed_lines {
      panic("the {format} file isn't the unsure sectors")
    }
  }

  change
}

// Writing the changes in turn has to take a bench from "v1" to "v2".
fn check_sectors_give_image(api: web.Client, changes: [Change]) {
  var flash = api.get("/images/v1/memory").body
  for change in changes { write_sectors(edit flash, change) }

  if flash != api.get("/images/v2/memory").body { panic("the sectors don't give the new image") }
}

// Cancels the open flash of "v2", kills the server, and then starts that flash again and confirms
// it.
fn cancel_and_flash_again(api: web.Client, edit server: exec.Child, open: Change) {
  body = json.object().put("revision", open.revision).finish()
  if api.post_json<Freed>("/benches/rig/cancel", body).unsure
      != open.sectors.map(sector => sector.address) {
    panic("the cancelled sectors aren't unsure")
  }

  kill_and_restart(edit server)
  again = api.post_json<Change>("/benches/rig/flash", `{"image":"v2"}`)
  if again.sectors != open.sectors { panic("the cancelled sectors weren't served again") }

  confirmation = Confirmation { image: "v2", revision: again.revision }
  if api.post_json<Bench>("/benches/rig/confirm", json.encode(confirmation)).image != "v2" {
    panic("the change wasn't recorded")
  }
}

// A new team registers as many benches as it may. One more is refused, even once there's room.
fn retry_past_quota(api: web.Client) {
  _ = tasks.map_index(50, task => {
    for i in task..most_benches by 50 { _ = api.post("/benches", :json(blank_bench("b{i}"))) }
  })

  refusal = `{"error":"conflict","message":"Your team has stored as much as it may."}`
  if register(api, "extra", "first", 409) != refusal { panic("the quota wasn't kept") }
  _ = api.request("/benches/b0", web.Request { method: "DELETE" })
  if register(api, "extra", "first", 409) != refusal { panic("a refused write was carried out") }
  _ = register(api, "extra", "second", 201)
}

// The server, and the requests that the checks send.

// Starts the server, and waits until it says that it's ready.
fn start() -> exec.Child {
  program = settings.program("PROGRAM") else panic("PROGRAM isn't set")
  options = exec.Start { output: :pipe, error: :inherit, overrides: exec.any_environment() }
  :started(server) = exec.start(program, options) else panic("the server didn't start")
  if Exec.stream(server, :output)?.next() is none { panic("the server didn't start") }
  server
}

fn kill_and_restart(edit server: exec.Child) {
  _ = exec.stop(server, :kill, 0s)
  server = start()
}

// Returns a client that's signed in as a new team.
fn join(url: Url, name: Str) -> web.Client {
  guest = web.Client { site: web.site(url) }
  login = Login { name, password: "a long password" }
  token = guest.post_json<Joined>("/join", json.encode(login)).token
  web.Client { ..guest, auth: web.bearer_from_secret(token, url) }
}

// Posts under an idempotency key, expects `status`, and returns the response's body.
fn post_with_key(api: web.Client, path: Url, key: Str, body: web.Body, status: Int) -> List<u8> {
  headers = [("idempotency-key", key)]
  request = web.Request { method: "POST", headers, body, max_body: longest_response }
  :response(response) = api.send(path, request) else panic("the write {key} got no response")
  if response.status != status { panic("the write {key} got {response.status}, not {status}") }
  response.body
}

// Uploads pieces that each fill the program area with the same bytes, and returns their names.
fn upload_pieces(api: web.Client, version: Int) -> List<Text> {
  size = program_size / most_segments
  segments = List.filled_by(most_segments, i => Segment {
    address: "0x{(program_start + i * size).hex(6)}",
    data: List.filled_by(size, at => u8((at + i + version) % 251)),
  })

  names = List.filled_by(most_pieces, i => "{version}-{i}".pad_end(64, '_'))
  for name in names {
    _ = api.post("/pieces", :json(json.encode(NewPiece {
      name,
      kind: "program",
      segments: copy segments,
    })))
  }

  names
}

// Uploads a piece with a byte in each of an area's sectors, from `start` up to `end`.
fn upload_dots(api: web.Client, kind: Str, start: Int, end: Int, sector_size: Int) -> Text {
  segments = List.filled_by((end - start) / sector_size, i => Segment {
    address: "0x{(start + i * sector_size).hex(6)}",
    data: [0],
  })

  _ = api.post("/pieces", :json(json.encode(NewPiece { name: kind, kind, segments })))
  kind
}

fn upload_file(api: web.Client, name: Str, file: [u8], status: Int) -> Text {
  post_with_key(api, "/pieces/{name}/file?kind=program", name, :bytes("text/plain", file), status)
    .utf8_lossy()
}

fn s3_record(address: Int, bytes: [u8]) -> Text {
  fields = concat([[u8(bytes.size + 5)], u32(address).be_bytes(), bytes])
  "S3{codec.hex(fields)}{(255 - fields.sum() % 256).hex(2)}\r\n"
}

// Returns the response's body, which has to be a report on the largest pieces.
fn compose(api: web.Client, name: Str, pieces: [Text], status: Int) -> List<u8> {
  body = post_with_key(api, "/images", name, :json(json.encode(NewImage { name, pieces })), status)
  report = json.decode<Report>(body)
  if report.ranges.size != most_pieces * most_segments { panic("ranges are missing") }
  if report.overlaps.size != (most_pieces - 1) * most_segments { panic("overlaps are missing") }
  body
}

fn blank_bench(name: Str) -> Text { "\{\"name\":\"{name}\",\"image\":null}" }

fn register(api: web.Client, name: Str, key: Str, status: Int) -> Text {
  post_with_key(api, "/benches", key, :json(blank_bench(name)), status).utf8_lossy()
}

fn start_flash(api: web.Client, image: Str) -> List<u8> {
  body = json.object().put("image", image).finish()
  post_with_key(api, "/benches/rig/flash", "flash-{image}", :json(body), 200)
}

fn fetch_file(api: web.Client, bench: Str, revision: Str, format: Str) -> List<u8> {
  api.get("/benches/{bench}/flash/file?revision={revision}&format={format}").body
}

fn write_sectors(edit flash: List<u8>, change: Change) {
  for sector in change.sectors {
    address = Int(sector.address[2..].parse_digits(16) else panic("an address isn't hexadecimal"))
    flash[address..address + sector.data.size].copy_from(sector.data)
  }
}
