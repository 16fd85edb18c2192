// The routes that serve the sectors for a bench, and confirm or cancel their flash.
import error
import json { Json }
import server/http { Request, Response, SignedIn }
import server/saved_state
import server/verbs { Verbs }
import ./benches
import ./composition
import ./flash_file { is_file_of }
import ./long_write { in_place_of, work_ahead }
import ./memory { byte_of }
import ./memory_map { ErasableSector, sector_at }
import ./names { Name }
import ./planning { Change }
import ./records { Format }
import ./reflash
import ./refusals
import ./state { database, Bench, FlashRefusal, State }
import ./wire { hex, HexAddress }

pub fn add_routes(edit router: http.Router<Text>) {
  router.read("GET /benches/:name/change", preview)
  router.write("POST /benches/:name/flash", flash)
  router.read("GET /benches/:name/flash/file", download)
  router.write("POST /benches/:name/confirm", confirm)
  router.write("POST /benches/:name/cancel", cancel)
}

data Wanted is http.Query { image: Name }

data ChangeView<S> { bench: Text, revision: Text, from: Text?, to: Text, sectors: List<S> }
ChangeView<S: Json> is Json { writes_null = true }

// A preview has no bytes, so nothing can be written to a bench without opening a flash.
data ListedSector is Json { address: HexAddress, size: Int }
data ServedSector is Json { address: HexAddress, size: Int, data: List<u8> }

fn preview(_: SignedIn<Text>, request: Request, name: Str, wanted: Wanted) -> Response {
  claim before planning.plan(_, bench, image) { bench == name and image == wanted.image }

  reply_with(database.read(request, state => planning.plan(state, name, wanted.image)))
}

fn reply_with(change: Change) -> Response {
  claim result.status == if change.outcome is :allowed(_) { 200 } else { 409 }
  claim if change.outcome is :allowed(_) {
    any http.json_of<ChangeView<ListedSector>>(_, view) returned sent {
      is_preview_of(view, change) and identical(sent, result)
    }
  }

  match change.outcome {
    :refused(refusal) => refusals.erases_protected(refusal)
    :allowed(differing) => http.json_of(200, ChangeView {
      bench: change.bench,
      revision: change.record.revision,
      from: change.record.image,
      to: change.to,
      sectors: reflash.with_unsure(differing, change.record.unsure)
        .map(start => ListedSector { address: hex(start), size: sector_at(start).end - start }),
    })
  }
}

// Whether this has the change's sectors, and the revision of the record that they were planned
// from.
spec fn is_preview_of(view: ChangeView<ListedSector>, change: Change) -> Bool {
  :allowed(differing) = change.outcome else return false
  sectors = reflash.with_unsure(differing, change.record.unsure)
  view.bench == change.bench
    and view.revision == change.record.revision
    and view.from == change.record.image
    and view.to == change.to
    and view.sectors.size == sectors.size
    and every i, start in sectors {
      view.sectors[i].address.value == start
        and view.sectors[i].size == sector_at(start).end - start
    }
}

data NewFlash is Json { image: Name, take_over: Bool = false }

// What the store keeps of a flash's response, for a retry. It leaves out the sectors' bytes.
data FlashReceipt {
  bench: Text,
  revision: Text,
  from: Text?,
  to: Text,
  sectors: List<ErasableSector>,
}

FlashReceipt is Json { is_saved = true }

fn FlashReceipt.of(name: Str, bench: Bench) -> FlashReceipt {
  opened = bench.flashing else panic("a flash was just opened")
  FlashReceipt {
    bench: name,
    revision: bench.revision,
    from: bench.image,
    to: opened.image,
    sectors: bench.unsure,
  }
}

fn FlashReceipt.to_saved(self) -> Response { http.json_of(200, self) }

// Returns none if the flash was refused. A refusal is small, so it's saved whole.
fn FlashReceipt.from_saved(saved: Response) -> FlashReceipt? {
  if saved.status != 200 { return none }
  body = saved.bytes() else panic("a receipt has no secrets")
  json.decode_saved<FlashReceipt>(body) catch _ { panic("a receipt reads back") }
}

fn flash(caller: SignedIn<Text>, request: Request, name: Str, new: NewFlash) -> Response {
  claim before planning.plan(_, bench, image) { bench == name and image == new.image }
  claim before State.start_flash(_, _, take_over, _) { take_over == new.take_over }

  // It's never refused before the write, which is what remembers a refusal for a retry.
  claim saved_state.Database.write called

  // No sectors are cut until the store has saved the flash.
  claim before served_for(_, _) {
    any saved_state.Database.write returned saved { saved.status == 200 }
  }

  planned = work_ahead(request, state => planning.plan(state, name, new.image))
  saved = database.write(request, caller, (state, tx) => {
    bench = state.start_flash(planned.result(), new.take_over, edit tx) catch FlashRefusal(reason) {
      return refusals.of_flash(reason)
    }

    FlashReceipt.of(name, bench).to_saved()
  })

  receipt = FlashReceipt.from_saved(saved) else return saved
  full = http.json_of(200, database.read(request, state => served_for(state, receipt)))
  in_place_of(saved, full)
}

fn served_for(state: State, receipt: FlashReceipt) -> ChangeView<ServedSector> {
  claim if succeeds {
    result.bench == receipt.bench
      and result.revision == receipt.revision
      and result.from == receipt.from
      and result.to == receipt.to
  }

  // Each of the receipt's sectors is sent whole, with the new image's bytes.
  claim if succeeds {
    result.sectors.size == receipt.sectors.size and every i, start in receipt.sectors {
      result.sectors[i].address.value == start
        and result.sectors[i].size == sector_at(start).end - start
        and result.sectors[i].data.size == result.sectors[i].size
        and every at, byte in result.sectors[i].data {
          byte == byte_of(state.pieces_of(receipt.to), start + at)
        }
    }
  }

  replacements = reflash.replacements_for(composition.memory_of(state, receipt.to), receipt.sectors)
  ChangeView {
    bench: receipt.bench,
    revision: receipt.revision,
    from: receipt.from,
    to: receipt.to,
    sectors: replacements.map(each => ServedSector {
      address: hex(each.address),
      size: each.bytes.size,
      data: each.bytes,
    }),
  }
}

data WantedFile is http.Query { revision: Text, format: Format }

fn download(caller: SignedIn<Text>, request: Request, name: Str, wanted: WantedFile) -> Response {
  claim before file_for(_, bench, team_id, asked) {
    bench == name and team_id == caller.id and asked == wanted
  }

  http.text(200, database.read(request, state => file_for(state, name, caller.id, wanted)))
}

// The record is checked and the sectors are cut from one State, so they're that revision's.
fn file_for(state: State, name: Str, team_id: Str, wanted: WantedFile) -> Text {
  // It's made just for the team that has the open flash, and only at the bench's revision.
  claim succeeds
    == (state.benches.row(name) is some(record)
      and record.revision == wanted.revision
      and record.flashing is some(flash)
      and flash.started.team_id == team_id
      and state.images.row(flash.image) is not none)
  claim if succeeds and state.benches.row(name) is some(record) and record.flashing is some(flash) {
    is_file_of(result, record.unsure, state.pieces_of(flash.image))
  }

  bench = error.found(state.benches.get(name))
  if bench.revision != wanted.revision { fail refusals.stale_revision() }
  open = bench.flash_of(team_id) else fail refusals.no_own_flash()
  memory = composition.memory_of(state, open.image)
  flash_file.write(wanted.format, reflash.replacements_for(memory, bench.unsure))
}

// `revision` is the one that the sectors were served with.
data Confirmation is Json { image: Name, revision: Text }

fn confirm(caller: SignedIn<Text>, request: Request, name: Str, sent: Confirmation) -> Response {
  claim before planning.plan(_, bench, image) { bench == name and image == sent.image }
  claim before State.confirm_flash(_, _, revision, _) { revision == sent.revision }

  // It's never refused before the write, which is what remembers a refusal for a retry.
  claim saved_state.Database.write called

  planned = work_ahead(request, state => planning.plan(state, name, sent.image))
  database.write(request, caller, (state, tx) => {
    bench = state.confirm_flash(
      planned.result(),
      sent.revision,
      edit tx,
    ) catch FlashRefusal(reason) {
      return refusals.of_flash(reason)
    }

    http.json_of(200, benches.bench_view(name, bench))
  })
}

// `revision` is the one that the flash was served with.
data Cancellation is Json { revision: Text }

fn cancel(caller: SignedIn<Text>, request: Request, name: Str, sent: Cancellation) -> Response {
  claim before State.cancel_flash(_, bench, revision, _) {
    bench == name and revision == sent.revision
  }

  database.write(request, caller, (state, tx) => {
    bench = state.cancel_flash(name, sent.revision, edit tx) catch reason {
      return refusals.of_flash(reason)
    }

    http.json_of(200, benches.bench_view(name, bench))
  })
}
