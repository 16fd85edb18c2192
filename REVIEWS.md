# Reviews

## 2027-01-09, of e63404a
One bug, in retries. I found no wrong byte, no lost data and no panic on any request.

### Bug: a retry of a refused write is carried out
NOTES.md says that for a day, a retry under the same idempotency key gets its first response,
"whatever has happened to the bench since", except for a multipart form. The ticket says so of a
cancellation too. That held for every write to a piece, an image or a bench that succeeded, but not
for one that was refused. `summer` and `winter` are the ticket's images.

| First request, under a key | Then | The retry should get | It got |
|-|-|-|-|
| lab sends `DELETE /benches/rig` before there is one, and gets 404 | lab registers `rig`, and abs opens a flash on it | 404, and change nothing | 204. The bench was removed, with abs's flash and its unsure sector |
| esc flashes `winter` during abs's flash, and gets `bench_busy` | abs cancels | `bench_busy`, and change nothing | 200 with the sector. The bench now shows as esc's |
| esc cancels abs's flash at its revision, and gets `not_served` | abs cancels | `not_served` | `stale_revision` |

So a late copy of a request that its team saw refused can still take or remove a bench. The same
rule doesn't hold for a `POST /join` that succeeded: its retry gets 409 `taken`, and no token. If the
owner wants these as they are, it's NOTES.md that has to change.

### For the owner to decide
I saw each of these. All but the last are already named in README.md or NOTES.md.
- **Should removing a bench be refused while it has unsure sectors?** abs opened a flash of `winter`,
  and lab removed the bench and registered it again as `summer`. A flash of `summer` then served no
  sectors, so whatever abs had written would stay, with no warning.
- **Should a late retry of a cancelled flash still get its sectors?** It gets 200 and the bytes. A
  script that writes them can spoil the bench after another team has confirmed its own flash.
- **Should a team's second flash need `take_over` too?** It replaces the first without warning, so
  two people who share an account can write to one bench at once.
- **Should an S-record file need its S5 or S6 count?** With none, a file that had lost one of its two
  data lines was stored with half of its bytes. So was one where that line's `S2` had become `S0`.
- **Is 512M enough to recommend?** At that limit, with the largest images, one of two previews at once
  got 507, and one of two flashes got 500. Four compositions at once all got 500. The server stayed up.
- **Should an Intel HEX file that sets both kinds of base be refused?** After `:020000040002F8` and
  `:020000024000BC`, data at offset 0 is stored at 0x040000, since the last base wins. GNU binutils
  adds the two, and reads it at 0x060000.

### What I tried, on the built server
- Against a model of my own: 500 pieces at the edges of sectors, areas and protected ranges, as JSON
  and in both formats; 150 compositions; and 1,200 steps of three teams flashing, half writing, taking
  over, cancelling and confirming, with kills. `objcopy` read the flashes' files as the served
  sectors, and its own files of a whole program area were stored exactly.
- 300 races of a confirmation, a cancellation and a take-over, and 200 of a composition with its retries.
- Files cut at every byte, joined together, with a record twice, and with one format inside the
  other's header. Odd names, addresses, base64, bodies and cursors. A stranger, and a logged-out token.
- The largest images (under 1 s a request), 48 whole programs uploaded at once, and 100,005 benches,
  of which just five were refused.
- Eight kills during uploads, which kept all 531 acknowledged pieces, and a second server on the same
  folder, which didn't start. With each data file cut in half or one bit changed, the server refused to
  start, lost nothing, or gave 500 for the damaged piece. It never served wrong bytes.
