# Reviews

## 2027-01-09, of e63404a
One bug, in retries. I found no wrong byte, no lost data and no panic on any request.

### Bug: a retry of a refused write is carried out
NOTES.md says that for a day, a retry under the same idempotency key gets its first response,
"whatever has happened to the bench since", except for a multipart form. The ticket says so of a
cancellation too. That held for every write to a piece, an image or a bench that succeeded, but not
for one that was refused. `summer` and `winter` are the ticket's images.

| First request, under a key | Then | The retry should get | It got |
|-|-|-|-|
| lab sends `DELETE /benches/rig` before there is one, and gets 404 | lab registers `rig`, and abs opens a flash on it | 404, and change nothing | 204. The bench was removed, with abs's flash and its unsure sector |
| esc flashes `winter` during abs's flash, and gets `bench_busy` | abs cancels | `bench_busy`, and change nothing | 200 with the sector. The bench now shows as esc's |
| esc cancels abs's flash at its revision, and gets `not_served` | abs cancels | `not_served` | `stale_revision` |

So a late copy of a request that its team saw refused can still take or remove a bench. The same
rule doesn't hold for a `POST /join` that succeeded: its retry gets 409 `taken`, and no token. If the
owner wants these as they are, it's NOTES.md that has to change.

### For the owner to decide
I saw each of these. All but the last are already named in README.md or NOTES.md.
- **Should removing a bench be refused while it has unsure sectors?** abs opened a flash of `winter`,
  and lab removed the bench and registered it again as `summer`. A flash of `summer` then served no
  sectors, so whatever abs had written would stay, with no warning.
- **Should a late retry of a cancelled flash still get its sectors?** It gets 200 and the bytes. A
  script that writes them can spoil the bench after another team has confirmed its own flash.
- **Should a team's second flash need `take_over` too?** It replaces the first without warning, so
  two people who share an account can write to one bench at once.
- **Should an S-record file need its S5 or S6 count?** With none, a file that had lost one of its two
  data lines was stored with half of its bytes. So was one where that line's `S2` had become `S0`.
- **Is 512M enough to recommend?** At that limit, with the largest images, one of two previews at once
  got 507, and one of two flashes got 500. Four compositions at once all got 500. The server stayed up.
- **Should an Intel HEX file that sets both kinds of base be refused?** After `:020000040002F8` and
  `:020000024000BC`, data at offset 0 is stored at 0x040000, since the last base wins. GNU binutils
  adds the two, and reads it at 0x060000.

### What I tried, on the built server
- Against a model of my own: 500 pieces at the edges of sectors, areas and protected ranges, as JSON
  and in both formats; 150 compositions; and 1,200 steps of three teams flashing, half writing, taking
  over, cancelling and confirming, with kills. `objcopy` read the flashes' files as the served
  sectors, and its own files of a whole program area were stored exactly.
- 300 races of a confirmation, a cancellation and a take-over, and 200 of a composition with its retries.
- Files cut at every byte, joined together, with a record twice, and with one format inside the
  other's header. Odd names, addresses, base64, bodies and cursors. A stranger, and a logged-out token.
- The largest images (under 1 s a request), 48 whole programs uploaded at once, and 100,005 benches,
  of which just five were refused.
- Eight kills during uploads, which kept all 531 acknowledged pieces, and a second server on the same
  folder, which didn't start. With each data file cut in half or one bit changed, the server refused to
  start, lost nothing, or gave 500 for the damaged piece. It never served wrong bytes.

## 2027-01-09, a second look, of 9225ef9
One small bug, in tokens. I found no wrong byte, no lost data and no panic. The code is the same as
for the review above, so its bug and its questions are still open.

### Bug, minor: after a crash, a login can end the token that was used last
NOTES.md says that a team's 21st login ends its least recently used token.
- **Input:** abs joins, and logs in 19 times. Two seconds later it registers a bench with its first
  token. Ten seconds after that, the server gets `kill -9` and is started again, and abs logs in.
- **Right answer:** the second token ends, since it was never used, and the first still works.
- **What happened:** the first token got 401, and the second still worked.

It was the same with the kill 1 or 40 seconds after the use, and right at 70 or 150 seconds, after a
SIGTERM, and with no restart. It only costs a login, so the owner may rather add a word to NOTES.md.

### For the owner to decide
- **Should README.md's example stop when the flash's file can't be fetched?** Its
  `curl -sf -o flash.hex` then prints nothing, and leaves the *previous* flash's file in place. Nothing
  checks its exit code. I ran the example, opened a flash of `winter`, and made the fetch fail.
  `flash.hex` was still `frost`'s, and confirming `winter` got 200. So a script that's copied from
  the example can write the wrong tuning, and have the record say otherwise with nothing unsure.
- **Is a rare 500 on a sound upload acceptable?** Of 9,370 whole programs, sent three at a time with
  `STET_MEMORY=512M`, two got 500 `unsure`, for using over 250 ms of CPU time. README.md only warns
  of a 500 for the largest images.
- **Should README.md say how much disk to allow?** In that run, the store's log reached 6 GB beside
  the pieces. The folder took 14 GB when it held 7 GB of pieces, and 19 GB when it held 16 GiB.

### What I tried, on the built server unless it says otherwise
- Upgrades: one data folder through the builds of 691227f, b3aa4e3 and today. Tokens, retries, odd
  old team names and an open flash's file all carried over, and that flash could be cancelled. The
  two older builds then refused to start on it, and lost nothing.
- One idempotency key on another bench, image, route, team and token, and odd keys. Odd names and
  passwords, the limit of 20 tokens, repeated JSON and query fields, HEAD, Range and a gzipped body.
- README.md's examples as written. Uploads by `curl -d`, `-F` and `-T`, one that took 75 seconds,
  bodies that stop early, 8 MiB of empty lines or empty records, and 6 MB of nested or empty JSON.
- At 512M: the 16 GiB quota to its last byte, after which the team could still compose and flash;
  400,000 pieces, listed in pages; and 10,000 images of 64 pieces, which kept to README.md's sizes.
- With no memory limit: 32 requests at once on each of composing, reporting and flashing the largest
  images, the largest conflict report (39 MB), and 25 races of a confirmation with take-overs of them.
- Twelve kills or SIGTERMs while 9 GB was uploaded, one after writes had begun to fail for a limit on
  file size. All 5,166 pieces read back exactly. None of those stops fell in a rewrite of the log.
- A data folder that's reached through a link, moved or replaced while in use, or missing its tables.
  The server worked, gave 503 or refused to start, and never acknowledged a write that it then lost.
- In simulation: a retry just before and after its day ends, a token's 30 days, a flash left open for
  over a year, the clock set back by that much, a full disk, and retries that race on a slow disk.
