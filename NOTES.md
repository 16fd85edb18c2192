# Notes

## Open questions
- Is it enough that a key remembers only its latest refusal, and none while the server is short of room? README.md gives those limits under "Retrying". They're the store's, so lifting them would take a table of refusals of our own.

## Rules that must always hold
1. Pieces that put different bytes at one address are never combined.
2. An image holds every byte of its pieces, and nothing else.
3. However many earlier flashes were written in part, in whole or not at all, writing the open flash's sectors leaves the bench holding exactly its image. No sector is served unless it differs from the recorded image's, or is unsure.
4. A change that would erase a protected address is refused, and no served sector has one.
5. No piece is accepted that doesn't fit the memory map.
6. A stored piece or image never changes, and a piece is credited to the team that uploaded it.
7. A change is never recorded for a bench whose record has moved on since the sectors were served.
8. A registered bench's recorded image changes only to that of its open flash, when that flash's team confirms it.
9. No sectors are sent unless their flash has been saved, and each is unsure until that bench's next confirmation, even if its flash is cancelled.
10. A piece that's uploaded as a file has exactly that file's bytes, at their addresses. A file with a wrong checksum, or cut short before its last data, is never stored.
11. Erasing the sectors that a flash's file touches, and writing it, leaves the bench holding exactly that flash's image, and erases nothing protected.
12. Only the team that has a bench's open flash can cancel it, and only at the bench's current revision.
13. Cancelling never changes a bench's recorded image.
14. A flash that has been cancelled can't be confirmed, or fetched as a file.
15. README.md's example never writes or confirms a flash whose file it didn't fetch in full.
16. A late copy of a write that was refused changes nothing, within the limits that README.md gives under "Retrying".
17. No byte of an Intel HEX file is stored at an address that depends on whether its two kinds of base are added.

## Other rules
- An image is only its chosen pieces, and every other address is erased (0xFF). So changing a bench to an image that leaves out its program erases that program.
- The memory map alone says what's protected, for every bench alike, and nothing overrides a refusal.
- Sign-up is open, and every team can read everything, since this runs on a private network. A password can't be changed.
- A name is 1 to 64 of a-z, 0-9, `.`, `_` and `-`, and starts with a letter or a digit. That goes for a new team's too, though an account that already has another kind of name still works. All teams share one set of names for pieces, one for images and one for benches.
- A piece has 1 to 1,024 segments, in any order, and its JSON may take 6 MiB. An image has 1 to 64 pieces, of any kinds, and their order doesn't affect its bytes.
- A file's record is checked for its form, then its checksum, then its place in the file, which includes the bases before it, and then its addresses. So a wrong checksum is `bad_checksum` even on a wrong count or after the end, but `bad_record` on an unknown type, a wrong length or a record of the other format.
- In a file, a space, a byte order mark, a lower-case `s` and a CR with no LF after it are all stray characters.
- An Intel HEX record that isn't data may have any offset, which is ignored. An S0 may come anywhere before the count or the end, and an S5 or S6 counts empty data records too.
- An upload of a file is refused for the first of these that applies: 413, 400 for its name or `kind`, its first faulty line, `incomplete_file`, `no_data`, `too_many_segments`, `name_taken`.
- A team may store 16 GiB of pieces, and 100,000 each of pieces, images and benches. Past that, a write gets 409. Pieces, images and accounts can't be removed.
- A token lasts 30 days. A team has at most 20, and a further login ends the one that was least recently used. A use can take about a minute to be saved, so after a crash a login may end a token that was used just before it.
- An idempotency key does nothing for an account. A retry of a successful join gets 409 `taken`, a login's makes another token, and a logout's gets 401.
- A list whose `from` isn't one of its `next` values starts again at the first page.
- A 0xFF that a piece supplies is a byte like any other, so it conflicts with a different one.
- A report has one range for each segment, by address. Where three or more pieces share an address, each is named in some overlap there, but not every pair is listed.
- A sector that the new image leaves empty is served too, as all 0xFF, if the recorded image has anything in it, or it's unsure.
- Starting a flash leaves the bench's `image`, `recorded_by` and `recorded_at` alone, and a flash with no sectors still opens. The service takes a team's word for what a bench holds, both when it's registered and when a flash is confirmed.
- A cancelled flash may have been partly written, so a bench can have `unsure` sectors while `flashing` is null. The next flash serves them, whichever team starts it.
- Any team may flash any bench, but only the team that registered a bench may remove it, which it may do during a flash.
- A flash is refused for the first of these that applies: 404, `unknown_image`, `bench_busy`, `erases_protected`. For a confirmation it's 404, `unknown_image`, `stale_revision`, `erases_protected`, `not_served`. For a cancellation it's 400, 404, `stale_revision`, `not_served`, even for the team that registered the bench. A refused request changes nothing.
- A flash's file is refused for the first of these that applies: 400, 404, `stale_revision`, `not_served`. So unlike a late retry, it's never sent once the flash has been replaced, confirmed or cancelled.
- A bench that was programmed some other way, as at the factory, is removed and registered again. It then has no open flash and nothing unsure, and its old revisions stay stale.
- For a day, a retry of a write to a piece, an image or a bench gets its first success or refusal, whatever has happened since, within rule 16's limits. A flash's retry gets its sectors even if it has been replaced, confirmed or cancelled, but doesn't open it again. If a request labeled `multipart/form-data` succeeded, its retry gets 409 `already_done`.
- A 400, or a 422 for an upload's own bytes, comes before its key is looked at. A refusal that depends on what's stored comes after, so a different request under a success's key gets `key_reused` instead.
