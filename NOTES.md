# Notes

## Rules that must always hold
1. Pieces that put different bytes at one address are never combined.
2. An image holds every byte of its pieces, and every other address is erased (0xFF).
3. However many earlier flashes were written in part, in whole or not at all, writing the open flash leaves the bench holding exactly its image. That goes for its sectors, and for its file once the sectors that the file touches are erased. No sector is served unless it differs from the recorded image's, or is unsure.
4. A change that would erase a protected address is refused, and no sector that's served, or that a flash's file touches, has one.
5. No piece is accepted that doesn't fit the memory map.
6. A stored piece or image never changes, and a piece is credited to the team that uploaded it.
7. A registered bench's recorded image changes only to that of its open flash, when that flash's team confirms it, and never if the record has moved on since the sectors were served. So starting or cancelling a flash never changes it.
8. No sectors are sent unless their flash has been saved, and each is unsure until that bench's next confirmation, even if its flash is cancelled.
9. Only the team that has a bench's open flash can cancel it, and only at the bench's current revision. It then can't be confirmed, or fetched as a file.
10. A piece that's uploaded as a file has exactly that file's bytes, at their addresses. A file is never stored if it has a wrong checksum, is cut short before its last data, or has a byte whose address depends on whether Intel HEX's two kinds of base are added.
11. For a day, a retry of a write to a piece, an image or a bench gets its first success or refusal and changes nothing, whatever has happened since, within the limits that README.md gives under "Retrying".
12. README.md's example never writes or confirms a flash whose file it didn't fetch in full.

## Other rules

### Teams and names
- A name is 1 to 64 of a-z, 0-9, `.`, `_` and `-`, and starts with a letter or a digit. A team's is checked only when it joins. All teams share one set of names for pieces, one for images and one for benches.
- A password can't be changed.
- A token lasts 30 days. A team has at most 20, and a further login ends the one that was least recently used. A use can take about a minute to be saved, so after a crash a login may end a token that was used just before it.
- A team may store 16 GiB of pieces, and 100,000 each of pieces, images and benches. Past that, a write gets 409.
- A list whose `from` isn't one of its `next` values starts again at the first page.

### Pieces and images
- A piece has 1 to 1,024 segments, in any order, and its JSON may take 6 MiB. An image has 1 to 64 pieces, of any kinds, and their order doesn't affect its bytes.
- A 0xFF that a piece supplies is a byte like any other, so it conflicts with a different one.
- Where three or more pieces share an address, a report doesn't list every pair of them.
- In a file, a space, a byte order mark, a lower-case `s` and a CR with no LF after it are all stray characters.
- An Intel HEX record that isn't data may have any offset, which is ignored. An S0 may come anywhere before the count or the end, and an S5 or S6 counts empty data records too.

### Benches
- The memory map alone says what's protected, for every bench alike, and nothing overrides a refusal.
- A sector that the new image leaves empty is served as all 0xFF, if the recorded image has anything in it, or it's unsure. So changing a bench to an image that leaves out its program erases that program.
- Any team may flash any bench. A flash with no sectors still opens, and starting one leaves `recorded_by` and `recorded_at` alone.
- A bench that was programmed some other way, as at the factory, is removed and registered again. Its old revisions stay stale.

### The order of refusals
A refused request changes nothing, and gets the first of these that applies:
- An upload of a file: 413, 400 for its name or `kind`, its first faulty line, `incomplete_file`, `no_data`, `too_many_segments`, `name_taken`.
- A file's record: its form, its checksum, its place in the file, which includes the bases before it, and then its addresses. So a wrong checksum is `bad_checksum` even on a wrong count or after the end, but `bad_record` on an unknown type, a wrong length or a record of the other format.
- A composition: its first unknown or repeated piece, `conflicting_pieces`, `name_taken`.
- A registration: `name_taken`, `unknown_image`.
- A flash: 404, `unknown_image`, `bench_busy`, `erases_protected`.
- A confirmation: 404, `unknown_image`, `stale_revision`, `erases_protected`, `not_served`.
- A cancellation or a flash's file: 400, 404, `stale_revision`, `not_served`, even for the team that registered the bench.

### Retries
- A 400, or a 422 for an upload's own bytes, comes before its key is looked at. A refusal that depends on what's stored comes after, so a different request under a success's key gets `key_reused` instead. Each team has its own keys.
- If a request labeled `multipart/form-data` succeeded, its retry gets 409 `already_done`.
- A retry of a login makes another token, and a logout's gets 401.
