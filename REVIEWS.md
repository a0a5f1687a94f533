# Reviews

## 2027-01-07, of d62192a
Tried with the built programs:
- 1,080 random histories of calls, blanks, `LACK`, `AGAIN` and restarts against a separate model, some
  of them begun on the release before `AGAIN`. Replies, the image and volunteers.txt all matched, and
  so did the pieces listed in holes.txt.
- Twelve callers correcting at once through two kills, strangers, bad lines, odd manifests and
  `--bytes`, a store that was cut short, links in the data folder, and the output sent back as a copy.
- Corrections of 640 MiB, of 64 MiB pieces, of 65,536 pieces and of 1,048,576 blocks.

Nothing verified was altered or lost, and nobody was blamed wrongly. There are two bugs.

### Bug 1: a piece that's promised to be recovered from two whole copies is left as a hole
**Input.** The default tries, and 2 MiB of random bytes in 1 MiB pieces and 16 KiB blocks. Each damaged
block has random bytes of its own. In turn:
1. Fourteen volunteers each offer two blocks, both damaged. The first of these is one of 0-5, 14-19,
   28 and 29, and the second is one of 40-53, taken in order. The first volunteer also sends a damaged
   block 64.
2. Cy sends blocks 65-126, all right.
3. Ann offers 0-63, with 0-5, 14-19 and 28-33 damaged. Let the search stop.
4. Bob offers 0-63, with 7-12 and 21-26 damaged, and stays until `NONE`.
5. Once 15 more tries of piece 0 are logged, Cy offers 64-127, all right, and piece 1 is verified.

**Right answer.** Piece 0 is verified. Two volunteers sent all of it, they differ in five runs, each
run is right in one copy, and 14 others sent parts. README.md promises that case under "What it can
recover", and the ticket says to keep that promise.

**What it did.** In five runs out of five, it stopped for good with
`piece 0 bytes 0-1048575 failed 134 disputed 0-5,7-12,14-19,21-26,28-33,40-53` (once `failed 133`).
If step 5 waits until the search has ended, the same copies are verified. So they are after a restart
with `--tries 128`. It also happens with 12 others, and on the release before `AGAIN`.

It doesn't need careful timing. I made ten random images of 16 pieces, each with 64 blocks of 1 KiB.
Fourteen volunteers gave four blocks of every piece, about half of them damaged, and then Ann and Bob
gave whole copies that differed in five runs a piece. They all used the volunteers' program, one at a
time. Every piece met the promise, and four of the images were left with 1, 4, 8 and 9 holes. The few
that I tried with lighter damage, or with 10 or 6 others, were all recovered.

### Bug 2: switching quickly between two files earns any number of tries
**Input.** `--tries 4`, and one 1 MiB piece of 16 KiB blocks. Ann sends all of it and Bob sends 0-39,
and each has different damage in all of 0-39. That makes 5 tries. Ann then calls over and over with
`AGAIN` and `HAVE 0 0`, and answers with the same two wrong versions of block 0 in turn. She asks again
a millisecond after `LATER`, and calls again as soon as she gets `NONE`.

**Right answer.** At most 4 tries for each of the two versions, so `failed 13`, which is what she gets
if she pauses between calls. That's rule 5 in NOTES.md, and README.md says that corrections which only
bring back earlier copies "get just the tries that they had left". NOTES.md excuses a try that's under
way when a new copy comes, but says that rule 5 comes first here.

**What it did.** After 15 seconds, holes.txt said `failed 710`. With the default tries, a like run made
2,813 tries in place of 128. No combination was repeated.

### For the owner to decide
The documents allow each of these, but they could hurt someone.
- **A volunteer can wipe its blame after the piece is verified.** Ann sends `XXXXXXXX` for `aabbccdd`,
  calls with `AGAIN`, and leaves `WANT 0 1 2 3` unanswered. After 31 seconds Bob sends the right copy,
  and Ann has 4 bad blocks. She then answers `BLANK` four times, and has `bad 0` and `gaps 4 0-3`.
  NOTES.md allows that, though README.md tells her that those bad blocks stay on her record.
- **Two readings of one disc aren't combined.** Of 64 blocks, Ann sends a copy with 2-9 damaged, and
  then with `--again` one with 30-37 damaged. The piece stays at `failed 65`, though the server holds
  every right block. The same two files under two tokens are verified.
- **`--again` does nothing, and doesn't say so, while the piece lacks a block.** Ann sends a wrong
  first half, and then the right one with `--again`. Bob sends the second half, and the piece fails.
  She's only told to call again, as everyone is, and her right copy is lost if she doesn't.
- **A third whole copy can cost a piece.** Ann's and Bob's copies from bug 1, with a third that has
  about 70% of its blocks damaged, were left as a hole in four runs out of four.
- **Corrections have no limit,** which is the open question in NOTES.md. In seven minutes, 366
  corrections of one 16 KiB piece of 1,024 blocks took the data folder from 51 MB to 309 MB, and memory
  to 300 MB. Other callers weren't slowed, and I didn't reach the 64 MiB limit on a change.
- **Large pieces are slow to repair.** A wrong 640 MiB image took 70 seconds to replace in 64 MiB
  pieces, and 7 seconds in 1 MiB pieces.
- **If `out/` is a link to a folder elsewhere,** the server takes blocks and tells volunteers that all
  is verified, but writes no results. It logs `access is denied`, and exits with 1 when it's stopped.
