# Reviews

## 2027-01-07, of d62192a
Tried with the built programs:
- 1,080 random histories of calls, blanks, `LACK`, `AGAIN` and restarts against a separate model, some
  of them begun on the release before `AGAIN`. Replies, the image and volunteers.txt all matched, and
  so did the pieces listed in holes.txt.
- Twelve callers correcting at once through two kills, strangers, bad lines, odd manifests and
  `--bytes`, a store that was cut short, links in the data folder, and the output sent back as a copy.
- Corrections of 640 MiB, of 64 MiB pieces, of 65,536 pieces and of 1,048,576 blocks.

Nothing verified was altered or lost, and nobody was blamed wrongly. There are two bugs.

### Bug 1: a piece that's promised to be recovered from two whole copies is left as a hole
**Input.** The default tries, and 2 MiB of random bytes in 1 MiB pieces and 16 KiB blocks. Each damaged
block has random bytes of its own. In turn:
1. Fourteen volunteers each offer two blocks, both damaged. The first of these is one of 0-5, 14-19,
   28 and 29, and the second is one of 40-53, taken in order. The first volunteer also sends a damaged
   block 64.
2. Cy sends blocks 65-126, all right.
3. Ann offers 0-63, with 0-5, 14-19 and 28-33 damaged. Let the search stop.
4. Bob offers 0-63, with 7-12 and 21-26 damaged, and stays until `NONE`.
5. Once 15 more tries of piece 0 are logged, Cy offers 64-127, all right, and piece 1 is verified.

**Right answer.** Piece 0 is verified. Two volunteers sent all of it, they differ in five runs, each
run is right in one copy, and 14 others sent parts. README.md promises that case under "What it can
recover", and the ticket says to keep that promise.

**What it did.** In five runs out of five, it stopped for good with
`piece 0 bytes 0-1048575 failed 134 disputed 0-5,7-12,14-19,21-26,28-33,40-53` (once `failed 133`).
If step 5 waits until the search has ended, the same copies are verified. So they are after a restart
with `--tries 128`. It also happens with 12 others, and on the release before `AGAIN`.

It doesn't need careful timing. I made ten random images of 16 pieces, each with 64 blocks of 1 KiB.
Fourteen volunteers gave four blocks of every piece, about half of them damaged, and then Ann and Bob
gave whole copies that differed in five runs a piece. They all used the volunteers' program, one at a
time. Every piece met the promise, and four of the images were left with 1, 4, 8 and 9 holes. The few
that I tried with lighter damage, or with 10 or 6 others, were all recovered.

### Bug 2: switching quickly between two files earns any number of tries
**Input.** `--tries 4`, and one 1 MiB piece of 16 KiB blocks. Ann sends all of it and Bob sends 0-39,
and each has different damage in all of 0-39. That makes 5 tries. Ann then calls over and over with
`AGAIN` and `HAVE 0 0`, and answers with the same two wrong versions of block 0 in turn. She asks again
a millisecond after `LATER`, and calls again as soon as she gets `NONE`.

**Right answer.** At most 4 tries for each of the two versions, so `failed 13`, which is what she gets
if she pauses between calls. That's rule 5 in NOTES.md, and README.md says that corrections which only
bring back earlier copies "get just the tries that they had left". NOTES.md excuses a try that's under
way when a new copy comes, but says that rule 5 comes first here.

**What it did.** After 15 seconds, holes.txt said `failed 710`. With the default tries, a like run made
2,813 tries in place of 128. No combination was repeated.

### For the owner to decide
The documents allow each of these, but they could hurt someone.
- **A volunteer can wipe its blame after the piece is verified.** Ann sends `XXXXXXXX` for `aabbccdd`,
  calls with `AGAIN`, and leaves `WANT 0 1 2 3` unanswered. After 31 seconds Bob sends the right copy,
  and Ann has 4 bad blocks. She then answers `BLANK` four times, and has `bad 0` and `gaps 4 0-3`.
  NOTES.md allows that, though README.md tells her that those bad blocks stay on her record.
- **Two readings of one disc aren't combined.** Of 64 blocks, Ann sends a copy with 2-9 damaged, and
  then with `--again` one with 30-37 damaged. The piece stays at `failed 65`, though the server holds
  every right block. The same two files under two tokens are verified.
- **`--again` does nothing, and doesn't say so, while the piece lacks a block.** Ann sends a wrong
  first half, and then the right one with `--again`. Bob sends the second half, and the piece fails.
  She's only told to call again, as everyone is, and her right copy is lost if she doesn't.
- **A third whole copy can cost a piece.** Ann's and Bob's copies from bug 1, with a third that has
  about 70% of its blocks damaged, were left as a hole in four runs out of four.
- **Corrections have no limit,** which is the open question in NOTES.md. In seven minutes, 366
  corrections of one 16 KiB piece of 1,024 blocks took the data folder from 51 MB to 309 MB, and memory
  to 300 MB. Other callers weren't slowed, and I didn't reach the 64 MiB limit on a change.
- **Large pieces are slow to repair.** A wrong 640 MiB image took 70 seconds to replace in 64 MiB
  pieces, and 7 seconds in 1 MiB pieces.
- **If `out/` is a link to a folder elsewhere,** the server takes blocks and tells volunteers that all
  is verified, but writes no results. It logs `access is denied`, and exits with 1 when it's stopped.

## 2027-01-08, of 404f64a
The code is as it was at the last review, so its bugs stand, and the numbers here go on from them.
Tried with the built programs:
- One volunteer's effect on other pieces, restarts with other `--tries`, and unfinished downloads
  beside scratched discs.
- Images of 4.7 GB and 8.5 GB, stopped while the image was being written, and the first killed then too.
- 100 callers at once and 160 in turn on failing pieces, and `LACK` for all of 1,048,576 blocks.
- A damaged saved block, a copy that's cut short or replaced during its call, a second server, lines
  sent without waiting, blocks that look like the protocol, and odd `VOLUNTEERS`.

Nothing verified was altered or lost, and nobody was blamed wrongly. There are three more bugs. Each
input has random bytes in 1 MiB pieces and 16 KiB blocks, and damage is other random bytes.

### Bug 3: one volunteer's corrections can stop everyone else's pieces from being checked
**Input.** The default tries, and 16 pieces. Ann sends pieces 0-3, with the first block of each damaged.
She then runs four loops at once, for blocks 0, 64, 128 and 192. Each calls with `AGAIN` and a `HAVE`
for its block, asks again a millisecond after `LATER`, answers with new random bytes, and hangs up.
Meanwhile Bob runs the volunteers' program on a perfect copy, with `--bytes 4194304-16777215`.

**Right answer.** Pieces 4-15 are verified in about a second, as they are without her loops. Each
needs one try, and Ann sent nothing for them. NOTES.md's open question only allows that such a
volunteer "slows that piece down".

**What it did.** In three runs out of three, none of them had been tried after 60 seconds. holes.txt
had lines like `piece 4 bytes 4194304-5242879 failed 0`, Bob had `unjudged 768`, and his program was
still waiting. All twelve were verified within a second once Ann stopped. With 4 MiB pieces and 10 ms
after `LATER`, it lasted for the two minutes that I let it run. One loop alone does no such harm.

### Bug 4: a restart with more tries leaves holes that the same number recovers from the start
**Input.** One piece, and `--tries 32`. Using the volunteers' program, in turn:
1. Cy sends just block 4, which is right.
2. Ann sends all of it, with 2-9, 30-37 and 56-60 damaged.
3. Bob sends all of it, with 14-25 and 42-50 damaged.

Once the search has stopped, restart with the default tries.

**Right answer.** The piece is verified, as it is if the server has the default tries throughout. There
are two whole copies, five runs and one other sender, which README.md promises "with the default
tries". It also says that a restart with a higher number carries on the searches.

**What it did.** In four runs out of four, it stopped for good with
`piece 0 bytes 0-1048575 failed 66 disputed 2-9,14-25,30-37,42-50,56-60`. Going from 63 to 64 fails too.

It also defeats README.md's advice that a sixth run needs twice the tries. I made images of 32 pieces
with six random runs in each, and Cy sent eight right blocks of every piece. Starting with
`--tries 128` left no holes. Starting with the default and restarting with 128 left 6, until a restart
with 256. Unlike bug 1, this needs no damaged parts, and no other piece.

### Bug 5: a damaged saved block resets a volunteer's call, with no `ERR down`
**Input.** 200 pieces. Ann sends the first 190, with block 3 damaged. Stop the server, flip one bit of
block 5's bytes in the `.table` file under `store/` that has them, and start it. Bob runs the
volunteers' program on a perfect copy.

**Right answer.** Either his blocks are saved, or he gets `ERR down`, which README.md gives for a server
that can't use its disk. NOTES.md only says that checking or the output stops.

**What it did.** In both runs, the server logged `Panic … "the task gave up", with code damaged_row`,
and the name of the damaged file, and went on. Bob only got
`the session was reset, or its peer didn't read anything for too long`, which reads as a fault at his
end. A second volunteer with a perfect copy was reset too.

### For the owner to decide
- **A file of nothing but zeros counts as a third whole copy,** and so cancels the promise about two.
  Any unfinished download does that to the pieces that it hasn't reached, and README.md invites those.
  Ann's and Bob's copies from bug 4 are verified by themselves, but stop at `failed 129` if Cy has first
  offered zeros. Of 32 random pieces with five runs, 23 were left as holes, against none without Cy, and
  19 still were after a restart with `--tries 128`. With four runs it was 14.
- **Two scratches that touch count as one run.** If Ann has 2-9 damaged and Bob has 10-17, the piece is
  still a hole with `--tries 1000`. Move Bob's to 11-18, and it's verified on the third try. NOTES.md
  allows that, but README.md leaves "longest" out of its definition of a run, so it seems to promise both.
- **A damaged saved block can leave a finished image unwritten.** With one bit flipped as in bug 5, but
  in a verified piece, Bob was told `200 of 200 pieces are verified`. His ten pieces never reached the
  image, though the old image still had the damaged piece right. NOTES.md's only remedy is a backup,
  and README.md doesn't say to make one, or how.
- **A stop soon after a start can fail on a large image.** With 25 GB, it took 68 seconds, exited with
  1 and `it was stopped`, and left `out/` empty, though three pieces were verified. The next start wrote
  the results in 33 seconds. With 4.7 GB and 8.5 GB, such stops took 12 to 25 seconds and succeeded.
