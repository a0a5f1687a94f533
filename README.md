# Rebuilding a lost release

A TCP server that rebuilds a lost installation image from volunteers' partial or damaged copies. It
asks them for small blocks, and checks each large piece against the checksum that the project still
has. When a piece fails, it asks for second copies of the suspect blocks and tries other
combinations. Once a piece passes, it knows whose blocks were bad.

## Try it
`stet release` builds the server as out/main, and the volunteers' program as out/volunteer. Here
Ann's copy has a damaged block, and Bob has only the first half:

```sh
mkdir -p tmp/demo && cd tmp/demo
head -c 4194304 /dev/urandom > lost.iso
printf 'size 4194304\npiece-size 1048576\nblock-size 16384\n' > manifest.txt
split -b 1048576 --filter=sha256sum lost.iso >> manifest.txt
cp lost.iso ann.iso && printf scratch | dd of=ann.iso bs=1 seek=100000 conv=notrunc status=none
head -c 2097152 lost.iso > bob.iso

VOLUNTEERS=ann:token-for-ann-0123,bob:token-for-bob-4567 \
  ../../out/main --listen 127.0.0.1:7400 --manifest manifest.txt --data data 2> log &
sleep 1
TOKEN=token-for-ann-0123 ../../out/volunteer --server 127.0.0.1:7400 --image ann.iso
TOKEN=token-for-bob-4567 ../../out/volunteer --server 127.0.0.1:7400 --image bob.iso
kill $! && wait

cmp lost.iso data/out/image && cat data/out/volunteers.txt
```

That ends by printing:

    ann good 255 0-5,7-255
    ann bad 1 6
    ann unjudged 0
    ann gaps 0
    bob good 64 0-63
    bob bad 0
    bob unjudged 0
    bob gaps 0

## Running it
- **The manifest** gives `size`, `piece-size` and `block-size` in bytes, and then each piece's SHA-256
  on a line of its own. You choose the block size, which has to divide the piece size. The limits are
  1 MiB for a block, 64 MiB and 1,024 blocks for a piece, and 65,536 pieces and 1,048,576 blocks in all.
  Check it before you start, since correcting a mistyped checksum needs a new data folder.
- **VOLUNTEERS** lists who may call in. Make each token from 16 random bytes. Nothing is encrypted, so
  put a TLS tunnel in front of a server that's on the Internet.
- **`--tries`** is how many combinations of a piece may fail before it waits for another copy. It's 64
  by default, and 1,000 at most. A restart with a higher number carries on the searches that had
  stopped.
- **Corrections have no limit,** and every replaced copy is kept. A volunteer who corrects without end
  can fill the disk, and hold up other pieces too. The remedy is to remove its token from VOLUNTEERS,
  and restart.
- **A volunteer** may offer a file that has zeros in its gaps, and call again once they're filled. A
  copy of a block that's all zeros is a *blank*, and nobody is blamed for one. Any other copy is *real*,
  even one that's partly zeros, so name the good parts if you know them, as in `--bytes 0-999999`.
  Copy a slow disc to a file first, or the server may cut the call off.

The results are in `out/` inside the data folder, and are updated every few seconds and at shutdown.
Pieces, blocks and bytes are numbered from 0 across the whole image, and a range includes both ends.

| File | What's in it |
|-|-|
| image | The verified pieces, and any others that the file already had right, with zeros for the rest |
| holes.txt | A line for each other piece. `piece 2 bytes 16-23 missing 8-9` names the blocks that nobody has sent, and `piece 0 bytes 0-7 failed 2 blank 3 disputed 1` counts the combinations tried, and then names any blocks that have only blanks, and any whose real copies differ. It's empty when the image is whole |
| volunteers.txt | How many of each volunteer's blocks are good, bad, not judged yet or gaps, and which they are. A gap is a blank that differs from the verified piece |

## Volunteers: when to use `--again`
The server doesn't ask you twice for a block that you've sent real bytes for. So if you picked the
wrong file, or your disc reads better now that it's clean, call with the better copy and add `--again`:

```sh
TOKEN=token-for-ann-0123 volunteer --server 127.0.0.1:7400 --image cleaned.iso --again
```

- You're then also asked for the blocks that you sent before, but only in pieces that are failing. A
  piece that still lacks some block hasn't failed yet, so call this way again later if any remain. A
  verified piece is never asked for, so its bad blocks stay on your record.
- Whatever differs replaces what you sent, even if it's zeros. If the new file is worse in places, name
  its good parts with `--bytes`. A block that can't be read replaces nothing.
- The last copy of a block that was saved from you is your *present* copy. Only that one has a vote, and
  only that one is in the reports and your status.
- If the damage has only moved, your two readings can mend each other. See "What it can recover".
- You don't need `--again` to fill in gaps, or to send blocks that you haven't sent before.

## What it can recover
With the default tries, a piece is verified in either of these cases, going by present copies, and
whatever happens to other pieces meanwhile:
- Blanks are the only damage, every block is right somewhere, and there are at most 30 volunteers.
- Two volunteers sent the whole piece, their copies differ in at most five runs, and each run is right
  in one copy. A run is a longest stretch of neighboring blocks in which the two differ, so scratches
  that touch make one run. Up to 14 others may have sent parts of the piece.

Where more than two volunteers sent the whole piece, the second promise holds for the two whose present
copies have the same real bytes in the most blocks. Each further whole copy counts as two of the 14
others. If pairs tie for the most, nothing is promised.

Where just one volunteer sent the whole piece, and did so in two readings, those count as the two
copies, though the first was replaced. Nothing is promised for three readings, and a call that fills in
gaps is a reading too.

Beyond that it's a guess. Runs get at most half of `--tries`, so each further run of two copies needs
twice as many: 128 for six runs, 256 for seven and 512 for eight. After a restart with a higher number,
the promise holds as if that number had been set throughout, even if runs then need more than half.

A new or corrected copy renews a piece's tries. But if corrections only bring back the present copies
that the piece had before, they get just the tries that they had left, however quickly that's done. A
real copy that was replaced is kept. Unless it's in a lone whole sender's first reading, it's tried once
everything else has failed.

A data folder from any earlier server still works, and so does a volunteer's earlier program, but the
earlier server can't open the folder afterward. Zeros in a folder from before blanks count as blanks. A
search that an earlier server stopped may still need a new copy or a higher `--tries`.

## The protocol
The volunteer sends a line, and the server answers with one.

| Volunteer | Server |
|-|-|
| `HELLO token`, which comes first | `RELEASE size piece-size block-size` |
| `HAVE first last`, for each range of blocks that it holds | `OK` |
| `AGAIN`, wherever `HAVE` is allowed. For the rest of the call, failing pieces may also want blocks that it sent real bytes for in earlier calls, once each, and an answer that differs replaces its present copy | `OK` |
| `NEXT` | `WANT block block …`, or `LATER` (ask again in a second), `NONE` (nothing of yours is needed now) or `DONE` (every piece is verified) |
| After `WANT`, for each block in order: `BLOCK block`, a newline and exactly its bytes, or else the line `BLANK block` if it's all zeros, or `LACK block` | After the last one, `SAVED count`, once they're on disk. An answer that's the same as its present copy isn't counted |
| `STATUS` | `STATUS verified-pieces all-pieces good bad unjudged`, with the caller's own counts, which leave out gaps |

The server closes the connection after `ERR bad` (the line isn't allowed there), `ERR denied` (a wrong
token), `ERR busy` (call again later) or `ERR down` (it can't use its disk).

## What's proved, and what isn't
`stet prove --list-claims` lists the claims. These limits apply to all of them:
- They take Stet's libraries on trust, including its store.
- They're about a server that keeps running, so crashes and shutdowns are only tested.
- They know a block by its SHA-256, and a combination by the SHA-256 of its blocks' digests, so they
  can't see a collision.
- They tell a blank from a real copy by a list that each piece is given at startup. The list is proved
  right, but that every piece gets it is only tested.
- They cover the text of the reports and of `STATUS`. That it reaches the right file or caller is only
  tested.

| About | Proved | Not proved |
|-|-|-|
| Verifying | Blocks pass exactly when their bytes have the checksum. Each piece starts with the manifest's checksum, keeps it, and can be verified by no other | Reading the manifest, and refusing another release's |
| Saved data | No change alters or undoes a verified piece, changes or removes a saved copy or who sent it, or forgets a failure. From an empty data folder on, every copy on record has its bytes saved | That the disk keeps it through a crash or a power cut |
| Taking blocks | Blocks are saved only under the name whose token the caller gave. Each becomes that volunteer's present copy, unless it would replace a real one in a call that may not correct. Blocks are only counted as saved once they're on disk | Which bytes of the call are taken for which block, and the `SAVED` line and its count |
| Corrections | A present copy is only replaced by its own sender, and a real one only after a line of the same call was read as `AGAIN` | Which line is read as `AGAIN`, and that it does let the caller correct. That votes, whole pieces, runs and the order of requests go by present copies |
| Blanks | Zeros are never judged bad. A repeated blank leaves its piece as it was | That `BLANK` stands for zeros |
| Asking | A failing piece always wants something from a caller who offers a block of it, unless that caller's present copy is real and it may not correct it | Which blocks count as still on offer, which are wanted, and that they're then asked for. That a blank is asked for again in each later call, and no block twice in one call |
| Blame | volunteers.txt lists a block as bad exactly when that volunteer's present copy is real and differs from the same block of a verified piece. Its other lists are right too, and so are the caller's three counts in `STATUS`. A copy with the very bytes that passed is never judged bad | That a name is one word, and the count of verified pieces |
| Repeats | The server never tries a combination that's saved as failed. It saves each failure before it goes on. A failure rules out only its own combination | That only one task makes tries. A try is repeated if a crash or a shutdown keeps its failure from being saved |
| The limit | A piece is tried only while its count of tries is under the limit. Each failure adds one. If a copy arrived during that try, it's added to the count of the copies that it was chosen for, if that was kept. Only a new or corrected copy can lower the count. When the search is resumed after a correction, the replaced copies' count is kept, and copies that have come back start from their own, or from that one if they had run out of combinations. Tries that are counted as guesses at runs stay within half of the limit, but for a mix of the two copies that the promise can't wait for | That the limit is the one in `--tries`, and its default. That each guess at runs is counted as one. Which mixes can't wait, and that they only go past half after a restart. That every correction resumes the search, and that copies are recognized when they come back, so that going back earns no tries |
| The search | It chooses only among the copies that were sent. Short of the limit, it only runs out of guesses when every combination has failed, blanks and replaced copies included. Of the pieces with tries left, the one that has used the fewest is next. Of the whole copies that it compares, it picks two with the same real bytes in the most blocks | The order of the combinations, and that the search starts when a piece is ready. That a copy which replaces another gets its tries. That it compares every whole present copy. All that's promised under "What it can recover" |
| The output | holes.txt has a line for each piece that isn't verified, with the right blank and disputed blocks. Just the other pieces are picked for the image. A report is only saved once the image has been updated from the same data, and synced. Of an old image, only a piece with the right checksum is kept | That each verified piece is written at its place in the image, and how soon. That an old image's right pieces are all kept, and that a file which was tampered with is written again |

Checked at run time:
- A piece still has its checksum just before it's written to the image.
- Every block of a piece has a copy before the piece is searched.
- The rules on what a change to the saved data may alter are checked as well as proved.

Only tested:
- All that the table lists as not proved.
- The protocol, and its limits on size and time.
- The volunteers' program, including that it sends `BLANK` for zeros, and `LACK` for a block that it
  can't read.
- That no reply depends on another volunteer's token, and that no token is logged or saved.
- That through crashes, power cuts and a failing disk, confirmed blocks are kept and holes.txt leaves
  out no hole.

With three volunteers on the same four-core machine, a 4.7 GB image took about two minutes, and the
server used about 200 MB of memory. Allow disk for three times the image, and for each bad or replaced
copy.
