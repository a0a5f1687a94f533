# Rebuilding a lost release

This program is for a project that has lost an installation image, but still has a checksum for each
large *piece* of it. Volunteers may have parts of the image, on scratched discs or in unfinished
downloads, and nobody knows which parts are right.

You run the server, and each volunteer runs a small program that calls it over TCP. The server asks
them for small *blocks*, and a piece is *verified* once its blocks match the checksum. When a piece
fails, the server asks for second copies of the suspect blocks, and tries other combinations of them.
It writes out the recovered image, a list of the holes that remain, and a record of whose blocks were
good and bad.

## Try it
Run these commands from the top of the project, on Linux. The first builds the server as out/main, and
the volunteers' program as out/volunteer, which takes a few minutes. The rest make up a lost image and
rebuild it. Ann's copy has a damaged block, and Bob has only the first half.

```sh
stet release
programs=$PWD/out
cd "$(mktemp -d)"

head -c 4194304 /dev/urandom > lost.iso
printf 'size 4194304\npiece-size 1048576\nblock-size 16384\n' > manifest.txt
split -b 1048576 --filter=sha256sum lost.iso >> manifest.txt
cp lost.iso ann.iso && printf scratch | dd of=ann.iso bs=1 seek=100000 conv=notrunc status=none
head -c 2097152 lost.iso > bob.iso

VOLUNTEERS=ann:token-for-ann-0123,bob:token-for-bob-4567 \
  "$programs"/main --listen 127.0.0.1:7400 --manifest manifest.txt --data data 2> log &
sleep 1
TOKEN=token-for-ann-0123 "$programs"/volunteer --server 127.0.0.1:7400 --image ann.iso
TOKEN=token-for-bob-4567 "$programs"/volunteer --server 127.0.0.1:7400 --image bob.iso
kill $! && wait

cmp lost.iso data/out/image && cat data/out/volunteers.txt
```

The rebuilt image is the same as the lost one, so `cmp` says nothing. The record shows that Ann's block
6 was the bad one:

    ann good 255 0-5,7-255
    ann bad 1 6
    ann unjudged 0
    ann gaps 0
    bob good 64 0-63
    bob bad 0
    bob unjudged 0
    bob gaps 0

## Running it
To rebuild a real image, start the server as above with your own manifest, and give each volunteer a
token and the server's address. You can stop it at any time, and it carries on when it's started with
the same data folder.

- **The manifest** gives `size`, `piece-size` and `block-size` in bytes, and then each piece's SHA-256
  on a line of its own. You choose the block size, which has to divide the piece size. The limits are
  1 MiB for a block, 64 MiB and 1,024 blocks for a piece, and 65,536 pieces and 1,048,576 blocks in all.
  Check it before you start, since correcting a mistyped checksum needs a new data folder.
- **VOLUNTEERS** lists the name and token of everyone who may call in. Make each token from 16 random
  bytes. Nothing is encrypted, so put a TLS tunnel in front of a server that's on the Internet.
- **`--tries`** is how many combinations of a piece may fail before it waits for another copy. It's 64
  by default, and 1,000 at most. A restart with a higher number carries on the searches that had
  stopped.
- **A volunteer** may offer a file that has zeros in its gaps, and call again once they're filled. A
  copy of a block that's all zeros is a *blank*, and nobody is blamed for one. Any other copy is *real*,
  even one that's partly zeros, so name the good parts if you know them, as in `--bytes 0-999999`.
  Copy a slow disc to a file first, or the server may cut the call off.

The results are in `out/` inside the data folder, and are updated every few seconds and at shutdown.
Pieces, blocks and bytes are numbered from 0 across the whole image, and a range includes both ends.

| File | What's in it |
|-|-|
| image | It has the verified pieces, and any others that the file already had right, with zeros for the rest. |
| holes.txt | It has a line for each piece that isn't verified. `piece 2 bytes 16-23 missing 8-9` names the blocks that nobody has sent, and `piece 0 bytes 0-7 failed 2 blank 3 disputed 1` counts the combinations tried, and then names any blocks that have only blanks, and any whose real copies differ. It's empty when the image is whole. |
| volunteers.txt | It says how many of each volunteer's blocks are good, bad, not judged yet or gaps, and which they are. A gap is a blank that differs from the verified piece. |

With three volunteers on the same four-core machine, a 4.7 GB image took about two minutes, and the
server used about 200 MB of memory. Allow disk for three times the image, and for each bad or replaced
copy.

## Known limits
- **Keep a backup.** If the server's disk damages a saved block, calls may be reset with no `ERR down`,
  or the image may stay unwritten. The server's log then says that a file is damaged. "Backups" below
  says what to do.
- **Corrections have no limit,** and every replaced copy is kept. A volunteer who corrects without end
  can fill the disk, and hold up other pieces too. The remedy is to remove its token from VOLUNTEERS,
  and restart.
- **Bad blocks don't always stay on a volunteer's record.** The answer to a request that was made
  before the piece was verified can still replace them. The image isn't affected.
- **If `out/` is a link to a folder elsewhere,** no results are written.
- **Large pieces are slow to repair.** A piece of 64 MiB can take a minute or two.
- **With a very large image, a stop soon after a start can fail.** The next start writes the results.

### Backups
Set `backup` to a path that doesn't exist yet, on another disk. Then stop the server, copy its whole
data folder there, and start it again:

```sh
cp -a data "$backup"
```

To restore that, stop the server, run these commands, and start it again:

```sh
mv data damaged
cp -a "$backup" data
cp damaged/out/image data/out/image
```

The last line keeps any pieces that had reached the image since the backup. The server has forgotten
all else that came since then, so ask those volunteers to call again.

## Volunteers: when to use `--again`
The server doesn't ask you twice for a block that you've sent real bytes for. So if you picked the
wrong file, or your disc reads better now that it's clean, call with the better copy and add `--again`:

```sh
TOKEN=token-for-ann-0123 volunteer --server 127.0.0.1:7400 --image cleaned.iso --again
```

- You're then also asked for the blocks that you sent before, but only in pieces that are failing. A
  piece that still lacks some block hasn't failed yet, so call this way again later if any remain. A
  verified piece is never asked for, so a new call can't correct your bad blocks in it.
- Whatever differs replaces what you sent, even if it's zeros. If the new file is worse in places, name
  its good parts with `--bytes`. A block that can't be read replaces nothing.
- The last copy of a block that was saved from you is your *present* copy. Only that one has a vote, and
  only that one is in the reports and your status.
- If the damage has only moved, your two readings can mend each other. See "What it can recover".
- You don't need `--again` to fill in gaps, or to send blocks that you haven't sent before.

## What it can recover
With the default tries, a piece is verified in either of these cases, going by present copies, and
whatever happens to other pieces meanwhile:
- Blanks are the only damage, every block is right somewhere, and there are at most 30 volunteers.
- Two volunteers sent the whole piece, their copies differ in at most five runs, and each run is right
  in one copy. A run is a longest stretch of neighboring blocks in which the two differ, so scratches
  that touch make one run. Up to 14 others may have sent parts of the piece.

Where more than two volunteers sent the whole piece, the second promise holds for the two whose present
copies have the same real bytes in the most blocks. Each further whole copy counts as two of the 14
others. If pairs tie for the most, nothing is promised.

Where just one volunteer sent the whole piece, and did so in two readings, those count as the two
copies, though the first was replaced. Nothing is promised for three readings, and a call that fills in
gaps is a reading too.

Beyond that it's a guess. Runs get at most half of `--tries`, so each further run of two copies needs
twice as many: 128 for six runs, 256 for seven and 512 for eight. After a restart with a higher number,
the promise holds as if that number had been set throughout, even if runs then need more than half.

A new or corrected copy renews a piece's tries. But if corrections only bring back the present copies
that the piece had before, they get just the tries that they had left, however quickly that's done. A
real copy that was replaced is kept. Unless it's in a lone whole sender's first reading, it's tried once
everything else has failed.

A data folder from any earlier server still works, and so does a volunteer's earlier program, but the
earlier server may not open the folder afterward, so make a backup first. Zeros in a folder from before
blanks count as blanks. A search that an earlier server stopped may still need a new copy or a higher
`--tries`.

## The protocol
The volunteer sends a line, and the server answers with one.

| Volunteer | Server |
|-|-|
| `HELLO token`, which comes first | `RELEASE size piece-size block-size` |
| `HAVE first last`, for each range of blocks that it holds | `OK` |
| `AGAIN`, wherever `HAVE` is allowed. For the rest of the call, failing pieces may also want blocks that it sent real bytes for in earlier calls, once each, and an answer that differs replaces its present copy | `OK` |
| `NEXT` | `WANT block block …`, or `LATER` (ask again in a second), `NONE` (nothing of yours is needed now) or `DONE` (every piece is verified) |
| After `WANT`, for each block in order: `BLOCK block`, a newline and exactly its bytes, or else the line `BLANK block` if it's all zeros, or `LACK block` | After the last one, `SAVED count`, once they're on disk. An answer that's the same as its present copy isn't counted |
| `STATUS` | `STATUS verified-pieces all-pieces good bad unjudged`, with the caller's own counts, which leave out gaps |

The server closes the connection after `ERR bad` (the line isn't allowed there), `ERR denied` (a wrong
token), `ERR busy` (call again later) or `ERR down` (it can't use its disk).

## What's proved, and what's only tested
The compiler proves some rules for every input, and the tests try the rest on examples and generated
cases. `stet prove` runs the proofs, and `stet test --scripts` runs the tests. To see the exact claims,
run `stet prove --list-claims`.

All of the proofs have these limits:
- They take Stet's libraries on trust, including the store that saves the data.
- They're about a server that keeps running, so crashes and shutdowns are only tested.
- They know a block by its SHA-256, and a combination by the SHA-256 of its blocks' digests, so they
  can't see a collision.
- They tell a blank from a real copy by a list that each piece is given at startup. The list is proved
  right, but it's only tested that every piece gets it.
- They cover the text of the reports and of `STATUS`. It's only tested that the text reaches the right
  file or caller.

### Verifying a piece
It's proved that a piece's blocks pass exactly when their bytes have its checksum. Each piece starts
with the manifest's checksum, keeps it, and can be verified by no other.

Reading the manifest is only tested, and so is refusing another release's.

### The saved data
It's proved that no change alters or undoes a verified piece, changes or removes a saved copy or the
name of its sender, or forgets a failure. The server also checks those rules on every change. It's
proved that, from an empty data folder on, every copy on record has its bytes saved.

It's only tested that the data survives a crash or a power cut, and that an earlier server's folder
carries on as it would have.

### Taking blocks and corrections
It's proved that blocks are saved only under the name whose token the caller gave, and only count as
saved once they're on disk. Each becomes that volunteer's present copy, unless it would replace a real
one in a call that may not correct. A present copy is only replaced by its own sender, and a real one
only after a line of the same call was read as `AGAIN`. A repeated blank leaves its piece as it was.

Reading the caller's lines is only tested. That includes which bytes are taken for which block, that
`BLANK` stands for zeros, and that `AGAIN` does let the caller correct. So is the `SAVED` line with its
count, and so is the rule that votes, whole pieces, runs and requests go by present copies.

### Asking for blocks
It's proved that a failing piece always wants something from a caller who offers a block of it, unless
that caller's present copy is real and it may not correct it.

It's only tested which blocks count as still on offer, which are wanted, and that they're then asked
for. The tests also show that a blank is asked for again in each later call, and no block twice in one.

### Blame
It's proved that volunteers.txt lists a block as bad exactly when that volunteer's present copy is real
and differs from the same block of a verified piece. Its other lists are right too, and so are the
caller's three counts in `STATUS`. Zeros are never judged bad, and nor is a copy with the very bytes
that passed.

It's only tested that a name is one word, and that the count of verified pieces is right.

### Never repeating a try
It's proved that the server never tries a combination that's saved as failed, and that it saves each
failure before it goes on. A failure rules out only its own combination.

It's only tested that the server makes one try at a time. A try is repeated if a crash or a shutdown
keeps its failure from being saved.

### The limit on tries
Each piece counts the combinations that have failed since its tries were last renewed. It's proved that:
- A piece is only tried while that count is under the limit, and only a new or corrected copy can lower
  the count.
- Each new failure adds one. If copies were corrected during that try, it's added to the count of the
  copies that it was chosen for, if that count was kept.
- Once every block has a copy, new copies get a full set of tries, unless they're corrections that
  bring back what the piece had before.
- When the server recognizes a correction, it keeps the count of the copies that were replaced. If they
  come back, they carry on from that count. If they had run out of combinations, they carry on from the
  count of the copies that they replace.
- Tries that are counted as guesses at runs stay within half of the limit, except for those that the
  server judges the promise about two whole copies to need at once.

It's only tested that the limit is the one in `--tries`, and that each guess at runs is counted as one.
It's only tested that the server recognizes every correction, and copies that come back, so that
switching between files earns no tries. So is its judgment of what the promise needs, which only takes
runs past half after a restart.

### The search
It's proved that the search chooses only among the copies that were sent. Short of the limit, it only
gives up when every combination has failed, including those with blanks and replaced copies. Of the
pieces with tries left, the one that has used the fewest is next. Of the whole copies that it compares,
it picks two with the same real bytes in the most blocks.

All that's promised under "What it can recover" is only tested. So is the order of the combinations,
that the search starts when a piece is ready, and that it compares every whole present copy. Each time
that a piece is searched, the server checks that every block has a copy.

### The results
It's proved that holes.txt has a line for each piece that isn't verified, with the right blank and
disputed blocks, and that just the other pieces are picked for the image. A report is only saved once
the image has been updated from the same data, and synced. Of an old image, only a piece with the right
checksum is kept. The server checks each piece's checksum again just before it writes it to the image.

It's only tested that each verified piece is written at its place in the image, and how soon. The tests
also show that an old image's right pieces are all kept, and that a file which was tampered with is
written again.

### Everything else
The protocol and its limits on size and time are only tested. So is the volunteers' program, including
that it sends `BLANK` for zeros, and `LACK` for a block that it can't read. The tests show that no reply
depends on another volunteer's token, and that no token is logged or saved. They also show that through
crashes, power cuts and failed writes, confirmed blocks are kept and holes.txt leaves out no hole.
