# Notes
README.md explains *blank*, *real*, *present* and *run*, and the promise about two whole copies.

## Rules that must always hold
1. A piece counts as verified only if its bytes match the project's checksum.
2. A verified piece is never altered, in the saved data or in the image.
3. A volunteer is blamed only for a present copy that's real, and differs from the same block in a
   verified piece. So nobody is ever blamed for a blank.
4. A combination that has already failed is never tried again, however its zeros arrived. The one
   exception is a try whose failure a crash or a shutdown kept from being saved, which is repeated.
5. Only a limited number of combinations are tried on the same copies. Repeating a blank earns no
   tries, and nor does going back to earlier copies, however quickly it's done.
6. A block that the server has said it saved is never lost, and nor is the record of who sent it.
7. Whatever the list of holes leaves out is in the image, and is right.
8. A blank never stops its sender from giving the real block later.
9. A piece that truly contains zeros is still recovered.
10. A real copy is only replaced by its own sender, in a call that said `AGAIN`.
11. Data folders and volunteers' programs from earlier releases work as they did.
12. A piece that meets the promise about two whole copies is verified, whatever happens to other
    pieces meanwhile, and whatever lower `--tries` it was searched under before.

## Other rules

### Copies
- Whole pieces, runs and the order of requests go by present copies, as votes and the reports do.
- A blank is saved and counted like any copy, whether it came as `BLANK` or as a `BLOCK` of zeros.
  While the piece is failing, its sender is asked for that block once in each later call. Real bytes
  then become its present copy, though the search may still use the blank.
- A copy that arrives after its piece was verified is still saved and judged.
- `LACK` leaves the caller's copy as it was.

### Requests
- Until a piece has failed, only its missing blocks are asked for. So a volunteer who was told `NONE`
  may be needed later, and has to call again to find out.
- In a failed piece, a volunteer is asked first for blocks that have only blanks. Then, counting only
  real copies, it's asked for blocks whose versions are tied, for those whose only copy is from someone
  already blamed, for other single copies, and last for the rest. After `AGAIN`, the blocks that it has
  sent take their places in the same order.
- A block that was asked of one caller isn't asked of another for 30 seconds. Once those are up, or
  the caller lacks it, repeats a blank or has sent real bytes for it before, any number of callers may
  be asked for it at once, until someone's first blank or first real copy of it arrives.
- A request is for at most 256 blocks and 1 MiB. If the call ends partway, none of them are saved.
- A call is cut off after 60 seconds of silence, 10 minutes over one request, or a line of over 1,024
  bytes.

### Tries
- Each new copy renews a piece's tries, and the runs' share of them, even if copies come one block at
  a time. The exception is a request whose answers bring back present copies that the piece had before.
  They get the tries that they had left, or if they had run out of combinations, they use those of the
  copies that were just replaced, whose overdue mixes still come first. A try that's under way when
  copies arrive counts against the copies that it was chosen for.
- Combinations are tried in this order: one volunteer's whole piece, the majority, the cleanest
  records, trusting each volunteer, leaving each one out, taking each run whole from one of its
  senders, and then ever more changes to the majority. Only an overdue mix goes out of turn.
- A whole piece includes its sender's blanks. In the next four guesses a blank has no vote, and is
  chosen only where there's no real copy. Runs and changes may use any blank, but prefer real copies.
- Among any number of senders, a run is a longest stretch of neighboring blocks whose senders disagree,
  and divide in the same way. A present blank counts as its sender's side there.
- A piece's *pair* is the two whole copies that the promise is about, and if pairs tie, their names
  decide. If just one volunteer sent the whole piece, the pair is its first copy of each block and its
  present one, however many came between, and whether or not it said `AGAIN`.
- A *mix* takes each of the pair's runs from one of the two. If `--tries` is more than the number of
  mixes, they're the first guesses at runs. The promise allows twice as many tries as there are mixes.
  Once the untried mixes need all that are left of those, they're *overdue*, and go ahead of every
  other guess.
- Runs get at most half of `--tries`, rounded down. After a restart with a higher number they may take
  more, by just the mixes that rule 12 needs.
- Blame only affects the order of requests and of combinations, and a gap affects neither. Nobody is
  turned away for blame.

### The data folder
- With a manifest that has other sizes or checksums than the folder's, the server won't start.
- Each start writes the image afresh from the saved blocks, and the reports wait for that.
- A file in `out/` that's removed, replaced or edited is written again at the next update. The server
  goes by its size, time and inode, so an edit that keeps those, or comes while the server is writing
  that file, lasts until the next start.
- If the old image has a piece right that the saved data lacks, as after a backup is restored, the
  piece stays in the image and is logged. It's listed as a hole until a volunteer sends it again. An
  old image that can't be read isn't replaced.
- If the server's own disk damages a saved block, that's logged, and checking or the output stops
  until the data is restored from a backup.

### Volunteers
- A volunteer's name is one word. Removing its token doesn't remove its blocks or its record.
- The volunteers' program answers `LACK` for a block that it can't read, so nobody is blamed for one.
- It waits 12 minutes for a reply.
- It refuses a folder, and a file or device whose size is 0.
