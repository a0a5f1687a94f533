# Notes

## Open questions about the spec
- **May runs take more than half of `--tries` after a restart with a higher number?** For now they may,
  by just the mixes that rule 12 needs. To stay within half, the default's whole share would have to go
  on the mixes of six to eight runs, in case of a restart. That recovers far fewer pieces from three
  scratched discs.

## Rules that must always hold
1. A piece counts as verified only if its bytes match the project's checksum.
2. A verified piece is never altered, in the saved data or in the image.
3. A volunteer is blamed only for a present copy that differs from the same block in a verified piece.
4. A combination that has already failed is never tried again, however its zeros arrived. The one
   exception is a try whose failure a crash or a shutdown kept from being saved, which is repeated.
5. Only a limited number of combinations are tried on the same copies, and repeating a blank (a copy
   of a block that's all zeros) earns no tries. Nor does going back to earlier copies, however
   quickly it's done.
6. A block that the server has said it saved is never lost, and nor is the record of who sent it.
7. Whatever the list of holes leaves out is in the image, and is right.
8. Nobody is ever blamed for a blank, and a blank never stops its sender from giving the real block
   later.
9. A piece that truly contains zeros is still recovered.
10. A real copy is only replaced by its own sender, in a call that said `AGAIN`.
11. Data folders and volunteers' programs from earlier releases work as they did.
12. A piece that meets README.md's promise about two whole copies is verified, whatever happens to
    other pieces meanwhile, and whatever lower `--tries` it was searched under before.

## Other rules
- A volunteer's *present* copy of a block is the last one that was saved from it. Votes, whole pieces,
  runs, the order of requests, blame, `STATUS` and both reports go by present copies alone, but for
  the runs of two readings.
- A volunteer whose present copy is real is only asked for that block after `AGAIN`, while the piece
  is failing, and never twice in one call. The block takes its usual place in the order.
- After `AGAIN`, an answer that differs from the present copy replaces it and is counted in `SAVED`,
  even if it's a blank, or the piece was verified meanwhile. The same bytes, or `LACK`, change nothing.
- A replaced real copy stays on record. Unless it's in the piece's pair, the search only uses it once
  all else has failed.
- A first blank is saved and counted like any copy, whether it came as `BLANK`, as a `BLOCK` of zeros
  or before the server knew of blanks. While the piece is failing, its sender is asked for that block
  again in later calls, never twice in one call.
- Another blank from that sender changes nothing, and isn't counted in `SAVED`. Real bytes become its
  copy, and only they are judged, though the search may still use the blank.
- Each new copy renews a piece's tries, even if they come one block at a time. A try that's under way
  at that moment counts against the copies that it was chosen for.
- But if a request's answers bring back just the present copies that the piece had before, rule 5
  comes first, and they only get the tries that they had left. If they had run out of combinations,
  they use the tries of the copies that were just replaced, whose overdue mixes still come first.
- Until a piece has failed, only its missing blocks are asked for. So a volunteer who was told `NONE`
  may be needed later, and has to call again to find out.
- In a failed piece, a volunteer is asked first for blocks that have only blanks. Then, counting only
  real copies, it's asked for blocks whose versions are tied, for those whose only copy is from someone
  already blamed, for other single copies, and last for the rest.
- Combinations are tried in this order: one volunteer's whole piece, the majority, the cleanest
  records, trusting each volunteer, leaving each one out, taking each run whole from one of its
  senders, and then ever more changes to the majority. Only an overdue mix goes out of turn.
- A whole piece includes its sender's blanks. In the next four guesses a blank has no vote, and is
  chosen only where there's no real copy. Runs and changes may use any blank, but prefer real copies.
- A run is a longest stretch of neighboring blocks whose senders disagree, and divide in the same way.
  A blank counts as its sender's side there, while it's the present copy. Runs get at most half of
  `--tries`, rounded down, and a new copy renews that share too.
- A piece's *pair* is the two whole copies that README.md's promise is about, and a *mix* takes each of
  their runs from one of them. If pairs tie, their names decide. If `--tries` is more than the
  number of mixes, they're the first guesses at runs.
- The promise allows twice as many tries as there are mixes. Once the untried mixes need all that are
  left of those, they're *overdue*, and go ahead of every other guess. After a restart with more
  tries, that can take runs past their half.
- If just one volunteer sent the whole piece, the pair is its first copy of each block and its present
  one, however many came between, and whether or not it said `AGAIN`.
- Blame only affects the order of requests and of combinations, and a gap affects neither. Nobody is
  turned away for blame.
- A block that was asked of one caller isn't asked of another for 30 seconds. Once those are up, or
  the caller lacks it, repeats a blank or has sent real bytes for it before, any number of callers may
  be asked for it at once, until someone's first blank or first real copy of it arrives.
- A copy that arrives after its piece was verified is still judged.
- A request is for at most 256 blocks and 1 MiB. If the call ends partway, none of them are saved. A
  caller is cut off after 60 seconds of silence, or 10 minutes over one request.
- A line of over 1,024 bytes ends the call.
- The volunteers' program answers `LACK` for a block that it can't read, so nobody is blamed for one.
- The volunteers' program waits 12 minutes for a reply.
- The volunteers' program refuses a folder, and a file or device whose size is 0.
- A data folder belongs to one manifest. With other sizes or checksums, the server won't start.
- If the server's own disk damages a saved block, that's logged, and checking or the output stops
  until the store's file is restored from a backup.
- Each start writes the image afresh from the saved blocks, and the reports wait for that.
- A file in `out/` that's removed, replaced or edited is written again at the next update. The server
  goes by its size, time and inode, so an edit that keeps those, or comes while the server is writing
  that file, lasts until the next start.
- If the old image has a piece right that the saved data lacks, as after a backup is restored, the
  piece stays in the image and is logged. It's listed as a hole until a volunteer sends it again. An
  old image that can't be read isn't replaced.
- A volunteer's name is one word. Removing its token doesn't remove its blocks or its record.
