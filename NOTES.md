# Notes

## Open questions about the spec
- **Which checksum?** The spec doesn't say. The server takes SHA-256, for pieces of one size.
- **Who is a volunteer?** Blame means nothing if anyone can use any name, so the operator gives each
  volunteer a token. Nobody else may call in.
- **What does the limit on combinations count?** A limit for all time would let bad copies use it up
  and lose a piece for good. So it counts the tries since the piece's latest new copy. A volunteer
  who sends one block at a time renews them each time: 64 junk blocks led to 3,516 tries of one piece.
- **Does "never tried again" hold through a crash?** Each failure is saved before the next try
  begins. If the server dies between a try and that save, or is stopped during the try or while its
  disk can't take the save, it repeats that one try. Saving first would avoid this, but a crash could
  then rule out the right combination forever.
- **What if the server's own disk damages a saved block?** It logs that, but can't ask for the block
  again, and checking or the output stops until the store's file is restored from a backup.

## Rules that must always hold
1. A piece counts as verified only if its bytes match the project's checksum.
2. A verified piece is never altered, in the saved data or in the image.
3. A volunteer is blamed only for a block that differs from the same block in a verified piece.
4. A combination that has already failed is never tried again.
5. Only a limited number of combinations are tried on the same copies.
6. A block that the server has said it saved is never lost, and nor is the record of who sent it.
7. Whatever the list of holes leaves out is in the image, and is right.

## Other rules
- A volunteer's first copy of a block is final, and it's never asked for that block again. Someone
  with two different copies needs two tokens.
- Until a piece has failed, only its missing blocks are asked for. So a volunteer who was told `NONE`
  may be needed later, and has to call again to find out.
- In a failed piece, a volunteer is asked first for blocks whose versions are tied, then for those
  whose only copy is from someone already blamed, then for other single copies, and last for the rest.
- Combinations are tried in this order: one volunteer's whole piece, the majority, the cleanest
  records, trusting each volunteer, leaving each one out, and then ever more changes to the majority.
- Blame only affects those two orders. Nobody is turned away for it.
- A block that was asked of one caller isn't asked of another for 30 seconds. Once those are up, or
  the caller lacks it, any number of callers may be asked for it at once, until a copy arrives.
- A copy that arrives after its piece was verified is still judged.
- A request is for at most 256 blocks and 1 MiB. If the call ends partway, none of them are saved. A
  caller is cut off after 60 seconds of silence, or 10 minutes over one request.
- A line of over 1,024 bytes ends the call.
- The volunteers' program answers `LACK` for a block that it can't read, so nobody is blamed for one.
- The volunteers' program waits 12 minutes for a reply.
- The volunteers' program refuses a folder, and a file or device whose size is 0.
- A data folder belongs to one manifest. With other sizes or checksums, the server won't start.
- Each start writes the image afresh from the saved blocks, and the reports wait for that.
- A file in `out/` that's removed, replaced or edited is written again at the next update. The server
  goes by its size, time and inode, so an edit that keeps those, or comes while the server is writing
  that file, lasts until the next start.
- If the old image has a piece right that the saved data lacks, as after a backup is restored, the
  piece stays in the image and is logged. It's listed as a hole until a volunteer sends it again. An
  old image that can't be read isn't replaced.
- A volunteer's name is one word. Removing its token doesn't remove its blocks or its record.
