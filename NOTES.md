# Notes

## Open questions about the spec
- **Which checksum?** The spec doesn't say. The server takes SHA-256, for pieces of one size.
- **Who is a volunteer?** Blame means nothing if anyone can use any name, so the operator gives each
  volunteer a token. Nobody else may call in.
- **What does the limit on combinations count?** A limit for all time would let bad copies use it up
  and lose a piece for good. So it counts the tries since the piece's latest new copy.
- **Does "never tried again" hold through a crash?** Each failure is saved before the next try
  begins. If the server dies between a try and that save, it repeats that one try. Saving first
  would avoid this, but a crash could then rule out the right combination forever.

## Rules that must always hold
1. A piece counts as verified only if its bytes match the project's checksum.
2. A verified piece is never altered.
3. A volunteer is blamed only for a block that differs from the same block in a verified piece.
4. A combination that has already failed is never tried again.
5. Only a limited number of combinations are tried on the same copies.
6. A block that the server has said it saved is never lost.
7. Whatever the list of holes leaves out is in the image, and is right.
