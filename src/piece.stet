// All that's known about one piece: who sent what, what has failed, and who is to blame. A block is
// named here by its position in the piece, and its contents by their digest.
part piece_v1, tries

import sha256
import server/store
import ./blame
import ./intake
import ./layout { Layout }
import ./manifest { Digest }
import ./trial { Verified }
import ./wording

// One volunteer's copy of one block.
pub data BlockCopy { volunteer: Text, digest: Digest }

pub fn BlockCopy.of(volunteer: Str, bytes: [u8]) -> BlockCopy {
  BlockCopy { volunteer, digest: sha256.sha256(bytes) }
}

// A block as it came in answer to a request.
pub data SentBlock { position: Size, bytes: List<u8> }

// One version of each block. It says nothing of who sent them, so the same bytes from another
// volunteer are the same combination.
pub type Combination = List<Digest>

// Stands for a combination in the list of failures, in 32 bytes however many blocks it has.
pub fn fingerprint(combination: [Digest]) -> Digest {
  claim result == fingerprint_of(combination)

  var hash = sha256.Sha256.new()
  for at, digest in combination {
    invariant hash.has_input(joined(combination[..at]))

    hash.add(digest)
  }

  hash.digest()
}

// The SHA-256 of every digest, in order. Failures are saved in this form, so it can never change.
spec fn fingerprint_of(combination: [Digest]) -> Digest { sha256.sha256_of(joined(combination)) }

spec fn joined(digests: [Digest]) -> [u8] {
  claim result.size == 32 * digests.size

  last = digests.last() else return []
  joined(digests[..digests.size - 1]) + last
}

// So only a collision in SHA-256 could make one combination's failure rule out another.
pub proof fn combinations_hash_different_bytes(a: [Digest], b: [Digest]) {
  require joined(a) == joined(b)

  claim a == b

  if a.size > 0 {
    combinations_hash_different_bytes(a[..a.size - 1], b[..a.size - 1])
  }
}

pub type Piece {
  pub readonly checksum: Digest,
  pub readonly copies: List<List<BlockCopy>>,  // all that each block has had, oldest first
  pub readonly failed: Set<Digest> = Set(),    // fingerprints
  pub readonly progress: Progress = :gathering,

  // The digests of a block that's all zeros. The server fills these in before it takes any calls.
  pub readonly blanks: List<Digest> = [],

  // tries.stet explains these.
  set_aside: Map<Digest, Search> = Map(),  // by lineup
  lender_sizes: List<Size>? = none,        // the piece's `sizes` when it had the lender's lineup
}
  // Only this piece's own checksum can verify it.
  claim if @progress is :verified(verified) {
    verified.checksum == @checksum and verified.digests.size == @copies.size
  }

  // A verified piece is never altered.
  claim every method {
    if old @progress is :verified(_) { @progress == old @progress }
  }
  claim every method { @checksum == old @checksum }

  // A copy is never dropped, changed or put under another name.
  claim every method { keeps_copies(old @copies, @copies) }

  // Nothing else adds a copy, so nothing else replaces one.
  claim every method except [add_copy, add_copies] { @copies == old @copies }

  // Only a new copy renews the tries. That covers each method that calls `choose_tries`.
  claim every method except [choose_tries] {
    @copies != old @copies or keeps_tries(old @progress, @progress)
  }

  // Once it knows its blanks, they never change.
  claim every method { (old @blanks).is_empty() or @blanks == old @blanks }

  // A failure is never forgotten.
  claim every method { @failed.has_all(old @failed) }

  // Nothing else makes a combination count as failed.
  claim every method except [record_failure] { @failed == old @failed }

pub Piece is store.Row {
  version = 2
  fn upgrade(take earlier: PieceV1) -> Piece { earlier.upgraded() }
}

pub fn Piece.new(checksum: Digest, block_count: Size) -> Piece {
  claim result.failed.is_empty()

  Piece { checksum, copies: List.filled(block_count, []) }
}

pub fn Piece.is_verified(self) -> Bool { @progress is :verified(_) }

// ## Blanks

// A blank is a copy that's all zeros, which may be a gap or the truth. Any other copy is real.
pub fn Piece.is_blank(self, digest: Digest) -> Bool { @blanks.has(digest) }

pub fn Piece.set_blanks(edit self, blanks: [Digest]) {
  require @blanks.is_empty()

  @blanks = blanks
}

// ## Copies

// Whether each block still has the copies that it had, and any new ones come after them.
pub fn keeps_copies(earlier: [List<BlockCopy>], later: [List<BlockCopy>]) -> Bool {
  earlier.size == later.size and every position, had in earlier {
    later[position].size >= had.size and later[position][..had.size] == had
  }
}

pub fn Piece.has_copy_from(self, volunteer: Str, position: Size) -> Bool {
  @copies[position].any(held => held.volunteer == volunteer)
}

// A volunteer's present copy of a block is the last that it sent. Those that it has replaced are
// only kept as a record, and for the search.
pub fn Piece.is_present(self, position: Size, at: Size) -> Bool { is_latest(@copies[position], at) }

fn is_latest(copies: [BlockCopy], at: Size) -> Bool {
  not copies[at + 1..].any(later => later.volunteer == copies[at].volunteer)
}

// Returns the digest of the volunteer's present copy.
pub fn Piece.present_from(self, volunteer: Str, position: Size) -> Digest? {
  @copies[position].last_where(held => held.volunteer == volunteer)?.digest
}

// The same, for claims.
pub spec fn latest_from(copies: [BlockCopy], volunteer: Str) -> Digest? {
  last = copies.last() else return none
  if last.volunteer == volunteer { return last.digest }
  latest_from(copies[..copies.size - 1], volunteer)
}

// So the copies that the reports judge are the ones that `latest_from` finds.
pub proof fn present_is_latest(copies: [BlockCopy], at: Size) {
  require blame.is_present(copies, at)

  claim latest_from(copies, copies[at].volunteer) == copies[at].digest

  if at + 1 < copies.size { present_is_latest(copies[..copies.size - 1], at) }
}

// Whether the volunteer's present copy is real.
pub fn Piece.has_real_copy_from(self, volunteer: Str, position: Size) -> Bool {
  @present_from(volunteer, position) is some(digest) and not @is_blank(digest)
}

// Only a copy that's both real and present has a vote.
pub fn Piece.has_vote(self, position: Size, at: Size) -> Bool {
  not @is_blank(@copies[position][at].digest) and @is_present(position, at)
}

// Why a block may be the one that makes its piece fail, going by its present copies.
pub type Trouble =
  | blank     // It has only blanks.
  | disputed  // It has real copies that differ.

pub fn Piece.trouble_at(self, position: Size) -> Trouble? {
  claim (result == :blank) == wording.has_trouble(self, @copies[position], :blank)
  claim (result == :disputed) == wording.has_trouble(self, @copies[position], :disputed)

  var first: Digest? = none
  for at, sent in @copies[position] {
    invariant every earlier in 0..at {
      not @has_vote(position, earlier) or first == @copies[position][earlier].digest
    }

    invariant first is none or any earlier in 0..at { @has_vote(position, earlier) }

    if first == sent.digest or not @has_vote(position, at) { continue }
    if first is not none { return :disputed }
    first = sent.digest
  }

  if first is none { :blank } else { none }
}

// How many copies each block has. Copies are only ever appended, so this marks a point in the
// piece's history.
fn Piece.sizes(self) -> List<Size> { @copies.map(block => block.size) }

// Copies are never removed, so this also tells whether any have come since an earlier look.
pub fn Piece.copy_count(self) -> Size {
  claim result == size_of(@copies)

  @copies.sum(block => block.size)
}

spec fn size_of(copies: [List<BlockCopy>]) -> Int { copies.sum(block => block.size) }

// The block at this place in a request has become its sender's present copy.
pub data NewCopy { at: Size, digest: Digest }

// Takes one request's blocks. They come together, since only all of them can show whether a
// correction has brought back earlier copies.
pub fn Piece.add_copies(
  edit self,
  volunteer: Str,
  blocks: [SentBlock],
  may_correct: Bool,
) -> List<NewCopy> {
  claim intake.is_faithful(old self, self, volunteer, blocks, may_correct)
  claim intake.lists_new_copies(old self, self, blocks, result)
  claim if result.is_empty() { identical(self, old self) }

  // Once every block has a copy, new ones get a full set of tries, unless they bring back a lineup.
  claim if not result.is_empty() and every block in @copies { block.size > 0 } {
    @is_verified()
      or @progress == :searching(Tries {})
      or (@set_aside.has(lineup(@copies, @sizes()))
        and any block in blocks { (old self).has_copy_from(volunteer, block.position) })
  }

  earlier_sizes = @sizes()
  var added = List<NewCopy>(), has_replaced = false
  for at, block in blocks {
    invariant intake.is_faithful(old self, self, volunteer, blocks[..at], may_correct)
    invariant intake.lists_new_copies(old self, self, blocks, added)
    invariant keeps_copies(old @copies, @copies)
    invariant if added.is_empty() { identical(self, old self) } else { @copies != old @copies }
    invariant if has_replaced {
      any done in blocks[..at] { (old self).has_copy_from(volunteer, done.position) }
    }

    sent = BlockCopy.of(volunteer, block.bytes)
    if not @add_copy(block.position, sent, may_correct) { continue }
    added.push(NewCopy { at, digest: sent.digest })

    earlier = @copies[block.position][..earlier_sizes[block.position]]
    if earlier.any(held => held.volunteer == volunteer) { has_replaced = true }
  }

  if not added.is_empty() { @choose_tries(earlier_sizes, has_replaced) }
  added
}

// Makes this its sender's present copy. Returns false, and changes nothing, if it already is, or if
// it would replace a real copy without `may_correct`.
fn Piece.add_copy(edit self, position: Size, take sent: BlockCopy, may_correct: Bool) -> Bool {
  require position < @copies.size

  claim result == match latest_from((old @copies)[position], sent.volunteer) {
    some(held) => held != sent.digest and (may_correct or @blanks.has(held))
    none => true
  }

  claim if result {
    @copies == (old @copies).with_item_at(position, (old @copies)[position] + [sent])
  }

  claim if not result { identical(self, old self) }
  claim if result { size_of(@copies) == size_of(old @copies) + 1 }

  if @present_from(sent.volunteer, position) == sent.digest { return false }
  if not may_correct and @has_real_copy_from(sent.volunteer, position) { return false }
  @copies[position].push(sent)
  true
}

// ## Blame

pub table Verdict | heading: Str {
  good            | "good"
  bad             | "bad"
  unjudged        | "unjudged"
  gap             | "gaps"  // A blank that turned out to be wrong, which nobody is blamed for.
}

// A verdict is never saved, so it can't get out of step with the piece.
pub fn Piece.verdict(self, position: Size, sent: BlockCopy) -> Verdict {
  require position < @copies.size

  // A copy is bad exactly when it's real, and differs from the same block of a verified piece.
  spec differs = @progress is :verified(piece) and piece.digests[position] != sent.digest
  claim (result is :bad) == (differs and not @blanks.has(sent.digest))
  claim (result is :gap) == (differs and @blanks.has(sent.digest))
  claim (result is :unjudged) == (@progress is not :verified(_))

  :verified(verified) = @progress else return :unjudged
  if sent.digest == verified.digests[position] { return :good }
  if @is_blank(sent.digest) { :gap } else { :bad }
}

// Returns the volunteers whose present copy of some block is bad.
pub fn Piece.spoilers(self) -> Set<Text> {
  var names = Set<Text>()
  for position, block in @copies {
    for at, sent in block {
      if @verdict(position, sent) is :bad and @is_present(position, at) {
        names.add(sent.volunteer)
      }
    }
  }

  names
}

// Nobody who sent the very bytes that passed the check is blamed for them.
pub proof fn true_bytes_are_good(piece: Piece, blocks: [List<u8>], position: Size, volunteer: Str) {
  require position < blocks.size
  require piece.progress is :verified(verified) and trial.verify(piece.checksum, blocks) == verified

  claim piece.verdict(position, BlockCopy.of(volunteer, blocks[position])) is :good
}

// Nobody is blamed for sending zeros, for any block of the image.
pub proof fn zeros_are_never_bad(
  piece: Piece,
  position: Size,
  volunteer: Str,
  layout: Layout,
  block: Size,
  bytes: [u8],
) {
  require position < piece.copies.size, piece.blanks == manifest.blank_digests(layout)
  require block < layout.block_count(), bytes.size == layout.bytes_of_block(block).size()
  require every byte in bytes { byte == 0 }

  claim piece.verdict(position, BlockCopy.of(volunteer, bytes)) is not :bad
}
