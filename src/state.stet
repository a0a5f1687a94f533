// The saved data, and the rules that every change to it has to follow.
import sha256
import server/saved_state
import server/store
import ./intake
import ./manifest { Digest, Manifest }
import ./piece { is_charged, NewCopy, Piece, SentBlock, Stamp }
import ./reputations { Reputations }
import ./search { Guess }
import ./trial { Verified }

// A piece, a position in it, and a digest.
type VersionKey = (Size, Size, Digest)

data Contents { bytes: List<u8> }

pub data PieceIndexes {
  is_verified: store.Index<Bool>,
  failures: store.Index<Size>,  // only for pieces that are being searched
  spoilers: store.Index<Text>,
}

pub PieceIndexes is store.Indexes<Size, Piece> {
  fn add_keys(edit self, _number: Size, piece: Piece) {
    @is_verified.add(piece.is_verified())
    if piece.progress is :searching(tries) { @failures.add(tries.used) }
    add_each(edit @spoilers, piece.spoilers())
  }
}

// A loop in `add_keys` itself would hide every index from the proof of `next_to_try`.
fn add_each(edit index: store.Index<Text>, names: Set<Text>) {
  for name in names { index.add(name) }
}

pub type State {
  release: Digest? = none,          // the identity of the manifest that all the rest is about
  pub readonly revision: Size = 0,  // rises whenever a piece changes
  pub readonly pieces: store.Table<Size, Piece, store.InMemory, PieceIndexes> = store.Table(),

  // Every version of every block. The bad ones stay too, as the evidence for the blame.
  versions: store.Table<VersionKey, Contents, store.OnDisk> = store.Table(),
}

pub State is store.Tables

pub const database = saved_state.Database<State>.new()

pub State is saved_state.Stored {
  fn rules(before: State, after: State, edit tx: saved_state.Tx) {
    is_same_release = before.release is none or after.release == before.release
    kept_release = tx.keeps_rule("the data stays with one release", is_same_release)
    proved require kept_release

    checksums_stay = after.pieces.all_changes(before.pieces, (_, was, now) => {
      was is none or now?.checksum == was?.checksum
    })

    kept_checksums = tx.keeps_rule("a piece keeps its checksum", checksums_stay)
    proved require kept_checksums

    verified_stay = after.pieces.all_changes(before.pieces, (_, was, now) => {
      was?.progress is not some(:verified(_)) or now?.progress == was?.progress
    })

    kept_verified = tx.keeps_rule("a verified piece is never altered", verified_stay)
    proved require kept_verified

    failures_stay = after.pieces.all_changes(before.pieces, (_, was, now) => {
      earlier = was else return true
      now is some(later) and later.failed.has_all(earlier.failed)
    })

    kept_failures = tx.keeps_rule("a failed combination is never forgotten", failures_stay)
    proved require kept_failures

    copies_stay = after.pieces.all_changes(before.pieces, (_, was, now) => {
      earlier = was else return true
      now is some(later) and piece.keeps_copies(earlier.copies, later.copies)
    })

    kept_copies = tx.keeps_rule("a copy is never dropped, changed or renamed", copies_stay)
    proved require kept_copies

    blanks_stay = after.pieces.all_changes(before.pieces, (_, was, now) => {
      earlier = was else return true
      earlier.blanks.is_empty() or now?.blanks == earlier.blanks
    })

    kept_blanks = tx.keeps_rule("a blank stays a blank", blanks_stay)
    proved require kept_blanks

    tries_stay = after.pieces.all_changes(before.pieces, (_, was, now) => {
      (some(earlier), some(later)) = (was, now) else return true
      later.copies != earlier.copies or piece.keeps_tries(earlier.progress, later.progress)
    })

    kept_tries = tx.keeps_rule("only a new copy renews a piece's tries", tries_stay)
    proved require kept_tries

    // The output is only written again when the revision has changed.
    is_noticed = after.revision > before.revision
      or after.pieces.all_changes(before.pieces, (_, was, _) => was is none)
    kept_revision = tx.keeps_rule("a change to a piece raises the revision", is_noticed)
    proved require kept_revision

    bytes_stay = after.versions.all_old_rows(before.versions, _ => false)
    kept_bytes = tx.keeps_rule("a saved block is never changed or removed", bytes_stay)
    proved require kept_bytes

    // This one costs nothing at run time. Only the tests of the rules skip it.
    if not tx.skips_proof {
      proved require if before.has_every_block() { after.has_every_block() }
    }
  }
}

// Each copy that's on record has its bytes saved, and saved bytes have the digest in their key.
spec fn State.has_every_block(self) -> Bool {
  @has_true_digests() and every number: Size {
    if @pieces.row(number) is some(piece) { @has_blocks_of(number, piece) }
  }
}

spec fn State.has_true_digests(self) -> Bool {
  every key: VersionKey {
    if @versions.row(key) is some(contents) { sha256.sha256(contents.bytes) == key.2 }
  }
}

spec fn State.has_blocks_of(self, number: Size, piece: Piece) -> Bool {
  every position, copies in piece.copies {
    every sent in copies { @versions.row((number, position, sent.digest)) is not none }
  }
}

pub proof fn new_state_has_every_block() { claim State {}.has_every_block() }

// Ties new data to this manifest. Returns false if the data is about a different one.
pub fn State.adopt(edit self, manifest: Manifest) -> Bool {
  // Each piece begins with the manifest's checksum for it.
  claim if old @release is none {
    result
      and every number, checksum in manifest.checksums { @pieces.row(number)?.checksum == checksum }
  }

  if @release is some(identity) { return identity == manifest.identity() }

  @release = manifest.identity()
  for number, checksum in manifest.checksums {
    invariant every key: Size {
      if (old @pieces).row(key) is some(was) {
        @pieces.row(key) is some(now) and identical(now, was)
      }
    }

    @pieces.insert(number, Piece(checksum, manifest.layout.blocks_of_piece(number).size()))
  }

  true
}

// One change may only write 64 MiB, and this many copies, blocks and failures take about 4.
const max_batch_entries = 1 << 16

// Tells a batch of the pieces, from `first` on, which digests are blanks. Returns where the next
// batch starts. This is also what finds the blanks that were saved before the server knew of them.
pub fn State.set_blanks(edit self, first: Size, piece_count: Size, blanks: [Digest]) -> Size {
  claim every number in first..result { @has_told(old self, number, blanks) }

  var entries = 0
  for number in first..piece_count {
    invariant every key: Size {
      match (old @pieces).row(key) {
        some(was) => @pieces.row(key) is some(now) and only_gains_blanks(was, now)
        none => @pieces.row(key) is none
      }
    }

    invariant every done in first..number { @has_told(old self, done, blanks) }
    invariant every key: Size {
      key < number or @pieces.row(key)?.blanks == (old @pieces).row(key)?.blanks
    }

    if entries >= max_batch_entries { return number }
    if @read_piece(number, piece => not piece.blanks.is_empty()) { continue }

    var piece = @piece(number)
    piece.set_blanks(blanks)
    entries += piece.copy_count() + piece.copies.size + piece.failed.size
    @put_piece(number, piece)
  }

  piece_count
}

spec fn State.has_told(self, earlier: State, number: Size, blanks: [Digest]) -> Bool {
  earlier.pieces.row(number) is some(was)
    and @pieces.row(number) is some(now)
    and (not was.blanks.is_empty() or now.blanks == blanks)
}

spec fn only_gains_blanks(was: Piece, now: Piece) -> Bool {
  (was.blanks.is_empty() or now.blanks == was.blanks)
    and now.checksum == was.checksum
    and now.copies == was.copies
    and now.failed == was.failed
    and now.progress == was.progress
}

// Looks at a piece without copying it.
pub fn State.read_piece<T: Owned>(self, number: Size, look: fn(Piece) -> T) -> T {
  @pieces.read(number, look) else panic("`adopt` adds every piece")
}

pub fn State.piece(self, number: Size) -> Piece {
  @pieces.get(number) else panic("`adopt` adds every piece")
}

fn State.put_piece(edit self, number: Size, take piece: Piece) {
  @pieces.put(number, piece)
  @revision += 1
}

pub fn State.verified_pieces(self) -> List<Size> {
  // These go in the image, so they have to be just the pieces that holes.txt leaves out.
  claim every number: Size {
    result.has(number) == (@pieces.row(number)?.progress is some(:verified(_)))
  }

  @pieces.all_with_key(it => it.is_verified, true).keys()
}

pub fn State.verified_count(self) -> Int { @pieces.count_by(it => it.is_verified, true) }

// Covers each volunteer who has sent a copy for this piece.
pub fn State.reputations(self, piece: Piece) -> Reputations {
  var spoiled = Map<Text, Size>()
  for block in piece.copies {
    for sent in block {
      if spoiled.has(sent.volunteer) { continue }
      spoiled[sent.volunteer] = @pieces.count_by(it => it.spoilers, sent.volunteer)
    }
  }

  Reputations { spoiled }
}

// ## Blocks

// Returns the positions where the volunteer has a new present copy. Without `may_correct`, its real
// copies stay as they are.
pub fn State.add_blocks(
  edit self,
  number: Size,
  volunteer: Str,
  blocks: [SentBlock],
  may_correct: Bool = false,
) -> List<Size> {
  // This piece takes the blocks, and no other changes. If nothing was new, this one doesn't either.
  claim (old @pieces).row(number) is some(was)
    and @pieces.row(number) is some(now)
    and intake.is_faithful(was, now, volunteer, blocks, may_correct)
  claim @pieces.differs_only_at(old @pieces, number)
  claim if result.is_empty() { identical(@pieces, old @pieces) }

  var piece = @piece(number)
  added = piece.add_copies(volunteer, blocks, may_correct)
  if added.is_empty() { return [] }

  @save_bytes(number, blocks, added)
  @put_piece(number, piece)
  added.map(new => blocks[new.at].position)
}

fn State.save_bytes(edit self, number: Size, blocks: [SentBlock], added: [NewCopy]) {
  proved require intake.are_made_from(added, blocks)

  for done, new in added {
    invariant every saved: VersionKey {
      if (old @versions).row(saved) is some(was) { @versions.row(saved) == was }
    }

    invariant if (old self).has_true_digests() { @has_true_digests() }
    invariant every earlier in added[..done] {
      @versions.row((number, blocks[earlier.at].position, earlier.digest)) is not none
    }

    block = blocks[new.at]
    key: VersionKey = (number, block.position, new.digest)
    if not @versions.has(key) { @versions.insert(key, Contents { bytes: block.bytes }) }
  }
}

// Returns the bytes of each block of a combination.
pub fn State.assemble(self, number: Size, combination: [Digest]) -> List<List<u8>> {
  claim result.size == combination.size
  claim if @has_every_block() {
    every position, bytes in result { sha256.sha256(bytes) == combination[position] }
  }

  List.filled_by(combination.size, position => {
    contents = @versions.get((number, position, combination[position]))
      else panic("a copy's bytes are saved with it")
    contents.bytes
  })
}

// ## Tries

// The piece with the fewest failures goes first, so that a long search can't hold up a fresh piece.
pub fn State.next_to_try(self, max_tries: Size) -> Size? {
  // A piece is only due while it has tries left, and if any has, then one is due.
  claim if result is some(number) {
    @pieces.row(number) is some(piece) and piece.has_tries_left(max_tries)
  }

  claim if result is none {
    every number: Size {
      not (@pieces.row(number) is some(piece) and piece.has_tries_left(max_tries))
    }
  }

  claim if result is some(number) and @pieces.row(number)?.progress is some(:searching(fewest)) {
    every other: Size {
      not (@pieces.row(other) is some(piece) and piece.has_tries_left(fewest.used))
    }
  }

  @pieces.all_by(it => it.failures).before(max_tries).limit(1).keys().first()
}

// How a turn of the search ended. A stamp says how the piece stood when the turn began.
pub type Outcome = passed(Verified) | failed(Guess, Stamp) | exhausted(Stamp)

pub fn State.record(edit self, number: Size, outcome: Outcome) {
  // A failure is remembered, and if it's a new one on the same copies, it uses up a try.
  claim if outcome is :failed(Guess { combination, is_of_runs }, stamp) {
    (old @pieces).row(number) is some(was)
      and @pieces.row(number) is some(now)
      and now.has_failed(combination)
      and is_charged(
        was.progress,
        now.progress,
        not was.has_failed(combination) and was.is_at(stamp),
        is_of_runs,
      )
  }

  claim if outcome is :passed(_) { @pieces.row(number)?.progress is some(:verified(_)) }

  var piece = @piece(number)
  match outcome {
    :passed(verified) => piece.record_success(verified)
    :failed(guess, stamp) => piece.record_failure(guess.combination, stamp, guess.is_of_runs)
    :exhausted(stamp) => piece.record_exhaustion(stamp)
  }

  @put_piece(number, piece)
}
