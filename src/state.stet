// The saved data, and the rules that every change to it has to follow.
import server/saved_state
import server/store
import ./manifest { Digest, Manifest }
import ./piece { BlockCopy, Piece }

// A piece, a position in it, and a digest.
type VersionKey = (Size, Size, Digest)

data Contents { bytes: List<u8> }

pub type State {
  release: Digest? = none,  // the identity of the manifest that all the rest is about
  pub readonly pieces: store.Table<Size, Piece> = store.Table(),

  // Every version of every block. The bad ones stay too, as the evidence for the blame.
  versions: store.Table<VersionKey, Contents, store.OnDisk> = store.Table(),
}

pub State is store.Tables

pub const database = saved_state.Database<State>.new()

pub State is saved_state.Stored {
  fn rules(before: State, after: State, edit tx: saved_state.Tx) {
    is_same_release = before.release is none or after.release == before.release
    tx.guard_rule("the data stays with one release", is_same_release)

    verified_stay = after.pieces.all_changes(before.pieces, (_, was, now) => {
      was?.progress is not some(:verified(_)) or now?.progress == was?.progress
    })

    tx.guard_rule("a verified piece is never altered", verified_stay)

    failures_stay = after.pieces.all_changes(before.pieces, (_, was, now) => {
      earlier = was else return true
      now is some(later) and later.failed.has_all(earlier.failed)
    })

    tx.guard_rule("a failed combination is never forgotten", failures_stay)

    bytes_stay = after.versions.all_old_rows(before.versions, _ => false)
    tx.guard_rule("a saved block is never changed or removed", bytes_stay)
  }
}

// Ties new data to this manifest. Returns false if the data is about a different one.
pub fn State.adopt(edit self, manifest: Manifest) -> Bool {
  if @release is some(identity) { return identity == manifest.identity() }

  @release = manifest.identity()
  for number, checksum in manifest.checksums {
    @pieces.insert(number, Piece(checksum, manifest.layout.blocks_of_piece(number).size()))
  }

  true
}

// Looks at a piece without copying it.
pub fn State.read_piece<T: Owned>(self, number: Size, look: fn(Piece) -> T) -> T {
  @pieces.read(number, look) else panic("`adopt` adds every piece")
}

pub fn State.piece(self, number: Size) -> Piece {
  @pieces.get(number) else panic("`adopt` adds every piece")
}

// ## Blocks

pub data SentBlock { position: Size, bytes: List<u8> }

// Returns how many of the blocks were new from this volunteer.
pub fn State.add_blocks(edit self, number: Size, volunteer: Str, blocks: [SentBlock]) -> Size {
  var piece = @piece(number), added = 0
  for block in blocks {
    sent = BlockCopy.of(volunteer, block.bytes)
    if not piece.add_copy(block.position, sent) { continue }
    added += 1

    key: VersionKey = (number, block.position, sent.digest)
    if not @versions.has(key) { @versions.insert(key, Contents { bytes: block.bytes }) }
  }

  @pieces.put(number, piece)
  added
}

// Returns the bytes of each block of a combination.
pub fn State.assemble(self, number: Size, combination: [Digest]) -> List<List<u8>> {
  List.filled_by(combination.size, position => {
    contents = @versions.get((number, position, combination[position]))
      else panic("a copy's bytes are saved with it")
    contents.bytes
  })
}
