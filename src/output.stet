// Keeps the image and its reports up to date. They're made from the store, and each start writes
// them afresh, which repairs whatever has happened to them.
import bitset { BitSet }
import cores
import error
import io
import sha256
import tasks
import server/store
import ./layout { Layout }
import ./manifest { Digest }
import ./piece { Piece }
import ./reports
import ./state { database, State }

const update_interval = 2s
const sync_timeout = 1m

pub type Output {
  folder: Path,
  layout: Layout,
  written: BitSet? = none,  // the pieces in the image, or none if the file can't be trusted
  revision: Size? = none,   // of the State that the files show
}

pub fn Output.new(folder: Path, layout: Layout) -> Output { Output { folder, layout } }

// Runs until it's canceled.
pub fn Output.keep_updated(edit self) {
  loop {
    @update() catch e {
      if not tasks.is_canceled() { Log.line("can't write the output: {e}") }
    }

    if tasks.sleep(update_interval) is not :woke { return }
  }
}

pub fn Output.update(edit self) {
  // A report is only saved once the image has been written from the same state.
  claim before io.save(_, contents, _) {
    any Output.update_image(_, shown) returned _ {
      (any reports.record(state, _) returned text { identical(state, shown) and contents == text })
        or any reports.holes(state, _) returned text {
          identical(state, shown) and contents == text
        }
    }
  }

  snapshot = database.state()
  if @revision == snapshot.revision { return }

  // The image comes first, so that the list never leaves out a hole that's still there.
  @update_image(snapshot)
  layout = @layout
  (holes, record) = store.read_state(
    copy snapshot,
    state => (reports.holes(state, layout), reports.record(state, layout)),
  )
  io.save("{@folder}/volunteers.txt", record)
  io.save("{@folder}/holes.txt", holes)
  @revision = snapshot.revision
}

fn Output.update_image(edit self, snapshot: Frozen<State>) {
  // It only succeeds once the image is on disk, and never trusts a file whose sync has failed.
  claim if succeeds { io.File.sync returned _ or io.save_with returned _ }
  claim if io.File.sync failed _ { @written is none }

  path: Path = "{@folder}/image"
  verified = BitSet.of(snapshot.verified_pieces())
  written = @written else return @replace_image(path, snapshot, verified)
  if io.stat(path)?.size != @layout.image_size { return @replace_image(path, snapshot, verified) }

  image = io.open_to_write(path)
  for number in verified.iter().filter(number => not written.has(number)) {
    image.write_at_yielding(@layout.bytes_of_piece(number).start, verified_bytes(snapshot, number))
  }

  // After a failed sync, even writing the same bytes again may not save them. It takes a new file.
  @written = none
  tasks.uncanceled(sync_timeout, () => image.sync())
  @written = verified
}

fn Output.replace_image(edit self, path: Path, snapshot: Frozen<State>, take verified: BitSet) {
  io.make_folders(@folder)
  earlier: io.File? = if io.exists(path) { io.open(path) } else { none }
  io.save_with(path, add => {
    for number in 0..@layout.piece_count() {
      if verified.has(number) {
        add(verified_bytes(snapshot, number))
      } else {
        add(@unverified_bytes(earlier, snapshot, number))
      }

      _ = tasks.yield_now()
    }
  })

  @written = verified
}

// Returns zeros, unless the earlier image has this piece right. That happens if the saved data was
// lost or restored from a backup, and the file may then be the only copy.
fn Output.unverified_bytes(
  self,
  earlier: io.File?,
  snapshot: Frozen<State>,
  number: Size,
) -> List<u8> {
  place = @layout.bytes_of_piece(number)
  zeros = List.filled(place.size(), u8(0))
  file = earlier else return zeros

  var found = copy zeros
  _ = file.read_at(place.start, edit found)
  checksum = snapshot.read_piece(number, piece => piece.checksum)
  if found == zeros or not has_checksum(found, checksum) { return zeros }

  Log.line("piece {number} is right in the image, so it's kept, but the saved data lacks it")
  found
}

fn verified_bytes(snapshot: Frozen<State>, number: Size) -> List<u8> {
  // Only bytes with the piece's checksum go in the image, which is checked on every call.
  claim if succeeds {
    snapshot.pieces.row(number)?.checksum == sha256.sha256(result)
  }

  :verified(verified) = snapshot.read_piece(number, piece => copy piece.progress)
    else panic("the piece was listed as verified")
  blocks = store.read_state(copy snapshot, state => state.assemble(number, verified.digests))
  bytes = blocks.join([])
  if not has_checksum(bytes, verified.checksum) { panic("a verified piece's bytes have changed") }
  bytes
}

fn has_checksum(bytes: [u8], checksum: Digest) -> Bool {
  claim if succeeds { result == (sha256.sha256(bytes) == checksum) }

  cores.compute(() => sha256.sha256(bytes) == checksum) else fail error.other("it was interrupted")
}
