// Keeps the image and its reports up to date. They're made from the store, and are written afresh
// at each start and whenever something else has changed them.
import bitset { BitSet }
import cores
import error
import io
import sha256
import tasks
import server/store
import ./layout { Layout }
import ./manifest { Digest }
import ./piece { Piece }
import ./reports
import ./state { database, State }

const update_interval = 2s
const sync_timeout = 1m

pub type Output {
  folder: Path,
  layout: Layout,
  written: Written? = none,  // none if the image can't be trusted
  reported: Reported? = none,
}

// The pieces in the image, and the file as the server left it.
data Written { pieces: BitSet, file: io.Stat }

// The revision of the State that the reports show, and their files as the server left them.
data Reported { revision: Size, files: List<io.Stat?> }

pub fn Output.new(folder: Path, layout: Layout) -> Output { Output { folder, layout } }

// Runs until it's canceled.
pub fn Output.keep_updated(edit self) {
  loop {
    @update() catch e {
      if not tasks.is_canceled() { Log.line("can't write the output: {e}") }
    }

    if tasks.sleep(update_interval) is not :woke { return }
  }
}

pub fn Output.update(edit self) {
  // A report is only saved once the image has been written from the same state.
  claim before io.save(_, contents, _) {
    any Output.update_image(_, shown) returned _ {
      (any reports.record(state, _) returned text { identical(state, shown) and contents == text })
        or any reports.holes(state, _) returned text {
          identical(state, shown) and contents == text
        }
    }
  }

  snapshot = database.state()
  if @written?.file != io.stat("{@folder}/image") { @written = none }
  if @written is not none and @reported == @reports_of(snapshot) { return }

  // The image comes first, so that the list never leaves out a hole that's still there.
  @reported = none
  @update_image(snapshot)
  layout = @layout
  (holes, record) = store.read_state(
    copy snapshot,
    state => (reports.holes(state, layout), reports.record(state, layout)),
  )
  io.save("{@folder}/volunteers.txt", record)
  io.save("{@folder}/holes.txt", holes)
  @reported = @reports_of(snapshot)
}

fn Output.reports_of(self, snapshot: Frozen<State>) -> Reported {
  Reported {
    revision: snapshot.revision,
    files: [io.stat("{@folder}/volunteers.txt"), io.stat("{@folder}/holes.txt")],
  }
}

fn Output.update_image(edit self, snapshot: Frozen<State>) {
  // It only succeeds once the image is on disk, and never trusts a file whose sync has failed.
  claim if succeeds { io.File.sync returned _ or io.save_with returned _ }
  claim if io.File.sync failed _ { @written is none }

  path: Path = "{@folder}/image"
  verified = BitSet.of(snapshot.verified_pieces())
  written = @written?.pieces else return @replace_image(path, snapshot, verified)

  image = io.open_to_write(path, create: false)
  {
    for number in verified.iter().filter(number => not written.has(number)) {
      bytes = verified_bytes(snapshot, number)
      image.write_at_yielding(@layout.bytes_of_piece(number).start, bytes)
    }
  } catch e {
    // These writes were the server's own, so a shutdown that cuts them off needn't start afresh.
    @written = Written { pieces: written, file: image.stat() }
    fail e
  }

  // After a failed sync, even writing the same bytes again may not save them. It takes a new file.
  @written = none
  tasks.uncanceled(sync_timeout, () => image.sync())
  @written = Written { pieces: verified, file: image.stat() }
}

fn Output.replace_image(edit self, path: Path, snapshot: Frozen<State>, take verified: BitSet) {
  io.make_folders(@folder)
  earlier: io.File? = if io.exists(path) { io.open(path) } else { none }
  io.save_with(path, add => {
    for number in 0..@layout.piece_count() {
      if verified.has(number) {
        add(verified_bytes(snapshot, number))
      } else {
        add(@unverified_bytes(earlier, snapshot, number))
      }

      _ = tasks.yield_now()
    }
  })

  @written = io.stat(path).map(file => Written { pieces: verified, file })
}

// Returns zeros, unless the earlier image has this piece right. That happens if the saved data was
// lost or restored from a backup, and the file may then be the only copy.
fn Output.unverified_bytes(
  self,
  earlier: io.File?,
  snapshot: Frozen<State>,
  number: Size,
) -> List<u8> {
  // Nothing of the earlier file is kept unless it has the piece's checksum.
  claim if succeeds {
    result.all(byte => byte == 0) or snapshot.pieces.row(number)?.checksum == sha256.sha256(result)
  }

  place = @layout.bytes_of_piece(number)
  zeros = List.filled(place.size(), u8(0))
  file = earlier else return zeros

  var found = copy zeros
  _ = file.read_at(place.start, edit found)
  checksum = snapshot.read_piece(number, piece => piece.checksum)
  if found == zeros or not has_checksum(found, checksum) { return zeros }

  Log.line("piece {number} is right in the image, so it's kept, but the saved data lacks it")
  found
}

fn verified_bytes(snapshot: Frozen<State>, number: Size) -> List<u8> {
  // Only bytes with the piece's checksum go in the image, which is checked on every call.
  claim if succeeds {
    snapshot.pieces.row(number)?.checksum == sha256.sha256(result)
  }

  :verified(verified) = snapshot.read_piece(number, piece => copy piece.progress)
    else panic("the piece was listed as verified")
  blocks = store.read_state(copy snapshot, state => state.assemble(number, verified.digests))
  bytes = blocks.join([])
  if not has_checksum(bytes, verified.checksum) { panic("a verified piece's bytes have changed") }
  bytes
}

fn has_checksum(bytes: [u8], checksum: Digest) -> Bool {
  claim if succeeds { result == (sha256.sha256(bytes) == checksum) }

  cores.compute(() => sha256.sha256(bytes) == checksum) else fail error.other("it was interrupted")
}
