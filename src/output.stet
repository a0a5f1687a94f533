// Keeps the image and its reports up to date. They're made from the store and never read back, so
// each start writes them afresh, which repairs whatever has happened to them.
import bitset { BitSet }
import cores
import error
import io
import sha256
import tasks
import server/store
import ./layout { Layout }
import ./piece { Piece }
import ./reports
import ./state { database, State }

const update_interval = 2s

pub type Output {
  folder: Path,
  layout: Layout,
  written: BitSet = BitSet.new(),  // the pieces that this run has synced to the image
  revision: Size? = none,          // of the State that the files show
}

pub fn Output.new(folder: Path, layout: Layout) -> Output { Output { folder, layout } }

// Runs until it's canceled.
pub fn Output.keep_updated(edit self) {
  loop {
    @update() catch e {
      if not tasks.is_canceled() { Log.line("can't write the output: {e}") }
    }

    if tasks.sleep(update_interval) is not :woke { return }
  }
}

pub fn Output.update(edit self) {
  snapshot = database.state()
  if @revision == snapshot.revision { return }

  // The image comes first, so that the list never leaves out a hole that's still there.
  @update_image(snapshot)
  layout = @layout
  (holes, record) = store.read_state(
    copy snapshot,
    state => (reports.holes(state, layout), reports.record(state, layout)),
  )
  io.save("{@folder}/volunteers.txt", record)
  io.save("{@folder}/holes.txt", holes)
  @revision = snapshot.revision
}

fn Output.update_image(edit self, snapshot: Frozen<State>) {
  io.make_folders(@folder)
  image = io.open_to_write("{@folder}/image")
  if image.size() != @layout.image_size {
    // The image is new, or someone has moved it away.
    io.remove("{@folder}/holes.txt")
    @written.clear()
    image.resize(@layout.image_size)
  }

  new_pieces = snapshot.verified_pieces().filter(number => not @written.has(number))
  for number in new_pieces {
    image.write_at_yielding(@layout.bytes_of_piece(number).start, verified_bytes(snapshot, number))
  }

  image.sync()
  for number in new_pieces { @written.add(number) }
}

fn verified_bytes(snapshot: Frozen<State>, number: Size) -> List<u8> {
  :verified(verified) = snapshot.read_piece(number, piece => copy piece.progress)
    else panic("the piece was listed as verified")
  blocks = store.read_state(copy snapshot, state => state.assemble(number, verified.digests))
  bytes = blocks.join([])
  checksum = cores.compute(() => sha256.sha256(bytes)) else fail error.other("it was interrupted")
  if checksum != verified.checksum { panic("a verified piece's bytes have changed") }
  bytes
}
