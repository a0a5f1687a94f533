// A piece as earlier releases saved it, which is converted as it's read. Nothing else uses these
// types, and they have to stay as they are.
part of piece

type PieceV1 {
  checksum: Digest,
  copies: List<List<BlockCopy>>,
  failed: Set<Digest> = Set(),
  progress: ProgressV1 = :gathering,
  run_failures: Size = 0,
  blanks: List<Digest> = [],
  bookmarks: Map<Digest, BookmarkV1> = Map(),
  loan: List<Size>? = none,
}
  claim if @progress is :verified(verified) {
    verified.checksum == @checksum and verified.digests.size == @copies.size
  }

pub PieceV1 is store.Row

type ProgressV1 = gathering | searching(failures: Size) | exhausted | verified(Verified)

// `failures` is none if the search was exhausted.
data BookmarkV1 { failures: Size?, run_failures: Size }

fn PieceV1.upgraded(take self) -> Piece {
  progress: Progress = match take @progress {
    :gathering => :gathering
    :searching(used) => :searching(Tries { used, on_runs: @run_failures })
    :exhausted => :exhausted
    :verified(verified) => :verified(verified)
  }

  var set_aside = Map<Digest, Search>()
  for lineup, bookmark in @bookmarks {
    set_aside[lineup] = match bookmark.failures {
      some(used) => :searching(Tries { used, on_runs: bookmark.run_failures })
      none => :exhausted
    }
  }

  Piece {
    checksum: @checksum,
    copies: @copies,
    failed: @failed,
    progress,
    blanks: @blanks,
    set_aside,
    lender_sizes: @loan,
  }
}
