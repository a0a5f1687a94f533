// Says what becomes of a piece's copies when it takes a request's blocks, for claims. None of it
// runs.
import sha256
import ./piece { latest_from, NewCopy, Piece, SentBlock }

pub spec fn is_faithful(
  was: Piece,
  now: Piece,
  volunteer: Str,
  blocks: [SentBlock],
  may_correct: Bool,
) -> Bool {
  files_each(now, volunteer, blocks, may_correct)
    and adds_only(was, now, volunteer, blocks)
    and keeps_present_copies(was, now, volunteer, may_correct)
}

// Each block is the volunteer's present copy, unless that's a real one that it may not correct. If
// a later block has the same position, that one is, but a real block still leaves a real copy on
// record.
spec fn files_each(piece: Piece, volunteer: Str, blocks: [SentBlock], may_correct: Bool) -> Bool {
  every at, block in blocks {
    digest = sha256.sha256(block.bytes)
    is_last = every later in at + 1..blocks.size { blocks[later].position != block.position }
    piece.copies.get(block.position) is some(copies)
      and if is_last {
        latest_from(copies, volunteer) is some(present)
          and (present == digest or not (may_correct or piece.blanks.has(present)))
      } else {
        any sent in copies {
          sent.volunteer == volunteer
            and (piece.blanks.has(digest) or not piece.blanks.has(sent.digest))
        }
      }
  }
}

// Every new copy is one of the blocks, in its own place and under this volunteer's name.
spec fn adds_only(was: Piece, now: Piece, volunteer: Str, blocks: [SentBlock]) -> Bool {
  now.copies.size == was.copies.size and every position, copies in now.copies {
    every sent in copies {
      was.copies[position].has(sent)
        or (sent.volunteer == volunteer and any block in blocks {
          block.position == position and sha256.sha256(block.bytes) == sent.digest
        })
    }
  }
}

// Nobody else's present copy is replaced, and nor is a real one without `may_correct`.
spec fn keeps_present_copies(was: Piece, now: Piece, sender: Str, may_correct: Bool) -> Bool {
  now.copies.size == was.copies.size and every position, copies in was.copies {
    every name: Text {
      present = latest_from(copies, name)
      is_real = present is some(digest) and not was.blanks.has(digest)
      is_open = name == sender and (may_correct or not is_real)
      is_open or latest_from(now.copies[position], name) == present
    }
  }
}

// Whether `added` leads to the bytes of every copy that's new, so that they can all be saved.
pub spec fn lists_new_copies(
  was: Piece,
  now: Piece,
  blocks: [SentBlock],
  added: [NewCopy],
) -> Bool {
  now.copies.size == was.copies.size
    and are_made_from(added, blocks)
    and every position, copies in now.copies {
      every sent in copies {
        was.copies[position].has(sent) or any new in added {
          blocks[new.at].position == position and new.digest == sent.digest
        }
      }
    }
}

pub spec fn are_made_from(added: [NewCopy], blocks: [SentBlock]) -> Bool {
  every new in added {
    new.at < blocks.size and new.digest == sha256.sha256(blocks[new.at].bytes)
  }
}
