// How a piece counts its tries. A new copy renews them, but a volunteer mustn't be able to earn
// more by switching between two files. So a count belongs to a *lineup*, which is everyone's
// present copies.
//
// - `progress` has the count that's in use. When a correction changes the lineup, that count is
//   *set aside*, and it's taken up again if the same lineup comes back.
// - A lineup that was exhausted has no count to take up, though the copies that came meanwhile have
//   made new combinations. So it *borrows* the count that was in use, whose lineup is the *lender*.
// - Copies may come during a try. So each try has a *stamp*, which says whose count it goes on.
part of piece

// How many tries have failed, and how many of those were guesses at runs.
pub data Tries { used: Size = 0, on_runs: Size = 0 }

pub type Progress =
  | gathering  // Some block has no copy yet.
  | searching(Tries)
  | exhausted  // Every combination of the copies has failed.
  | verified(Verified)

// The progress of a piece that has all its blocks, and isn't verified.
type Search = Progress where it is :searching(_) | :exhausted

// Whether the search has neither started afresh nor got back any of the tries that it has used.
pub fn keeps_tries(earlier: Progress, later: Progress) -> Bool {
  :searching(now) = later else return true
  earlier is :searching(was) and was.used <= now.used and was.on_runs <= now.on_runs
}

pub spec fn Piece.has_tries_left(self, max_tries: Int) -> Bool {
  @progress is :searching(tries) and tries.used < max_tries
}

// ## Lineups

// Stands for everyone's present copies when the piece had these `sizes`, whatever order they came
// in. Counts are saved under this, so it can never change.
fn lineup(blocks: [List<BlockCopy>], sizes: [Size]) -> Digest {
  var hash = sha256.Sha256.new()
  for position, block in blocks {
    copies = block[..sizes[position]]
    var present = List<Size>()
    for at in 0..copies.size {
      if is_latest(copies, at) { present.push(at) }
    }

    for at in present.sorted_by(at => copies[at].volunteer[..]) {
      hash.add("{position} {copies[at].volunteer} ")
      hash.add(copies[at].digest)
    }
  }

  hash.digest()
}

// If the search is borrowing its count, returns a piece with just the copies that the lender had.
pub fn Piece.lender(self) -> Piece? {
  claim if result is some(lender) { keeps_copies(lender.copies, @copies) }

  sizes = try @lender_sizes
  copies = List.filled_by(@copies.size, position => copy @copies[position][..sizes[position]])
  Piece { checksum: @checksum, copies, blanks: @blanks }
}

// The lineup whose count is in use.
fn Piece.counted_lineup(self) -> Digest { lineup(@copies, @lender_sizes else @sizes()) }

// Decides which count the search uses, now that copies have come since the piece had
// `earlier_sizes`. `has_replaced` says whether any took the place of its sender's earlier copy.
fn Piece.choose_tries(edit self, take earlier_sizes: List<Size>, has_replaced: Bool) {
  // Once every block has a copy, new ones get a full set of tries, unless they replace others.
  spec is_open = not (old self).is_verified() and every block in old @copies { block.size > 0 }
  spec is_correction = has_replaced and old @progress is not :gathering
  claim if is_open and not is_correction { @progress == :searching(Tries {}) }

  // Then the count that was in use is kept. A new lineup still gets a full set, and one that has
  // come back starts from its own count, or from that one if it has none.
  claim if is_open and is_correction {
    @set_aside.get(lineup(@copies, old @lender_sizes else old earlier_sizes)) == old @progress
      and match @set_aside.get(lineup(@copies, @sizes())) {
        none => @progress == :searching(Tries {})
        some(:exhausted) => @progress == old @progress
        some(own) => @progress == own
      }
  }

  if @is_verified() or @copies.any(block => block.is_empty()) { return }
  counted_sizes = @lender_sizes.take() else earlier_sizes
  if not has_replaced or @progress is :gathering {
    @progress = :searching(Tries {})
    return
  }

  @set_aside[lineup(@copies, counted_sizes)] = @progress
  match @set_aside.get(lineup(@copies, @sizes())) {
    none => @progress = :searching(Tries {})
    some(:exhausted) => @lender_sizes = counted_sizes
    some(own) => @progress = own
  }
}

// ## Stamps

// How a piece stood when a combination was chosen.
pub type Stamp { pub readonly copy_count: Size, lineup: Digest }

pub fn Piece.stamp(self) -> Stamp {
  claim result.copy_count == size_of(@copies)

  Stamp { copy_count: @copy_count(), lineup: @counted_lineup() }
}

// Whether the search is still using the count that it was then, or has come back to it.
pub fn Piece.is_at(self, stamp: Stamp) -> Bool {
  // So a failure is always counted if no copy has come since its stamp.
  claim if stamp.copy_count == size_of(@copies) { result }

  stamp.copy_count == @copy_count() or stamp.lineup == @counted_lineup()
}

// ## How tries end

// Whether the combination's fingerprint is on the list of failures.
pub spec fn Piece.rules_out(self, combination: [Digest]) -> Bool {
  @failed.has(fingerprint_of(combination))
}

pub fn Piece.has_failed(self, combination: [Digest]) -> Bool {
  claim result == @rules_out(combination)

  @failed.has(fingerprint(combination))
}

// The failure uses up a try of the copies that it was chosen for, even if they've been replaced.
pub fn Piece.record_failure(
  edit self,
  combination: [Digest],
  stamp: Stamp,
  is_of_runs: Bool = false,
) {
  // This failure is remembered, and no other combination is ruled out.
  claim @has_failed(combination)
  claim every other: Digest {
    @failed.has(other) == ((old @failed).has(other) or other == fingerprint_of(combination))
  }

  // Each new failure uses up exactly one try, from the count in use or from one that's set aside.
  spec is_new = not (old self).has_failed(combination)
  spec is_in_use = (old self).is_at(stamp)
  claim is_charged(old @progress, @progress, is_new and is_in_use, is_of_runs)
  claim if (old @set_aside).get(stamp.lineup) is some(was) {
    @set_aside.get(stamp.lineup) is some(now)
      and is_charged(was, now, is_new and not is_in_use, is_of_runs)
  }

  if not @failed.add(fingerprint(combination)) { return }
  if @is_at(stamp) {
    @progress = @progress.after_failure(is_of_runs)
  } else if edit @set_aside.get(stamp.lineup) is some(search) {
    search = search.after_failure(is_of_runs)
  }
}

fn Progress.after_failure(self, is_of_runs: Bool) -> Progress {
  :searching(Tries { used, on_runs }) = self else return self
  :searching(Tries { used: used + 1, on_runs: if is_of_runs { on_runs + 1 } else { on_runs } })
}

// Whether a search has used one more try if that's due, and otherwise no more.
pub spec fn is_charged(earlier: Progress, later: Progress, is_due: Bool, is_of_runs: Bool) -> Bool {
  :searching(was) = earlier else return later == earlier
  later is :searching(now)
    and now.used == was.used + (if is_due { 1 } else { 0 })
    and now.on_runs == was.on_runs + (if is_due and is_of_runs { 1 } else { 0 })
}

// Notes that no combination was left to try when the piece was stamped.
pub fn Piece.record_exhaustion(edit self, stamp: Stamp) {
  // A copy that came meanwhile still gets its tries.
  claim if stamp.copy_count != @copy_count() { @progress == old @progress }

  // `is_at` wouldn't do here, since copies that came and went have made new combinations.
  if stamp.copy_count == @copy_count() and @progress is :searching(_) { @progress = :exhausted }
}

pub fn Piece.record_success(edit self, take verified: Verified) {
  require verified.checksum == @checksum, verified.digests.size == @copies.size

  claim if not (old self).is_verified() { @progress == :verified(verified) }

  if not @is_verified() { @progress = :verified(verified) }
}
