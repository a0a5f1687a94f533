// A scratch spoils neighboring blocks, so these guesses take each run whole from one of its
// senders. A run is a longest stretch of blocks whose senders disagree, and divide in the same way.
import ./piece { Combination, Piece }
import ./versions { is_among, Version }

// Senders who agree throughout a run. `ranks` says which of each block's versions is theirs.
data Side { ranks: List<Size>, votes: Size, spoiled: Size }

// The side with the most votes comes first, and the cleanest sender breaks a tie.
pub type Run { start: Size, sides: List<Side> }

// By how many votes the first side wins an average block.
fn Run.lead(self) -> Int { (@sides[0].votes - @sides[1].votes) / @sides[0].ranks.size }

// Each sender may have only one of a block's versions, and only one version may have no senders.
// The closest votes come first.
pub fn runs_in(blocks: [List<Version>]) -> List<Run> {
  claim terminates

  var runs = List<Run>(), start: Size = 0
  for stretch in blocks.chunks_by(versions => division_of(versions)) {
    if stretch[0].size > 1 {
      sides = stretch[0].map(version => side_of(version, stretch))
      runs.push(Run { start, sides: sides.sorted_by(side => (-side.votes, side.spoiled)) })
    }

    start += stretch.size
  }

  runs.sorted_by(run => run.lead())
}

// Who agrees with whom, whatever they sent and in whatever order it came.
fn division_of(versions: [Version]) -> List<List<Text>> {
  versions.map(version => version.senders.sorted()).sorted()
}

fn side_of(first: Version, stretch: [List<Version>]) -> Side {
  sender = first.senders.min()
  var ranks = List<Size>(), votes: Size = 0
  for versions in stretch {
    rank = versions.find_where(version => version.senders.min() == sender)
      else panic("a run's blocks have the same senders")
    ranks.push(rank)
    votes += versions[rank].votes()
  }

  Side { ranks, votes, spoiled: first.spoiled }
}

// Returns a choice of sides that hasn't failed. It starts from each run's first side, and tries
// fewer changes before more.
pub fn next_choice(piece: Piece, blocks: [List<Version>], runs: [Run]) -> Combination? {
  claim terminates
  claim if result is some(combination) {
    not piece.has_failed(combination) and is_among(combination, blocks)
  }

  var ranks = List<Size>.filled(blocks.size, 0)
  for run in runs { take_side(edit ranks, run.start, run.sides[0]) }
  for changes in 0..=runs.size {
    if with_other_sides(piece, blocks, ranks, runs, changes) is some(combination) {
      return combination
    }
  }

  none
}

// Looks among the combinations that differ from `ranks` in exactly `changes` of the runs.
fn with_other_sides(
  piece: Piece,
  blocks: [List<Version>],
  ranks: [Size],
  runs: [Run],
  changes: Size,
) -> Combination? {
  claim terminates
  claim if result is some(combination) {
    not piece.has_failed(combination) and is_among(combination, blocks)
  }

  if changes == 0 {
    combination = combination_at(blocks, ranks)
    return if piece.has_failed(combination) { none } else { combination }
  }

  for at, run in runs {
    var changed = copy ranks
    for side in run.sides[1..] {
      take_side(edit changed, run.start, side)

      // allow(deep-input): a depth of n is reached only once 2^n - 1 combinations have failed.
      found = with_other_sides(piece, blocks, changed, runs[at + 1..], changes - 1)
      if found is not none { return found }
    }
  }

  none
}

// How many ways of taking a side in each run haven't failed yet.
pub fn untried_count(piece: Piece, blocks: [List<Version>], runs: [Run]) -> Size {
  untried_from(piece, blocks, List.filled(blocks.size, 0), runs)
}

// `ranks` has the sides that were taken in the runs before these.
fn untried_from(piece: Piece, blocks: [List<Version>], ranks: [Size], runs: [Run]) -> Size {
  claim terminates

  run = runs.first() else return if piece.has_failed(combination_at(blocks, ranks)) { 0 } else { 1 }
  var changed = copy ranks, count: Size = 0
  for side in run.sides {
    take_side(edit changed, run.start, side)

    // allow(deep-input): runs are only counted once 2^n tries have failed, for n runs.
    count += untried_from(piece, blocks, changed, runs[1..])
  }

  count
}

fn combination_at(blocks: [List<Version>], ranks: [Size]) -> Combination {
  List.filled_by(blocks.size, position => blocks[position][ranks[position]].digest)
}

fn take_side(edit ranks: List<Size>, start: Size, side: Side) {
  for offset, rank in side.ranks { ranks[start + offset] = rank }
}
