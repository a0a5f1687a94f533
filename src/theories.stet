// The first guesses at a piece, each of which supposes something simple about who is right.
import ./manifest { Digest }
import ./piece { Combination, Piece }
import ./reputations { Reputations }
import ./versions { is_among, senders_of, Version }

// A guess at what's wrong with a piece. Where it says nothing, a block gets its leading version.
// Only a whole piece can take a blank over a real copy.
type Theory =
  | whole(Text)  // This volunteer sent every block, and even its blanks are right.
  | majority
  | reputation      // Those who spoiled other pieces are wrong here too, however many they are.
  | trust(Text)     // All that this volunteer sent is right.
  | distrust(Text)  // Whatever only this volunteer sent is wrong.

fn Theory.choose(self, versions: [Version]) -> Digest {
  claim any version in versions { version.digest == result }

  preferred = match self {
    :whole(name) => versions.find_where(version => version.senders.has(name))
    :majority => none
    :reputation => versions.find_min_by(version => (not version.is_real, version.spoiled))
    :trust(name) => versions.find_where(version => version.is_real and version.senders.has(name))
    :distrust(name) => versions.find_where(
      version => version.is_real and version.senders.any(other => other != name)
    )
  }

  versions[preferred else 0].digest
}

// A volunteer's whole piece comes first, so that no amount of bad copies can crowd out a good one.
fn likeliest_first(piece: Piece, reputations: Reputations) -> List<Theory> {
  cleanest_first = senders_of(piece).sorted_by(sender => reputations.spoiled_by(sender.name))
  var whole = List<Theory>(), partial = List<Theory>()
  for sender in cleanest_first {
    if sender.is_whole {
      whole.push(:whole(sender.name))
    } else {
      partial.push(:trust(sender.name))
    }
  }

  suspects = cleanest_first.reversed().map(sender => Theory.distrust(sender.name))
  whole + [Theory.majority, Theory.reputation] + partial + suspects
}

// Returns the combination of the likeliest theory that hasn't failed.
pub fn next_theory(
  piece: Piece,
  blocks: [List<Version>],
  reputations: Reputations,
) -> Combination? {
  claim terminates
  claim if result is some(combination) {
    not piece.has_failed(combination) and is_among(combination, blocks)
  }

  for theory in likeliest_first(piece, reputations) {
    combination = blocks.map(versions => theory.choose(versions))
    if not piece.has_failed(combination) { return combination }
  }

  none
}
