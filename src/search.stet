// Chooses which combination of a piece's copies to try next. Tries are limited, so the likeliest
// come first. This file has just the order, and each kind of guess has a file of its own.
import ./majority
import ./pair
import ./piece { Combination, Piece }
import ./reputations { Reputations }
import ./runs
import ./theories
import ./versions { is_combination_of, present_versions, with_replaced }

pub spec fn has_all_failed(piece: Piece) -> Bool {
  every combination: Combination {
    if is_combination_of(piece, combination) { piece.rules_out(combination) }
  }
}

pub data Guess { combination: Combination, is_of_runs: Bool = false }

// Even with this try, runs have had no more than half, unless the promise can't wait for it.
pub spec fn keeps_to_share(piece: Piece, guess: Guess, max_tries: Int) -> Bool {
  not guess.is_of_runs
    or (piece.progress is :searching(tries) and 2 * (tries.on_runs + 1) <= max_tries)
    or pair.overdue_mix(piece) == guess.combination
}

// Returns none if every combination has failed.
pub fn next_guess(piece: Piece, reputations: Reputations, max_tries: Size) -> Guess? {
  require piece.copies.all(block => not block.is_empty())

  // A combination that has already failed is never chosen again.
  claim if result is some(guess) { not piece.has_failed(guess.combination) }
  claim if result is some(guess) { is_combination_of(piece, guess.combination) }
  claim if result is some(guess) { keeps_to_share(piece, guess, max_tries) }

  // It only gives up when there's nothing left to try.
  claim if result is none { has_all_failed(piece) }
  claim terminates

  // This ignores the share for runs, which other guesses may have spent under a lower limit.
  if pair.overdue_mix(piece) is some(combination) { return Guess { combination, is_of_runs: true } }

  blocks = present_versions(piece, reputations, _ => true)
  if theories.next_theory(piece, blocks, reputations) is some(combination) {
    return Guess { combination }
  }

  if piece.progress is :searching(tries) and tries.on_runs < max_tries / 2 {
    at_runs = pair.early_mix(piece, reputations, max_tries)
      else runs.next_choice(piece, blocks, runs.runs_in(blocks))
    if at_runs is some(combination) { return Guess { combination, is_of_runs: true } }
  }

  // A replaced copy may still be the truth. But a real one was taken back by its sender, so
  // unless it's in the pair, it doesn't get any of the tries that the others could use.
  combination = try (majority.next_change(piece, with_replaced(piece, blocks, only_blanks: true))
    else majority.next_change(piece, with_replaced(piece, blocks, only_blanks: false)))
  Guess { combination }
}
