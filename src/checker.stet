// The one task that tries combinations. It saves how each try ended before it chooses the next, so
// no two tries can be of the same combination.
import codec
import cores
import tasks
import server/rules
import server/saved_state
import server/store
import ./manifest { Digest }
import ./piece { Piece }
import ./search { Guess }
import ./state { database, Outcome, State }
import ./trial { Verified }

// How many combinations of a piece may fail before it has to wait for another copy.
pub type TryLimit = Int where 1 <= it <= 1_000

const retry_delay = 1s
const save_timeout = 3s

// Runs until it's canceled.
pub fn run(max_tries: TryLimit) {
  // A piece is only tried while it has tries left, and never with a combination that has failed.
  claim before try_combination(_, current, guess) {
    current.has_tries_left(max_tries) and not current.has_failed(guess.combination)
  }

  claim never uses trial.verify except [try_combination]

  while not tasks.is_canceled() {
    take_turn(max_tries) catch e {
      if wait_to_retry() { Log.line("can't read a piece to check it: {e}") }
    }
  }
}

// Returns false at a shutdown.
fn wait_to_retry() -> Bool { tasks.sleep(retry_delay) is :woke }

fn take_turn(max_tries: TryLimit) {
  // A turn makes one try at most, of the piece as it finds it saved, and then saves how that ended.
  claim trial.verify.calls.size <= 1
  claim before try_combination(number, current, _) {
    any saved_state.Database<State>.state returned saved {
      saved.pieces.row(number) is some(piece) and identical(piece, current)
    }
  }

  claim after try_combination(number, _, _) returned some(outcome) { save(number, outcome) called }

  (number, current) = due_piece(max_tries) else {
    news = database.watch(state => state.next_to_try(max_tries) is not none)
    _ = news.key.wait_until(forever, () => news.is_due())
    return
  }

  outcome = try_next(number, current, max_tries) else return
  save(number, outcome)
}

fn due_piece(max_tries: TryLimit) -> (Size, Piece)? {
  saved = database.state()
  number = try saved.next_to_try(max_tries)
  (number, saved.piece(number))
}

// Returns none if it's canceled first.
fn try_next(number: Size, current: Piece, max_tries: TryLimit) -> Outcome? {
  // A search only ends early once every combination of the copies that it saw has failed.
  claim if succeeds and result is some(:exhausted(stamp)) {
    search.has_all_failed(current) and stamp.copy_count == current.copy_count()
  }

  // Runs get at most half of the tries, but for a mix that's overdue.
  claim before try_combination(_, _, guess) { search.keeps_to_share(current, guess, max_tries) }

  reputations = database.state().reputations(current)
  chosen = try cores.compute(() => search.next_guess(current, reputations, max_tries))

  // This carries the search's claims back from the helper thread.
  prove if chosen is some(found) {
    search.keeps_to_share(current, found, max_tries)
  } else {
    search.has_all_failed(current)
  }

  guess = chosen else return :exhausted(current.stamp())
  try_combination(number, current, guess)
}

fn try_combination(number: Size, current: Piece, guess: Guess) -> Outcome? {
  require not current.has_failed(guess.combination)

  // The outcome is that of this combination's own bytes, against this piece's checksum.
  claim before trial.verify(checksum, blocks) {
    checksum == current.checksum and State.assemble(_, number, guess.combination) returned blocks
  }

  claim if succeeds and result is some(outcome) {
    match outcome {
      :passed(verified) => trial.verify returned some(verified)
      :failed(tried, stamp) =>
        trial.verify returned none and tried == guess and stamp == current.stamp()
      :exhausted(_) => false
    }
  }

  // A verdict that has come back is never dropped, or that try would be made again.
  claim if verify_on_helper returned some(_) { succeeds and result is not none }

  blocks = store.read_state(database.state(), state => state.assemble(number, guess.combination))
  verdict = try verify_on_helper(current.checksum, blocks)
  label = codec.hex(piece.fingerprint(guess.combination)[..6])
  if verdict is some(verified) {
    Log.line("piece {number}: combination {label} passed")
    return :passed(verified)
  }

  Log.line("piece {number}: combination {label} failed")
  :failed(guess, current.stamp())
}

// Returns none if it's canceled before the helper thread's verdict has come back.
fn verify_on_helper(checksum: Digest, blocks: [List<u8>]) -> (Verified?)? {
  claim if result is some(verdict) { trial.verify returned verdict }

  cores.compute(() => trial.verify(checksum, blocks))
}

// Giving up would mean trying that combination again, so this keeps on until a shutdown. It does no
// harm to save an outcome twice.
fn save(number: Size, outcome: Outcome) {
  claim save_once(number, outcome) returned true or last wait_to_retry returned false

  while not save_once(number, outcome) and wait_to_retry() {}
}

fn save_once(number: Size, outcome: Outcome) -> Bool {
  claim if result {
    State.record(_, number, outcome) returned _
      and saved_state.Database<State>.change<()> returned _
  }

  tasks.uncanceled(save_timeout, () => {
    database.change(rules.no_caller(), (state, tx) => {
      tx.allow_when_full()
      state.record(number, outcome)
    })
  }) catch e {
    Log.line("can't save a try of piece {number}: {e}")
    return false
  }

  true
}
