// The one task that tries combinations. It saves how each try ended before it chooses the next, so
// no two tries can be of the same combination.
import codec
import cores
import tasks
import server/rules
import server/store
import ./piece { Combination, Piece }
import ./search
import ./state { database, Outcome }
import ./trial

// How many combinations of a piece may fail before it has to wait for another copy.
pub type TryLimit = Int where 1 <= it <= 1_000

const retry_delay = 1s
const save_timeout = 3s

// Runs until it's canceled.
pub fn run(max_tries: TryLimit) {
  while not tasks.is_canceled() {
    take_turn(max_tries) catch e {
      if tasks.sleep(retry_delay) is :woke { Log.line("can't read a piece to check it: {e}") }
    }
  }
}

fn take_turn(max_tries: TryLimit) {
  number = database.state().next_to_try(max_tries) else {
    news = database.watch(state => state.next_to_try(max_tries) is not none)
    _ = news.key.wait_until(forever, () => news.is_due())
    return
  }

  outcome = try_next(number, database.state().piece(number)) else return
  save(number, outcome)
}

// Returns none if it's canceled first.
fn try_next(number: Size, current: Piece) -> Outcome? {
  reputations = database.state().reputations(current)
  chosen = try cores.compute(() => search.next_combination(current, reputations))
  combination = chosen else return :exhausted(current.copy_count())
  try_combination(number, current, combination)
}

fn try_combination(number: Size, current: Piece, combination: Combination) -> Outcome? {
  require not current.has_failed(combination)

  blocks = store.read_state(database.state(), state => state.assemble(number, combination))
  result = try cores.compute(() => trial.verify(current.checksum, blocks))
  label = codec.hex(piece.fingerprint(combination)[..6])
  if result is some(verified) {
    Log.line("piece {number}: combination {label} passed")
    return :passed(verified)
  }

  Log.line("piece {number}: combination {label} failed")
  :failed(combination, current.copy_count())
}

// Giving up would mean trying that combination again, so this keeps on until a shutdown. It does no
// harm to save an outcome twice.
fn save(number: Size, outcome: Outcome) {
  while not save_once(number, outcome) and tasks.sleep(retry_delay) is :woke {}
}

fn save_once(number: Size, outcome: Outcome) -> Bool {
  tasks.uncanceled(save_timeout, () => {
    database.change(rules.no_caller(), (state, tx) => {
      tx.allow_when_full()
      state.record(number, outcome)
    })
  }) catch e {
    Log.line("can't save a try of piece {number}: {e}")
    return false
  }

  true
}
