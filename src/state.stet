// The saved data, and the rules that every change to it has to follow.
import server/saved_state
import server/store
import ./manifest { Digest, Manifest }

pub type State {
  release: Digest? = none,  // the identity of the manifest that all the rest is about
}

pub State is store.Tables

pub const database = saved_state.Database<State>.new()

pub State is saved_state.Stored {
  fn rules(before: State, after: State, edit tx: saved_state.Tx) {
    is_same_release = before.release is none or after.release == before.release
    tx.guard_rule("the data stays with one release", is_same_release)
  }
}

// Ties new data to this manifest. Returns false if the data is about a different one.
pub fn State.adopt(edit self, manifest: Manifest) -> Bool {
  if @release is some(identity) { return identity == manifest.identity() }
  @release = manifest.identity()
  true
}
