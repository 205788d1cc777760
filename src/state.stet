// The stored data, and the rules that every change to it has to follow.
import server/saved_state
import server/store
import ./rejection { Rejection }
import ./scan { Scan, ScanId, Upload }

pub type State { held: store.Table<ScanId, Scan> = store.Table() }

pub State is store.Tables

pub const database = saved_state.Database<State>.new()

pub State is saved_state.Stored {
  fn rules(_before: State, _after: State, edit _tx: saved_state.Tx) {}
}

// Sending the same scan again changes nothing, so a depot can always retry.
pub fn State.accept(edit self, upload: Upload) {
  if @held.get(upload.id) is some(known) {
    if known != upload.scan { fail Rejection.conflict }
    return
  }

  @held.insert(upload.id, upload.scan)
}
