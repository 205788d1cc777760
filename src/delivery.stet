// Makes the changes to the store that move scans along.
import error
import tasks
import server/rules
import ./memory
import ./scan { Submission }
import ./state { Receipt, database }

// Other writers wait for the whole change. A step writes only a few rows, but it may read any
// number, so a change is limited in time as well.
const steps_per_change = 2_000
const time_per_change = 50ms

// Returns a receipt for each submission, once it's on disk. One that finds the queue busy helps
// to finish that work first, so depots can't get ahead of the feed.
pub fn submit(submissions: [Submission]) -> List<Receipt> {
  if memory.is_exhausted() and not submissions.any(it => may_release(it)) {
    fail error.new(507, "memory is full")
  }

  var receipts = List<Receipt>()
  while receipts.size < submissions.size { receipts += advance(submissions[receipts.size..]) }

  receipts
}

// These are always tried, since releasing held scans may be what frees memory. A write-off that
// releases none adds nothing.
fn may_release(submission: Submission) -> Bool {
  match submission {
    :upload(upload) => database.state().backlog.has_waiter(upload.id)
    :write_off(_) => true
  }
}

// Finishes whatever a submission's change left undone, even before a restart. It runs until
// canceled.
pub fn finish_leftovers() {
  while not tasks.is_canceled() {
    advance_when_busy() catch e {
      if tasks.is_canceled() { return }
      Log.line("can't deliver for now: {e}")
      _ = tasks.sleep(1s)
    }
  }
}

fn advance_when_busy() {
  if database.state().is_busy() {
    _ = tasks.isolated(() => advance([]))  // Running out of memory mustn't end the server.
  } else {
    news = database.watch(state => state.is_busy())
    _ = news.key.wait_until(() => news.is_due())
  }
}

fn advance(submissions: [Submission]) -> List<Receipt> {
  steps = min(steps_per_change, memory.steps_that_fit())
  capacity = memory.queue_capacity()
  database.change(
    rules.no_caller(),
    (state, _) => state.advance(submissions, steps, capacity, time_per_change),
  )
}
