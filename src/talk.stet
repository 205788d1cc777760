// Handles one connection. A write gets its reply only once it's on disk, and a read sees only
// what's on disk.
import cores
import error
import net
import semaphore { Semaphore }
import tasks
import server/listener
import server/rules
import server/store
import ./blockers { Blocker }
import ./consumers { Consumer }
import ./delivery
import ./memory
import ./protocol
import ./rejection { Rejection }
import ./replies
import ./scan { ScanId, Submission, Upload }
import ./state { database }

const max_line_size = 4_096
const max_batch_size = 1_000
const report_time_limit = 60s

// A report on missing scans takes memory in proportion to the backlog, so they take turns.
pub shared port Reports = Semaphore

pub const options: listener.Options = listener.Options {
  idle_timeout: 5m,
  request_read_timeout: 30s,
  shutdown_timeout: 4s,
  files_per_connection: 0,
  memory_per_connection: 1 << 20,  // A page of the feed can take most of this.
}

pub fn handle_connection(edit connection: listener.Connection) {
  loop {
    connection.mark_idle()  // A shutdown doesn't wait for a connection that is between requests.
    line = connection.read_line(max_line_size)
    reply = respond(edit connection, line) catch e {
      match e {
        listener.EndReason(reason) => fail reason

        // The client may be speaking another protocol, so its later lines mustn't run as commands.
        Rejection(:unknown) => return connection.send("ERR unknown\n")
        Rejection(reason) => replies.rejection(reason)
        error.Error(failure) => {
          Log.line("the store failed: {failure}")
          return connection.send("ERR down\n")
        }
        tasks.StopReport(_) => return connection.send("ERR down\n")  // The runtime logs why.
      }
    }

    connection.send(reply)
  }
}

// Each write runs in a task of its own, so that running out of memory ends only that task.
fn respond(edit connection: listener.Connection, line: [u8]) -> Text {
  match protocol.parse(line) {
    :upload(first) => {
      var batch: List<Submission> = [:upload(first)]
      batch_size = min(max_batch_size, memory.steps_that_fit())
      while batch.size < batch_size { batch.push(:upload(take_upload(edit connection) else break)) }

      submit(batch)
    }
    :write_off(request) => submit([:write_off(request)])
    :read_feed(consumer, limit, wait) => {
      wait_for_unread(edit connection, consumer, wait)
      build_listing(
        () => replies.entries(
          store.read_state(database.state(), state => state.unread(consumer, limit))
        )
      )
    }
    :acknowledge(consumer, position) =>
      tasks.isolated(() => "OK {acknowledge(consumer, position)}\n")
    :status(id) => replies.status(store.read_state(database.state(), state => state.status(id)))
    :list_aside(limit, after) =>
      build_listing(() => replies.set_aside(database.state().backlog.set_aside(after, limit)))
    :list_waiting(id, limit, after) =>
      build_listing(() => replies.uploads(database.state().backlog.waiting_for(id, after, limit)))
    :list_late(limit, after) => build_listing(
      () => replies.uploads(
        store.read_state(database.state(), state => state.late_scans(after, limit))
      )
    )
    :list_missing(limit) => {
      connection.flush()  // Earlier replies shouldn't wait for this one.
      build_listing(() => replies.blockers(worst_blockers(limit)))
    }
    :list_awaited(limit, after) => build_listing(() => replies.ids(missing_ids(after, limit)))
    :withdraw(id, version) => {
      tasks.isolated(() => withdraw(id, version))
      "OK\n"
    }
  }
}

fn submit(batch: [Submission]) -> Text {
  tasks.isolated(() => delivery.submit(batch).map(it => replies.receipt(it)).join(""))
}

fn acknowledge(consumer: Consumer, position: Size) -> Size {
  database.change(rules.no_caller(), (state, tx) => {
    tx.allow_when_full()  // There's a limit on the number of consumers.
    state.acknowledge(consumer, position)
  })
}

fn withdraw(id: ScanId, version: Int) {
  database.change(rules.no_caller(), (state, tx) => {
    tx.allow_when_full()  // It adds rows on disk, but it's how an operator makes room.
    state.withdraw(id, version)
  })
}

// A listing may need more memory than is left. That ends only the listing, and not its connection.
fn build_listing<E: Copy>(build: concurrent fn() -> Text fails E) -> Text {
  tasks.isolated(() => build()) catch tasks.StopReport(report) {
    if report.reason is :panic { panic("a listing panicked") }
    fail Rejection.busy
  }
}

// Takes the next line if it has already arrived and is a valid scan, so that a depot's scans can
// share a write to the disk. Any other line is left to be read as usual.
fn take_upload(edit connection: listener.Connection) -> Upload? {
  end = try connection.buffered().find('\n')
  if end > max_line_size { return none }
  line = connection.buffered()[..end]
  request = protocol.parse(line.strip_suffix("\r") else line) catch _ { return none }
  :upload(upload) = request else return none
  connection.skip(end + 1)
  upload
}

// Returns once the consumer has something to read, its time is up or the server is stopping.
fn wait_for_unread(edit connection: listener.Connection, consumer: Consumer, wait: Duration) {
  deadline = Clock.monotonic() + wait
  while not database.state().has_unread(consumer) and not listener.is_draining() {
    time_left = deadline - Clock.monotonic()
    if time_left <= 0s { return }
    connection.flush()
    news = database.watch(state => state.has_unread(consumer))

    // A shutdown doesn't end this wait, so each one is short.
    _ = connection.wait_for(news.key, min(time_left, 1s), () => news.is_due())
  }
}

// Other clients are served while this runs.
fn worst_blockers(limit: Size) -> List<Blocker> {
  found = tasks.limit_waits(report_time_limit, () => semaphore.with_permit(Reports, () => {
    state = database.state()
    cores.compute(() => state.worst_blockers(limit))
  })) catch _ {
    none
  }

  found else fail Rejection.busy
}

// Other clients are served while this runs too. It takes little memory, so it needn't wait its
// turn.
fn missing_ids(after: ScanId?, limit: Size) -> List<ScanId> {
  state = database.state()
  cores.compute(() => state.backlog.missing_ids(after, limit)) else fail Rejection.busy
}

// The listener calls this whenever a connection ends, unless handle_connection returned normally.
pub fn send_goodbye(socket: net.Conn, reason: listener.EndReason) {
  match reason {
    :full => _ = Net.write(socket, "ERR busy\n")
    :too_long => _ = Net.write(socket, "ERR long\n")
    :draining | :idle | :stopped(_) | :closed | :aborted => {}
  }
}
