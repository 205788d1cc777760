import runtime
import system { FakeDisk }
import server/saved_state
import server/saved_state_disk
import ./helpers { parse_submissions }

with Fs, Disk, FileInfo, FileControl = FakeDisk.new()

test "a report that doesn't get its turn is refused after a minute" {
  with saved_state.Store = saved_state_disk.open_in(database, "data"), Reports = Semaphore(1) {
    began = Clock.monotonic()
    semaphore.with_permit(Reports, () => { expect worst_blockers(1) fails :busy })
    expect 60s <= Clock.monotonic() - began < 61s
    expect worst_blockers(1) == []
  }
}

test "when the store refuses additions, it still takes a withdrawal" {
  with saved_state.Store = saved_state_disk.open_in(database, "data") {
    _ = delivery.submit(parse_submissions(["MOVE c p:1@b"]))
    runtime.simulate_memory_shortage(true)
    withdraw("c", 1)
    expect database.state().backlog.pending.size() == 0
  }
}

test "when the store refuses additions, it still takes a write-off" {
  with saved_state.Store = saved_state_disk.open_in(database, "data") {
    _ = delivery.submit(parse_submissions(["MOVE c p:1@b"]))
    runtime.simulate_memory_shortage(true)
    expect delivery.submit(parse_submissions(["WRITEOFF b"])) == [:accepted(:written_off)]
    expect database.state().backlog.pending.size() == 0
  }
}
