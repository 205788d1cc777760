// The exit codes of a server that can't start.
import server/scenarios { run_command }
import ./client { send, with_server }

with scenarios

test "a second server that can't start says why by its exit code, and the first carries on" {
  with_server(() => {
    expect send("depot", "MOVE a p:1@x") == "OK held x"
    expect run_command("--listen 127.0.0.1:8091").exit_code == 3
    expect run_command("").exit_code == 2
    expect run_command("--listen 127.0.0.1:8090 --data other").exit_code == 1
    expect send("depot", "STATUS a") == "OK held x"
  })
}
