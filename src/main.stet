// parcel-queue --listen HOST:PORT [--data DIR]
//
// Holds parcel and container scans until their causes have been delivered, and writes a feed of
// events for tracking consumers. README.md lists the commands.
import cli
import net
import semaphore { Semaphore }
import system
import tasks
import server/listener
import server/saved_state
import server/saved_state_disk
import ./backlog
import ./consumers
import ./delivery
import ./protocol
import ./state { database }
import ./talk

// The store's rules let any write move a consumer on or drop a scan, so there are no others.
claim never uses saved_state.Database.change except [
  delivery.advance,
  talk.acknowledge,
  talk.withdraw,
]

// A consumer only moves when a client's line asks for that consumer and that position.
claim before state.State.acknowledge(_, consumer, position) inside talk.respond {
  protocol.parse returned :acknowledge(consumer, position)
}

claim never uses consumers.Consumers.acknowledge except [state.State.acknowledge]

// A pending scan is only dropped when a client's line asks for that version of it.
claim before state.State.withdraw(_, id, version) inside talk.respond {
  protocol.parse returned :withdraw(id, version)
}

claim never uses backlog.Backlog.remove except [state.State.withdraw, state.State.advance]

// An id is only written off when a client's line asks for that, with that note.
claim before delivery.submit(submissions) inside talk.respond {
  every submission in submissions {
    if submission is :write_off(request) { protocol.parse returned :write_off(request) }
  }
}

data Options is cli.Cli {
  listen: net.Address,  // where depots and consumers connect
  data: cli.File?,      // the folder that holds the queue (data by default)
}

fn serve(address: net.Address) {
  has_listened = listener.serve(
    address.host,
    address.port,
    talk.options,
    port => Console.line("listening on {address.line_with_port(port)}"),
    connection => talk.handle_connection(edit connection),
    talk.send_goodbye,
    background: delivery.finish_leftovers,
  )
  if not has_listened { tasks.quit(1) }
}

// The exit code is 2 for a bad option, 3 if the data is in use, 4 if it's damaged, and 1 for any
// other failure.
fn main() {
  system.private_file_modes()  // so that this machine's other users can't read what it saves
  options = cli.read<Options>("parcel-queue")
  data: Path = options.data?.path() else "data"
  with saved_state.Store = saved_state_disk.open_in(database, data), talk.Reports = Semaphore(1) {
    database.upkeep().run(() => serve(options.listen))
  }
}
