// Handles one connection: it runs each line that arrives, and sends what's in the client's outbox.
import net
import rate_limit
import shared_state
import tasks
import server/listener
import ./command
import ./mail { ClientId }
import ./state { Shared, output_signal }

const max_line_size = 1000

// Without this, a player could flood a rival's outbox and get them disconnected.
const line_rate = rate_limit.BucketLimit { n: 10, per: 1s, burst: 30 }

pub const options: listener.Options = listener.Options {
  idle_timeout: 1h,  // Players may wait a long time for their friends.
  read_timeout: 1m,
  shutdown_timeout: 4s,
  files_per_connection: 0,
  memory_per_connection: 160 << 10,  // A full outbox, and another that's being sent.
  limits: tasks.Limits { cpu: :per_slice(10s), memory: 8 << 20 },
}

// However a connection ends, even in a panic, its Session is dropped.
unique type Session { client: ClientId } cleanup disconnect(client)

fn disconnect(client: ClientId) {
  shared_state.change(Shared, (state, tx) => state.disconnect(edit tx, client))
}

pub fn handle_connection(edit connection: listener.Connection) {
  client = shared_state.change(Shared, (state, tx) => state.connect(edit tx))
  session = Session { client }
  var allowance = rate_limit.Bucket.full(line_rate, Clock.monotonic())
  loop {
    outbox = shared_state.change(Shared, (state, _) => state.take_outbox(session.client))
    connection.send(outbox.text)
    if outbox.is_last { return }

    connection.mark_idle()
    line = connection.read_line_or(
      max_line_size,
      output_signal(client),
      () => shared_state.read(Shared, state => state.has_output(client)),
    ) else continue

    wait_for_allowance(edit connection, edit allowance)
    run_line(client, line) catch refusal {
      shared_state.change(Shared, (state, tx) => state.send(edit tx, client, "! {refusal.reason}"))
    }
  }
}

fn wait_for_allowance(edit connection: listener.Connection, edit allowance: rate_limit.Bucket) {
  while allowance.try_take(line_rate, Clock.monotonic()) is :wait(delay) {
    connection.flush()
    if tasks.sleep(delay) is not :woke { fail listener.EndReason.draining }
  }
}

fn run_line(client: ClientId, line: [u8]) {
  parsed = command.parse(line) else return
  shared_state.change(Shared, (state, tx) => state.run(edit tx, client, parsed))
}

// The listener calls this whenever a connection ends, unless handle_connection returned normally.
pub fn send_goodbye(socket: net.Conn, reason: listener.EndReason) {
  match reason {
    :full => _ = Net.write(socket, "! The server is full. Try later.\n")
    :draining => _ = Net.write(socket, "! The server is shutting down.\n")
    :idle => _ = Net.write(socket, "! You've been silent for too long.\n")
    :too_long => _ = Net.write(socket, "! That line is too long.\n")
    :stopped(_) | :closed | :aborted => {}
  }
}
