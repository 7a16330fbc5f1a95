// Handles one connection: it runs each line that arrives, and sends what's in the client's outbox.
import net
import shared_state
import tasks
import server/listener
import ./command { Command }
import ./mail { ClientId }
import ./pacing { Throttle, TooSoon, max_line_size, max_outbox_size }
import ./refusal { Refusal }
import ./state { Shared, output_signal }

pub const options: listener.Options = listener.Options {
  idle_timeout: 1h,  // Players may wait a long time for their friends.
  read_timeout: 1m,
  shutdown_timeout: 4s,
  files_per_connection: 0,
  // A full outbox, another that's being sent, and the connection itself.
  memory_per_connection: 2 * max_outbox_size + (32 << 10),
  limits: tasks.Limits { cpu: :per_slice(10s), memory: 8 << 20 },
}

// However a connection ends, even in a panic, its Session is dropped.
unique type Session { client: ClientId } cleanup disconnect(client)

fn disconnect(client: ClientId) {
  shared_state.change(Shared, (state, tx) => state.disconnect(edit tx, client))
}

pub fn handle_connection(edit connection: listener.Connection) {
  client = shared_state.change(Shared, (state, tx) => state.connect(edit tx))
  session = Session { client }
  converse(edit connection, session.client) catch Dismissed(_) {}
}

// A line waits for its connection's throttle, and then for its seat's allowance.
fn converse(edit connection: listener.Connection, client: ClientId) {
  var throttle = Throttle(Clock.monotonic())
  loop {
    catch_up(edit connection, client)
    input = read_input(edit connection, client) else continue
    while throttle.admit(Clock.monotonic()) is :wait(delay) {
      pause(edit connection, client, delay)
    }

    run_input(edit connection, client, input) catch Refusal { reason } {
      shared_state.change(Shared, (state, tx) => state.send(edit tx, client, "! {reason}"))
    }
  }
}

// The client has been sent its last message.
data Dismissed {}

fn send_outbox(edit connection: listener.Connection, client: ClientId) {
  outbox = shared_state.change(Shared, (state, _) => state.take_outbox(client))
  connection.send(outbox.text)
  if outbox.is_last { fail Dismissed {} }
}

// The outbox refills with talk while a slow reader takes it. If the client's next line ran on top
// of that backlog, a long reply could overflow the outbox, and get the client disconnected.
fn catch_up(edit connection: listener.Connection, client: ClientId) {
  send_outbox(edit connection, client)
  while shared_state.read(Shared, state => state.is_behind(client)) {
    send_outbox(edit connection, client)
  }
}

fn has_output(client: ClientId) -> Bool {
  shared_state.read(Shared, state => state.has_output(client))
}

type Input = line(List<u8>) | too_long

// Returns none if there's something to send first.
fn read_input(edit connection: listener.Connection, client: ClientId) -> Input? {
  connection.idle_timeout = idle_timeout(client)
  connection.mark_idle()
  line = connection.read_line_or(
    max_line_size,
    output_signal(client),
    () => has_output(client),
  ) catch :too_long {
    // A stranger may be speaking some other protocol, but a player has only pasted too much.
    if not shared_state.read(Shared, state => state.is_in_room(client)) {
      fail listener.EndReason.too_long
    }

    connection.skip_line()
    return :too_long
  }

  :line(try line)
}

// A game and the wait for it have time limits of their own, and a player may sit them all out.
fn idle_timeout(client: ClientId) -> Duration {
  is_counted_on = shared_state.read(Shared, state => state.is_counted_on(client))
  if is_counted_on { forever } else { options.idle_timeout }
}

fn run_input(edit connection: listener.Connection, client: ClientId, input: Input) {
  :line(line) = input else fail Refusal("That line is too long.")
  if command.parse(line) is some(parsed) { run_within_allowance(edit connection, client, parsed) }
}

// If the seat's allowance is still spent after a wait, another connection has taken its turn.
// Waiting again would let a crowd of them keep the server busy.
fn run_within_allowance(edit connection: listener.Connection, client: ClientId, parsed: Command) {
  run_command(client, parsed) catch TooSoon { delay } {
    pause(edit connection, client, delay)
    run_command(client, parsed) catch TooSoon(_) { fail Refusal("That room is busy. Try again.") }
  }
}

fn run_command(client: ClientId, parsed: Command) {
  shared_state.change(Shared, (state, tx) => state.run(edit tx, client, parsed))
}

// Only the client's own line waits. Whatever the others send it meanwhile goes at once.
fn pause(edit connection: listener.Connection, client: ClientId, delay: Duration) {
  deadline = Clock.monotonic() + delay
  while Clock.monotonic() < deadline {
    send_outbox(edit connection, client)
    connection.flush()
    connection.mark_idle()  // Otherwise a shutdown would reset the connection, with no goodbye.
    _ = output_signal(client).wait_until(deadline - Clock.monotonic(), () => has_output(client))
    if tasks.is_canceled() { fail listener.EndReason.draining }
  }
}

// The listener calls this whenever a connection ends, unless handle_connection returned normally.
pub fn send_goodbye(socket: net.Conn, reason: listener.EndReason) {
  match reason {
    :full => _ = Net.write(socket, "! The server is full. Try later.\n")
    :draining => _ = Net.write(socket, "! The server is shutting down.\n")
    :idle => _ = Net.write(socket, "! You've been silent for too long.\n")
    :too_long => _ = Net.write(socket, "! That line is too long.\n")
    :stopped(_) | :closed | :aborted => {}
  }
}
