// A TCP server for Out of the Bucket, which players reach with any line-by-line client.
import cli
import net
import tasks
import server/listener
import ./room { Pace }
import ./session
import ./state { Shared }
import ./timer

type PhaseLength = Duration where it > 0s, "has to be more than zero"

// Hosts games of Out of the Bucket.
data Options is cli.Cli {
  listen: net.Address,             // where players connect
  ready_time: PhaseLength = 1m,    // how long three ready players wait for the rest of the room
  bargain_time: PhaseLength = 3m,  // the longest that a round of bargaining lasts
  order_time: PhaseLength = 2m,    // how long players have to give their orders
}

// The exit code is 2 for a bad option, and 1 for any other failure.
fn main() {
  options = cli.read<Options>("bucket")
  pace = Pace {
    ready_time: options.ready_time,
    bargain_time: options.bargain_time,
    order_time: options.order_time,
  }

  with Shared = state.new(pace) {
    has_listened = listener.serve(
      options.listen.host,
      options.listen.port,
      session.options,
      port => Console.line("listening on {options.listen.line_with_port(port)}"),
      connection => session.handle_connection(edit connection),
      session.send_goodbye,
      background: timer.run,
    )
    if not has_listened { tasks.quit(1) }
  }
}
