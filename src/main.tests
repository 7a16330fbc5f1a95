// Scenarios run the real main on a simulated network and clock. This file has their helpers, and
// the scenarios about the process and its lines. The other subjects are in scenarios/.
import tasks
import server/scenarios { checkpoint, send_sigterm, wait, write_bytes }
import ./helpers { key_notice, rejoin_line }

pub const trio = ["ann", "bob", "cy"]

// Options that aren't given keep the server's own defaults.
pub fn with_server(options: Str = "", scenario: fn()) {
  scenarios.run(main, settings: "--listen 127.0.0.1:8090 {options}".words().list(), scenario)
}

pub const short_phases = "--bargain-time 5s --order-time 5s"

// Sends a line on the named connection, which stays open, and returns all that it has yet to read.
pub fn send(connection: Str, line: Str) -> Text {
  write_bytes(connection, "{line}\n", 1s).bytes().utf8_lossy()
}

// Like `send`, but it reads on until this text has arrived, or the connection is closed.
pub fn send_until(connection: Str, line: Str, text: Str) -> Text {
  scenarios
    .write_bytes_until(connection, "{line}\n", 1m, reply => reply.bytes().contains(text))
    .bytes()
    .utf8_lossy()
}

pub fn receive(connection: Str) -> Text { write_bytes(connection, "", 200ms).bytes().utf8_lossy() }

pub fn receive_for(connection: Str, time: Duration) -> Text {
  scenarios.write_bytes_until(connection, "", time, _ => false).bytes().utf8_lossy()
}

// Has the three players send a line at once, and returns what one sees from the next heading on.
pub fn all_send(line: Str) -> Text {
  replies = tasks.map(trio, name => send(name, line) + receive(name))
  replies[0].cut_text("== ").1 else ""
}

// Joins on a connection of the same name, and returns the line that gives the seat back.
pub fn join_with_key(name: Str) -> Text { rejoin_line(send_until(name, "join {name}", key_notice)) }

// Starts a game in the default room, and returns the players' names in order of seat. Each has a
// connection of the same name, with nothing left to read.
pub fn start_game() -> (Text, Text, Text) {
  for name in trio { _ = send(name, "join {name}") }
  screen = all_send("ready")
  seated = trio.sorted_by(name => screen.find_bytes(" {name}") else panic("a player has no seat"))
  (seated[0], seated[1], seated[2])
}

// Starts a game, and returns the line that gives ann her seat back.
pub fn start_game_with_key() -> Text {
  rejoin = join_with_key("ann")
  _ = start_game()
  rejoin
}

test "a phase has to have some length" with scenarios {
  scenarios.run(main, autostart: false, () => {
    ended = scenarios.run_command("--listen 127.0.0.1:8090 --order-time 0s")
    expect ended.exit_code == 2 and ended.stdout == ""
    expect ended.stderr == "error: --order-time: has to be more than zero\n"
  })
}

test "a shutdown tells the players, and doesn't wait for them" with scenarios {
  with_server(() => {
    _ = send("ann", "join ann")
    since = checkpoint()
    send_sigterm()
    expect since.exit_codes() == [0]
    expect checkpoint().at - since.at < 1000
    expect receive("ann") == "! The server is shutting down.\n"
  })
}

test "help and the rules can be read before joining" with scenarios {
  with_server(() => {
    expect send("ann", "hello").ends_with("! That isn't a command. For a list, type: help\n")
    expect send("ann", "help").starts_with("== Commands ==\n")
    rules = send("ann", "rules")
    expect rules.starts_with("== Rules ==\n")
    expect rules.contains("neighbors are judged by where the crabs stood when the turn began")
  })
}

test "help, the rules and the bargaining prompt tell of plans and deals" with scenarios {
  with_server(() => {
    _ = start_game()
    help = send("ann", "help")
    prompt = send("ann", "look").cut_text("BARGAIN (").1 else panic("there's no prompt")
    for word in ["try", "offer", "accept", "decline", "deals"] {
      expect help.contains("\n  {word} ") and prompt.contains(word)
    }

    rules = send("ann", "rules")
    expect rules.contains("A deal binds nobody") and rules.contains("each player's RECORD")
  })
}

test "a question mark gets just what help does" with scenarios {
  with_server(() => {
    _ = send("ann", "join ann")
    help = send("ann", "help")
    expect help.starts_with("== Commands ==\n") and send("ann", "?") == help
  })
}

test "a mistake is explained, and the connection stays open" with scenarios {
  with_server(() => {
    _ = receive("ann")
    expect send("ann", "join") == "! Type it like this: join NAME [ROOM]\n"
    expect send("ann", "join a:b") == "! A name is up to 16 letters (a to z) and digits.\n"
    expect send("ann", "  ") == ""
    expect send("ann", "join ann").contains("ann joined.")
    expect send("ann", "join bob") == "! You're already in a room.\n"
  })
}

test "a line that's too long costs a stranger the connection, but not a player" with scenarios {
  with_server(() => {
    _ = send("ann", "join ann")
    expect send("ann", "say {"x".repeat(5000)}\nsay hi") == "! That line is too long.\n[ann] hi\n"
    expect write_bytes("stranger", "{"x".repeat(5000)}\njoin bob\n", 1s).is_closed()
    expect receive("ann") == ""
  })
}

test "a member who stalls in the middle of a line is dropped after a minute" with scenarios {
  with_server(() => {
    for name in ["ann", "bob"] { _ = send(name, "join {name}") }
    _ = write_bytes("ann", "say hel", 200ms)
    wait(55s)
    expect send("bob", "look") == "In the room: ann, bob.\n"
    expect receive_for("bob", 10s) == "ann left.\n"
  })
}
