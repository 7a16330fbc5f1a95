// Scenarios run the real main on a simulated network and clock. This file has their helpers, and
// the scenarios about the process and its lines. The other subjects are in scenarios/.
import tasks
import server/scenarios { checkpoint, send_sigterm, wait, write_bytes }
import ./helpers { key_notice, rejoin_line }

pub const trio = ["ann", "bob", "cy"]

// Options that aren't given keep the server's own defaults.
pub fn with_server(options: Str = "", scenario: fn()) {
  scenarios.run(main, settings: "--listen 127.0.0.1:8090 {options}".words().list(), scenario)
}

pub const short_phases = "--bargain-time 5s --order-time 5s"

// Sends a line on the named connection, which stays open, and returns all that it has yet to read.
pub fn send(connection: Str, line: Str) -> Text {
  write_bytes(connection, "{line}\n", 1s).bytes().utf8_lossy()
}

// Like `send`, but it reads on until this text has arrived, or the connection is closed.
pub fn send_until(connection: Str, line: Str, text: Str) -> Text {
  scenarios
    .write_bytes_until(connection, "{line}\n", 1m, reply => reply.bytes().contains(text))
    .bytes()
    .utf8_lossy()
}

pub fn receive(connection: Str) -> Text { write_bytes(connection, "", 200ms).bytes().utf8_lossy() }

pub fn receive_for(connection: Str, time: Duration) -> Text {
  scenarios.write_bytes_until(connection, "", time, _ => false).bytes().utf8_lossy()
}

// Has the three players send a line at once, and returns what one sees from the next heading on.
pub fn all_send(line: Str) -> Text {
  replies = tasks.map(trio, name => send(name, line) + receive(name))
  replies[0].cut_text("== ").1 else ""
}

// Joins on a connection of the same name, and returns the line that gives the seat back.
pub fn join_with_key(name: Str) -> Text { rejoin_line(send_until(name, "join {name}", key_notice)) }

// Starts a game in the default room, and returns the players' names in order of seat. Each has a
// connection of the same name, with nothing left to read.
pub fn start_game() -> (Text, Text, Text) {
  for name in trio { _ = send(name, "join {name}") }
  screen = all_send("ready")
  seated = trio.sorted_by(name => screen.find_bytes(" {name}") else panic("a player has no seat"))
  (seated[0], seated[1], seated[2])
}

// Starts a game, and returns the line that gives ann her seat back.
pub fn start_game_with_key() -> Text {
  rejoin = join_with_key("ann")
  _ = start_game()
  rejoin
}

test "a mistake is explained, and the connection stays open" with scenarios {
  with_server(() => {
    _ = receive("ann")
    expect send("ann", "join") == "! Type it like this: join NAME [ROOM]\n"
    expect send("ann", "join a:b") == "! A name is up to 16 letters (a to z) and digits.\n"
    expect send("ann", "  ") == ""
    expect send("ann", "join ann").contains("ann joined.")
    expect send("ann", "join bob") == "! You're already in a room.\n"
  })
}

test "a shutdown tells the players, and doesn't wait for them" with scenarios {
  with_server(() => {
    _ = send("ann", "join ann")
    since = checkpoint()
    send_sigterm()
    expect since.exit_codes() == [0]
    expect checkpoint().at - since.at < 1000
    expect receive("ann") == "! The server is shutting down.\n"
  })
}

test "a whole game is played, and then another starts" with scenarios {
  with_server(() => {
    (a, b, c) = start_game()
    _ = all_send("ready")
    expect send(a, "a3 climb left") == "Your orders: A1 grip, A2 grip, A3 climb left.\n"
    _ = send(b, "b2 brace c3")
    expect all_send("done").contains("A3 climbs onto pile 1.")

    _ = all_send("ready")
    _ = send(a, "A3 climb up")
    _ = send(b, "B2 brace C3")
    results = all_send("done")
    expect results.contains("A3 ESCAPES (+3), standing on A1, B2 and C3 (+1 each)!")
    expect send(c, "look").contains("  A {a}: 4 points\n  B {b}: 1 point\n  C {c} (you): 1 point\n")

    for turn in 3..=12 {
      _ = all_send("ready")
      expect all_send("done").contains("{a} wins!") == (turn == 12)
    }

    expect all_send("ready").starts_with("Turn 1 of 12")
  })
}

fn without_clock(screen: Str) -> Text {
  (picture, rest) = screen.cut_text("ORDERS (")
  picture + (rest?.cut(')').1 else panic("orders aren't open"))
}

test "nobody sees anything of another's orders" with scenarios {
  with_server(() => {
    (a, b, _) = start_game()
    _ = all_send("ready")
    before = without_clock(send(b, "look\npreview"))
    _ = send(a, "a3 pull b3\na1 brace b1\na2 pull b1")
    expect without_clock(send(b, "look\npreview")) == before
    expect send(b, "a3 grip") == "! A3 isn't yours.\n"
  })
}

test "players who submit at once get the same result, whoever is first" with scenarios {
  with_server(() => {
    (a, b, c) = start_game()
    _ = all_send("ready")
    plans = [(a, "a3 brace b3"), (b, "b3 climb left"), (c, "c3 pull a3")]
    replies = simulate(only: [], () => {
      tasks.map(plans, ((name, order)) => send(name, "{order}\ndone") + receive(name))
    })

    expected = """
      == Results ==
      A3 is pulled loose by C3 (pull 1 against hold 0).
      A3 was pulled away, so its brace on B3 fails.
      B3 climbs onto pile 2.
      With a gap beneath it, B3 drops, ending on level 3 of pile 2.
      A3 lands on level 1 of pile 4.

      == Turn 2 of 12 ==
      """
    expect replies.all(reply => reply.contains(expected))
  })
}

test "silent players can't hold up a game, and orders count even if they aren't sealed"
    with scenarios {
  with_server(() => {
    (a, _, _) = start_game()
    wait(150s)
    expect receive(a) == ""
    wait(20s)
    expect receive(a) == "20 seconds left.\n"
    wait(10s)
    expect receive(a).contains("ORDERS (120s)")

    _ = send(a, "a3 climb right\na2 brace b3")
    wait(110s)
    expect receive(a) == "20 seconds left.\n"
    wait(10s)
    expect receive(a)
      .starts_with("Time's up.\n\n== Results ==\nA2 braces B3.\nA3 climbs onto pile 3.\n")

    // What was typed too late doesn't spill into the next turn.
    expect send(a, "a3 climb up\ndone")
      == "! Orders open once everyone has typed: ready\n".repeat(2)
  })
}

test "players who have two hours for their orders may think for more than one" with scenarios {
  with_server("--order-time 2h", () => {
    _ = start_game()
    expect all_send("ready").contains("ORDERS (7200s)")
    wait(65m)
    expect all_send("done").starts_with("Results")
  })
}

test "silent players see their game through at any pace, and are dropped only after it"
    with scenarios {
  (wait_to_start, bargain_time, order_time) = (each(0m, 58m), each(1m, 9m), each(2m, 70m))
  with_server("--bargain-time {bargain_time} --order-time {order_time}", () => {
    _ = send("stranger", "help")
    for name in ["ann", "bob"] { _ = send(name, "join {name}\nready") }
    wait(wait_to_start)
    _ = send("cy", "join cy\nready")

    // The clock jumps in a long wait, and each phase may end one jump late.
    wait((bargain_time + order_time) * 12 + 1h, jumps: 1000)
    for name in trio {
      screen = receive(name)
      expect screen.count("== Results ==") == 12 and screen.contains("GAME OVER")
      expect screen.ends_with("! You've been silent for too long.\n")
    }

    expect receive("stranger").ends_with("! You've been silent for too long.\n")
  })
}

test "help and the rules can be read before joining" with scenarios {
  with_server(() => {
    expect send("ann", "hello").ends_with("! That isn't a command. For a list, type: help\n")
    expect send("ann", "help").starts_with("== Commands ==\n")
    rules = send("ann", "rules")
    expect rules.starts_with("== Rules ==\n")
    expect rules.contains("neighbors are judged by where the crabs stood when the turn began")
  })
}

test "a preview plays out your own orders, and changes nothing" with scenarios {
  with_server(() => {
    (a, _, _) = start_game()
    _ = all_send("ready")
    _ = send(a, "a3 climb left")
    before = without_clock(send(a, "look"))
    expect send(a, "preview").contains("C3 buckles, and brings down A3.")
    expect without_clock(send(a, "look")) == before
  })
}

test "a line that's too long costs a stranger the connection, but not a player" with scenarios {
  with_server(() => {
    _ = send("ann", "join ann")
    expect send("ann", "say {"x".repeat(5000)}\nsay hi") == "! That line is too long.\n[ann] hi\n"
    expect write_bytes("stranger", "{"x".repeat(5000)}\njoin bob\n", 1s).is_closed()
    expect receive("ann") == ""
  })
}

test "a player who has finished isn't asked to again" with scenarios {
  with_server(() => {
    _ = start_game()
    expect send("ann", "ready\nlook").ends_with("You can still talk.\n")
    _ = send("bob", "ready")
    _ = send("cy", "ready")
    expect send("ann", "done\nlook").contains("WAITING for the others")
    expect send("bob", "look").contains(" ann: 0 points, done\n")
  })
}

test "help, the rules and the bargaining prompt tell of plans and deals" with scenarios {
  with_server(() => {
    _ = start_game()
    help = send("ann", "help")
    prompt = send("ann", "look").cut_text("BARGAIN (").1 else panic("there's no prompt")
    for word in ["try", "offer", "accept", "decline", "deals"] {
      expect help.contains("\n  {word} ") and prompt.contains(word)
    }

    rules = send("ann", "rules")
    expect rules.contains("A deal binds nobody") and rules.contains("each player's RECORD")
  })
}

test "if parties accept and decline at once, they all hear of the same end" with scenarios {
  with_server(() => {
    (a, b, c) = start_game()
    _ = send(a, "offer calm B3 grip, C3 grip")
    for name in [b, c] { _ = receive(name) }

    moves = [(b, "accept"), (c, "accept"), (a, "decline")]
    replies = simulate(only: [], () => {
      tasks.map(moves, ((name, verb)) => send(name, "{verb} {a} calm") + receive(name))
    })

    heard = replies.map(reply => reply.lines().filter(line => line.starts_with("Deal")).join("\n"))
    expect heard[0] == heard[1] and heard[0] == heard[2]
    is_agreed = heard[0].contains("Agreed.")
    expect heard[0].ends_with(if is_agreed { "Agreed." } else { "declined by {a}." })
    expect replies[2].contains("! An agreed deal can't be declined.") == is_agreed

    _ = all_send("ready")
    expect all_send("done").contains("Deal {a} calm: kept.") == is_agreed
  })
}

test "ready is refused a second time, and once orders are open" with scenarios {
  with_server(() => {
    for name in trio { _ = send(name, "join {name}") }
    for next_screen in ["BARGAIN (", "ORDERS ("] {
      _ = send("ann", "ready")
      expect send("ann", "ready") == "! You're already ready.\n"
      for name in ["bob", "cy"] { _ = send(name, "ready") }
      expect receive("ann").contains(next_screen)
    }

    expect send("ann", "ready") == "! Bargaining is over. Seal your orders with: done\n"
  })
}

test "a question mark gets just what help does" with scenarios {
  with_server(() => {
    _ = send("ann", "join ann")
    help = send("ann", "help")
    expect help.starts_with("== Commands ==\n") and send("ann", "?") == help
  })
}

test "a member who stalls in the middle of a line is dropped after a minute" with scenarios {
  with_server(() => {
    for name in ["ann", "bob"] { _ = send(name, "join {name}") }
    _ = write_bytes("ann", "say hel", 200ms)
    wait(55s)
    expect send("bob", "look") == "In the room: ann, bob.\n"
    expect receive_for("bob", 10s) == "ann left.\n"
  })
}

test "a phase has to have some length" with scenarios {
  scenarios.run(main, autostart: false, () => {
    ended = scenarios.run_command("--listen 127.0.0.1:8090 --order-time 0s")
    expect ended.exit_code == 2 and ended.stdout == ""
    expect ended.stderr == "error: --order-time: has to be more than zero\n"
  })
}
