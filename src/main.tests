// These tests run the real main on a simulated network and clock.
import tasks
import server/scenarios { checkpoint, close, send_sigterm, write_bytes }

fn with_server(scenario: fn()) {
  scenarios.run(main, settings: ["--listen", "127.0.0.1:8090"], scenario)
}

// Sends a line on the named connection, which stays open, and returns all that it has yet to read.
fn send(connection: Str, line: Str) -> Text {
  write_bytes(connection, "{line}\n", 1s).bytes().utf8_lossy()
}

fn receive(connection: Str) -> Text { write_bytes(connection, "", 200ms).bytes().utf8_lossy() }

test "players see who joins and leaves their own room" with scenarios {
  with_server(() => {
    expect receive("ann").starts_with("Out of the Bucket")
    expect send("ann", "JOIN Ann\r").contains("ann joined. In the room: ann.\n")
    expect send("bob", "join bob beach").contains("In the room: ann, bob.\n")
    expect send("cy", "join cy pier").contains("In the room: cy.\n")
    close("bob")
    expect receive("ann") == "bob joined. In the room: ann, bob.\nbob left.\n"
    expect write_bytes("ann", "quit\n", 1s).is_closed()
    expect receive("cy") == ""
  })
}

test "a mistake is explained, and the connection stays open" with scenarios {
  with_server(() => {
    _ = receive("ann")
    expect send("ann", "join") == "! Type it like this: join NAME [ROOM]\n"
    expect send("ann", "join a:b") == "! A name is up to 16 letters (a to z) and digits.\n"
    expect send("ann", "  ") == ""
    expect send("ann", "join ann").contains("ann joined.")
    expect send("ann", "join bob") == "! You're already in a room.\n"
  })
}

test "of those who ask for a name at once, one gets it" with scenarios {
  with_server(() => {
    for i in 0..3 { _ = receive("client-{i}") }
    replies = simulate(only: [], () => tasks.map_index(3, i => send("client-{i}", "join ann")))
    expect replies.count(reply => reply == "! That name is taken.\n") == 2
  })
}

test "of eight who join at once, seven get in" with scenarios {
  with_server(() => {
    for i in 0..8 { _ = receive("client-{i}") }
    replies = simulate(only: [], () => tasks.map_index(8, i => send("client-{i}", "join p{i}")))
    expect replies.count(reply => reply == "! That room is full. Try another.\n") == 1
  })
}

test "a shutdown tells the players, and doesn't wait for them" with scenarios {
  with_server(() => {
    _ = send("ann", "join ann")
    since = checkpoint()
    send_sigterm()
    expect since.exit_codes() == [0]
    expect checkpoint().at - since.at < 1000
    expect receive("ann") == "! The server is shutting down.\n"
  })
}
