// Joining a room, and the wait for a game.
import tasks
import server/scenarios { close, wait, write_bytes }
import ../main { join_with_key, receive, send, trio, with_server }

test "players see who joins and leaves their own room" with scenarios {
  with_server(() => {
    expect receive("ann").starts_with("Out of the Bucket")
    expect send("ann", "JOIN Ann\r").contains("ann joined. In the room: ann.\n")
    expect send("bob", "join bob beach").contains("In the room: ann, bob.\n")
    expect send("cy", "join cy pier").contains("In the room: cy.\n")
    close("bob")
    expect receive("ann") == "bob joined. In the room: ann, bob.\nbob left.\n"
    expect write_bytes("ann", "quit\n", 1s).is_closed()
    expect receive("cy") == ""
  })
}

test "of those who ask for a name at once, one gets it" with scenarios {
  with_server(() => {
    for i in 0..3 { _ = receive("client-{i}") }
    replies = simulate(only: [], () => tasks.map_index(3, i => send("client-{i}", "join ann")))
    expect replies.count(reply => reply == "! That name is taken.\n") == 2
  })
}

test "of eight who join at once, seven get in" with scenarios {
  with_server(() => {
    for i in 0..8 { _ = receive("client-{i}") }
    replies = simulate(only: [], () => tasks.map_index(8, i => send("client-{i}", "join p{i}")))
    expect replies.count(reply => reply == "! That room is full. Try another.\n") == 1
  })
}

test "a game needs three players, and starts at once when everyone left is ready" with scenarios {
  with_server(() => {
    expect send("ann", "ready").ends_with("! First type: join NAME [ROOM]\n")
    for name in ["ann", "bob"] { _ = send(name, "join {name}\nready") }
    expect send("bob", "done") == "! The game hasn't started.\n"
    _ = send("dee", "join dee")
    _ = send("cy", "join cy\nready")
    expect send("cy", "look") == "In the room: ann (ready), bob (ready), dee, cy (ready).\n"

    close("dee")
    expect receive("cy").contains("== Turn 1 of 12 ==")
    expect send("dee", "join dee").contains("! That room is in the middle of a game.")
  })
}

test "three ready players get their game, though a fourth never types ready" with scenarios {
  with_server(() => {
    _ = send("dee", "join dee")
    for name in trio { _ = send(name, "join {name}\nready") }
    wait(61s)
    for name in trio { expect receive(name).contains("== Turn 1 of 12 ==") }
  })
}

const left_out = "The game started without you. Type: join NAME [ROOM]\n"

// Has dee join and stay idle while the three get ready, and returns dee's line for rejoining.
fn begin_wait(length: Str) -> Text {
  for name in trio { _ = send(name, "join {name}") }
  rejoin = join_with_key("dee")
  for name in ["ann", "bob"] { _ = send(name, "ready") }

  notice = "cy is ready.\nThe game starts in {length}, with those who are ready.\n"
  expect send("cy", "ready").ends_with(notice)
  for name in ["ann", "bob", "dee"] { expect receive(name).ends_with(notice) }
  rejoin
}

test "someone who's left out stays connected, but is out of the room and has no key"
    with scenarios {
  with_server("--ready-time 5s", () => {
    rejoin = begin_wait("5 seconds")
    wait(6s)
    for name in trio {
      expect receive(name).contains("  pile  1     2     3     4\n")
    }

    expect send("ann", "say hello") == "[ann] hello\n"
    expect receive("dee") == left_out
    expect send("dee", "look") == "! First type: join NAME [ROOM]\n"
    expect send("dee", "join dee pier").starts_with("dee joined. In the room: dee.\n")
    expect send("new", rejoin).ends_with("! No seat has that key. Its game may be over.\n")
  })
}

test "latecomers don't extend the wait, and play only if they're ready" with scenarios {
  with_server(() => {
    _ = begin_wait("60 seconds")
    wait(30s)
    _ = send("eve", "join eve\nready")
    wait(20s)
    _ = send("fay", "join fay")
    wait(8s)
    heard = receive("ann")
    expect heard.contains("eve is ready.\n20 seconds left.\nfay joined.")
    expect heard.ends_with("eve (ready), fay.\n")

    wait(3s)
    for name in ["ann", "bob", "cy", "eve"] {
      expect receive(name).contains("  pile  1     2     3     4     5\n")
    }

    for name in ["dee", "fay"] { expect receive(name).ends_with(left_out) }
  })
}

test "the start is off when too few are ready, and a later wait has its full length"
    with scenarios {
  with_server(() => {
    _ = begin_wait("60 seconds")
    wait(10s)
    _ = send("cy", "quit")
    wait(60s)
    for name in ["ann", "bob", "dee"] {
      expect receive(name) == "cy left.\nToo few are ready, so the start is off.\n"
    }

    expect send("eve", "join eve\nready").contains("The game starts in 60 seconds,")
    wait(10s)
    screen = send("dee", "ready")
    expect screen.starts_with("eve joined.") and screen.contains("  3     4     5\n")

    // The wait ended with the start, so nothing more comes of it.
    wait(60s)
    expect receive("dee") == ""
  })
}

test "of those who get ready just as the wait runs out, each is seated or told why not"
    with scenarios {
  with_server("--ready-time 1s", () => {
    late = ["eve", "fay", "gus"]
    for name in late { _ = send(name, "join {name}") }
    _ = begin_wait("1 second")
    replies = simulate(only: [], () => tasks.map_index(3, i => {
      _ = tasks.sleep(900ms * i)
      send(late[i], "ready")
    }))

    wait(2s)
    seated = receive("ann")
    for i, name in late {
      screen = replies[i] + receive(name)
      is_seated = seated.contains(" {name}: 0 points")
      expect screen.contains("{name} is ready.") == is_seated
      expect screen.contains("{name} (you)") == is_seated
      expect screen.ends_with("{left_out}! First type: join NAME [ROOM]\n") == not is_seated
    }
  })
}

test "the ready aren't dropped for their silence while the wait runs" with scenarios {
  (wait_for_third, ready_time) = each((59m, 2m), (0m, 2h))
  with_server("--ready-time {ready_time}", () => {
    for name in ["ann", "bob"] { _ = send(name, "join {name}\nready") }
    wait(wait_for_third)
    _ = send("dee", "join dee")
    _ = send("eve", "join eve")
    _ = send("cy", "join cy\nready")
    for _ in 0..4 {
      _ = send("dee", "look")
      wait(ready_time / 4)
    }

    wait(2s)
    for name in trio { expect receive(name).contains("{name} (you)") }
    expect receive("eve").ends_with("! You've been silent for too long.\n") == (ready_time > 1h)
  })
}
