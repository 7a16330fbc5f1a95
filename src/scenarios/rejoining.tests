// Being cut off, coming back, and how long a room is held.
import server/scenarios { checkpoint, close, wait, write_bytes }
import ../main {
  all_send, join_with_key, receive, send, short_phases, start_game, start_game_with_key, trio,
  with_server,
}

fn is_turned_away(rejoin: Str) -> Bool {
  _ = receive("stranger")
  reply = write_bytes("stranger", "{rejoin}\n", 1s)
  close("stranger")
  reply.bytes() == "! No seat has that key. Its game may be over.\n" and reply.is_closed()
}

test "only the key takes a seat, and it closes the connection that had it" with scenarios {
  with_server(() => {
    rejoin = start_game_with_key()
    for wrong in [
      "rejoin ann beach 00",
      rejoin.replace("ann", "bob"),
      rejoin.replace("beach", "pier"),
    ] {
      reply = write_bytes(wrong, "{wrong}\nlook\n", 1s)
      expect reply.bytes().ends_with("! No seat has that key. Its game may be over.\n")
      expect reply.is_closed()
    }

    expect send("new", rejoin).contains("ann (you)")
    old_connection = write_bytes("ann", "", 1s)
    expect old_connection.bytes() == "! You've rejoined from elsewhere.\n"
    expect old_connection.is_closed()
    expect send("bob", "tell ann hi") == "ann is back.\n[to ann] hi\n"
    expect receive("new") == "[bob to you] hi\n"
  })
}

test "a player's name doesn't get a stranger their seat, even once they've gone" with scenarios {
  with_server(() => {
    _ = start_game()
    close("ann")
    _ = send("bob", "quit")
    _ = receive("stranger")
    for name in trio {
      expect send("stranger", "join {name}\nlook")
        == "! That room is in the middle of a game. Try another.\n! First type: join NAME [ROOM]\n"
    }
  })
}

test "a player who's cut off is waited for, and comes back to her orders" with scenarios {
  with_server(() => {
    rejoin = start_game_with_key()
    screen = all_send("ready")
    crab = "{screen.cut_text(" ann (you)").0.last_bytes(1)}1"
    _ = send("ann", "{crab} climb up")
    close("ann")

    expect send("bob", "done") == "ann was cut off.\nbob is done.\n"
    expect send("cy", "done").ends_with("cy is done.\n")
    expect send("new", rejoin).contains("Your orders: {crab} climb up")
    expect send("new", "done").contains("== Results ==\n{crab} is held down")
  })
}

test "the wait for a lost player ends, and a deserted room is closed" with scenarios {
  with_server(() => {
    _ = start_game()
    close("ann")
    for name in ["bob", "cy"] { _ = send(name, "ready") }
    wait(2m)
    expect receive("cy").starts_with("ann left.\n\n== Turn 1")

    for name in ["bob", "cy"] { close(name) }
    wait(10m + 5s)
    expect send("dee", "join dee").contains("In the room: dee.\n")
  })
}

test "a player who was cut off learns what happened, and who won" with scenarios {
  with_server(short_phases, () => {
    rejoin = start_game_with_key()
    close("ann")
    wait(15s)
    expect send("new", rejoin).contains("== Results of turn 1 ==\nEveryone grips")

    close("new")
    wait(3m)
    expect send("newer", rejoin).contains("Nobody got out, so nobody wins.")
  })
}

test "every rejoin shows the past results, and no talk or open orders" with scenarios {
  with_server(() => {
    rejoins = Map.of(trio, name => ("{name}", join_with_key(name)))
    (a, b, c) = start_game()
    rejoin = rejoins.get(c) else panic("everyone has a key")
    _ = send(a, "say hello\ntell {c} psst")
    _ = all_send("ready")
    close(c)
    _ = send(b, "b3 climb right")
    wait(121s)
    first = (receive(a).cut_text("== Results ==\n").1 else panic("time's up")).cut_text("== Turn").0
    expect first.starts_with("B3 climbs onto pile 4.\n")

    for line in ["ready", "done", "say hello\nready"] {
      for name in [a, b] { _ = send(name, line) }
    }

    _ = receive("new")
    expect send(a, "a3 climb left").ends_with("A3 climb left.\n")
    past = "{c} is back.\n\n== Results of turn 1 ==\n{first}"
      + "== Results of turn 2 ==\nEveryone grips, and nobody moves.\n\n== Turn 3 of 12 ==\n"
    shown = send("new", rejoin)
    expect shown.starts_with(past) and shown.contains("ORDERS (")
    expect not ["climb left.", "hello", "psst"].any(secret => shown.contains(secret))
    for name in [a, b] { expect receive(name) == "{c} is back.\n" }
    expect send("newer", rejoin).contains(past)
  })
}

// Has all three players cut off as turn 1 begins, and returns ann's line for rejoining.
fn cut_everyone_off() -> Text {
  rejoin = start_game_with_key()
  for name in trio { close(name) }
  rejoin
}

test "a game outlasts an outage that cuts everyone off" with scenarios {
  with_server(() => {
    rejoin = cut_everyone_off()
    wait(125s)
    shown = send("new", rejoin)
    expect shown.contains("ann is back.\n\n== Turn 1 of 12 ==") and shown.contains("BARGAIN (55s)")
  })
}

test "with nobody there, each phase runs its full time" with scenarios {
  with_server(() => {
    rejoin = cut_everyone_off()
    wait(9m)
    shown = send("new", rejoin)
    expect shown.contains("turn 1 ==\nEveryone grips, and nobody moves.\n\n== Turn 2 of 12 ==")
    expect shown.contains("ORDERS (60s)")
  })
}

test "a player who had finished a phase comes back to see it end, if nobody else is waited for"
    with scenarios {
  with_server(() => {
    rejoin = start_game_with_key()
    _ = send("ann", "ready")
    for name in trio { close(name) }
    wait(125s)
    shown = send("new", rejoin)
    next = shown.cut_text("WAITING for the others (55s). You can still talk.\n").1
      else panic("she isn't shown the phase that she finished")
    expect next.starts_with("\n== Turn 1 of 12 ==") and next.contains("ORDERS (120s)")
  })
}

test "a room closes ten minutes after its players are cut off, or at once if they quit"
    with scenarios {
  with_server(() => {
    first = cut_everyone_off()
    wait(10m + 5s)
    expect is_turned_away(first)

    second = start_game_with_key()
    for name in trio { _ = send(name, "quit") }
    expect is_turned_away(second)
  })
}

test "a player who's cut off at the end has ten minutes to learn who won" with scenarios {
  with_server(() => {
    rejoin = join_with_key("cy")
    _ = start_game()
    for phase in 0..23 { _ = all_send(["ready", "done"][phase % 2]) }
    _ = send("cy", "done")
    close("cy")
    since = checkpoint()
    for line in ["done", "quit"] {
      for name in ["ann", "bob"] { _ = send(name, line) }
    }

    wait(9m)
    _ = receive("cy")
    shown = send("cy", rejoin)
    expect shown.count("== Results of turn ") == 12 and shown.contains("== Turn 12 of 12 ==\n  4 ")
    expect shown.contains("Nobody got out, so nobody wins.")
    expect send("cy", "look") == "! First type: join NAME [ROOM]\n"
    expect is_turned_away("rejoin cy beach 00")

    expect send("dee", "join dee\nquit").contains("dee joined. In the room: dee.\n")
    expect send("cy", rejoin) == shown
    wait(10m + 5s - Duration.from_ms(checkpoint().at - since.at))
    expect is_turned_away(rejoin)
  })
}

test "the next game replaces one that a room was being held for" with scenarios {
  with_server(short_phases, () => {
    rejoin = cut_everyone_off()
    wait(3m)
    expect not is_turned_away(rejoin)

    next_rejoin = start_game_with_key()
    expect is_turned_away(rejoin)
    for name in trio { _ = send(name, "quit") }
    expect is_turned_away(next_rejoin)
  })
}

// Plays a game that cy is cut off from, and has a newcomer take that name. Returns the lines with
// which ann and the first cy rejoin.
fn finish_game_without_cy() -> (Text, Text) {
  rejoins = (join_with_key("ann"), join_with_key("cy"))
  _ = start_game()
  close("cy")
  wait(3m)
  _ = send("newcomer", "join cy")
  for name in ["ann", "bob"] { expect receive(name).contains("GAME OVER") }
  rejoins
}

test "a player who has lost their place sees the last game from outside" with scenarios {
  with_server(short_phases, () => {
    (_, rejoin) = finish_game_without_cy()
    shown = send("cy", rejoin)
    expect shown.count("== Results of turn ") == 12 and shown.contains("== Turn 12 of 12 ==\n  4 ")
    expect shown.contains("cy (you): 0 points\n")
    expect shown.ends_with("so nobody wins. To play again, type: join NAME [ROOM]\n")

    for name in ["ann", "bob", "newcomer"] { expect receive(name) == "" }
    expect send("newcomer", "look").ends_with(", cy.\n")
    expect send("cy", "join cy2").starts_with("cy2 joined.")
  })
}

test "a finished game is shown only to its keys, and only until the next starts" with scenarios {
  with_server(short_phases, () => {
    (ann, cy) = finish_game_without_cy()
    expect is_turned_away("rejoin cy beach 00") and is_turned_away(ann.replace("ann", "cy"))
    expect not is_turned_away(cy)

    for name in ["ann", "bob", "newcomer"] { _ = send(name, "ready") }
    expect is_turned_away(cy)
    expect send("new", ann).contains("ann is back.\n\n== Turn 1 of 12 ==")
  })
}

test "a finished game goes with its room, which those outside don't keep open" with scenarios {
  with_server(short_phases, () => {
    (_, rejoin) = finish_game_without_cy()
    wait(7m)  // The room is no longer held for cy.
    expect send("cy", rejoin).contains("GAME OVER")
    for name in ["ann", "bob", "newcomer"] { _ = send(name, "quit") }
    expect is_turned_away(rejoin)
  })
}

test "someone who joined after a game isn't shown it" with scenarios {
  with_server(short_phases, () => {
    _ = finish_game_without_cy()
    _ = send("newcomer", "quit")
    expect send("new", join_with_key("cy")).contains("cy is back.\nIn the room: ")
  })
}
