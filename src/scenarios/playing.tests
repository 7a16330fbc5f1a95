// A game's phases, its secret orders and its time limits.
import tasks
import server/scenarios { wait }
import ../main { all_send, receive, send, start_game, trio, with_server }

test "a whole game is played, and then another starts" with scenarios {
  with_server(() => {
    (a, b, c) = start_game()
    _ = all_send("ready")
    expect send(a, "a3 climb left") == "Your orders: A1 grip, A2 grip, A3 climb left.\n"
    _ = send(b, "b2 brace c3")
    expect all_send("done").contains("A3 climbs onto pile 1.")

    _ = all_send("ready")
    _ = send(a, "A3 climb up")
    _ = send(b, "B2 brace C3")
    results = all_send("done")
    expect results.contains("A3 ESCAPES (+3), standing on A1, B2 and C3 (+1 each)!")
    expect send(c, "look").contains("  A {a}: 4 points\n  B {b}: 1 point\n  C {c} (you): 1 point\n")

    for turn in 3..=12 {
      _ = all_send("ready")
      expect all_send("done").contains("{a} wins!") == (turn == 12)
    }

    expect all_send("ready").starts_with("Turn 1 of 12")
  })
}

test "ready is refused a second time, and once orders are open" with scenarios {
  with_server(() => {
    for name in trio { _ = send(name, "join {name}") }
    for next_screen in ["BARGAIN (", "ORDERS ("] {
      _ = send("ann", "ready")
      expect send("ann", "ready") == "! You're already ready.\n"
      for name in ["bob", "cy"] { _ = send(name, "ready") }
      expect receive("ann").contains(next_screen)
    }

    expect send("ann", "ready") == "! Bargaining is over. Seal your orders with: done\n"
  })
}

test "a player who has finished isn't asked to again" with scenarios {
  with_server(() => {
    _ = start_game()
    expect send("ann", "ready\nlook").ends_with("You can still talk.\n")
    _ = send("bob", "ready")
    _ = send("cy", "ready")
    expect send("ann", "done\nlook").contains("WAITING for the others")
    expect send("bob", "look").contains(" ann: 0 points, done\n")
  })
}

test "if parties accept and decline at once, they all hear of the same end" with scenarios {
  with_server(() => {
    (a, b, c) = start_game()
    _ = send(a, "offer calm B3 grip, C3 grip")
    for name in [b, c] { _ = receive(name) }

    moves = [(b, "accept"), (c, "accept"), (a, "decline")]
    replies = simulate(only: [], () => {
      tasks.map(moves, ((name, verb)) => send(name, "{verb} {a} calm") + receive(name))
    })

    heard = replies.map(reply => reply.lines().filter(line => line.starts_with("Deal")).join("\n"))
    expect heard[0] == heard[1] and heard[0] == heard[2]
    is_agreed = heard[0].contains("Agreed.")
    expect heard[0].ends_with(if is_agreed { "Agreed." } else { "declined by {a}." })
    expect replies[2].contains("! An agreed deal can't be declined.") == is_agreed

    _ = all_send("ready")
    expect all_send("done").contains("Deal {a} calm: kept.") == is_agreed
  })
}

fn without_clock(screen: Str) -> Text {
  (picture, rest) = screen.cut_text("ORDERS (")
  picture + (rest?.cut(')').1 else panic("orders aren't open"))
}

test "nobody sees anything of another's orders" with scenarios {
  with_server(() => {
    (a, b, _) = start_game()
    _ = all_send("ready")
    before = without_clock(send(b, "look\npreview"))
    _ = send(a, "a3 pull b3\na1 brace b1\na2 pull b1")
    expect without_clock(send(b, "look\npreview")) == before
    expect send(b, "a3 grip") == "! A3 isn't yours.\n"
  })
}

test "a preview plays out your own orders, and changes nothing" with scenarios {
  with_server(() => {
    (a, _, _) = start_game()
    _ = all_send("ready")
    _ = send(a, "a3 climb left")
    before = without_clock(send(a, "look"))
    expect send(a, "preview").contains("C3 buckles, and brings down A3.")
    expect without_clock(send(a, "look")) == before
  })
}

test "players who submit at once get the same result, whoever is first" with scenarios {
  with_server(() => {
    (a, b, c) = start_game()
    _ = all_send("ready")
    plans = [(a, "a3 brace b3"), (b, "b3 climb left"), (c, "c3 pull a3")]
    replies = simulate(only: [], () => {
      tasks.map(plans, ((name, order)) => send(name, "{order}\ndone") + receive(name))
    })

    expected = """
      == Results ==
      A3 is pulled loose by C3 (pull 1 against hold 0).
      A3 was pulled away, so its brace on B3 fails.
      B3 climbs onto pile 2.
      With a gap beneath it, B3 drops, ending on level 3 of pile 2.
      A3 lands on level 1 of pile 4.

      == Turn 2 of 12 ==
      """
    expect replies.all(reply => reply.contains(expected))
  })
}

test "silent players can't hold up a game, and orders count even if they aren't sealed"
    with scenarios {
  with_server(() => {
    (a, _, _) = start_game()
    wait(150s)
    expect receive(a) == ""
    wait(20s)
    expect receive(a) == "20 seconds left.\n"
    wait(10s)
    expect receive(a).contains("ORDERS (120s)")

    _ = send(a, "a3 climb right\na2 brace b3")
    wait(110s)
    expect receive(a) == "20 seconds left.\n"
    wait(10s)
    expect receive(a)
      .starts_with("Time's up.\n\n== Results ==\nA2 braces B3.\nA3 climbs onto pile 3.\n")

    // What was typed too late doesn't spill into the next turn.
    expect send(a, "a3 climb up\ndone")
      == "! Orders open once everyone has typed: ready\n".repeat(2)
  })
}

test "players who have two hours for their orders may think for more than one" with scenarios {
  with_server("--order-time 2h", () => {
    _ = start_game()
    expect all_send("ready").contains("ORDERS (7200s)")
    wait(65m)
    expect all_send("done").starts_with("Results")
  })
}

test "silent players see their game through at any pace, and are dropped only after it"
    with scenarios {
  (wait_to_start, bargain_time, order_time) = (each(0m, 58m), each(1m, 9m), each(2m, 70m))
  with_server("--bargain-time {bargain_time} --order-time {order_time}", () => {
    _ = send("stranger", "help")
    for name in ["ann", "bob"] { _ = send(name, "join {name}\nready") }
    wait(wait_to_start)
    _ = send("cy", "join cy\nready")

    // The clock jumps in a long wait, and each phase may end one jump late.
    wait((bargain_time + order_time) * 12 + 1h, jumps: 1000)
    for name in trio {
      screen = receive(name)
      expect screen.count("== Results ==") == 12 and screen.contains("GAME OVER")
      expect screen.ends_with("! You've been silent for too long.\n")
    }

    expect receive("stranger").ends_with("! You've been silent for too long.\n")
  })
}
