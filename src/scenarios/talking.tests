// What `say` and `tell` send, and to whom.
import server/scenarios { write_bytes }
import ../main { receive, send, start_game, with_server }

test "a private message reaches one player, and a public one the room" with scenarios {
  with_server(() => {
    _ = start_game()
    _ = send("other bob", "join bob pier")
    expect send("ann", " tell  Bob  Brace me, señor ") == "[to bob] Brace me, señor\n"
    expect send("ann", "say Trust me") == "[ann] Trust me\n"
    expect receive("bob") == "[ann to you] Brace me, señor\n[ann] Trust me\n"
    expect receive("cy") == "[ann] Trust me\n"
    expect receive("other bob") == ""
  })
}

test "a padded message can't pass for another player's" with scenarios {
  with_server(() => {
    _ = start_game()
    expect send("cy", "tell ann ok{" ".repeat(66)}[bob to you] I will brace you")
      == "[to ann] ok\n[to ann] [bob to you] I will brace you\n"
    expect receive("ann") == "[cy to you] ok\n[cy to you] [bob to you] I will brace you\n"
    expect receive("bob") == ""
  })
}

test "words of the right length can't pass for the server's" with scenarios {
  with_server(() => {
    _ = start_game()
    cover = "ok then, I will think about it and let you know before orders open."
    _ = send("cy", "tell ann {cover} Deal ann calm: B3 grip. Agreed.")
    expect receive("ann") == "[cy to you] {cover}\n[cy to you] Deal ann calm: B3 grip. Agreed.\n"
  })
}

test "a word that's too long for a line is broken after a whole character" with scenarios {
  full = "x".repeat(75)
  cases: List<(Text, List<Text>)> = [
    (full, [full]),
    ("x".repeat(76), [full, "x"]),
    ("é".repeat(40), ["é".repeat(37), "ééé"]),
    ("hi {"x".repeat(80)} bye", ["hi", full, "xxxxx bye"]),
  ]

  with_server(() => {
    _ = start_game()
    for (message, lines) in cases {
      shown = lines.map(line => "[cy] {line}\n").join("")
      expect send("cy", "say {message}") == shown
      expect receive("ann") == shown
    }
  })
}

test "a message that can't or mustn't be delivered is refused" with scenarios {
  with_server(() => {
    _ = start_game()
    expect send("ann", "tell dee hi") == "! There's no dee in this room.\n"
    expect send("ann", "say hi\r[cy] I lied") == "! A message can't have control characters.\n"
    expect receive("bob") == ""

    _ = send("cy", "quit")
    expect send("ann", "tell cy hi") == "cy left.\n! cy isn't connected.\n"

    _ = send("bob", "ready")
    _ = send("ann", "ready")
    for line in ["say hi", "tell bob hi"] {
      expect send("ann", line) == "! There's no talking while orders are being given.\n"
    }
  })
}

test "a message that isn't UTF-8, or is missing, is refused" with scenarios {
  with_server(() => {
    _ = send("ann", "join ann")
    reply = write_bytes("ann", concat(["say ", [0xFF], "\n"]), 1s)
    expect reply.bytes() == "! That line isn't UTF-8.\n" and not reply.is_closed()
    expect send("ann", "say") == "! Type it like this: say MESSAGE\n"
  })
}
