// Heavy talkers, slow readers and crowds of connections.
import net
import random
import tasks
import server/scenarios { checkpoint, send_sigterm, write_bytes }
import ../helpers { key_notice, rejoin_line }
import ../main {
  all_send, join_with_key, receive, receive_for, send, send_until, start_game, start_game_with_key,
  with_server,
}

test "a flood of messages is slowed, and none is lost" with scenarios {
  with_server(() => {
    _ = start_game()
    since = checkpoint()
    flood = "say {"x".repeat(900)}\n".repeat(60) + "say end\n"
    _ = scenarios.write_bytes_until("ann", flood, 40s, reply => reply.bytes().ends_with("end\n"))
    expect checkpoint().at - since.at >= 3000
    expect receive("bob").count("[ann]") == 60 * 13 + 1
  })
}

const long_speech = "say {"x".repeat(996)}\n".repeat(28)

test "a player isn't dropped when six others paste long speeches at once" with scenarios {
  with_server(() => {
    _ = send("ann", "join ann")
    for i in 0..6 { _ = send("p{i}", "join p{i}") }
    _ = tasks.map_index(6, i => send("p{i}", long_speech) + receive_for("p{i}", 15s))
    expect receive("ann").count("[p") == 6 * 28 * 14
    expect send("ann", "say hi") == "[ann] hi\n"
  })
}

// A message with no receiver is for the whole room.
data Message { receiver: Int?, text: Text }

fn Message.line(self) -> Text {
  if @receiver is some(receiver) { "tell p{receiver} {@text}" } else { "say {@text}" }
}

// The messages from one player that are on another's screen. Each is a number and then x's, and
// its lines have to be together.
fn heard_from(sender: Int, screen: Str) -> List<Text> {
  screen
    .replace("\n[p{sender}] x", "x")
    .replace("\n[p{sender} to you] x", "x")
    .lines()
    .filter(line => line.starts_with("[p{sender}"))
    .map(line => line.cut_text("] ").1 else panic("a message is cut short"))
}

test "whatever a room's players paste at once, each gets all that's meant for them, in order"
    with scenarios {
  size = each(3..=7)
  var rng = random.new(u64(each(0..3)))
  speeches = List.filled_by(size, _ => List.filled_by(20 + rng.below(20), number => Message {
    receiver: if rng.below(4) == 0 { rng.below(size) } else { none },
    text: "{number}".pad_end(992 - rng.below(200), 'x'),
  }))

  delays = speeches.map(_ => Duration.from_ms(rng.below(200)))

  with_server(() => {
    for i in 0..size { _ = send("p{i}", "join p{i}") }
    screens = tasks.map_index(size, i => {
      _ = tasks.sleep(delays[i])
      send("p{i}", speeches[i].map(message => message.line()).join("\n")) + receive_for("p{i}", 30s)
    })

    for reader, screen in screens {
      for sender, speech in speeches {
        if sender == reader { continue }
        meant = speech.filter(message => (message.receiver else reader) == reader)
        expect heard_from(sender, screen) == meant.map(message => message.text)
      }
    }
  })
}

test "a connection whose talk is waiting its turn is still told why it ends" with scenarios {
  is_shutdown = each(false, true)
  with_server(() => {
    rejoin = join_with_key("ann")
    _ = send("ann", long_speech)
    if is_shutdown { send_sigterm() } else { _ = send("new", rejoin) }
    reason = if is_shutdown {
      "The server is shutting down"
    } else {
      "You've rejoined from elsewhere"
    }

    reply = write_bytes("ann", "", 1s)
    expect reply.bytes().ends_with("! {reason}.\n") and reply.is_closed()
  })
}

test "a player who keeps rejoining can't flood a rival out of the game" with scenarios {
  with_server(() => {
    rejoin = start_game_with_key()
    for i in 0..20 { _ = write_bytes("ann {i}", "{rejoin}\n{long_speech}", 100ms) }
    _ = receive("bob")
    expect send("bob", "look").contains("bob (you)")
  })
}

// Uses one seat from many connections. Between games, it also leaves and joins under new names.
fn pester(seat: Int, first_rejoin: Str, is_playing: Bool, max_lines: Int) {
  var rng = random.new(u64(seat)), rejoin: Text = first_rejoin
  for round in 0..8 {
    name = "p{seat}r{round}"
    chatter = "say hi\n".repeat(rng.below(max_lines + 1))
    _ = tasks.map_index(1 + rng.below(20), i => {
      send_until("{name} {i}", "{rejoin}\n{chatter}help", "== Commands")
    })

    if not is_playing and rng.below(2) == 0 {
      _ = send_until("{name} leaving", "{rejoin}\nquit", "Goodbye.")
      rejoin = join_with_key(name)
    }
  }
}

test "however its players come and go, a seat gets a burst of 30 lines and then 10 a second"
    with scenarios {
  (seats, is_playing, max_lines) = (each(1, 2), each(false, true), each(0, 28))
  with_server(() => {
    rejoins = ["ann", "cy"].map(name => join_with_key(name))
    _ = send("bob", "join bob")
    if is_playing { _ = all_send("ready") }

    since = checkpoint()
    _ = tasks.map_index(seats, seat => pester(seat, rejoins[seat], is_playing, max_lines))
    heard = receive("bob").lines().count(line => not line.ends_with(" left."))
    allowed = seats * (30 + (checkpoint().at - since.at) / 100)
    expect allowed / 2 <= heard <= allowed
  })
}

test "a crowd that rejoins at once isn't kept waiting, and those refused change nothing"
    with scenarios {
  with_server(() => {
    rejoin = start_game_with_key()
    since = checkpoint()
    replies = tasks.map_index(60, i => send_until("ann {i}", "{rejoin}\nhelp", "== Commands"))
    expect checkpoint().at - since.at < 1000

    refused = replies.count(reply => reply.contains("! That room is busy. Try again.\n"))
    expect refused > 0 and receive("bob") == "ann is back.\n".repeat(60 - refused)
  })
}

test "a newcomer who gets a flooder's seat is slowed, but loses no line" with scenarios {
  with_server(() => {
    _ = send("bob", "join bob")
    for name in ["ann", "cy"] {
      _ = send_until(name, "join {name}\n{"say hi\n".repeat(40)}quit", "Goodbye.")
    }

    expect receive("bob").count("[cy] hi\n") == 40
  })
}

// A client that pastes its lines as fast as they're taken, and reads `speed` bytes a second.
type Terminal { socket: net.Conn, speed: Int, unsent: Text, screen: List<u8> = [] }

const slow = 16_000
const fast = 1_000_000

fn Terminal.new(speed: Int, lines: Str) -> Terminal {
  :ok(socket) = Net.connect("127.0.0.1", 8090) else panic("the server isn't listening")
  Terminal { socket, speed, unsent: lines }
}

fn run_for(time: Duration, edit terminals: [Terminal]) {
  for _ in 0..time.ms() / 100 {
    for edit terminal in terminals {
      if Net.write_some(terminal.socket, terminal.unsent) is :sent(size) and size > 0 {
        terminal.unsent = terminal.unsent[size..]
      }

      _ = Net.read_some(terminal.socket, edit terminal.screen, terminal.speed / 10)
    }

    _ = tasks.sleep(100ms)
  }
}

fn all_paste(lines: Str, time: Duration, edit terminals: [Terminal]) {
  for edit terminal in terminals { terminal.unsent += lines }
  run_for(time, edit terminals)
}

fn long_name(number: Int) -> Text { "p{number.zero_pad(15)}" }

fn fill_room(is_playing: Bool) -> List<Terminal> {
  var terminals = List.filled_by(7, i => Terminal(fast, "join {long_name(i)}\n"))
  run_for(1s, edit terminals)
  if is_playing { all_paste("ready\n", 1s, edit terminals) }
  terminals
}

test "those who aren't ready can't talk a ready player out of her game" with scenarios {
  with_server(() => {
    var terminals = List.filled_by(4, i => Terminal(fast, "join p{i}\n"))
    run_for(1s, edit terminals)
    for edit terminal in terminals { terminal.unsent = "say {"x".repeat(996)}\n".repeat(650) }
    for name in ["bob", "cy"] { terminals.push(Terminal(fast, "join {name}\nready\n")) }
    terminals.push(Terminal(slow, "join ann\nready\n"))
    run_for(62s, edit terminals)

    screen = terminals[6].screen.utf8_lossy()
    expect not screen.contains("! You fell too far behind.")
    expect screen.contains("ann (you): 0 points") and screen.count(": 0 points") == 3
  })
}

test "a player gets all that six others tell her at once, however many lines it makes"
    with scenarios {
  messages = each(30, 60)
  words = List.filled_by(messages * 35, i => i.zero_pad(27))
  speech = words.chunks(35).map(message => "tell ann {message.join(" ")}\n").join("")
  with_server(() => {
    var terminals: List<Terminal> = [Terminal(slow, "join ann\n")]
    run_for(1s, edit terminals)
    for i in 0..6 {
      terminals.push(Terminal(fast, "join {long_name(i)}\n{speech}"))
    }

    run_for(1s * messages, edit terminals)

    screen = terminals[0].screen.utf8_lossy()
    for i in 0..6 {
      heard = screen.lines().filter_map(line => line.strip_prefix("[{long_name(i)} to you] "))
      expect heard.size == words.size and heard.join(" ") == words.join(" ")
    }

    expect not terminals[1].screen.contains("ann left.")
  })
}

// Talk for the first player, in words whose length decides how many labels it needs.
fn random_talk(edit rng: random.Rng) -> Text {
  start = if rng.below(2) == 0 { "say" } else { "tell {long_name(0)}" }
  word = " " + "x".repeat([1, 27, 31, 55, 999][rng.below(5)])
  (start + word.repeat(1000 / word.size)).first_bytes([150, 500, 1000][rng.below(3)]) + "\n"
}

// Takes the same seat on a new connection, or between games, comes back under another name. It does
// nothing until its last `join` has been answered.
fn Terminal.reconnect(edit self, is_playing: Bool, edit rng: random.Rng) {
  if not @screen.contains(key_notice) and not @screen.contains("! That room") { return }
  Net.close(@socket)
  line = if is_playing {
    rejoin_line(@screen)
  } else {
    "join {long_name(7 + rng.below(1_000_000))}"
  }

  self = Terminal(fast, "{line}\n")
  if is_playing { @screen.extend("{key_notice}{line}\n") }
}

test "whoever talks, and however they come and go, nobody is sent 16,000 bytes a second"
    with scenarios {
  (is_playing, moves_per_second) = (each(false, true), each(0, 1, 5))
  var rng = random.new(u64(each(0..2)))
  with_server(() => {
    var terminals = fill_room(is_playing)
    for _ in 0..400 {
      for seat in 0..7 {
        edit terminal = terminals[seat]
        if seat > 0 and rng.below(10) < moves_per_second {
          terminal.reconnect(is_playing, edit rng)
        }

        if terminal.unsent.size < 100 { terminal.unsent += random_talk(edit rng) }
      }

      run_for(100ms, edit terminals)
    }

    screen = terminals[0].screen
    expect screen.contains("== Turn 1") == is_playing
    expect 40 * slow / 2 < screen.size < 40 * slow
  })
}

test "a quiet player's longest message goes at once, even to those whose own talk is waiting"
    with scenarios {
  message = "{"x".repeat(27)} ".repeat(34) + "x".repeat(26)
  with_server(() => {
    flood = "tell {long_name(0)} {message}\n".repeat(60)
    var terminals = List.filled_by(6, i => Terminal(fast, "join {long_name(i)}\n{flood}"))
    terminals.push(Terminal(fast, "join {long_name(6)}\n"))
    for receiver in 0..7 {
      run_for(2s, edit terminals)
      terminals[6].unsent = "tell {long_name(receiver)} {message}\n"
      run_for(200ms, edit terminals)
      expect terminals[receiver].screen.utf8_lossy().count("[{long_name(6)} to you] ") == 34
    }
  })
}

// Plays eleven turns, in which seven players agree every deal that they may, and break them all.
fn play_with_most_deals() -> List<Terminal> {
  var terminals = fill_room(is_playing: true)
  terms = "ABCDEFG".char_list().map(s => "{s}1 climb up, {s}2 climb up, {s}3 climb right").join(",")
  offers = List.filled_by(5, i => "offer {long_name(i)} {terms}\n").join("")
  accepts = List.filled_by(35, i => "accept {long_name(i / 5)} {long_name(i % 5)}\n").join("")
  for _ in 0..11 {
    all_paste(offers, 1s, edit terminals)
    all_paste(accepts + "ready\n", 3s, edit terminals)
    all_paste("done\n", 1s, edit terminals)
  }

  for edit terminal in terminals { terminal.screen.clear() }
  terminals
}

test "talk doesn't drop a player who keeps asking for the longest reply" with scenarios {
  with_server(() => {
    var terminals = play_with_most_deals()
    terminals[0].speed = slow
    terminals[0].unsent = "deals\n".repeat(5)
    all_paste("say {"x".repeat(890)}\n".repeat(400), 160s, edit terminals)

    screen = terminals[0].screen.utf8_lossy()
    expect not screen.contains("! You fell too far behind.")
    expect screen.count("Turn 11: Deal ") == 5 * 35
  })
}
