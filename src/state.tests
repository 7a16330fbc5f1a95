// The shared state, driven a line at a time with no network, mostly by random players.
import random
import sim
import system
import ./game { Phase }
import ./helpers { key_notice, rejoin_line }
import ./timer

fn empty_state() -> State {
  State { pace: Pace { ready_time: 1m, bargain_time: 3m, order_time: 2m } }
}

fn State.enter(edit self, edit tx: Tx, name: Str, room: Str) -> ClientId {
  client = @connect(edit tx)
  @run(edit tx, client, :join(name, room))
  client
}

fn State.type_line(edit self, edit tx: Tx, client: ClientId, line: Str) {
  @run(edit tx, client, command.parse(line) else panic("it's blank")) catch Refusal { reason } {
    @send(edit tx, client, "! {reason}")
  }
}

// Types a line, and returns just the reply.
fn State.ask(edit self, edit tx: Tx, client: ClientId, line: Str) -> Text {
  _ = @take_outbox(client)
  @type_line(edit tx, client, line)
  @take_outbox(client).text
}

fn State.tick_due_rooms(edit self, edit tx: Tx) {
  for name in @due_rooms() { @tick_room(edit tx, name) }
}

fn State.pass_time(edit self, edit tx: Tx, time: Duration) {
  _ = tasks.sleep(time)
  @tick_due_rooms(edit tx)
}

// An order for any crab, which may well be refused.
fn random_order(edit rng: random.Rng) -> Text {
  crabs = ["a1", "a2", "a3", "b1", "b2", "b3", "c1", "c2", "c3"]
  target = crabs[rng.below(9)]
  orders: List<Text> = ["climb left", "climb right", "climb up", "brace {target}", "pull {target}"]
  "{crabs[rng.below(9)]} {orders[rng.below(5)]}"
}

type Standing = outside | idle | ready

// Someone who comes to the usual room. `standing` is where their own lines should have left them.
type Guest { name: Text, client: ClientId, rejoin: Text = "", standing: Standing = :outside }

// Leaves the greeting in the guest's outbox.
fn Guest.join(edit self, edit state: State, edit tx: Tx) {
  state.type_line(edit tx, @client, "join {@name}")
  @rejoin = rejoin_line(state.clients.at(@client).outbox.text)
  @standing = :idle
}

fn Guest.reconnect(edit self, edit state: State, edit tx: Tx) {
  state.disconnect(edit tx, @client)
  @client = state.connect(edit tx)
  _ = state.take_outbox(@client)
  @standing = :outside
}

// == Closing rooms ==

test "a room that's abandoned takes only its own clients with it" {
  var state = empty_state(), tx = Tx.for_test()
  ann = state.enter(edit tx, "ann", "beach")
  bob = state.enter(edit tx, "bob", "pier")
  state.abandon_room(edit tx, "beach")
  expect state.take_outbox(ann).is_last and not state.take_outbox(bob).is_last
  state.disconnect(edit tx, ann)
  expect state.rooms.keys() == ["pier"]
}

// Starts a game, and returns its three clients.
fn State.start_game(edit self, edit tx: Tx, room: Str) -> List<ClientId> {
  clients = ["ann", "bob", "cy"].map(name => @enter(edit tx, name, room))
  for client in clients { @run(edit tx, client, :act(:ready)) }
  for client in clients { _ = @take_outbox(client) }
  clients
}

fn outbox_of(client: ClientId) -> Outbox {
  shared_state.change(Shared, (state, _) => state.take_outbox(client))
}

test "the timer closes a room that panics, just once, and the other rooms carry on" {
  var start = empty_state(), tx = Tx.for_test()
  broken = start.start_game(edit tx, "beach")
  healthy = start.start_game(edit tx, "pier")

  // No player can cause a panic, so plant a fault: the room has a member with no outbox.
  start.clients.remove(broken[2])
  sim.allow_panics(1)
  with Shared = shared_state.new(start, State.visit_tables), Log = system.FakeLog.new() {
    _ = tasks.within(190s, timer.run)
    for client in broken[..2] {
      expect outbox_of(client)
        == Outbox { text: "! Sorry, a fault in the server has ended this game.\n", is_last: true }
    }

    for client in healthy { expect outbox_of(client).text.contains("ORDERS (120s)") }
    expect shared_state.read(Shared, state => state.rooms.keys()) == ["pier"]
    expect Log.line.calls.size == 1
  }
}

test "however players come and go, nothing is left once they've all gone" (seed: u64) {
  var state = empty_state(), tx = Tx.for_test(), rng = random.new(seed)
  var clients = List.filled_by(4, _ => state.connect(edit tx))
  var rejoin_lines = List.filled_by(4, i => "rejoin p{i} beach unknown")
  for _ in 0..400 {
    who = rng.below(4)
    line = match rng.below(20) {
      0 => "quit"
      1..=3 => rejoin_lines[who]
      4..=6 => "join p{who}"
      7 => "tell p{rng.below(4)} hello"
      8 => "preview"
      9..=14 => "ready"
      else => "done"
    }

    state.run(edit tx, clients[who], command.parse(line) else panic("it's blank")) catch _ {}
    outbox = state.take_outbox(clients[who])
    if outbox.text.contains(key_notice) { rejoin_lines[who] = rejoin_line(outbox.text) }
    if outbox.is_last or rng.below(30) == 0 {
      state.disconnect(edit tx, clients[who])
      clients[who] = state.connect(edit tx)
    }

    state.pass_time(edit tx, 20s)
    expect state.due_rooms() == []
  }

  for client in clients { state.disconnect(edit tx, client) }
  _ = tasks.sleep(10m)
  state.tick_room(edit tx, "beach")
  expect state.rooms.is_empty() and state.clients.is_empty()
}

// == Secrets ==

// Two servers get the same lines, but for what ann orders and what she tells bob.
test "nothing sent to a player depends on another's orders or private messages" (seed: u64) {
  var state = empty_state(), tx = Tx.for_test(), rng = random.new(seed)
  var clients = ["ann", "bob", "cy"].map(name => state.enter(edit tx, name, "beach"))
  rejoin = rejoin_line(state.take_outbox(clients[2]).text)
  for client in clients { state.type_line(edit tx, client, "ready") }

  var worlds = [state, state]
  for phase in [Phase.bargaining, :ordering] {
    // The clock runs past each phase's warning, but not past its end.
    for _ in 0..110 {
      for edit world in worlds {
        if rng.below(2) == 0 { world.type_line(edit tx, clients[0], random_order(edit rng)) }
        if rng.below(2) == 0 {
          world.type_line(edit tx, clients[0], "tell bob {rng.below(99)}")
        }
      }

      lines: List<Text> = [
        "look",
        "preview",
        "say hi",
        "tell ann hi",
        "join cy",
        random_order(edit rng),
      ]
      (who, line) = (rng.below(3), lines[rng.below(lines.size)])
      is_rejoining = rng.below(10) == 0
      _ = tasks.sleep(if phase is :bargaining { 1500ms } else { 1s })
      for edit world in worlds {
        world.type_line(edit tx, clients[who], line)
        world.tick_due_rooms(edit tx)
      }

      if is_rejoining {
        newcomers = List.filled_by(2, i => {
          worlds[i].disconnect(edit tx, clients[2])
          worlds[i].connect(edit tx)
        })

        clients[2] = newcomers[0]
        for edit world in worlds { world.type_line(edit tx, clients[2], rejoin) }
      }

      for at, client in clients {
        is_told = at == 0 or (at == 1 and phase is :bargaining)
        outboxes = List.filled_by(2, i => worlds[i].take_outbox(client))
        if not is_told { expect outboxes[0] == outboxes[1] }
      }
    }

    if phase is :bargaining {
      for edit world in worlds {
        for client in clients { world.type_line(edit tx, client, "ready") }
      }
    }
  }

  // The orders were still open, so there was something to hide.
  worlds[0].type_line(edit tx, clients[2], "look")
  expect worlds[0].take_outbox(clients[2]).text.contains("ORDERS (10s)")
}

// == The wait for a game ==

fn Guest.act_between_games(edit self, edit state: State, edit tx: Tx, edit rng: random.Rng) {
  if @standing is :outside { return @join(edit state, edit tx) }
  match rng.below(10) {
    0 => @reconnect(edit state, edit tx)
    1 => {
      state.type_line(edit tx, @client, "quit")
      @reconnect(edit state, edit tx)
    }
    2 | 3 => {
      @client = state.connect(edit tx)
      state.type_line(edit tx, @client, @rejoin)
    }
    4 | 5 => state.type_line(edit tx, @client, ["say hi", "look", "done"][rng.below(3)])
    else => {
      state.type_line(edit tx, @client, "ready")
      @standing = :ready
    }
  }
}

// The guests come and go until a game should start, and each has to be told just what's due.
fn State.gather(edit self, edit tx: Tx, edit guests: List<Guest>, edit rng: random.Rng) {
  var seconds_left: Int? = none
  loop {
    was_left = seconds_left
    were_in = guests.filter(guest => guest.standing is not :outside).map(guest => guest.client)
    if rng.below(3) == 0 {
      @pass_time(edit tx, 10s)
      seconds_left = seconds_left.map(seconds => seconds - 10)
    } else {
      guests[rng.below(guests.size)].act_between_games(edit self, edit tx, edit rng)
    }

    has_three = guests.count(guest => guest.standing is :ready) >= 3
    seconds_left = if has_three { seconds_left else 60 } else { none }
    starts = has_three and (seconds_left == 0 or not guests.any(guest => guest.standing is :idle))
    for edit guest in guests {
      hears_of_wait =
        has_three and not starts and (was_left is none or not were_in.has(guest.client))
      notices = [
        ("The game starts in ", hears_of_wait),
        ("20 seconds left.", was_left == 30 and seconds_left == 20),
        ("Too few are ready", was_left is not none and not has_three),
        ("== Turn 1 of 12 ==", starts and guest.standing is :ready),
        ("The game started without you.", starts and guest.standing is :idle),
      ]
      screen = @take_outbox(guest.client).text
      expect notices.filter(((notice, _)) => screen.contains(notice))
        == notices.filter(((_, is_due)) => is_due and guest.standing is not :outside)

      if screen.cut_text("The game starts in ").1 is some(rest) {
        expect rest.cut(' ').0.to_int() == seconds_left
      }

      if starts {
        guest.standing = if guest.standing is :ready { :idle } else { :outside }
      }

      expect @is_in_room(guest.client) == (guest.standing is not :outside)
    }

    if starts { return }
  }
}

test "whatever the others do, the ready get each game on time, and nobody else is seated" (
  seed: u64,
) {
  var state = empty_state(), tx = Tx.for_test(), rng = random.new(seed)
  var guests =
    List.filled_by(4 + rng.below(4), i => Guest { name: "p{i}", client: state.connect(edit tx) })
  for _ in 0..3 {
    state.gather(edit tx, edit guests, edit rng)
    for _ in 0..24 { state.pass_time(edit tx, 3m) }
    for guest in guests { _ = state.take_outbox(guest.client) }
  }
}

test "whoever arrives during the wait is told, alone, how long is left" {
  (waited, left) = each(
    (45s, "15 seconds"),
    (45.5s, "15 seconds"),
    (59.9s, "1 second"),
    (60s, "1 second"),
    (60.9s, "1 second"),
  )

  var state = empty_state(), tx = Tx.for_test()
  clients = ["ann", "bob", "cy", "dee"].map(name => state.enter(edit tx, name, "beach"))
  for client in clients[..3] { state.type_line(edit tx, client, "ready") }
  for client in clients { _ = state.take_outbox(client) }
  _ = tasks.sleep(waited)

  notice = "The game starts in {left}, with those who are ready.\n"
  roll_call = "In the room: ann (ready), bob (ready), cy (ready), dee, eve.\n"
  (eve, eve_again) = (state.connect(edit tx), state.connect(edit tx))
  greeting = state.ask(edit tx, eve, "join eve")
  expect greeting.count(notice) == 1
  expect state.ask(edit tx, eve_again, rejoin_line(greeting)) == "eve is back.\n{roll_call}{notice}"
  for client in clients {
    expect state.take_outbox(client).text == "eve joined. {roll_call}eve is back.\n"
  }

  state.pass_time(edit tx, max(1m - waited, 0s))
  expect state.take_outbox(clients[0]).text.contains("== Turn 1 of 12 ==")
}

// == Leaving and coming back ==

// What a room has been told of its game, as noted by a player who never leaves.
type Witness { client: ClientId, turns: Int = 0, results: Text = "", last_screen: Text = "" }

fn Witness.listen(edit self, edit state: State) {
  heard = state.take_outbox(@client).text
  told = heard.cut_text("\n== Results ==\n").1 else return
  screen_start = told.find_bytes("\n== Turn") else panic("a screen follows the results")
  @turns += 1
  @results += "\n== Results of turn {@turns} ==\n{told[..screen_start]}"
  @last_screen = told[screen_start..].replace(" (you)", "")
}

fn Guest.act_in_game(
  edit self,
  edit state: State,
  edit tx: Tx,
  witness: Witness,
  edit rng: random.Rng,
) {
  if @client != witness.client and rng.below(5) == 0 {
    @client = state.connect(edit tx)
    @standing = :idle
    shown = state.ask(edit tx, @client, @rejoin)
    expect shown == "{@name} is back.\n" + witness.results + state.ask(edit tx, @client, "look")
    expect state.take_outbox(witness.client).text == "{@name} is back.\n"
  } else if @client != witness.client and rng.below(8) == 0 {
    if rng.below(2) == 0 { state.type_line(edit tx, @client, "quit") }
    @reconnect(edit state, edit tx)
  } else {
    for _ in 0..6 { state.type_line(edit tx, @client, random_order(edit rng)) }
    state.type_line(edit tx, @client, ["ready", "done", "say hi", "tell p1 psst"][rng.below(4)])
  }
}

// Tries the line that gave this guest their seat in the game that has ended.
fn Guest.look_back(edit self, edit state: State, edit tx: Tx, witness: Witness, rejoin: Str) {
  recap = witness.results + witness.last_screen.replace(" {@name}:", " {@name} (you):")
  roll_call = state.ask(edit tx, witness.client, "look")
  client = state.connect(edit tx)
  _ = state.take_outbox(@client)
  shown = state.ask(edit tx, client, rejoin)

  has_place = @standing is not :outside and @rejoin == rejoin
  expect state.is_in_room(client) == has_place
  if has_place {
    expect shown == "{@name} is back.\n" + recap + roll_call
    expect state.take_outbox(replace(edit @client, client)).is_last
  } else {
    expect shown == recap.replace("type: ready", "type: join NAME [ROOM]")
    expect not state.has_output(witness.client) and not state.has_output(@client)
  }
}

test "whenever a player returns, they're shown just what the room was told of their game" (
  seed: u64,
) {
  var state = empty_state(), tx = Tx.for_test(), rng = random.new(seed)
  var guests = List.filled_by(3, i => Guest { name: "p{i}", client: state.connect(edit tx) })
  var rejoins = List<Text>()
  for _ in 0..2 {
    for edit guest in guests {
      if guest.standing is :outside { guest.join(edit state, edit tx) }
    }

    for guest in guests { state.type_line(edit tx, guest.client, "ready") }
    for expired in rejoins.filter(line => not guests.any(guest => guest.rejoin == line)) {
      stranger = state.connect(edit tx)
      expect state.ask(edit tx, stranger, expired)
        == "! No seat has that key. Its game may be over.\n"
    }

    rejoins = guests.map(guest => guest.rejoin)
    var witness = Witness { client: guests[0].client }
    witness.listen(edit state)
    while not witness.last_screen.contains("GAME OVER") {
      if rng.below(3) == 0 {
        state.pass_time(edit tx, 90s)
      } else {
        guests[rng.below(3)].act_in_game(edit state, edit tx, witness, edit rng)
      }

      witness.listen(edit state)
    }

    for _ in 0..12 {
      state.pass_time(edit tx, 1m)
      who = 1 + rng.below(2)
      edit guest = guests[who]
      match rng.below(4) {
        0 if guest.standing is :outside => guest.join(edit state, edit tx)
        0 => guest.reconnect(edit state, edit tx)
        else => guest.look_back(edit state, edit tx, witness, rejoins[who])
      }
    }
  }
}

// A plain model of who's in a game, and how far it has got. Times are in seconds.
data Attendance { is_in: Bool = true, cut_off_at: Int? = none, has_finished: Bool = false }
data Progress { players: List<Attendance>, phases_done: Int, deadline: Int, now: Int = 0 }

fn Progress.is_over(self) -> Bool { @phases_done == 24 }

fn Progress.seen_within(self, seconds: Int) -> List<Attendance> {
  @players.filter(player => player.is_in or (player.cut_off_at is some(at) and @now < at + seconds))
}

fn Progress.end_phase_if_due(edit self) {
  awaited = @seen_within(120)
  is_early = awaited != [] and awaited.all(player => player.has_finished)
  if @is_over() or not (is_early or @now >= @deadline) { return }
  @phases_done += 1
  @deadline = @now + [180, 120][@phases_done % 2]
  for edit player in @players { player.has_finished = false }
}

// Returns what the model should now say of this guest.
fn Guest.come_or_go(
  edit self,
  edit state: State,
  edit tx: Tx,
  model: Progress,
  was: Attendance,
  edit rng: random.Rng,
) -> Attendance {
  if not was.is_in {
    state.type_line(edit tx, @client, @rejoin)
    return if model.is_over() { was } else { Attendance { has_finished: was.has_finished } }
  }

  if not model.is_over() and rng.below(3) == 0 {
    state.type_line(edit tx, @client, ["ready", "done"][model.phases_done % 2])
    return Attendance { has_finished: true }
  }

  quits = rng.below(3) == 0
  if quits { state.type_line(edit tx, @client, "quit") }
  @reconnect(edit state, edit tx)
  cut_off_at: Int? = if quits or model.is_over() { none } else { model.now }
  Attendance { is_in: false, cut_off_at, has_finished: was.has_finished }
}

test "however players come and go, phases end on time, and the room lasts just as long as it should" (
  seed: u64,
) {
  var state = empty_state(), tx = Tx.for_test(), rng = random.new(seed)
  var guests = List.filled_by(3, i => Guest { name: "p{i}", client: state.connect(edit tx) })
  for edit guest in guests {
    guest.join(edit state, edit tx)
    state.type_line(edit tx, guest.client, "ready")
  }

  players = List.filled(3, Attendance {})
  var model = Progress { players, phases_done: 2 * rng.below(12), deadline: 180 }
  for _ in 0..model.phases_done { state.pass_time(edit tx, 3m) }

  loop {
    if rng.below(3) == 0 {
      for _ in 0..[1, 59, 60, 119, 120, 479][rng.below(6)] {
        state.pass_time(edit tx, 1s)
        model.now += 1
        model.end_phase_if_due()
      }
    } else {
      who = rng.below(3)
      model.players[who] =
        guests[who].come_or_go(edit state, edit tx, model, model.players[who], edit rng)
      model.end_phase_if_due()
    }

    // Looking in would change the game, so that's done on a copy.
    var probe = copy state
    client = probe.connect(edit tx)
    shown = probe.ask(edit tx, client, guests[rng.below(3)].rejoin)
    if model.seen_within(600) == [] {
      expect shown == "! No seat has that key. Its game may be over.\n" and state.rooms.is_empty()
      return
    }

    expect shown.count("== Results of turn ") == model.phases_done / 2
    expect shown.contains(
      if model.is_over() { "GAME OVER" } else { "({model.deadline - model.now}s)" }
    )
  }
}

// == Talk ==

// Words of any length, with characters of every size and other blanks, between runs of spaces.
fn random_message(edit rng: random.Rng) -> Text {
  var message = ""
  for _ in 0..=rng.below(40) {
    for _ in 0..=rng.below([3, 12, 90][rng.below(3)]) {
      message += ["x", "x", "x", "]", "é", "\u{a0}", "\u{3000}", "🦀"][rng.below(8)]
    }

    message += " ".repeat(1 + rng.below([1, 3, 90][rng.below(3)]))
  }

  message.first_bytes(978).trim_end()
}

// Checks that these lines are the whole message, each labeled and as full as 80 bytes allow.
fn expect_talk(lines: [Str], label: Str, message: Str) {
  var rest = message
  for line in lines {
    expect line.size <= 80 and line.starts_with(label) and not line.ends_with(" ")
    words = line[label.size..]
    expect rest.starts_with(words)
    gap = rest.skip(words.size, " ") - words.size
    rest = rest[words.size + gap..]
    next_char = rest.char_list().first() else continue
    if gap > 0 {
      expect line.size + gap + rest.cut(' ').0.size > 80
    } else {
      expect line.size + next_char.utf8_size() > 80 and not words.has(' ')
    }
  }

  expect rest == ""
}

test "all talk comes in lines that fit and have its label, and only spaces at breaks are lost" (
  seed: u64,
) {
  var state = empty_state(), tx = Tx.for_test(), rng = random.new(seed)
  names = ["a", "b", "c"].map(letter => letter.repeat(1 + rng.below(16)))
  clients = names.map(name => state.enter(edit tx, name, "beach"))
  for client in clients { _ = state.take_outbox(client) }
  message = random_message(edit rng)

  state.type_line(edit tx, clients[0], "say {message}")
  for client in clients {
    expect_talk(state.take_outbox(client).text.lines(), "[{names[0]}] ", message)
  }

  state.type_line(edit tx, clients[0], "tell {names[1]} {message}")
  expect_talk(state.take_outbox(clients[0]).text.lines(), "[to {names[1]}] ", message)
  expect_talk(state.take_outbox(clients[1]).text.lines(), "[{names[0]} to you] ", message)
  expect not state.has_output(clients[2])
}

test "the longest message goes at once, even to its own sender, who gets both copies" {
  var state = empty_state(), tx = Tx.for_test()
  name = "x".repeat(16)
  client = state.enter(edit tx, name, "beach")
  words = " {"y".repeat(each(1..=60))}" + each("", " z", "🦀 z")
  line = "tell {name}" + words.repeat(500)
  expect state.ask(edit tx, client, line.first_bytes(1000)).starts_with("[{name} to you] y")
}

test "a client that never reads is dropped, and the others carry on" {
  var state = empty_state(), tx = Tx.for_test()
  ann = state.enter(edit tx, "ann", "beach")
  bob = state.enter(edit tx, "bob", "beach")
  for _ in 0..400 {
    state.run(edit tx, ann, :act(:say("x".repeat(990))))
    expect not state.take_outbox(ann).is_last
    _ = tasks.sleep(1s)
  }

  outbox = state.take_outbox(bob)
  expect outbox.is_last and outbox.text.ends_with("x\n! You fell too far behind.\n")
  expect outbox.text.size < 281_000
}
