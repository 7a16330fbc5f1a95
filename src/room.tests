// Plans and deals, as the players in one room see them.
import ./command
import ./helpers { random_orders }

const names = ["ann", "bob", "cy", "dee", "eve", "fay", "gus"]

// Each of these is a player's seat, and also the number of their client.
const ann = 0
const bob = 1
const cy = 2

// A room, and the mail that its players have yet to read.
type Scene { room: Room, post: Mail = [], now: MonotonicTime }

// The bargaining of turn 1. For three, the piles are A1 B2 C3, B1 C2 A3, C1 A2 B3 and an empty one.
fn Scene.new(players: Int = 3) -> Scene {
  now = Clock.monotonic()
  members = List.filled_by(players, seat => Member {
    name: names[seat],
    key: "key",
    presence: :connected(ClientId(seat)),
  })

  game = Game(members.map(member => member.name))
  pace = Pace { ready_time: 1m, bargain_time: 3m, order_time: 2m }
  Scene { room: Room { pace, members, play: Play { game, countdown: Countdown(now, 3m) } }, now }
}

fn Scene.send(edit self, seat: Seat, line: Str) {
  {
    some(:act(action)) = command.parse(line) else panic("it isn't an action")
    @room.act(names[seat], action, @now, edit @post)
  } catch Refusal { reason } {
    @post.push(Letter { client: ClientId(seat), text: "! {reason}" })
  }
}

fn Scene.receive(edit self, seat: Seat) -> Text {
  letters = @post.filter(letter => letter.client == ClientId(seat))
  @post.retain(letter => letter.client != ClientId(seat))
  letters.map(letter => letter.text).join("\n")
}

// Sends a line that nobody else may hear of, and returns just the reply.
fn Scene.ask(edit self, seat: Seat, line: Str) -> Text {
  @post.clear()
  @send(seat, line)
  reply = @receive(seat)
  expect @post == []
  reply
}

fn Scene.all_send(edit self, line: Str) {
  for seat in 0..@room.members.size { @send(seat, line) }
}

// Sends a line, and returns what ann, bob and cy each get.
fn Scene.heard(edit self, seat: Seat, line: Str) -> List<Text> {
  @post.clear()
  @send(seat, line)
  [ann, bob, cy].map(reader => @receive(reader))
}

fn to_all(line: Str) -> List<Text> { [line, line, line] }

fn Scene.rejoin(edit self, seat: Seat) -> Text {
  @post.clear()
  _ = @room.rejoin(names[seat], "key", ClientId(seat), @now, edit @post)
  @receive(seat)
}

// Lets the time run out on this many phases.
fn Scene.time_out(edit self, phases: Int = 1) {
  for _ in 0..phases {
    @now += 3m
    _ = @room.tick(@now, edit @post)
  }
}

fn owner(order: Str) -> Int { Int(order[0]) - 'A' }

// Gives each of these orders, as the owner of its crab.
fn Scene.order(edit self, orders: Str) {
  for order in orders.split(',') {
    if order != "" {
      expect @ask(owner(order.trim()), order).starts_with("Your orders")
    }
  }
}

// Ends the turn with just these orders, and leaves only the mail about its end to be read.
fn Scene.play_turn(edit self, orders: Str = "") {
  @time_out()
  @post.clear()
  @order(orders)
  @time_out()
}

// Has one player make an offer, and the others accept it if they're parties.
fn Scene.agree(edit self, proposer: Seat, title: Str, terms: Str) {
  @send(proposer, "offer {title} {terms}")
  @all_send("accept {names[proposer]} {title}")
}

fn lines_with(word: Str, shown: Str) -> List<Text> {
  shown.lines().filter(line => line.contains(word)).map(line => "{line}")
}

fn deals_in(shown: Str) -> List<Text> { lines_with("Deal", shown) }

fn scoreboard(shown: Str) -> List<Text> { lines_with(" point", shown) }

// == Plans ==

test "a try plays out just the orders that it names, for its sender alone" {
  var scene = Scene()
  alone = scene.ask(ann, "try A3 climb left")
  expect alone.contains("C3 buckles") and alone.contains("(A3) |\n  1 | (A1)  (B1)  (C1)  (C3) |")

  line = "try a3 climb left,B2 brace C3"
  shown = scene.ask(ann, line)
  expect shown.lines()[1..8] == [
    "== If every other crab grips ==",
    "B2 braces C3.",
    "A3 climbs onto pile 1.",
    "  4 \\ (A3)                   / rim",
    "  3 | ~C3~        (B3)       |",
    "  2 | (B2)  (C2)  (A2)       |",
    "  1 | (A1)  (B1)  (C1)       |",
  ]

  scene.all_send("ready")
  scene.send(bob, "B3 pull A3")
  scene.send(bob, "done")
  before = copy scene.room
  for seat in [ann, bob] { expect scene.ask(seat, line) == shown }
  expect scene.ask(cy, "try B3 pull A3") == scene.ask(bob, "preview")
  expect scene.ask(ann, "look").contains("Your orders: A1 grip, A2 grip, A3 grip.")
  expect scene.room == before
}

test "a try says why a crab does or doesn't get over the one on its back" {
  (orders, line) = each(
    ("B1 climb up, A1 brace B1", "B1 climbs over C2 (strength 2 against hold 1)."),
    ("C2 climb up, A3 climb right", "C2 can't climb over A3, which is climbing too."),
    ("A3 climb left, B3 pull A3", "A3 can't climb, as it was pulled loose."),
  )

  var scene = Scene()
  expect scene.ask(ann, "try {orders}").lines().has(line)
}

test "a try is refused whole for one bad order" {
  var scene = Scene()
  expect scene.ask(ann, "try D1 grip") == "! D1 isn't in the bucket."
  expect scene.ask(ann, "try B2 grip, A3 grip, b2 brace C3") == "! B2 is named twice."
  expect scene.ask(ann, "try B2 grip, A1 climb right")
    == "! A1 is pinned under B2, so it can only grip, brace or climb up."
}

test "plans and deals need a game" {
  var scene = Scene()
  scene.time_out(24)
  for line in ["try A1 grip", "offer x B1 grip", "accept bob x", "decline bob x", "deals"] {
    expect scene.ask(ann, line) == "! The game hasn't started."
  }
}

// == Making deals ==

const tower_offer = "offer Tower B2 brace C3, A3 climb left"
const tower_open = "Deal ann tower: A3 climb left, B2 brace C3. Waiting for bob."
const tower_agreed = "Deal ann tower: A3 climb left, B2 brace C3. Agreed."
const no_offer = "! You have no such offer."

test "a deal is agreed between its parties, even after ready, and nobody else hears of it" {
  var scene = Scene()
  expect scene.heard(ann, tower_offer) == [tower_open, tower_open, ""]
  for deal in ["ann tower", "ann moon", "dee tower", "a:b c:d"] {
    for verb in ["accept", "decline"] { expect scene.ask(cy, "{verb} {deal}") == no_offer }
  }

  expect scene.ask(cy, "deals") == "You have no deals."
  scene.send(bob, "ready")
  expect scene.heard(bob, "accept Ann TOWER") == [tower_agreed, tower_agreed, ""]
  expect scene.ask(bob, "decline ann tower") == "! An agreed deal can't be declined."
  expect scene.ask(cy, "decline ann tower") == no_offer
}

test "each party accepts once, and any of them may decline until all have" {
  var scene = Scene()
  calm = "Deal ann calm: B3 grip, C3 grip."
  expect scene.heard(ann, "offer calm C3 grip, B3 grip") == to_all("{calm} Waiting for bob and cy.")
  expect scene.heard(bob, "accept ann calm") == to_all("{calm} Waiting for cy.")
  for seat in [ann, bob] {
    expect scene.ask(seat, "accept ann calm") == "! You've already accepted that deal."
  }

  party = each(ann, bob, cy)
  expect scene.heard(party, "decline ann calm")
    == to_all("Deal ann calm: declined by {names[party]}.")
  for verb in ["accept", "decline"] { expect scene.ask(cy, "{verb} ann calm") == no_offer }
  expect scene.ask(ann, "offer calm B3 climb right")
    == "! You've already used that title this turn."
}

test "each player has five offers a turn, which count if declined but not if refused" {
  var scene = Scene()
  for (line, reason) in [
    (
      "offer x B2 grip, A1 climb right",
      "A1 is pinned under B2, so it can only grip, brace or climb up.",
    ),
    ("offer x A3 climb left", "A deal needs an order for another player's crab."),
    ("offer x A3 brace B3", "A deal needs an order for another player's crab."),
    ("offer x B2 grip, B2 grip", "B2 is named twice."),
    ("offer x D1 grip", "D1 isn't in the bucket."),
    ("offer x", "Type it like this: offer TITLE A3 climb left, B2 brace C3"),
    ("offer", "Type it like this: offer TITLE ORDERS"),
    ("decline x", "Type it like this: decline NAME TITLE"),
  ] {
    expect scene.ask(ann, line) == "! {reason}"
  }

  for title in ["v", "w", "x", "y", "z"] {
    expect scene.heard(ann, "offer {title} B1 grip")[bob]
      == "Deal ann {title}: B1 grip. Waiting for bob."
  }

  scene.send(ann, "decline ann x")
  expect scene.ask(ann, "offer sixth C1 grip") == "! You've already made 5 offers this turn."
  expect scene.heard(bob, "offer x A1 grip")[ann] == "Deal bob x: A1 grip. Waiting for ann."

  scene.time_out(2)
  expect scene.heard(ann, "offer x C1 grip")[cy] == "Deal ann x: C1 grip. Waiting for cy."
}

fn with_tower_deal() -> Scene {
  var scene = Scene()
  scene.send(ann, tower_offer)
  scene.send(bob, "accept ann tower")
  scene.post.clear()
  scene
}

test "an agreed deal is on its parties' screens, just before the prompt, and gives no order" {
  var scene = with_tower_deal()
  expect scene.ask(bob, "look").contains("0 points\n{tower_agreed}\nBARGAIN (")
  scene.all_send("ready")
  for seat in [ann, bob] {
    shown = scene.receive(seat)
    expect shown.contains("0 points\n{tower_agreed}\nORDERS (") and shown.count("Deal") == 1
    expect shown.cut_text("Your orders: ").1?.count("grip") == 3
  }

  expect not scene.receive(cy).contains("Deal")
}

test "when orders open, offers that aren't agreed lapse, and the dealing is over" {
  var scene = with_tower_deal()
  scene.send(ann, "offer calm C3 grip, B3 grip")
  scene.send(bob, "accept ann calm")
  scene.send(cy, "offer no A1 grip")
  scene.send(ann, "decline cy no")
  expect scene.ask(cy, "look")
    .contains("0 points\nDeal ann calm: B3 grip, C3 grip. Waiting for cy.\nBARGAIN (")

  if each(true, false) { scene.all_send("ready") } else { scene.time_out() }
  for seat in [ann, bob, cy] {
    shown = scene.receive(seat)
    expect shown.contains(".\nDeal ann calm: lapsed.\n\n== Turn 1")
    expect shown.count("calm") == 1 and not shown.contains("Deal cy")
  }

  expect scene.ask(ann, "offer late B1 grip") == "! Deals are made only during bargaining."
  for verb in ["accept", "decline"] { expect scene.ask(cy, "{verb} ann calm") == no_offer }
  expect scene.ask(bob, "accept ann tower") == "! You've already accepted that deal."
  expect scene.ask(bob, "decline ann tower") == "! An agreed deal can't be declined."

  scene.all_send("done")
  expect not scene.post.any(letter => letter.text.contains("calm"))
}

// == Verdicts ==

// Returns the lines about deals in a player's mail, which have to come right after the results.
fn Scene.verdicts(edit self, seat: Seat) -> List<Text> {
  shown = @receive(seat)
  lines = deals_in(shown)
  results = shown.cut_text("== Results ==\n").1 else panic("no turn was resolved")
  expect results.cut_text("\n\n").0.ends_with(lines.join("\n"))
  lines
}

test "a crab keeps its part by its order, whether or not that was sealed or worked" {
  (orders, verdict) = each(
    ("A3 climb left, B2 brace C3", "kept"),
    ("A3 climb left, B2 brace C3, B3 pull A3", "kept"),
    ("A3 climb left, B2 brace C3, B3 pull A3, B2 brace C2", "broken by bob (B2)"),
    ("A3 climb left, B2 brace C2, B2 brace C3", "kept"),
    ("A3 climb right, B2 brace C3", "broken by ann (A3)"),
    ("", "broken by ann (A3) and bob (B2)"),
  )

  var scene = with_tower_deal()
  scene.all_send("ready")
  scene.post.clear()
  scene.order(orders)
  if each(true, false) { scene.all_send("done") } else { scene.time_out() }
  for seat in [ann, bob] {
    expect scene.verdicts(seat) == ["Deal ann tower: {verdict}."]
  }

  shown = scene.receive(cy)
  expect not shown.contains("Deal")
  if orders.contains("pull") {
    expect shown.contains("A3 is pulled loose") and shown.contains("A3 lands on level 1 of pile 4.")
  }
}

test "deals may conflict, and each one's verdict goes to its own parties" {
  var scene = with_tower_deal()
  scene.send(cy, "offer tower C3 climb right, B2 brace A3, B3 grip")
  scene.send(bob, "accept cy tower")
  scene.all_send("ready")
  scene.order("A3 climb left, B2 brace C3")
  scene.all_send("done")

  (kept, broken) = ("Deal ann tower: kept.", "Deal cy tower: broken by bob (B2) and cy (C3).")
  expect scene.verdicts(ann) == [kept]
  expect scene.verdicts(bob) == [kept, broken]
  expect scene.verdicts(cy) == [broken]
  expect scene.ask(cy, "deals") == "Turn 1: {broken}"
  expect scene.heard(cy, "offer tower A1 grip")[ann] == "Deal cy tower: A1 grip. Waiting for ann."
}

test "verdicts come in the order offered, and name players by seat and crabs by number" {
  var scene = Scene()
  scene.send(cy, "offer all C1 climb up, B3 climb right, B1 grip, B2 climb up, A1 climb up")
  scene.send(ann, "offer all B1 grip")
  scene.all_send("accept ann all")
  scene.all_send("accept cy all")
  scene.time_out()
  scene.post.clear()
  scene.time_out()
  expect scene.verdicts(ann)
    == ["Deal cy all: broken by ann (A1), bob (B2, B3) and cy (C1).", "Deal ann all: kept."]
}

test "a returning player is shown their offers, and their verdicts after each turn's results" {
  var scene = Scene()
  scene.room.lose_connection("bob", scene.now, edit scene.post)
  expect scene.heard(ann, tower_offer) == [tower_open, "", ""]
  expect scene.rejoin(bob).contains("\n{tower_open}\nBARGAIN (")
  scene.send(bob, "accept ann tower")
  scene.room.leave("bob", scene.now, edit scene.post)
  scene.time_out()
  scene.order("A3 climb left")

  verdict = "of pile 4.\nDeal ann tower: broken by bob (B2).\n\n== Results of turn 2 ==\n"
  for (phases, screen) in [(3, "== Turn 3 of 12 =="), (20, "GAME OVER")] {
    scene.time_out(phases)
    shown = scene.rejoin(bob)
    expect shown.contains(verdict) and shown.count("Deal") == 1 and shown.contains(screen)
    expect not scene.rejoin(cy).contains("Deal")
  }

  // With ann gone, the others' places in the room are no longer their seats.
  scene.room.leave("ann", scene.now, edit scene.post)
  for seat in [ann, bob, cy] { expect scene.rejoin(seat).contains(verdict) == (seat != cy) }
}

test "the last turn's deals get their verdicts too" {
  var scene = Scene()
  scene.time_out(22)
  scene.send(bob, "offer last C1 grip")
  scene.send(cy, "accept bob last")
  scene.room.leave("ann", scene.now, edit scene.post)
  scene.time_out()
  scene.post.clear()
  scene.time_out()
  expect not scene.room.has_game()
  for seat in [bob, cy] { expect scene.verdicts(seat) == ["Deal bob last: kept."] }
}

test "deals lists a player's verdicts and then their live deals, and a new game has none" {
  var scene = with_tower_deal()
  scene.time_out(4)
  for title in ["c", "b", "a"] { scene.send(cy, "offer {title} A1 grip") }
  scene.send(ann, "decline cy b")
  scene.send(ann, "accept cy a")

  past = "Turn 1: Deal ann tower: broken by ann (A3) and bob (B2)."
  agreed = "Deal cy a: A1 grip. Agreed."
  expect scene.ask(ann, "deals") == "{past}\nDeal cy c: A1 grip. Waiting for ann.\n{agreed}"
  scene.time_out()
  expect scene.ask(ann, "deals") == "{past}\n{agreed}"
  scene.time_out()
  expect scene.ask(ann, "deals") == "{past}\nTurn 3: Deal cy a: kept."

  scene.time_out(18)
  scene.post.clear()
  scene.all_send("ready")
  expect not scene.receive(ann).contains("Deal")
  expect scene.ask(ann, "deals") == "You have no deals."
}

test "at a table of seven, each verdict reaches only its own parties" {
  var scene = Scene(players: 7)
  scene.agree(ann, "calm", "B3 grip")
  scene.agree(5, "still", "G3 grip")
  scene.play_turn()

  (calm, still) = ("Deal ann calm: kept.", "Deal fay still: kept.")
  due: List<List<Text>> = [[calm], [calm], [], [], [], [still], [still]]
  for seat, verdicts in due { expect scene.verdicts(seat) == verdicts }
  for seat, verdicts in due {
    expect scene.ask(seat, "deals")
      == if verdicts is [verdict] { "Turn 1: {verdict}" } else { "You have no deals." }
  }

  for (phases, screen) in [(0, "== Turn 2 of 12 =="), (22, "GAME OVER")] {
    scene.time_out(phases)
    for seat, verdicts in due {
      shown = scene.rejoin(seat)
      expect shown.contains(screen)
      expect deals_in(shown) == verdicts
    }
  }
}

// == Records and winners ==

const calm_terms = "A3 grip, B3 grip, C3 grip"

// What follows "kept" on each line of the scoreboard.
fn records(shown: Str) -> List<Text> {
  scoreboard(shown).map(line => "{line.cut_text(", kept ").1 else ""}")
}

const no_records: List<Text> = ["  A ann (you): 0 points", "  B bob: 0 points", "  C cy: 0 points"]

test "a deal is on the scoreboard once it has its verdict, before any ready or done" {
  var scene = Scene()
  scene.agree(ann, "calm", calm_terms)
  for _ in 0..2 {
    expect scoreboard(scene.ask(ann, "look")) == no_records
    scene.time_out()
  }

  expect scoreboard(scene.receive(ann)) == [
    "  A ann (you): 0 points, kept 1 of 1 deal",
    "  B bob: 0 points, kept 1 of 1 deal",
    "  C cy: 0 points, kept 1 of 1 deal",
  ]

  for word in ["ready", "done"] {
    scene.send(bob, word)
    expect scoreboard(scene.ask(ann, "look"))[bob] == "  B bob: 0 points, kept 1 of 1 deal, {word}"
    scene.time_out()
    expect records(scene.receive(ann)) == to_all("1 of 1 deal")
  }
}

test "a deal counts once against a player who broke it with two crabs, and not against the rest" {
  var scene = Scene()
  scene.agree(ann, "tower", "A3 climb left, B2 brace C3, B3 grip, C3 grip")
  scene.play_turn("A3 climb left, B3 pull A3")
  shown = scene.receive(ann)
  expect shown.contains("A3 is pulled loose")
  expect shown.contains("Deal ann tower: broken by bob (B2, B3).")
  expect records(shown) == ["1 of 1 deal", "0 of 1 deal", "1 of 1 deal"]
}

test "a proposer keeps a deal that gives her own crabs no order" {
  var scene = Scene()
  scene.agree(ann, "still", "B3 grip, C3 grip")
  scene.play_turn("B3 climb right, C3 climb right")
  expect records(scene.receive(ann)) == ["1 of 1 deal", "0 of 1 deal", "0 of 1 deal"]
}

test "a record adds up each deal of each turn" {
  var scene = Scene()
  scene.agree(ann, "calm", calm_terms)
  scene.agree(bob, "go", "A3 grip, B3 climb right, C3 grip")
  scene.play_turn("B3 climb right")
  expect records(scene.receive(ann)) == ["2 of 2 deals", "1 of 2 deals", "2 of 2 deals"]

  scene.agree(ann, "calm", calm_terms)
  scene.play_turn()
  expect records(scene.receive(ann)) == ["3 of 3 deals", "2 of 3 deals", "3 of 3 deals"]
}

test "offers that were declined or lapsed are in no record" {
  var scene = Scene()
  scene.send(ann, "offer one B3 grip, C3 grip")
  scene.send(ann, "offer two B2 grip, C2 grip")
  for title in ["one", "two"] { scene.send(bob, "accept ann {title}") }
  scene.send(cy, "decline ann one")
  scene.play_turn()
  expect scoreboard(scene.receive(ann)) == no_records
}

test "a scoreboard counts only the deals that its reader was party to" {
  var scene = with_tower_deal()
  scene.play_turn("A3 climb left")
  for seat in [ann, bob] {
    expect records(scene.receive(seat)) == ["1 of 1 deal", "0 of 1 deal", ""]
  }

  expect records(scene.receive(cy)) == ["", "", ""]

  scene.agree(cy, "stay", "B3 grip")
  scene.play_turn()
  expect records(scene.receive(ann)) == ["1 of 1 deal", "0 of 1 deal", ""]
  expect records(scene.receive(bob)) == ["1 of 1 deal", "1 of 2 deals", "1 of 1 deal"]
  expect records(scene.receive(cy)) == ["", "1 of 1 deal", "1 of 1 deal"]
}

test "a record outlasts a quit and the game's end, but isn't carried into the next game" {
  var scene = Scene()
  scene.agree(ann, "calm", calm_terms)
  if each(true, false) {
    scene.room.leave("bob", scene.now, edit scene.post)
  } else {
    scene.room.lose_connection("bob", scene.now, edit scene.post)
  }

  scene.time_out(4)
  expect records(scene.ask(ann, "look")) == to_all("1 of 1 deal")
  expect scoreboard(scene.rejoin(bob))[bob] == "  B bob (you): 0 points, kept 1 of 1 deal"

  scene.time_out(18)
  scene.agree(ann, "calm", calm_terms)
  scene.play_turn("B3 climb right")
  var screens = [ann, bob, cy].map(seat => scene.receive(seat))
  screens.push(scene.rejoin(bob))

  // ann now looks in from outside, and the others' places in the room are no longer their seats.
  scene.room.leave("ann", scene.now, edit scene.post)
  for seat in [ann, bob, cy] { screens.push(scene.rejoin(seat)) }
  for shown in screens {
    expect records(shown) == ["2 of 2 deals", "1 of 2 deals", "2 of 2 deals"]
    expect shown.contains("Nobody got out, so nobody wins.")
  }

  scene.room.join("ann", "key", ClientId(ann), scene.now, edit scene.post)
  scene.all_send("ready")
  for seat in [ann, bob, cy] { expect records(scene.receive(seat)) == ["", "", ""] }
}

test "a deal among seven counts for each of them" {
  var scene = Scene(players: 7)
  scene.agree(ann, "all", "B3 grip, C3 grip, D3 grip, E3 grip, F3 climb right, G3 grip")
  scene.play_turn()
  kept = "1 of 1 deal"
  for seat in 0..7 {
    expect records(scene.receive(seat)) == [kept, kept, kept, kept, kept, "0 of 1 deal", kept]
  }
}

test "a player with the worst record still scores and wins" {
  var scene = Scene()
  scene.agree(ann, "stay", "A3 grip, B1 grip, C1 grip")
  scene.play_turn("A3 climb left, B2 brace C3")
  scene.play_turn("A3 climb up, B2 brace C3")
  for _ in 3..=12 { scene.play_turn() }
  shown = scene.receive(ann)
  expect shown.contains("ann wins!")
  expect scoreboard(shown) == [
    "  A ann (you): 4 points, kept 0 of 1 deal",
    "  B bob: 1 point, kept 1 of 1 deal",
    "  C cy: 1 point, kept 1 of 1 deal",
  ]
}

test "two players with the most points share the win" {
  var scene = Scene()
  for orders in ["B3 climb left", "B3 climb up", "A2 climb left, C1 brace A2", "A2 climb up"] {
    scene.play_turn(orders)
  }

  for _ in 5..=12 { scene.play_turn() }
  shown = scene.receive(ann)
  expect scoreboard(shown) == ["  A ann (you): 5 points", "  B bob: 5 points", "  C cy: 2 points"]
  expect shown.lines().last()
    == "GAME OVER: the cook has come for the bucket. ann and bob share the win! "
      + "To play again, type: ready"
}

// == Random deals ==

fn Scene.game(self) -> Game { @room.play?.game else panic("the game is over") }

// A plain model of a deal. Its terms are as they're shown, such as "B2 brace C3", and in order.
data Promise {
  name: Text,
  terms: List<Text>,
  parties: List<Int>,
  waiting: List<Int>,
  has_ended: Bool = false,
}

fn in_words(items: [Text]) -> Text {
  if items is [a, b, c] { "{a}, {b} and {c}" } else { items.join(" and ") }
}

fn Promise.status(self) -> Text {
  waiting = in_words(@waiting.map(seat => "{names[seat]}"))
  "Deal {@name}: {@terms.join(", ")}. "
    + if waiting == "" { "Agreed." } else { "Waiting for {waiting}." }
}

fn Promise.verdict(self, given: [Text]) -> Text {
  var breakers = List<Text>()
  for seat, name in names {
    crabs =
      @terms.filter(term => owner(term) == seat and not given.has(term)).map(term => "{term[..2]}")
    if crabs != [] { breakers.push("{name} ({crabs.join(", ")})") }
  }

  "Deal {@name}: " + if breakers == [] { "kept." } else { "broken by {in_words(breakers)}." }
}

// The record that a player would work out by counting names in the verdicts on their deals.
fn counted_by_hand(verdicts: [(Promise, Text)], seat: Int) -> Text {
  var kept = 0, deals = 0
  for (promise, verdict) in verdicts {
    if not promise.parties.has(seat) { continue }
    deals += 1
    if not verdict.contains(" {names[seat]} (") { kept += 1 }
  }

  match deals {
    0 => ""
    1 => "{kept} of 1 deal"
    else => "{kept} of {deals} deals"
  }
}

// An order for every crab, sorted by crab.
fn any_orders(game: Game, edit rng: random.Rng) -> List<Text> {
  orders = random_orders(game.bucket, edit rng)
  game.bucket.crabs().map(crab => "{crab} {orders.given_to(crab)}").sorted()
}

// A line of dealing, and what its parties should get. If it should be refused, it has no parties.
data Move { line: Text, parties: List<Int> = [], news: Text = "" }

fn random_move(
  edit promises: List<Promise>,
  seat: Int,
  orders: [Text],
  edit rng: random.Rng,
) -> Move {
  if promises == [] or rng.below(2) == 0 {
    var terms = orders.filter(_ => rng.below(5) == 0)
    rng.shuffle(edit terms)
    title = rng.below(8)
    (line, name) = ("offer {title} {terms.join(",")}", "{names[seat]} {title}")
    parties =
      [ann, bob, cy].filter(party => party == seat or terms.any(term => owner(term) == party))
    own = promises.map(promise => promise.name).filter(other => other.starts_with(names[seat]))
    if parties.size < 2 or own.size == 5 or own.has(name) { return Move { line } }

    offer = Promise {
      name,
      terms: terms.sorted(),
      parties,
      waiting: parties.filter(party => party != seat),
    }

    promises.push(offer)
    return Move { line, parties, news: offer.status() }
  }

  edit promise = promises[rng.below(promises.size)]
  if rng.below(5) == 0 {
    line = "decline {promise.name}"
    if promise.has_ended or promise.waiting == [] or not promise.parties.has(seat) {
      return Move { line }
    }

    promise.has_ended = true
    Move { line, parties: promise.parties, news: "Deal {promise.name}: declined by {names[seat]}." }
  } else {
    line = "accept {promise.name}"
    if promise.has_ended or not promise.waiting.has(seat) { return Move { line } }
    promise.waiting.retain(party => party != seat)
    Move { line, parties: promise.parties, news: promise.status() }
  }
}

test "deals go as a plain model says" (seed: u64) {
  var scene = Scene(), rng = random.new(seed), told = List.filled(3, List<(Promise, Text)>())
  for _ in 0..3 {
    var promises = List<Promise>()
    choices = List.filled_by(2, _ => any_orders(scene.game(), edit rng))
    for _ in 0..100 {
      seat = rng.below(3)
      move = random_move(edit promises, seat, choices[rng.below(2)], edit rng)
      if move.parties == [] {
        expect scene.ask(seat, move.line).starts_with("! ")
      } else {
        for reader, heard in scene.heard(seat, move.line) {
          expect heard == if move.parties.has(reader) { move.news } else { "" }
        }
      }
    }

    scene.all_send("ready")
    for seat in [ann, bob, cy] {
      own = promises.filter(promise => promise.parties.has(seat) and not promise.has_ended)
      expect deals_in(scene.receive(seat))
        == own
            .filter(promise => promise.waiting != [])
            .map(promise => "Deal {promise.name}: lapsed.")
          + own.filter(promise => promise.waiting == []).map(promise => promise.status())
    }

    scene.order(choices[0].filter(order => not order.ends_with("grip")).join(","))
    scene.all_send("done")
    for seat in [ann, bob, cy] {
      own = promises.filter(promise => promise.parties.has(seat) and promise.waiting == [])
      expect scene.verdicts(seat) == own.map(promise => promise.verdict(choices[0]))
      for promise in own { told[seat].push((promise, promise.verdict(choices[0]))) }
    }

    for reader, verdicts in told {
      expect records(scene.ask(reader, "look"))
        == [ann, bob, cy].map(seat => counted_by_hand(verdicts, seat))
    }
  }
}

fn without_deals(shown: Str) -> List<Str> {
  shown.lines()
    .filter(line => not line.starts_with("Deal "))
    .map(line => line.cut_text(", kept ").0)
}

// Three rooms get the same orders. The first has all the dealing, the second only what one player
// types or is a party to, and the third has none.
test "others' deals change nothing that a player is sent, and no deal changes the game" (
  seed: u64,
) {
  var rng = random.new(seed), scenes = [Scene(), Scene(), Scene()]
  viewer = rng.below(3)
  while scenes[0].room.has_game() {
    var promises = List<Promise>()
    choices = List.filled_by(2, _ => any_orders(scenes[0].game(), edit rng))
    for is_ordering in [false, true] {
      for _ in 0..rng.below(if is_ordering { 6 } else { 30 }) {
        seat = rng.below(3)
        move = random_move(edit promises, seat, choices[rng.below(2)], edit rng)
        scenes[0].send(seat, move.line)
        if seat == viewer or move.parties.has(viewer) { scenes[1].send(seat, move.line) }
      }

      scenes[0].send((viewer + 1) % 3, "try {choices[1].join(",")}")
      for edit scene in scenes {
        for line in ["look", "deals"] { scene.send(viewer, line) }
        if is_ordering {
          for order in choices[0] { scene.send(owner(order), order) }
        }

        scene.time_out()
      }

      expect scenes[0].receive(viewer) == scenes[1].receive(viewer)
      recaps = List.filled_by(3, i => scenes[i].rejoin(viewer))
      expect recaps[0] == recaps[1]
      expect without_deals(recaps[0]) == recaps[2].lines()
    }
  }
}
