// Plans and deals, as the players in one room see them.
import ./command

const names = ["ann", "bob", "cy"]

// Each of these is a player's seat, and also the number of their client.
const ann = 0
const bob = 1
const cy = 2

// A room, and the mail that its players have yet to read.
type Scene { room: Room, post: Mail = [], now: MonotonicTime }

// The bargaining of turn 1. The piles are A1 B2 C3, B1 C2 A3, C1 A2 B3 and an empty one.
fn Scene.new() -> Scene {
  now = Clock.monotonic()
  members = List.filled_by(3, seat => Member {
    name: names[seat],
    key: "key",
    presence: :connected(ClientId(seat)),
  })

  game = Game(members.map(member => member.name))
  pace = Pace { ready_time: 1m, bargain_time: 3m, order_time: 2m }
  Scene { room: Room { pace, members, play: Play { game, countdown: Countdown(now, 3m) } }, now }
}

fn Scene.send(edit self, seat: Seat, line: Str) {
  {
    some(:act(action)) = command.parse(line) else panic("it isn't an action")
    @room.act(names[seat], action, @now, edit @post)
  } catch Refusal { reason } {
    @post.push(Letter { client: ClientId(seat), text: "! {reason}" })
  }
}

fn Scene.receive(edit self, seat: Seat) -> Text {
  letters = @post.filter(letter => letter.client == ClientId(seat))
  @post.retain(letter => letter.client != ClientId(seat))
  letters.map(letter => letter.text).join("\n")
}

// Sends a line that nobody else may hear of, and returns just the reply.
fn Scene.ask(edit self, seat: Seat, line: Str) -> Text {
  @post.clear()
  @send(seat, line)
  reply = @receive(seat)
  expect @post == []
  reply
}

fn Scene.all_send(edit self, line: Str) {
  for seat in [ann, bob, cy] { @send(seat, line) }
}

test "a try plays out just the orders that it names, for its sender alone" {
  var scene = Scene()
  alone = scene.ask(ann, "try A3 climb left")
  expect alone.contains("C3 buckles") and alone.contains("(A3) |\n  1 | (A1)  (B1)  (C1)  (C3) |")

  line = "try a3 climb left,B2 brace C3"
  shown = scene.ask(ann, line)
  expect shown.lines()[1..8] == [
    "== If every other crab grips ==",
    "B2 braces C3.",
    "A3 climbs onto pile 1.",
    "  4 \\ (A3)                   / rim",
    "  3 | ~C3~        (B3)       |",
    "  2 | (B2)  (C2)  (A2)       |",
    "  1 | (A1)  (B1)  (C1)       |",
  ]

  scene.all_send("ready")
  scene.send(bob, "B3 pull A3")
  scene.send(bob, "done")
  before = copy scene.room
  for seat in [ann, bob] { expect scene.ask(seat, line) == shown }
  expect scene.ask(cy, "try B3 pull A3") == scene.ask(bob, "preview")
  expect scene.ask(ann, "look").contains("Your orders: A1 grip, A2 grip, A3 grip.")
  expect scene.room == before
}

test "a try is refused whole for one bad order" {
  var scene = Scene()
  expect scene.ask(ann, "try D1 grip") == "! D1 isn't in the bucket."
  expect scene.ask(ann, "try B2 grip, A3 grip, b2 brace C3") == "! B2 is named twice."
  expect scene.ask(ann, "try B2 grip, A1 climb right")
    == "! A1 is pinned under B2, so it can only grip, brace or climb up."
}

// Lets the time run out on this many phases.
fn Scene.time_out(edit self, phases: Int = 1) {
  for _ in 0..phases {
    @now += 3m
    _ = @room.tick(@now, edit @post)
  }
}

test "plans need a game" {
  var scene = Scene()
  scene.time_out(24)
  expect scene.ask(ann, "try A1 grip") == "! The game hasn't started."
}
