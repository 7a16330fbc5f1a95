// The state that all connections share: the rooms, and an outbox for each client. A change runs on
// a draft, so if it's refused or panics, the state stays as it was.
import codec
import shared_state { SharedState, Table, Tx, Visitor }
import tasks
import ./command { Action, Command }
import ./mail { ClientId, Mail }
import ./pacing { Allowances, cost_of, max_backlog, max_outbox_size }
import ./refusal { Refusal }
import ./room { NoSuchSeat, Pace, Room }

const max_rooms = 100_000
const output_added = tasks.Notify.new()

const welcome = """
  Out of the Bucket: nobody escapes without standing on someone.
  Type rules, help, or join NAME [ROOM].
  """

const help_page: Str = embed "help.txt"
const rules_page: Str = embed "rules.txt"

// What a client has yet to be sent. If `is_last` is set, its connection ends after that.
pub data Outbox { text: Text = "", is_last: Bool = false }

data Membership { room: Text, name: Text }
data Client { outbox: Outbox = Outbox {}, membership: Membership? = none }

// The allowances are kept beside the room, so that no screen can show who's been typing.
data Hosted { room: Room, allowances: Allowances = Allowances() }

pub shared port Shared = SharedState<State>

pub type State {
  pace: Pace,
  rooms: Table<Text, Hosted> = Table(),
  clients: Table<ClientId, Client> = Table(),
  connection_count: Int = 0,
}

fn State.visit_tables(edit self, edit visitor: Visitor) {
  @rooms.visit(edit visitor)
  @clients.visit(edit visitor)
}

pub fn new(pace: Pace) -> SharedState<State> {
  shared_state.new(State { pace }, State.visit_tables)
}

// Woken whenever something is put in this client's outbox.
pub fn output_signal(client: ClientId) -> tasks.Notify { output_added.derive(Int(client)) }

pub fn State.connect(edit self, edit tx: Tx) -> ClientId {
  @connection_count += 1
  client = ClientId(@connection_count)
  @clients.put(client, Client {})
  @send(edit tx, client, welcome)
  client
}

pub fn State.disconnect(edit self, edit tx: Tx, client: ClientId) {
  if copy @clients.at(client).membership is some(member) {
    @change_room(edit tx, member.room, (room, now, post) => {
      room.lose_connection(member.name, now, edit post)
    })
  }

  @clients.remove(client)
}

// Fails with `TooSoon` if the client's seat has spent its allowance. That's found out last, so that
// joining counts too, and then the whole change is dropped.
pub fn State.run(edit self, edit tx: Tx, client: ClientId, command: Command) {
  match command {
    :act(action) => return @act(edit tx, client, action)
    :join(_, _) | :rejoin(_, _, _) if @is_in_room(client) =>
      fail Refusal("You're already in a room.")
    :join(name, room) => @join(edit tx, client, Membership { room, name })
    :rejoin(name, room, key) => {
      @rejoin(edit tx, client, Membership { room, name }, key) catch NoSuchSeat(_) {
        @dismiss(edit tx, client, "! No seat has that key. Its game may be over.")
      }
    }
    :help => @send(edit tx, client, help_page.trim_end())
    :rules => @send(edit tx, client, rules_page.trim_end())
    :quit => @quit(edit tx, client)
  }

  @charge_seat(client, lines: 1)
}

fn State.act(edit self, edit tx: Tx, client: ClientId, action: Action) {
  member = copy @clients.at(client).membership else fail Refusal("First type: join NAME [ROOM]")
  lines = @change_room(edit tx, member.room, (room, now, post) => {
    room.act(member.name, action, now, edit post)
    cost_of(action, post)
  })

  @charge_seat(client, lines)
}

fn State.charge_seat(edit self, client: ClientId, lines: Int) {
  member = @clients.at(client).membership else return
  edit hosted = @rooms.at_to_edit(member.room)
  hosted.allowances.spend(member.name, lines, hosted.room, Clock.monotonic())
}

fn State.join(edit self, edit tx: Tx, client: ClientId, member: Membership) {
  if not @rooms.has(member.room) {
    if @rooms.size() >= max_rooms { fail Refusal("There are too many rooms. Try later.") }
    @rooms.put(member.room, Hosted { room: Room(@pace) })
  }

  key = codec.hex(Random.bytes(16))
  @change_room(edit tx, member.room, (room, now, post) => {
    room.join(member.name, key, client, now, edit post)
  })

  @clients.at_to_edit(client).membership = member
  @send(edit tx, client, "If you're cut off in a game: rejoin {member.name} {member.room} {key}")
}

fn State.rejoin(edit self, edit tx: Tx, client: ClientId, member: Membership, key: Str) {
  if not @rooms.has(member.room) { fail NoSuchSeat {} }
  arrival = @change_room(edit tx, member.room, (room, now, post) => {
    room.rejoin(member.name, key, client, now, edit post)
  })

  :in_room(previous) = arrival else return
  @clients.at_to_edit(client).membership = member
  if previous is some(replaced) {
    @dismiss(edit tx, replaced, "! You've rejoined from elsewhere.")
  }
}

fn State.quit(edit self, edit tx: Tx, client: ClientId) {
  if copy @clients.at(client).membership is some(member) {
    @change_room(edit tx, member.room, (room, now, post) => room.leave(member.name, now, edit post))
  }

  @dismiss(edit tx, client, "Goodbye.")
}

pub fn State.due_rooms(self) -> List<Text> {
  now = Clock.monotonic()
  @rooms.keys_where((_, hosted) => hosted.room.is_due(now))
}

pub fn State.tick_room(edit self, edit tx: Tx, name: Str) {
  if not @rooms.has(name) { return }  // Its last member may have left since it fell due.
  left_out = @change_room(edit tx, name, (room, now, post) => room.tick(now, edit post))
  for client in left_out { @clients.at_to_edit(client).membership = none }
}

pub fn State.abandon_room(edit self, edit tx: Tx, name: Str) {
  @rooms.remove(name)
  for client in @clients.keys_where((_, row) => row.membership?.room == name) {
    @dismiss(edit tx, client, "! Sorry, a fault in the server has ended this game.")
  }
}

// Every change to a room goes through here, so that its mail is delivered and it's closed once
// it's deserted.
fn State.change_room<R: Owned, E>(
  edit self,
  edit tx: Tx,
  name: Str,
  change: fn(edit Room, MonotonicTime, edit Mail) -> R fails E,
) -> R {
  var post: Mail = []
  now = Clock.monotonic()
  answer = change(edit @rooms.at_to_edit(name).room, now, edit post)
  for letter in post { @send(edit tx, letter.client, letter.text) }
  if @rooms.at(name).room.is_deserted(now) { @rooms.remove(name) }
  answer
}

pub fn State.send(edit self, edit tx: Tx, client: ClientId, text: Str) {
  edit outbox = @clients.at_to_edit(client).outbox
  if outbox.is_last { return }
  outbox.is_last = outbox.text.size + text.size > max_outbox_size
  outbox.text.add(if outbox.is_last { "! You fell too far behind.\n" } else { "{text}\n" })
  tx.wake_all(output_signal(client))
}

// Sends a last message to a client that no room refers to, after which its connection is closed.
fn State.dismiss(edit self, edit tx: Tx, client: ClientId, text: Str) {
  @send(edit tx, client, text)
  edit row = @clients.at_to_edit(client)
  row.outbox.is_last = true
  row.membership = none
}

pub fn State.is_in_room(self, client: ClientId) -> Bool {
  @clients.at(client).membership is not none
}

pub fn State.is_counted_on(self, client: ClientId) -> Bool {
  @clients.at(client).membership is some(member)
    and @rooms.at(member.room).room.is_counting_on(member.name)
}

pub fn State.has_output(self, client: ClientId) -> Bool { @clients.at(client).outbox.text != "" }

pub fn State.is_behind(self, client: ClientId) -> Bool {
  @clients.at(client).outbox.text.size > max_backlog
}

pub fn State.take_outbox(edit self, client: ClientId) -> Outbox {
  replace(edit @clients.at_to_edit(client).outbox, Outbox {})
}
