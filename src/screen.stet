// What players are shown of a game.
import ./bucket { Bucket }
import ./crab { Seat, seat_letter }
import ./deal { Deal }
import ./deal_lines
import ./explain { listed, story }
import ./game { Ending, Game, Player, max_turns }
import ./history { History, have_same_verdicts, own_verdicts, record_of }
import ./orders { Orders }
import ./picture { draw }
import ./turn { Outcome, resolve }

pub fn start_notice(wait: Duration) -> Text {
  seconds = wait.ms().ceil_div(1000)
  unit = if seconds == 1 { "second" } else { "seconds" }
  "The game starts in {seconds} {unit}, with those who are ready."
}

// The whole game, as one player sees it.
pub fn overview(
  game: Game,
  history: History,
  seat: Seat,
  own_deals: [Deal],
  time_left: Duration,
) -> Text {
  board(game, history, seat)
    + deal_lines.live(own_deals, game.players)
    + prompt(game, seat, time_left)
}

// A game that's over, as one of its players sees it later.
pub fn last_overview(game: Game, history: History, seat: Seat, is_in_room: Bool) -> Text {
  :over(ending) = game.phase else panic("the game is over")
  board(game, history, seat) + game_over(game, ending, is_in_room)
}

fn board(game: Game, history: History, seat: Seat) -> Text {
  scores = scoreboard(game, history, seat)
  "\n== Turn {game.turn} of {max_turns} ==\n{draw(game.bucket)}\n{scores}\n"
}

// No board, during a game or after it, depends on deals that its viewer was no party to.
pub proof fn board_hides_others_deals(game: Game, one: History, two: History, viewer: Seat) {
  require have_same_verdicts(one, two, viewer)
  claim board(game, one, viewer) == board(game, two, viewer)

  prove every seat: Seat { record_of(one, seat, viewer) == record_of(two, seat, viewer) }
}

// What the room is told of a turn.
pub fn report(outcome: Outcome) -> Text {
  proved require outcome.is_coherent()
  claim never panics
  claim terminates

  story(outcome).join("\n")
}

pub fn results(lines: Str) -> Text {
  claim never panics
  claim terminates

  "\n== Results ==\n{lines}"
}

pub fn past_results(history: History, seat: Seat) -> Text {
  var text = ""
  for index, past in history {
    text.add(
      "\n== Results of turn {index + 1} ==\n{past.report}\n{own_verdicts(past.verdicts, seat)}"
    )
  }

  text
}

// A player's verdicts so far, and then their open and agreed deals.
pub fn deal_list(players: [Player], history: History, seat: Seat, own_deals: [Deal]) -> Text {
  var text = ""
  for index, past in history {
    text.add(own_verdicts(past.verdicts, seat, "Turn {index + 1}: "))
  }

  text.add(deal_lines.live(own_deals, players))
  if text == "" { "You have no deals." } else { text.trim_end() }
}

pub fn preview(game: Game, seat: Seat) -> Text {
  claim never panics
  claim terminates

  forecast(game.bucket, game.orders_from(seat))
}

// What would come of just these orders.
pub fn forecast(bucket: Bucket, orders: Orders) -> Text {
  proved require bucket.is_sound() and orders.suit(bucket)
  claim never panics
  claim terminates

  outcome = resolve(bucket, orders)
  "\n== If every other crab grips ==\n{story(outcome).join("\n")}\n{draw(outcome.bucket)}"
}

fn scoreboard(game: Game, history: History, viewer: Seat) -> Text {
  var lines = List<Text>()
  for seat, player in game.players {
    var line = "  {seat_letter(seat)} {player.name}"
    if seat == viewer { line.add(" (you)") }
    line.add(": {player.score.with_noun("point", "points")}")
    record = record_of(history, seat, viewer)
    if record.deals > 0 {
      line.add(", kept {record.kept} of {record.deals.with_noun("deal")}")
    }

    if player.has_finished {
      line.add(if game.phase is :bargaining { ", ready" } else { ", done" })
    }

    lines.push(line)
  }

  lines.join("\n")
}

// What the player should do next.
fn prompt(game: Game, seat: Seat, time_left: Duration) -> Text {
  // A phase can outlast its deadline until the timer's next tick.
  seconds = max(time_left.ms().ceil_div(1000), 0)
  match game.phase {
    :bargaining if game.players[seat].has_finished =>
      "WAITING for the others ({seconds}s). You can still talk."
    :ordering if game.players[seat].has_finished =>
      "WAITING for the others ({seconds}s). {own_orders(game, seat)}"
    :bargaining => "BARGAIN ({seconds}s): tell NAME MESSAGE, say MESSAGE, try ORDERS, "
      + "offer TITLE ORDERS, accept|decline NAME TITLE, or deals. Then type: ready"
    :ordering => "ORDERS ({seconds}s): CRAB climb left|right|up, CRAB brace|pull OTHER, CRAB grip\n"
      + "{own_orders(game, seat)} To seal them, type: done"
    :over(ending) => game_over(game, ending, is_in_room: true)
  }
}

fn game_over(game: Game, ending: Ending, is_in_room: Bool) -> Text {
  next = if is_in_room { "ready" } else { "join NAME [ROOM]" }
  "GAME OVER: {reason(ending)}. {who_won(game)} To play again, type: {next}"
}

pub fn own_orders(game: Game, seat: Seat) -> Text {
  orders = game.orders_from(seat)
  crabs = game.bucket.crabs().filter(crab => crab.owner == seat).sorted_by(crab => crab.index)
  "Your orders: {crabs.map(crab => "{crab} {orders.given_to(crab)}").join(", ")}."
}

table reason(ending: Ending) -> Str {
  :all_escaped   => "a player's last crab is out"
  :too_few_crabs => "too few crabs are left to reach the rim"
  :out_of_turns  => "the cook has come for the bucket"
}

fn who_won(game: Game) -> Text {
  match game.winners() {
    [] => "Nobody got out, so nobody wins."
    [winner] => "{winner} wins!"
    else => "{listed(game.winners())} share the win!"
  }
}
