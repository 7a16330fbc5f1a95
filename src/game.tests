import random
import ./helpers { heap, named, random_orders }

fn ordering(piles: Str) -> Game {
  Game { ..Game(["ann", "bob", "cy"]), bucket: heap(piles), phase: :ordering }
}

fn after_escape(piles: Str) -> Game {
  var game = ordering(piles)
  game.submit(0, :order(named("A1"), :climb(:up)))
  _ = game.resolve_turn()
  game
}

test "orders are taken after bargaining, for your own crabs, until you seal them" {
  var game = Game(["ann", "bob", "cy"])
  climb = Submission.order(named("A3"), :climb(:left))
  expect game.submit(0, climb) fails Refusal {
    reason: "Orders open once everyone has typed: ready",
  }

  game.open_orders()
  expect game.finish_bargaining(0) fails Refusal { .. }
  expect game.submit(1, climb) fails Refusal { reason: "A3 isn't yours." }
  expect game.submit(0, :order(named("A3"), :climb(:up))) fails Refusal { .. }
  game.submit(0, :order(named("A3"), :climb(:right)))
  game.submit(0, climb)
  game.submit(0, :done)
  expect game.submit(0, climb) fails Refusal { reason: "Your orders are already sealed." }

  expect game.orders_from(0).given_to(named("A3")) == :climb(:left)
  expect game.orders_from(1) == Orders()
}

test "an escape scores, and the next turn starts afresh" {
  game = after_escape("C1 C2 C3 | B1 A2 B2 A1")
  expect game.players.map(player => player.score) == [4, 2, 0]
  expect game.turn == 2 and game.phase == :bargaining and game.orders == Orders()
}

test "a game ends when someone's last crab is out, and a tie is shared" {
  game = after_escape("C1 C2 C3 | B1 B2 B3 A1")
  expect game.phase == :over(:all_escaped)
  expect game.winners() == ["ann", "bob"]
}

test "a game ends when too few crabs are left to reach the rim" {
  var game = ordering("| B1 C1 A2 A1")
  game.submit(0, :order(named("A1"), :climb(:up)))
  game.submit(1, :order(named("B1"), :brace(named("C1"))))
  game.submit(2, :order(named("C1"), :brace(named("A2"))))
  _ = game.resolve_turn()
  expect game.phase == :over(:too_few_crabs)
}

test "a game ends after twelve turns, and nobody wins without an escape" {
  var game = Game(["ann", "bob", "cy"])
  for _ in 0..12 {
    game.open_orders()
    _ = game.resolve_turn()
  }

  expect game.phase == :over(:out_of_turns) and game.winners() == []
}

// Each player's submissions stay in order, but the players take turns at random.
fn played(take game: Game, orders: Orders, edit rng: random.Rng) -> (Game, Outcome) {
  var waiting = List.filled_by(game.players.size, seat => {
    own = game.bucket.crabs().filter(crab => crab.owner == seat)
    own.map(crab => Submission.order(crab, orders.given_to(crab))) + [Submission.done]
  })

  game.open_orders()
  while waiting.any(submissions => not submissions.is_empty()) {
    seat = rng.below(waiting.size)
    if not waiting[seat].is_empty() { game.submit(seat, waiting[seat].remove(0)) }
  }

  outcome = game.resolve_turn()
  (game, outcome)
}

test "a whole game is the same in whatever order the players submit" (seed: u64) {
  var rng = random.new(seed), game = Game(List.filled_by(3 + rng.below(5), seat => "p{seat}"))
  while game.phase is :bargaining {
    orders = random_orders(game.bucket, edit rng)
    first = played(game, orders, edit rng)
    expect played(game, orders, edit rng) == first
    game = first.0
  }
}
