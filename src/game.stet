// One game: its turns, their two phases, the secret orders and the scores.
import ./bucket { Bucket, rim }
import ./crab { Crab, Seat, max_players, min_players }
import ./orders { Order, Orders, is_allowed, objection }
import ./refusal { Refusal }
import ./turn { Outcome, resolve, times_escaped }

pub const max_turns = 12

pub type Phase = bargaining | ordering | over(Ending)
pub type Ending = all_escaped | too_few_crabs | out_of_turns

// `has_finished` is about the current phase.
pub data Player { name: Text, score: Int = 0, has_finished: Bool = false }

// What a player can send while orders are open.
pub type Submission = order(Crab, Order) | done

// `orders` is private, and other modules can only ask for one player's at a time.
pub type Game {
  pub readonly players: List<Player>,
  pub readonly bucket: Bucket,
  pub readonly turn: Int = 1,
  pub readonly phase: Phase = :bargaining,
  orders: Orders = Orders(),
}
  // No crab is ever in two spaces, or above the rim.
  claim @bucket.is_sound()
  // The turns and the scores can't overflow, since an escape is worth at most 7.
  claim 1 <= @turn <= max_turns and @players.size <= max_players
  claim every player in @players { 0 <= player.score <= 7 * (21 - @bucket.crab_count()) }
  // Every order that's waiting is one that the rules allow.
  claim @orders.suit(@bucket)

// The names are in order of seat.
pub fn Game.new(names: [Text]) -> Game {
  require min_players <= names.size <= max_players

  Game { players: names.map(name => Player { name }), bucket: Bucket(names.size) }
}

pub fn Game.orders_from(self, seat: Seat) -> Orders { @orders.only_from(seat) }

pub spec fn Game.all_orders(self) -> Orders { @orders }

// Whether two games are the same, but for one player's orders.
pub spec fn Game.is_same_but_for(self, other: Game, seat: Seat) -> Bool {
  identical(self, Game { ..other, orders: @orders }) and every each: Seat {
    each == seat or @orders.slots[each] == other.orders.slots[each]
  }
}

pub fn Game.finish_bargaining(edit self, seat: Seat) {
  if @phase is not :bargaining {
    fail Refusal("Bargaining is over. Seal your orders with: done")
  }

  if @players[seat].has_finished { fail Refusal("You're already ready.") }
  @players[seat].has_finished = true
}

pub fn Game.open_orders(edit self) {
  require @phase is :bargaining

  @begin(:ordering)
}

// Sealing is final. Otherwise a change of mind would race with the last player's `done`.
pub fn Game.submit(edit self, seat: Seat, submission: Submission) {
  // Giving an order changes nothing that another player can see.
  claim if submission is :order(_, _) { identical(self, Game { ..old self, orders: @orders }) }
  claim every other: Seat {
    other == seat or @orders_from(other) == (old self).orders_from(other)
  }

  // Until they seal them, a player's orders are taken just when the rules allow, and kept as given.
  claim if 0 <= seat < @players.size and submission is :order(crab, order) {
    is_open = @phase is :ordering and not @players[seat].has_finished
    is_theirs = crab.owner == seat and @bucket.holds(crab)
    succeeds == (is_open and is_theirs and is_allowed(@bucket, crab, order))
  }

  claim every each: Crab {
    @orders.given_to(each)
      == if succeeds and submission is :order(crab, order) and crab == each {
        order
      } else {
        (old @orders).given_to(each)
      }
  }

  claim if fails { identical(self, old self) }

  if @phase is not :ordering { fail Refusal("Orders open once everyone has typed: ready") }
  if @players[seat].has_finished { fail Refusal("Your orders are already sealed.") }

  match submission {
    :order(crab, order) => {
      if crab.owner != seat { fail Refusal("{crab} isn't yours.") }
      if objection(@bucket, crab, order) is some(refusal) { fail refusal }
      @orders.set(crab, order)
    }
    :done => @players[seat].has_finished = true
  }
}

// Whichever of two players submits first, each gets the same answer, and the game is left the same.
pub fn submissions_commute(game: Game, one: (Seat, Submission), two: (Seat, Submission)) -> Bool {
  require one.0 != two.0
  claim result

  var forward = game, backward = game
  one_first = answer(edit forward, one.0, one.1)
  two_second = answer(edit forward, two.0, two.1)
  two_first = answer(edit backward, two.0, two.1)
  one_second = answer(edit backward, one.0, one.1)
  forward == backward and one_first == one_second and two_first == two_second
}

fn answer(edit game: Game, seat: Seat, submission: Submission) -> Refusal? {
  game.submit(seat, submission) catch refusal { return refusal }
  none
}

pub fn Game.resolve_turn(edit self) -> Outcome {
  require @phase is :ordering
  claim never panics
  claim terminates
  claim result.is_coherent()

  // The turn is resolved from the orders that were taken, and none is kept for the next.
  claim result == resolve(old @bucket, old @orders) and @bucket == result.bucket
  claim every each: Crab { @orders.given_to(each) is :grip }
  claim every each: Crab {
    @bucket.copies(each) + times_escaped(result.escapes, each) == (old @bucket).copies(each)
  }

  // A player gets 3 points for each crab that escapes, 1 for each that's stood on, and no others.
  claim @players.size == old @players.size
  claim every seat in 0..@players.size {
    @players[seat].score - (old @players)[seat].score
      == 3 * result.escapes.count(escape => escape.crab.owner == seat)
        + result.escapes.sum(escape => escape.stood_on.count(crab => crab.owner == seat))
  }

  outcome = resolve(@bucket, @orders)
  @bucket = outcome.bucket
  @orders = Orders()
  for seat in 0..@players.size { @players[seat].score += outcome.points(seat) }

  if @ending() is some(ending) {
    @begin(:over(ending))
  } else {
    @turn += 1
    @begin(:bargaining)
  }

  outcome
}

fn Game.begin(edit self, phase: Phase) {
  @phase = phase
  for edit player in @players { player.has_finished = false }
}

// Stopping when someone's last crab is out means that nobody is left only watching.
fn Game.ending(self) -> Ending? {
  crabs = @bucket.crabs()
  if Set.of(crabs.map(crab => crab.owner)).size < @players.size { return :all_escaped }
  if crabs.size < rim { return :too_few_crabs }
  if @turn == max_turns { :out_of_turns } else { none }
}

// Those with the highest score. Nobody wins if no crab got out.
pub fn Game.winners(self) -> List<Text> {
  @players
    .filter(player => player.score > 0 and @players.all(other => other.score <= player.score))
    .map(player => player.name)
}
