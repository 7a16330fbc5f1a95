// A slow, plain model of a turn, written from rules.txt and NOTES.md. It shares no logic with the
// real code: each crab has coordinates, and each rule is applied to all of them at once.
import random
import ./bucket { Bucket }
import ./crab { Crab }
import ./explain { story }
import ./helpers { random_heap, random_orders }
import ./orders { Order, Orders }
import ./turn { Escape, resolve }

data Piece { crab: Crab, pile: Int, level: Int, order: Order }

// `pieces` and `loose` are as they stood when the orders were given.
data Board { width: Int, pieces: List<Piece>, loose: List<Piece> = [] }

data Turn { piles: List<List<Crab>>, fallen: List<Crab>, escapes: List<Escape>, points: List<Int> }

fn column(pieces: [Piece], pile: Int) -> List<Piece> {
  pieces.filter(piece => piece.pile == pile).sorted_by(piece => piece.level)
}

fn piece_at(pieces: [Piece], pile: Int, level: Int) -> Piece? {
  pieces.first_where(piece => piece.pile == pile and piece.level == level)
}

fn Board.braces(self, piece: Piece) -> Int {
  @pieces.count(helper => helper.order == :brace(piece.crab) and not @loose.has(helper))
}

fn Board.hold(self, piece: Piece) -> Int { Int(piece.order == :grip) + @braces(piece) }

fn Board.pull(self, piece: Piece) -> Int {
  var sideways = 0, upward = 0
  for other in @pieces {
    if other.order != :pull(piece.crab) or piece.order == :pull(other.crab) { continue }
    if other.pile == piece.pile { upward += 1 } else { sideways += other.pile - piece.pile }
  }

  sideways.abs() + upward
}

// The pile that a crab is trying to get on top of, if it's within reach.
fn Board.goal(self, piece: Piece) -> Int? {
  if @loose.has(piece) { return none }
  pile = match piece.order {
    :climb(:left) => piece.pile - 1
    :climb(:right) => piece.pile + 1
    :climb(:up) if piece.level == 4 => piece.pile
    else => return none
  }

  if column(@pieces, pile).size - piece.level <= @braces(piece) { pile } else { none }
}

fn Board.mounted_pile(self, piece: Piece) -> Int? {
  pile = try @goal(piece)
  for other in @pieces {
    is_head_on = other.pile == pile and @goal(other) == piece.pile
    is_rival = other != piece and (@goal(other) == pile or is_head_on)
    if is_rival and @braces(other) >= @braces(piece) { return none }
  }

  pile
}

fn Board.climbs_over_rider(self, piece: Piece) -> Bool {
  rider = piece_at(@pieces, piece.pile, piece.level + 1) else return false
  piece.order == :climb(:up)
    and rider.order is not :climb(_)
    and not @loose.has(piece)
    and not @loose.has(rider)
    and 1 + @braces(piece) > @hold(rider)
}

// Where a crab is after the climbs, before it drops into any gap.
fn Board.moved(self, piece: Piece) -> Piece {
  if @mounted_pile(piece) is some(pile) {
    return Piece { ..piece, pile, level: column(@pieces, pile).size + 1 }
  }

  is_climbed_over =
    piece_at(@pieces, piece.pile, piece.level - 1) is some(below) and @climbs_over_rider(below)
  Piece { ..piece, level: piece.level + Int(@climbs_over_rider(piece)) - Int(is_climbed_over) }
}

fn dropped(pieces: [Piece], piece: Piece) -> Piece {
  Piece { ..piece, level: column(pieces, piece.pile).count(other => other.level <= piece.level) }
}

fn Board.buckles(self, pieces: [Piece], piece: Piece) -> Bool {
  piece.level is 2 | 3
    and piece_at(pieces, piece.pile, piece.level + 1) is not none
    and not pieces.any(other => other.level == piece.level and (other.pile - piece.pile).abs() == 1)
    and @braces(piece) == 0
}

fn landing(piles: [List<Crab>], origin: Int) -> Int {
  for height in 0..4 {
    for distance in 1..piles.size {
      for pile in [origin - distance, origin + distance] {
        if piles.get(pile)?.size == height { return pile }
      }
    }
  }

  panic("there's no room to land")
}

fn modeled(bucket: Bucket, orders: Orders) -> Turn {
  var board = Board { width: bucket.piles.size, pieces: [] }
  for pile, crabs in bucket.piles {
    for below, crab in crabs {
      order = orders.slots[crab.owner][crab.index]
      board.pieces.push(Piece { crab, pile, level: below + 1, order })
    }
  }

  // 1. Pulls.
  while board.pieces.find_where(piece => {
    not board.loose.has(piece) and board.pull(piece) > board.hold(piece)
  }) is some(next) {
    board.loose.push(board.pieces[next])
  }

  // 2. Climbs.
  moved = board.pieces.filter(piece => not board.loose.has(piece)).map(piece => board.moved(piece))
  settled = moved.map(piece => dropped(moved, piece)).sorted_by(piece => (piece.pile, piece.level))

  // 3. Towers.
  toppled = settled.filter(piece => {
    column(settled, piece.pile).first_items(piece.level).any(low => board.buckles(settled, low))
  })

  standing = settled.filter(piece => not toppled.has(piece))
  var piles = List.filled_by(board.width, pile => column(standing, pile).map(piece => piece.crab))

  // 4. Escapes.
  var escapes = List<Escape>(), points = List.filled(7, 0)
  for climber in moved.filter(piece => piece.level == 5).sorted_by(piece => piece.pile) {
    if column(board.pieces, climber.pile).all(piece => piles[climber.pile].has(piece.crab)) {
      piles[climber.pile].retain(crab => crab != climber.crab)
      escapes.push(Escape { crab: climber.crab, stood_on: piles[climber.pile] })
      points[climber.crab.owner] += 3
      for crab in piles[climber.pile] { points[crab.owner] += 1 }
    }
  }

  // 5. Landings.
  fallen = board.loose + toppled
  for piece in fallen {
    pile = landing(piles, piece.pile)
    piles[pile].push(piece.crab)
  }

  Turn { piles, fallen: fallen.map(piece => piece.crab), escapes, points }
}

// Returns the turn, once the code and the model have agreed on it.
fn agreed(bucket: Bucket, orders: Orders) -> Turn {
  outcome = resolve(bucket, orders)
  turn = Turn {
    piles: outcome.bucket.piles,
    fallen: outcome.falls.map(fall => fall.crab),
    escapes: outcome.escapes,
    points: List.filled_by(7, seat => outcome.points(seat)),
  }

  expect turn == modeled(bucket, orders)

  // Players are told of each landing and each escape, and of no others.
  lines = story(outcome)
  expect lines.count(line => line.contains(" lands ")) == turn.fallen.size
  expect lines.count(line => line.contains(" ESCAPES ")) == turn.escapes.size
  turn
}

test "every turn of a game agrees with the model" (seed: u64) {
  var rng = random.new(seed), bucket = Bucket(3 + rng.below(5))
  for _ in 0..12 {
    bucket = Bucket { piles: agreed(bucket, random_orders(bucket, edit rng)).piles }
  }
}

// Random games seldom build towers, so these turns start with them.
test "turns among tall piles agree with the model" {
  var rng = random.new(u64(each(0..8))), fall_count = 0, escape_count = 0
  for _ in 0..500 {
    bucket = random_heap(edit rng)
    turn = agreed(bucket, random_orders(bucket, edit rng))
    fall_count += turn.fallen.size
    escape_count += turn.escapes.size
  }

  expect fall_count >= 500 and escape_count >= 10
}
