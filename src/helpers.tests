// Short ways for tests to write positions and orders, and to read what players are sent.
import random
import ./bucket { Bucket }
import ./crab { Crab }
import ./orders { Direction, Order, Orders, objection }

pub fn named(name: Str) -> Crab { Crab.parse(name) else panic("not a crab") }

// Reads piles such as "A1 B1 | | C1", each from the floor up.
pub fn heap(piles: Str) -> Bucket {
  Bucket { piles: piles.split('|').map(pile => pile.words().map(word => named(word))) }
}

// Reads orders such as "A1 climb left, B1 brace A1", which all have to be allowed.
pub fn parse_orders(bucket: Bucket, text: Str) -> Orders {
  var orders = Orders()
  for part in text.split(',') {
    [name, ..] = part.words().list() else continue
    order: Order = match part.words().list() {
      [_, "climb", way] => :climb(Direction.from_name(way) else panic("not a direction"))
      [_, "brace", target] => :brace(named(target))
      [_, "pull", target] => :pull(named(target))
      else => panic("not an order")
    }

    if objection(bucket, named(name), order) is not none { panic("the order isn't allowed") }
    orders.set(named(name), order)
  }

  orders
}

// Gives every crab an order that's allowed, with each kind of order about as likely as the others.
pub fn random_orders(bucket: Bucket, edit rng: random.Rng) -> Orders {
  var orders = Orders()
  for crab in bucket.crabs() {
    choices: List<Order> = match rng.below(4) {
      0 => Direction.all.map(direction => Order.climb(direction))
      1 => bucket.crabs().map(target => Order.brace(target))
      2 => bucket.crabs().map(target => Order.pull(target))
      else => [:grip]
    }

    allowed = choices.filter(order => objection(bucket, crab, order) is none)
    if rng.choice(allowed) is some(order) { orders.set(crab, order) }
  }

  orders
}

// Any position that a bucket has room for, with some crabs already out and many piles full.
pub fn random_heap(edit rng: random.Rng) -> Bucket {
  players = 3 + rng.below(5)
  var crabs = Bucket(players).crabs(), piles = List.filled(players + 1, List<Crab>())
  rng.shuffle(edit crabs)
  for edit pile in piles {
    for _ in 0..min(rng.below(7), 4) {
      if crabs.pop() is some(crab) { pile.push(crab) }
    }
  }

  rng.shuffle(edit piles)
  Bucket { piles }
}

pub const key_notice = "If you're cut off in a game: "

// The `rejoin` line in what a player was sent on joining.
pub fn rejoin_line(greeting: [u8]) -> Text {
  rest = greeting.cut_bytes(key_notice).1 else panic("there's no key")
  rest.cut('\n').0.utf8_lossy()
}
