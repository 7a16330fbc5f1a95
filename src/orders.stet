// The orders that a crab can be given, and which of them make sense where it stands.
import ./bucket { Bucket, rim }
import ./crab { Crab, Seat, crabs_per_player, max_players }
import ./refusal { Refusal }

pub table Direction | step: Int {
  left              | -1
  up                | 0
  right             | 1
}

pub type Order = grip | climb(Direction) | brace(Crab) | pull(Crab)

pub Order is Shown {
  fn text(self) -> Text {
    match self {
      :grip => "grip"
      :climb(direction) => "climb {direction.name}"
      :brace(target) => "brace {target}"
      :pull(target) => "pull {target}"
    }
  }
}

// One turn's orders. Each crab has a slot, so nothing records which order came first.
pub data Orders { slots: [[Order; crabs_per_player]; max_players] }

// A crab grips until it's told otherwise.
pub fn Orders.new() -> Orders {
  Orders { slots: [[Order.grip; crabs_per_player]; max_players] }
}

pub fn Orders.given_to(self, crab: Crab) -> Order { @slots[crab.owner][crab.index] }

pub fn Orders.set(edit self, crab: Crab, order: Order) { @slots[crab.owner][crab.index] = order }

// Just one player's orders, with everyone else gripping.
pub fn Orders.only_from(self, seat: Seat) -> Orders {
  var own = Orders()
  own.slots[seat] = @slots[seat]
  own
}

// The orders that rules.txt allows a crab in the bucket.
pub spec fn is_allowed(bucket: Bucket, crab: Crab, order: Order) -> Bool {
  match order {
    :grip => true
    :climb(:up) => not bucket.is_on_top(crab) or bucket.level_of(crab) >= 4
    :climb(:left) => bucket.is_on_top(crab) and bucket.pile_of(crab) > 0
    :climb(:right) => bucket.is_on_top(crab) and bucket.pile_of(crab) < bucket.piles.size - 1
    :brace(target) => are_neighbors(bucket, crab, target)
    :pull(target) => bucket.is_on_top(crab) and are_neighbors(bucket, crab, target)
  }
}

spec fn are_neighbors(bucket: Bucket, crab: Crab, other: Crab) -> Bool {
  bucket.holds(other)
    and other != crab
    and -1 <= bucket.pile_of(other) - bucket.pile_of(crab) <= 1
    and -1 <= bucket.level_of(other) - bucket.level_of(crab) <= 1
}

// Whether these are orders that could have been accepted.
pub spec fn Orders.suit(self, bucket: Bucket) -> Bool {
  every crab: Crab {
    order = @slots[crab.owner][crab.index]
    order is :grip or (bucket.holds(crab) and is_allowed(bucket, crab, order))
  }
}

// Why an order can't be given, if it can't. This depends only on what everyone can see.
pub fn objection(bucket: Bucket, crab: Crab, order: Order) -> Refusal? {
  claim (result is none) == (bucket.holds(crab) and is_allowed(bucket, crab, order))

  if not bucket.has(crab) { return Refusal("{crab} isn't in the bucket.") }
  if order is :pull(_) | :climb(:left) | :climb(:right) and bucket.rider(crab) is some(rider) {
    return Refusal("{crab} is pinned under {rider}, so it can only grip, brace or climb up.")
  }

  space = bucket.space_of(crab)
  match order {
    :climb(:up) if space.level < rim and bucket.rider(crab) is none =>
      Refusal("{crab} has nobody above it to climb over. Try left or right.")
    :climb(direction) if not (0 <= space.pile + direction.step < bucket.width()) =>
      Refusal("The wall is too slippery for {crab} to climb.")
    :brace(target) | :pull(target) if not bucket.has(target) =>
      Refusal("{target} isn't in the bucket.")
    :brace(target) | :pull(target) if not bucket.space_of(target).touches(space) =>
      Refusal("{target} isn't a neighbor of {crab}.")
    else => none
  }
}
