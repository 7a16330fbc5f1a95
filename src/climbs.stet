// Decides which climbs succeed. No result depends on another, so they can be judged in any order.
import ./bucket { Bucket }
import ./crab { Crab }
import ./forces { Forces }
import ./orders { Direction }

pub type ClimbResult =
  | mounts(pile: Int)       // It gets to the top of that pile, which at the rim may be its own.
  | overtakes(rider: Crab)  // It trades places with the crab on its back.
  | pulled_loose
  | too_high(rise: Int)
  | blocked(rival: Crab)
  | held_down(rider: Crab)
  | no_foothold(rider: Crab)  // Its rider was climbing too, or was pulled loose.

// The pile that a crab was told to get on top of, if it's free to and can rise that far.
spec fn goal(forces: Forces, crab: Crab) -> Int? {
  :climb(direction) = forces.orders.given_to(crab) else return none
  bucket = forces.bucket
  pile = bucket.pile_of(crab) + match direction {
    :left => -1
    :up => 0
    :right => 1
  }

  can_reach = bucket.size_of(pile) - bucket.level_of(crab) <= forces.helpers(crab)
  is_free = bucket.holds(crab) and bucket.is_on_top(crab) and not forces.loose.has(crab)
  if is_free and can_reach { pile } else { none }
}

// The pile that a crab gets on top of. It needs more braces than any other that wants the same
// space or meets it head on.
pub spec fn pile_climbed(forces: Forces, crab: Crab) -> Int? {
  opaque

  claim if result is some(pile) {
    forces.orders.given_to(crab) is :climb(direction)
      and pile == forces.bucket.pile_of(crab) + direction.step
      and forces.bucket.holds(crab)
      and forces.bucket.is_on_top(crab)
      and not forces.loose.has(crab)
  }

  pile = try goal(forces, crab)
  is_strongest = every other: Crab {
    is_head_on =
      forces.bucket.pile_of(other) == pile and goal(forces, other) == forces.bucket.pile_of(crab)
    if other != crab and (goal(forces, other) == pile or is_head_on) {
      forces.helpers(crab) > forces.helpers(other)
    }
  }

  if is_strongest { pile } else { none }
}

pub proof fn one_climber_to_a_pile(forces: Forces) {
  claim every one: Crab {
    every two: Crab {
      if pile_climbed(forces, one) is some(pile) and pile_climbed(forces, two) == pile {
        one == two
      }
    }
  }
}

// Whether a crab trades places with another that's on its back.
pub spec fn gets_over(forces: Forces, crab: Crab, rider: Crab) -> Bool {
  forces.orders.given_to(crab) is :climb(_)
    and forces.bucket.is_carrying(crab, rider)
    and forces.orders.given_to(rider) is not :climb(_)
    and not forces.loose.has(crab)
    and not forces.loose.has(rider)
    and forces.helpers(crab) >= forces.helpers(rider) + Int(forces.orders.given_to(rider) is :grip)
}

// Returns none if the crab wasn't told to climb.
pub fn judge(forces: Forces, crab: Crab) -> ClimbResult? {
  proved require forces.orders.suit(forces.bucket)

  // The rule: a climb succeeds just when it's stronger than all that opposes it, so a tie moves
  // nobody.
  claim pile_climbed(forces, crab) == if result is some(:mounts(pile)) { pile } else { none }
  claim if forces.bucket.has_no_doubles() {
    every rider: Crab {
      (result == :overtakes(rider)) == gets_over(forces, crab, rider)
    }
  }

  // This much of the rule holds even in a bucket with doubles, which the last claim leaves out.
  claim if result is some(:overtakes(rider)) { forces.strength(crab) > forces.hold(rider) }

  :climb(direction) = forces.orders.given_to(crab) else return none
  if forces.loose.has(crab) { return :pulled_loose }
  if forces.bucket.rider(crab) is some(rider) { return judge_overtaking(forces, crab, rider) }

  pile = destination(forces, crab) else return :too_high(rise(forces.bucket, crab, direction))
  blocker = forces.bucket.crabs().first_where(other => {
    are_rivals(forces, crab, other) and forces.strength(other) >= forces.strength(crab)
  })

  if blocker is some(rival) { :blocked(rival) } else { :mounts(pile) }
}

// Two climbers never get the same space, or pass through each other.
pub proof fn climbers_never_collide(forces: Forces, one: Crab, two: Crab) {
  require forces.orders.suit(forces.bucket)
  require one != two, forces.bucket.crabs().has(one), forces.bucket.crabs().has(two)

  claim if judge(forces, one) is some(:mounts(first))
      and judge(forces, two) is some(:mounts(second)) {
    first != second
      and (first, second) != (forces.bucket.space_of(two).pile, forces.bucket.space_of(one).pile)
  }
}

fn judge_overtaking(forces: Forces, crab: Crab, rider: Crab) -> ClimbResult {
  if forces.loose.has(rider) or forces.orders.given_to(rider) is :climb(_) {
    :no_foothold(rider)
  } else if forces.strength(crab) > forces.hold(rider) {
    :overtakes(rider)
  } else {
    :held_down(rider)
  }
}

// How many levels a crab has to rise to stand on the pile in that direction.
pub fn rise(bucket: Bucket, crab: Crab, direction: Direction) -> Int {
  proved require bucket.holds(crab)
  proved require 0 <= bucket.pile_of(crab) + direction.step < bucket.piles.size

  space = bucket.space_of(crab)
  bucket.height(space.pile + direction.step) + 1 - space.level
}

// The pile that a crab will get on top of unless another climber stops it.
fn destination(forces: Forces, crab: Crab) -> Int? {
  proved require forces.orders.suit(forces.bucket)
  claim result == goal(forces, crab)

  :climb(direction) = forces.orders.given_to(crab) else return none
  if forces.loose.has(crab) or forces.bucket.rider(crab) is not none { return none }
  if rise(forces.bucket, crab, direction) > forces.strength(crab) { return none }
  forces.bucket.space_of(crab).pile + direction.step
}

// Whether two climbers want the same space, or are each trying to climb on the other.
fn are_rivals(forces: Forces, crab: Crab, other: Crab) -> Bool {
  proved require forces.orders.suit(forces.bucket)

  mine = destination(forces, crab) else return false
  theirs = destination(forces, other) else return false
  is_head_on =
    mine == forces.bucket.space_of(other).pile and theirs == forces.bucket.space_of(crab).pile
  crab != other and (mine == theirs or is_head_on)
}
