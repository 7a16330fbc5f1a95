// The terms that a turn's claims are stated in. They follow rules.txt, and the code never calls
// them.
part of turn

spec fn times_fallen(falls: [Fall], crab: Crab) -> Int { falls.count(fall => fall.crab == crab) }

pub spec fn times_escaped(escapes: [Escape], crab: Crab) -> Int {
  escapes.count(escape => escape.crab == crab)
}

// The pile that a crab is in once the climbs are made, or -1 if it's in none.
spec fn pile_after_climbs(forces: Forces, crab: Crab) -> Int {
  if forces.loose.has(crab) { return -1 }
  pile_climbed(forces, crab) else forces.bucket.pile_of(crab)
}

// Whether a bucket shows the climbs of the crabs that have `moved`, and no others.
spec fn has_climbs(bucket: Bucket, forces: Forces, moved: [Crab]) -> Bool {
  every crab: Crab {
    pile = if moved.has(crab) or forces.loose.has(crab) {
      pile_after_climbs(forces, crab)
    } else {
      forces.bucket.pile_of(crab)
    }

    bucket.pile_of(crab) == pile
      and (if moved.has(crab) and pile_climbed(forces, crab) is not none { bucket.is_on_top(crab) })
      and every rider: Crab {
        if gets_over(forces, crab, rider) {
          if moved.has(crab) {
            bucket.is_carrying(rider, crab)
          } else {
            bucket.is_carrying(crab, rider)
          }
        }
      }
  }
}

// Whether a space has a crab that carries another, with nobody level with it in the next piles, and
// all that were told to brace it have been pulled away.
spec fn buckles(bucket: Bucket, forces: Forces, pile: Int, level: Int) -> Bool {
  2 <= level <= 3
    and level < bucket.size_of(pile)
    and bucket.size_of(pile - 1) < level
    and bucket.size_of(pile + 1) < level
    and forces.is_abandoned(bucket.piles[pile][level - 1])
}

// How many of a pile's crabs are under the lowest one that buckles.
spec fn standing_height(bucket: Bucket, forces: Forces, pile: Int) -> Int {
  claim 0 <= result <= bucket.size_of(pile)

  if buckles(bucket, forces, pile, 2) { return 1 }
  if buckles(bucket, forces, pile, 3) { 2 } else { bucket.size_of(pile) }
}

// Whether a crab climbed up from a pile of four or onto one, and that pile has lost nobody.
spec fn has_earned_escape(forces: Forces, falls: [Fall], crab: Crab) -> Bool {
  pile = pile_climbed(forces, crab) else return false
  forces.bucket.size_of(pile) == 4 and every other in forces.bucket.piles[pile] {
    times_fallen(falls, other) == 0 and (other == crab or pile_climbed(forces, other) is none)
  }
}

// Whether an escape credits each other crab of the pile that it left from once, and nobody else.
spec fn credits_its_pile(escape: Escape, forces: Forces) -> Bool {
  pile = pile_climbed(forces, escape.crab) else return false
  every crab: Crab {
    escape.stood_on.count_of(crab)
      == Int(forces.bucket.pile_of(crab) == pile and crab != escape.crab)
  }
}

// What it takes to score an outcome and to explain it.
pub spec fn Outcome.is_coherent(self) -> Bool {
  @forces.orders.suit(@forces.bucket)
    and (every fall in @falls { @bucket.holds(fall.crab) })
    and every escape in @escapes { escape.stood_on.size <= 4 }
}
