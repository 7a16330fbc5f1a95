// Resolves all of a turn's orders together.
part turn_terms, proofs/turn

import ./bucket { Bucket, found_where_it_is, rim }
import ./climbs { gets_over, judge, one_climber_to_a_pile, pile_climbed }
import ./crab { Crab, Seat }
import ./forces { Forces }
import ./orders { Orders }

pub const escape_points = 3
pub const support_points = 1

// `buckled` names the crab that gave way, which is the one that fell or is somewhere under it.
pub type Cause = pulled | buckled(Crab)

// A crab that came off a pile, and lands on another at the end of the turn.
pub data Fall { crab: Crab, pile: Int, cause: Cause }

pub data Escape { crab: Crab, stood_on: List<Crab> }

pub data Outcome { forces: Forces, falls: List<Fall>, escapes: List<Escape>, bucket: Bucket }

pub fn Outcome.points(self, seat: Seat) -> Int {
  proved require @is_coherent()
  claim never panics
  claim 0 <= result <= 7 * @escapes.size

  escape_points * @escapes.count(escape => escape.crab.owner == seat)
    + support_points * @escapes.sum(escape => escape.stood_on.count(crab => crab.owner == seat))
}

pub fn resolve(before: Bucket, orders: Orders) -> Outcome {
  proved require before.is_sound() and orders.suit(before)
  claim never panics
  claim terminates
  claim result.is_coherent()

  // No crab is left above the rim.
  claim result.bucket.is_sound() and result.bucket.piles.size == before.piles.size

  // No crab vanishes or doubles.
  claim result.bucket.crab_count() + result.escapes.size <= before.crab_count()
  claim every each: Crab {
    result.bucket.copies(each) + times_escaped(result.escapes, each) == before.copies(each)
  }

  // The crabs that fall are those pulled loose, and those at or above one that buckles.
  claim result.forces.bucket == before and result.forces.orders == orders
  claim every crab: Crab {
    climbed = after_climbs(result.forces)
    has_toppled =
      climbed.level_of(crab) > standing_height(climbed, result.forces, climbed.pile_of(crab))
    times_fallen(result.falls, crab) == Int(result.forces.loose.has(crab) or has_toppled)
  }

  // A crab escapes just when it has earned it, and the crabs credited are the rest of that pile.
  claim every crab: Crab {
    times_escaped(result.escapes, crab) == Int(has_earned_escape(result.forces, result.falls, crab))
  }

  claim every escape in result.escapes { credits_its_pile(escape, result.forces) }

  // Nobody escapes without standing on someone, or on their own crabs alone.
  claim every escape in result.escapes { escape.stood_on.size >= 3 }
  claim every escape in result.escapes {
    any crab in escape.stood_on { crab.owner != escape.crab.owner }
  }

  // Every other crab ends where the climbs left it.
  claim every crab: Crab {
    climbed = after_climbs(result.forces)
    if times_fallen(result.falls, crab) + times_escaped(result.escapes, crab) == 0 {
      result.bucket.pile_of(crab) == climbed.pile_of(crab)
        and result.bucket.level_of(crab) == climbed.level_of(crab)
    }
  }

  forces = Forces(before, orders)
  var falls =
    forces.loose.map(crab => Fall { crab, pile: before.space_of(crab).pile, cause: :pulled })
  prove every each: Crab { times_fallen(falls, each) == forces.loose.count_of(each) }
  var bucket = after_climbs(forces)
  spec climbed = bucket
  falls += topple(edit bucket, forces)
  spec stages = Stages { forces, climbed, standing: bucket, falls }
  proof who_falls(stages)
  proof piles_grow_by_one(forces, climbed)
  escapes = let_out(edit bucket, forces)
  proof who_escapes(stages, bucket, escapes)
  spec left = bucket
  proof fewer_crabs(bucket, falls, escapes, before)
  land(edit bucket, falls)
  proof who_stays(stages, left, bucket)

  // These make the proof of `is_coherent` quick.
  proof {
    prove every fall in falls {
      times_fallen(falls, fall.crab) > 0 and bucket.holds(fall.crab)
    }

    prove every escape in escapes { escape.stood_on.size <= 4 }
  }

  Outcome { forces, falls, escapes, bucket }
}

// The bucket once the loose crabs are out of it and the climbs are made.
fn after_climbs(forces: Forces) -> Bucket {
  proved require forces.bucket.is_sound() and forces.orders.suit(forces.bucket)
  claim never panics
  claim terminates
  claim result.piles.size == forces.bucket.piles.size
  claim every each: Crab {
    result.copies(each) + forces.loose.count_of(each) == forces.bucket.copies(each)
  }

  // Each climb that succeeds is made, and no other crab changes pile.
  claim has_climbs(result, forces, forces.bucket.crab_list())

  var bucket = without_loose(forces)
  crabs = forces.bucket.crabs()
  for at, crab in crabs {
    invariant every each: Crab {
      bucket.copies(each) + forces.loose.count_of(each) == forces.bucket.copies(each)
    }

    invariant has_climbs(bucket, forces, crabs[..at])

    proof each_moves_once(forces.bucket, at)
    proof one_climber_to_a_pile(forces)
    climb = judge(forces, crab) else continue
    match climb {
      :mounts(pile) => {
        bucket.remove(crab)
        bucket.put_on(pile, crab)
      }
      :overtakes(_) => bucket.swap_with_rider(crab)
      :pulled_loose | :too_high(_) | :blocked(_) | :held_down(_) | :no_foothold(_) => {}
    }
  }

  bucket
}

fn without_loose(forces: Forces) -> Bucket {
  proved require forces.bucket.has_no_doubles()
  claim never panics
  claim result.piles.size == forces.bucket.piles.size
  claim every each: Crab {
    result.copies(each) + forces.loose.count_of(each) == forces.bucket.copies(each)
  }

  claim has_climbs(result, forces, [])

  var bucket = forces.bucket
  for at, crab in forces.loose {
    invariant every each: Crab {
      bucket.copies(each) + forces.loose[..at].count_of(each) == forces.bucket.copies(each)
    }

    invariant every each: Crab {
      if not forces.loose.has(each) { bucket.pile_of(each) == forces.bucket.pile_of(each) }
    }

    invariant every each: Crab {
      every rider: Crab {
        if gets_over(forces, each, rider) { bucket.is_carrying(each, rider) }
      }
    }

    bucket.remove(crab)
  }

  bucket
}

// The part of a tower that falls has no crab beside it, so its fall can't weaken another pile.
fn topple(edit bucket: Bucket, forces: Forces) -> List<Fall> {
  proved require bucket.has_no_doubles()
  claim every each: Crab {
    bucket.copies(each) + times_fallen(result, each) == (old bucket).copies(each)
  }

  claim every fall in result { 0 <= fall.pile < bucket.piles.size }
  claim bucket.piles.size == old bucket.piles.size
  claim every pile, crabs in old bucket.piles {
    bucket.piles[pile] == crabs[..standing_height(old bucket, forces, pile)]
  }

  var falls = List<Fall>()
  for pile in 0..bucket.width() {
    invariant bucket.piles.size == old bucket.piles.size
    invariant every each, crabs in old bucket.piles {
      bucket.piles[each]
        == if each < pile { crabs[..standing_height(old bucket, forces, each)] } else { crabs }
    }

    invariant every each: Crab {
      bucket.copies(each) + times_fallen(falls, each) == (old bucket).copies(each)
    }

    crabs = bucket.piles[pile]
    proof found_where_it_is(bucket)
    prove every below in 0..crabs.size {
      buckles(bucket, forces, pile, below + 1) == buckles(old bucket, forces, pile, below + 1)
    }

    weakest =
      crabs.find_where(crab => bucket.is_wobbly(crab) and forces.braces(crab) == 0) else continue
    prove weakest == standing_height(old bucket, forces, pile)
    cause = Cause.buckled(crabs[weakest])
    toppled = bucket.cut(pile, weakest)
    new_falls = toppled.map(crab => Fall { crab, pile, cause })
    prove every each: Crab { times_fallen(new_falls, each) == toppled.count_of(each) }
    falls += new_falls
  }

  falls
}

// A crab is out if it climbed onto a full pile, or up from the top of one, and that pile has lost
// nobody since.
fn let_out(edit bucket: Bucket, forces: Forces) -> List<Escape> {
  proved require forces.orders.suit(forces.bucket)
  claim every each: Crab {
    bucket.copies(each) + times_escaped(result, each) == (old bucket).copies(each)
  }

  claim every escape in result { escape.stood_on.size >= 3 }
  claim bucket.piles.size == old bucket.piles.size
  claim every pile, crabs in old bucket.piles {
    bucket.piles[pile] == crabs[..crabs.size - Int(is_way_out(crabs, forces))]
  }

  claim every escape in result { is_from_a_pile(escape, old bucket, forces) }

  var escapes = List<Escape>()
  for pile in 0..bucket.width() {
    crabs = bucket.piles[pile]
    top = crabs.last() else continue
    has_climbed_up =
      forces.orders.given_to(top) is :climb(:up) and judge(forces, top) is some(:mounts(_))
    if crabs.size > rim or (crabs.size == rim and has_climbed_up) {
      escapes.push(Escape { crab: top, stood_on: crabs[..crabs.size - 1] })
      _ = bucket.piles[pile].pop()
    }
  }

  escapes
}

fn land(edit bucket: Bucket, falls: [Fall]) {
  proved require every fall in falls { 0 <= fall.pile < bucket.piles.size }
  proved require bucket.crab_count() + falls.size <= 3 * (bucket.piles.size - 1)
  claim bucket.piles.size == old bucket.piles.size
  claim bucket.crab_count() == (old bucket).crab_count() + falls.size

  // The fallen land on top, and never as high as the rim.
  claim every pile, crabs in old bucket.piles {
    crabs.is_prefix_of(bucket.piles[pile]) and bucket.piles[pile].size <= max(crabs.size, 3)
  }

  claim every each: Crab {
    bucket.copies(each) == (old bucket).copies(each) + times_fallen(falls, each)
  }

  for at, fall in falls {
    invariant bucket.crab_count() == (old bucket).crab_count() + at

    proof some_pile_is_low(bucket.piles, fall.pile)
    bucket.put_on(landing_pile(bucket, fall.pile), fall.crab)
  }
}

// The lowest of the other piles. Of equals it's the nearest, and then the one on the left.
fn landing_pile(bucket: Bucket, origin: Int) -> Int {
  proved require bucket.piles.size >= 2 and 0 <= origin < bucket.piles.size
  claim never panics
  claim 0 <= result < bucket.piles.size and result != origin
  claim every pile in 0..bucket.piles.size {
    pile == origin or bucket.size_of(result) <= bucket.size_of(pile)
  }

  others = List.filled_by(bucket.width(), pile => pile).filter(pile => pile != origin)
  others.min_by(pile => (bucket.height(pile), (pile - origin).abs(), pile))
    else panic("a bucket has several piles")
}
