// Resolves all of a turn's orders together.
import ./bucket { Bucket, rim }
import ./climbs { judge }
import ./crab { Crab, Seat }
import ./forces { Forces }
import ./orders { Orders }

pub const escape_points = 3
pub const support_points = 1

// `buckled` names the crab that gave way, which is the one that fell or is somewhere under it.
pub type Cause = pulled | buckled(Crab)

// A crab that came off a pile, and lands on another at the end of the turn.
pub data Fall { crab: Crab, pile: Int, cause: Cause }

pub data Escape { crab: Crab, stood_on: List<Crab> }

pub data Outcome { forces: Forces, falls: List<Fall>, escapes: List<Escape>, bucket: Bucket }

pub fn Outcome.points(self, seat: Seat) -> Int {
  escape_points * @escapes.count(escape => escape.crab.owner == seat)
    + support_points * @escapes.sum(escape => escape.stood_on.count(crab => crab.owner == seat))
}

spec fn times_fallen(falls: [Fall], crab: Crab) -> Int { falls.count(fall => fall.crab == crab) }

pub spec fn times_escaped(escapes: [Escape], crab: Crab) -> Int {
  escapes.count(escape => escape.crab == crab)
}

// Every order has to be one that `objection` allows.
pub fn resolve(before: Bucket, orders: Orders) -> Outcome {
  // No crab vanishes or doubles.
  claim every each: Crab {
    result.bucket.copies(each) + times_escaped(result.escapes, each) == before.copies(each)
  }

  // Nobody escapes without standing on someone.
  claim every escape in result.escapes { escape.stood_on.size >= 3 }

  forces = Forces(before, orders)
  var bucket = before
  var falls = pull_out(edit bucket, forces)
  make_climbs(edit bucket, forces)
  falls += topple(edit bucket, forces)
  escapes = let_out(edit bucket, forces)
  land(edit bucket, falls)
  Outcome { forces, falls, escapes, bucket }
}

fn pull_out(edit bucket: Bucket, forces: Forces) -> List<Fall> {
  claim every each: Crab {
    bucket.copies(each) + times_fallen(result, each) == (old bucket).copies(each)
  }

  var falls = List<Fall>()
  for crab in forces.loose {
    falls.push(Fall { crab, pile: bucket.space_of(crab).pile, cause: :pulled })
    bucket.remove(crab)
  }

  falls
}

fn make_climbs(edit bucket: Bucket, forces: Forces) {
  claim every each: Crab { bucket.copies(each) == (old bucket).copies(each) }

  for crab in forces.bucket.crabs() {
    verdict = judge(forces, crab) else continue
    match verdict {
      :mounts(pile) => {
        bucket.remove(crab)
        bucket.put_on(pile, crab)
      }
      :overtakes(_) => bucket.swap_with_rider(crab)
      :pulled_loose | :too_high(_) | :blocked(_) | :held_down(_) | :no_foothold(_) => {}
    }
  }
}

// The part of a tower that falls has no crab beside it, so its fall can't weaken another pile.
fn topple(edit bucket: Bucket, forces: Forces) -> List<Fall> {
  claim every each: Crab {
    bucket.copies(each) + times_fallen(result, each) == (old bucket).copies(each)
  }

  var falls = List<Fall>()
  for pile in 0..bucket.width() {
    crabs = bucket.piles[pile]
    weakest =
      crabs.find_where(crab => bucket.is_wobbly(crab) and forces.braces(crab) == 0) else continue
    for crab in crabs[weakest..] {
      falls.push(Fall { crab, pile, cause: :buckled(crabs[weakest]) })
      bucket.remove(crab)
    }
  }

  falls
}

// A crab is out if it climbed onto a full pile, or up from the top of one, and that pile has lost
// nobody since.
fn let_out(edit bucket: Bucket, forces: Forces) -> List<Escape> {
  claim every each: Crab {
    bucket.copies(each) + times_escaped(result, each) == (old bucket).copies(each)
  }

  claim every escape in result { escape.stood_on.size >= 3 }

  var escapes = List<Escape>()
  for pile in 0..bucket.width() {
    crabs = bucket.piles[pile]
    top = crabs.last() else continue
    has_climbed_up =
      forces.orders.given_to(top) is :climb(:up) and judge(forces, top) is some(:mounts(_))
    if crabs.size > rim or (crabs.size == rim and has_climbed_up) {
      escapes.push(Escape { crab: top, stood_on: crabs[..crabs.size - 1] })
      _ = bucket.piles[pile].pop()
    }
  }

  escapes
}

fn land(edit bucket: Bucket, falls: [Fall]) {
  claim every each: Crab {
    bucket.copies(each) == (old bucket).copies(each) + times_fallen(falls, each)
  }

  for fall in falls { bucket.put_on(landing_pile(bucket, fall.pile), fall.crab) }
}

// The lowest of the other piles. Of equals it's the nearest, and then the one on the left.
fn landing_pile(bucket: Bucket, origin: Int) -> Int {
  others = List.filled_by(bucket.width(), pile => pile).filter(pile => pile != origin)
  others.min_by(pile => (bucket.height(pile), (pile - origin).abs(), pile))
    else panic("a bucket has several piles")
}
