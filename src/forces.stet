// Weighs a turn's pulls against its grips and braces, to find which crabs are pulled loose.
import ./bucket { Bucket }
import ./crab { Crab }
import ./orders { Orders }

// All the forces act at once, on the bucket as it stood when the orders were given.
pub type Forces {
  pub readonly bucket: Bucket,
  pub readonly orders: Orders,
  pub readonly loose: List<Crab> = [],
}
  claim every crab: Crab { @loose.count_of(crab) <= Int(@bucket.holds(crab)) }

// Pulling a helper away weakens the crab that it braced, which may come loose in its turn. That
// never makes another crab safer, so it doesn't matter which one is looked at first.
pub fn Forces.new(bucket: Bucket, orders: Orders) -> Forces {
  claim result.bucket == bucket and result.orders == orders

  // A crab comes loose just when the pull on it is greater than its hold, so a tie moves nobody.
  claim every each in bucket.crabs() {
    result.loose.has(each) == (result.net_pull(each) > result.hold(each))
  }

  var forces = Forces { bucket, orders }
  loop {
    decreases bucket.crab_count() - forces.loose.size
    invariant every each in forces.loose { forces.net_pull(each) > forces.hold(each) }

    next = bucket.crabs().first_where(crab => forces.is_giving_way(crab)) else return forces
    spec earlier = forces
    forces.loose.push(next)
    proof pigeonhole(forces.loose, crab => crab, bucket.crab_list())
    prove every each: Crab { forces.hold(each) <= earlier.hold(each) }
  }
}

fn Forces.is_giving_way(self, crab: Crab) -> Bool {
  proved require @bucket.holds(crab)

  not @loose.has(crab) and @net_pull(crab) > @hold(crab)
}

// Whether two crabs are pulling each other, which cancels both pulls.
pub fn Forces.is_tug_of_war(self, crab: Crab, other: Crab) -> Bool {
  @orders.given_to(crab) == :pull(other) and @orders.given_to(other) == :pull(crab)
}

pub fn Forces.pullers(self, crab: Crab) -> List<Crab> {
  claim result == @bucket.crab_list().filter(other => @is_pulling(other, crab))

  @bucket.crabs().filter(other => {
    @orders.given_to(other) == :pull(crab) and not @is_tug_of_war(crab, other)
  })
}

// A pull that's returned doesn't count.
spec fn Forces.is_pulling(self, puller: Crab, crab: Crab) -> Bool {
  @orders.given_to(puller) == :pull(crab) and @orders.given_to(crab) != :pull(puller)
}

// How many pulls on a crab come from its left (-1), its own pile (0) or its right (1).
pub spec fn Forces.pulls_from(self, crab: Crab, side: Int) -> Int {
  @bucket.crab_list()
    .filter(other => @is_pulling(other, crab))
    .count(other => (@bucket.pile_of(other) - @bucket.pile_of(crab)).sign() == side)
}

// What's left of the pulls on a crab once those from opposite sides have canceled.
pub fn Forces.net_pull(self, crab: Crab) -> Int {
  proved require @bucket.holds(crab)
  claim result == (@pulls_from(crab, -1) - @pulls_from(crab, 1)).abs() + @pulls_from(crab, 0)

  home = @bucket.space_of(crab).pile
  piles = @pullers(crab).map(puller => @bucket.space_of(puller).pile)
  proof counts_pulls_from(self, crab, piles, -1, pile => pile < home)
  proof counts_pulls_from(self, crab, piles, 0, pile => pile == home)
  proof counts_pulls_from(self, crab, piles, 1, pile => pile > home)
  sideways = piles.count(pile => pile < home) - piles.count(pile => pile > home)
  sideways.abs() + piles.count(pile => pile == home)
}

proof fn counts_pulls_from(
  forces: Forces,
  crab: Crab,
  piles: [Int],
  side: Int,
  is_on_side: fn(Int) -> Bool,
) {
  require piles == forces.bucket.crab_list()
    .filter(other => forces.is_pulling(other, crab))
    .map(other => forces.bucket.pile_of(other))
  require every pile in piles {
    is_on_side(pile) == ((pile - forces.bucket.pile_of(crab)).sign() == side)
  }

  claim piles.count(is_on_side) == forces.pulls_from(crab, side)
}

// How many crabs were told to brace this one, and weren't pulled away.
pub spec fn Forces.helpers(self, crab: Crab) -> Int {
  @bucket.crab_list()
    .count(helper => @orders.given_to(helper) == :brace(crab) and not @loose.has(helper))
}

// Whether every crab that was told to brace this one has been pulled away.
pub spec fn Forces.is_abandoned(self, crab: Crab) -> Bool {
  every helper: Crab {
    if @bucket.holds(helper) and @orders.given_to(helper) == :brace(crab) { @loose.has(helper) }
  }
}

// How many of the braces on a crab hold.
pub fn Forces.braces(self, crab: Crab) -> Size {
  claim result == @helpers(crab)
  claim (result == 0) == @is_abandoned(crab)

  @bucket.crabs()
    .count(helper => @orders.given_to(helper) == :brace(crab) and not @loose.has(helper))
}

// How hard a crab is to pull loose, or to climb over from below.
pub fn Forces.hold(self, crab: Crab) -> Int {
  claim result == @helpers(crab) + Int(@orders.given_to(crab) is :grip)

  @braces(crab) + if @orders.given_to(crab) is :grip { 1 } else { 0 }
}

// How hard a crab climbs, which is also how many levels it can rise.
pub fn Forces.strength(self, crab: Crab) -> Int { 1 + @braces(crab) }
