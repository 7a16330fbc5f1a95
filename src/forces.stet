// Weighs a turn's pulls against its grips and braces, to find which crabs are pulled loose.
import ./bucket { Bucket }
import ./crab { Crab }
import ./orders { Orders }

// All the forces act at once, on the bucket as it stood when the orders were given.
pub type Forces {
  pub readonly bucket: Bucket,
  pub readonly orders: Orders,
  pub readonly loose: List<Crab> = [],
}

// Pulling a helper away weakens the crab that it braced, which may come loose in its turn. That
// never makes another crab safer, so it doesn't matter which one is looked at first.
pub fn Forces.new(bucket: Bucket, orders: Orders) -> Forces {
  var forces = Forces { bucket, orders }
  loop {
    next = bucket.crabs().first_where(crab => forces.is_giving_way(crab)) else return forces
    forces.loose.push(next)
  }
}

fn Forces.is_giving_way(self, crab: Crab) -> Bool {
  not @loose.has(crab) and @net_pull(crab) > @hold(crab)
}

// Whether two crabs are pulling each other, which cancels both pulls.
pub fn Forces.is_tug_of_war(self, crab: Crab, other: Crab) -> Bool {
  @orders.given_to(crab) == :pull(other) and @orders.given_to(other) == :pull(crab)
}

pub fn Forces.pullers(self, crab: Crab) -> List<Crab> {
  @bucket.crabs().filter(other => {
    @orders.given_to(other) == :pull(crab) and not @is_tug_of_war(crab, other)
  })
}

// What's left of the pulls on a crab once those from opposite sides have canceled.
pub fn Forces.net_pull(self, crab: Crab) -> Int {
  home = @bucket.space_of(crab).pile
  piles = @pullers(crab).map(puller => @bucket.space_of(puller).pile)
  sideways = piles.count(pile => pile < home) - piles.count(pile => pile > home)
  sideways.abs() + piles.count(pile => pile == home)
}

// How many of the braces on a crab hold.
pub fn Forces.braces(self, crab: Crab) -> Size {
  @bucket.crabs()
    .count(helper => @orders.given_to(helper) == :brace(crab) and not @loose.has(helper))
}

// How hard a crab is to pull loose, or to climb over from below.
pub fn Forces.hold(self, crab: Crab) -> Int {
  @braces(crab) + if @orders.given_to(crab) is :grip { 1 } else { 0 }
}

// How hard a crab climbs, which is also how many levels it can rise.
pub fn Forces.strength(self, crab: Crab) -> Int { 1 + @braces(crab) }
