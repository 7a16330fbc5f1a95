// The terms that claims use for a bucket and its crabs. The code never calls them.
part of bucket

// How many spaces a crab is in.
pub spec fn Bucket.copies(self, crab: Crab) -> Int { @piles.sum(pile => pile.count_of(crab)) }

pub spec fn Bucket.crab_count(self) -> Int { @piles.sum(pile => pile.size) }

pub spec fn Bucket.has_no_doubles(self) -> Bool {
  every crab: Crab { @copies(crab) <= 1 }
}

// What holds of a game's bucket between turns: no crab is in two spaces or above the rim, and
// the crabs would fit three deep with a pile to spare.
pub spec fn Bucket.is_sound(self) -> Bool {
  @has_no_doubles()
    and 4 <= @piles.size <= 8
    and (every pile in @piles { pile.size <= 4 })
    and @crab_count() <= 3 * (@piles.size - 1)
}

// The pile that a crab is in, or -1 if it isn't in the bucket.
pub spec fn Bucket.pile_of(self, crab: Crab) -> Int {
  opaque

  claim -1 <= result < @piles.size
  claim if result >= 0 { @piles[result].has(crab) }
  claim (result >= 0) == (@copies(crab) > 0)
  claim (result >= 0) == any pile in @piles { pile.has(crab) }

  @piles.find_where(pile => pile.has(crab)) else -1
}

// The level that a crab is on, or 0 if it isn't in the bucket.
pub spec fn Bucket.level_of(self, crab: Crab) -> Int {
  opaque

  claim if @pile_of(crab) >= 0 {
    1 <= result <= @piles[@pile_of(crab)].size and @piles[@pile_of(crab)][result - 1] == crab
  } else {
    result == 0
  }

  pile = @piles.get(@pile_of(crab)) else return 0
  1 + (pile.find_where(other => other == crab) else -1)
}

pub spec fn Bucket.holds(self, crab: Crab) -> Bool { @pile_of(crab) >= 0 }

// How many crabs a pile has, which is none beyond the walls.
pub spec fn Bucket.size_of(self, pile: Int) -> Int {
  if 0 <= pile < @piles.size { @piles[pile].size } else { 0 }
}

pub spec fn Bucket.is_on_top(self, crab: Crab) -> Bool {
  @level_of(crab) == @size_of(@pile_of(crab))
}

pub spec fn Bucket.is_carrying(self, crab: Crab, rider: Crab) -> Bool {
  @holds(crab) and @pile_of(rider) == @pile_of(crab) and @level_of(rider) == @level_of(crab) + 1
}

pub spec fn Bucket.crab_list(self) -> [Crab] {
  claim every crab: Crab { result.count_of(crab) == @copies(crab) }
  claim every crab: Crab { result.has(crab) == @holds(crab) }
  claim result.size == @crab_count()

  proof joining_keeps_counts(@piles)

  @piles.flat_map(pile => pile)
}

proof fn joining_keeps_counts(piles: [List<Crab>]) {
  decreases piles.size
  claim piles.flat_map(pile => pile).size == piles.sum(pile => pile.size)
  claim every crab: Crab {
    piles.flat_map(pile => pile).count_of(crab) == piles.sum(pile => pile.count_of(crab))
  }

  if piles.size > 0 { joining_keeps_counts(piles[..piles.size - 1]) }
}

// A crab that isn't doubled is only where `pile_of` and `level_of` say.
pub proof fn found_where_it_is(bucket: Bucket) {
  claim if bucket.has_no_doubles() {
    every pile, crabs in bucket.piles {
      every below, crab in crabs {
        bucket.pile_of(crab) == pile and bucket.level_of(crab) == below + 1
      }
    }
  }
}
