// The bucket, seen from the side: a row of piles of crabs.
part bucket_terms

import ./crab { Crab, PlayerCount, crabs_per_player }

// The highest level inside the bucket. It's more than one player's crabs can reach alone.
pub const rim = 4

// Piles count from 0 at the left. Levels count from 1 on the floor.
pub data Space { pile: Int, level: Int }

// Whether two spaces touch, even at a corner.
pub fn Space.touches(self, other: Space) -> Bool {
  self != other and (@pile - other.pile).abs() <= 1 and (@level - other.level).abs() <= 1
}

// Each pile lists its crabs from the floor up, so there's no way to write down a crab that floats,
// or two in one space.
pub data Bucket { piles: List<List<Crab>> }

pub proof fn nobody_floats(bucket: Bucket, space: Space) {
  require bucket.crab_at(space) is not none

  claim space.level == 1 or bucket.crab_at(Space { ..space, level: space.level - 1 }) is not none
}

// The opening heap. Everyone has a crab on each level, and the last pile is empty.
pub fn Bucket.new(players: PlayerCount) -> Bucket {
  claim every each: Crab {
    result.copies(each) == if each.owner < players { 1 } else { 0 }
  }

  claim result.is_sound() and result.piles.size == players + 1

  var piles = List.filled_by(players, pile => {
    List.filled_by(crabs_per_player, index => Crab { owner: (pile + index) % players, index })
  })

  piles.push([])
  Bucket { piles }
}

pub fn Bucket.width(self) -> Size { @piles.size }

pub inline fn Bucket.height(self, pile: Int) -> Size { @piles[pile].size }

// Returns none for a space that's empty, or outside the bucket.
pub fn Bucket.crab_at(self, space: Space) -> Crab? {
  pile = try @piles.get(space.pile)
  if 1 <= space.level <= pile.size { pile[space.level - 1] } else { none }
}

pub fn Bucket.has(self, crab: Crab) -> Bool {
  claim result == @holds(crab)

  @piles.any(pile => pile.has(crab))
}

pub fn Bucket.space_of(self, crab: Crab) -> Space {
  proved require @holds(crab)
  claim never panics
  claim @crab_at(result) == crab
  claim result.pile == @pile_of(crab) and result.level == @level_of(crab)

  for pile, crabs in @piles {
    if crabs.find(crab) is some(below) { return Space { pile, level: below + 1 } }
  }

  panic("the crab isn't in the bucket")
}

// All the crabs, pile by pile from the left, and from the floor up.
pub fn Bucket.crabs(self) -> List<Crab> {
  claim result == @crab_list()

  @piles.flat_map(pile => pile)
}

// The crab that's standing on this one.
pub fn Bucket.rider(self, crab: Crab) -> Crab? {
  proved require @holds(crab)
  claim (result is none) == @is_on_top(crab)
  claim if @has_no_doubles() {
    every other: Crab { (result == other) == @is_carrying(crab, other) }
  }

  proof found_where_it_is(self)
  space = @space_of(crab)
  @crab_at(Space { ..space, level: space.level + 1 })
}

// Whether a crab needs a brace: it carries another, and has no floor, rim or crab at its side to
// hold on to.
pub fn Bucket.is_wobbly(self, crab: Crab) -> Bool {
  proved require @holds(crab)
  claim result
    == (2 <= @level_of(crab) <= 3
      and not @is_on_top(crab)
      and @size_of(@pile_of(crab) - 1) < @level_of(crab)
      and @size_of(@pile_of(crab) + 1) < @level_of(crab))

  Space { pile, level } = @space_of(crab)
  1 < level < rim
    and level < @height(pile)
    and @crab_at(Space { pile: pile - 1, level }) is none
    and @crab_at(Space { pile: pile + 1, level }) is none
}

// Takes a crab out of its pile. Those above it drop.
pub fn Bucket.remove(edit self, crab: Crab) {
  proved require @has_no_doubles() and @holds(crab)
  claim every other: Crab {
    @copies(other) + [crab].count_of(other) == (old self).copies(other)
  }

  claim @piles.size == old @piles.size and not @holds(crab)
  claim every pile in 0..@piles.size {
    @size_of(pile) == (old self).size_of(pile) - Int(pile == (old self).pile_of(crab))
  }

  claim every other: Crab {
    was = old self
    is_above = was.pile_of(other) == was.pile_of(crab) and was.level_of(other) > was.level_of(crab)
    if other != crab {
      @pile_of(other) == was.pile_of(other)
        and @level_of(other) == was.level_of(other) - Int(is_above)
    }
  }

  Space { pile, level } = @space_of(crab)
  proof found_where_it_is(self)
  _ = @piles[pile].remove(level - 1)
  proof found_where_it_is(self)
}

// Takes off and returns the crabs of a pile that are above this height.
pub fn Bucket.cut(edit self, pile: Int, height: Int) -> List<Crab> {
  claim every other: Crab {
    @copies(other) + result.count_of(other) == (old self).copies(other)
  }

  @piles[pile].split_off(height)
}

pub fn Bucket.put_on(edit self, pile: Int, crab: Crab) {
  proved require 0 <= pile < @piles.size
  claim never panics
  claim every other: Crab {
    @copies(other) == (old self).copies(other) + [crab].count_of(other)
  }

  claim @piles.size == old @piles.size
  claim every each in 0..@piles.size {
    @size_of(each) == (old self).size_of(each) + Int(each == pile)
  }

  claim if @has_no_doubles() {
    @pile_of(crab) == pile and @is_on_top(crab) and every other: Crab {
      if other != crab {
        @pile_of(other) == (old self).pile_of(other)
          and @level_of(other) == (old self).level_of(other)
      }
    }
  }

  @piles[pile].push(crab)
  proof found_where_it_is(self)
}

pub fn Bucket.swap_with_rider(edit self, crab: Crab) {
  proved require @has_no_doubles() and @holds(crab) and not @is_on_top(crab)
  claim never panics
  claim every other: Crab { @copies(other) == (old self).copies(other) }

  claim @piles.size == old @piles.size
  claim every pile in 0..@piles.size { @size_of(pile) == (old self).size_of(pile) }
  claim every other: Crab {
    was = old self
    @pile_of(other) == was.pile_of(other)
      and @level_of(other)
        == was.level_of(other) + Int(other == crab) - Int(was.is_carrying(crab, other))
  }

  Space { pile, level } = @space_of(crab)
  proof found_where_it_is(self)
  @piles[pile].swap(level - 1, level)
}
