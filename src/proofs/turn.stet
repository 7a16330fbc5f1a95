// The lemmas behind turn.stet's claims.
part of turn

proof fn some_pile_is_low(piles: [List<Crab>], origin: Int) {
  require piles.sum(pile => pile.size) < 3 * (piles.size - 1)

  claim any pile in 0..piles.size { pile != origin and piles[pile].size < 3 }
}

proof fn fewer_crabs(bucket: Bucket, falls: [Fall], escapes: [Escape], before: Bucket) {
  require before.has_no_doubles()
  require every crab: Crab {
    bucket.copies(crab) + times_fallen(falls, crab) + times_escaped(escapes, crab)
      <= before.copies(crab)
  }

  claim bucket.crab_count() + falls.size + escapes.size <= before.crab_count()

  fallen = falls.map(fall => fall.crab)
  escaped = escapes.map(escape => escape.crab)
  crabs = bucket.crab_list() + fallen + escaped
  prove every crab: Crab { crabs.count_of(crab) <= before.crab_list().count_of(crab) }
  pigeonhole(crabs, crab => crab, before.crab_list())
}

proof fn each_moves_once(bucket: Bucket, at: Int) {
  spec crabs = bucket.crab_list()

  require bucket.has_no_doubles() and 0 <= at < crabs.size

  claim bucket.holds(crabs[at]) and not crabs[..at].has(crabs[at])
  claim crabs[..at + 1] == crabs[..at] + [crabs[at]]
}

// Only one climber gets onto a pile.
proof fn piles_grow_by_one(forces: Forces, climbed: Bucket) {
  require forces.bucket.has_no_doubles() and climbed.has_no_doubles()
  require climbed.piles.size == forces.bucket.piles.size
  require has_climbs(climbed, forces, forces.bucket.crab_list())

  claim every pile, crabs in climbed.piles { crabs.size <= forces.bucket.piles[pile].size + 1 }

  found_where_it_is(climbed)
  prove every pile, crabs in climbed.piles { crabs.size <= forces.bucket.piles[pile].size + 1 } by {
    if crabs.size > 0 {
      under = crabs[..crabs.size - 1]
      pigeonhole(under, crab => crab, forces.bucket.piles[pile])
    }
  }
}

// Whether a pile's top crab is above the rim, or has climbed up from it.
spec fn is_way_out(crabs: [Crab], forces: Forces) -> Bool {
  top = crabs.last() else return false
  crabs.size > 4 or (crabs.size == 4 and pile_climbed(forces, top) == forces.bucket.pile_of(top))
}

spec fn is_from_a_pile(escape: Escape, bucket: Bucket, forces: Forces) -> Bool {
  any crabs in bucket.piles {
    is_way_out(crabs, forces) and crabs == escape.stood_on + [escape.crab]
  }
}

// A turn as far as the towers. `standing` is what's left of `climbed` after those have fallen.
spec data Stages { forces: Forces, climbed: Bucket, standing: Bucket, falls: List<Fall> }

spec fn Stages.are_linked(self) -> Bool {
  before = @forces.bucket
  before.is_sound()
    and @climbed.piles.size == before.piles.size
    and @standing.piles.size == before.piles.size
    and has_climbs(@climbed, @forces, before.crab_list())
    and (every pile, crabs in @climbed.piles {
      @standing.piles[pile] == crabs[..standing_height(@climbed, @forces, pile)]
    })
    and every crab: Crab {
      @climbed.copies(crab) + @forces.loose.count_of(crab) == before.copies(crab)
        and @standing.copies(crab) + times_fallen(@falls, crab) == before.copies(crab)
    }
}

// The crabs in the bottom part of each pile are in the same spaces as in the whole pile.
proof fn lower_crabs_keep_their_spaces(lower: Bucket, whole: Bucket) {
  require lower.has_no_doubles() and whole.has_no_doubles()
  require lower.piles.size == whole.piles.size
  require every pile, crabs in lower.piles { crabs.is_prefix_of(whole.piles[pile]) }

  claim every crab: Crab {
    lower.holds(crab) == (1 <= whole.level_of(crab) <= lower.size_of(whole.pile_of(crab)))
  }

  claim every crab: Crab {
    if lower.holds(crab) {
      lower.pile_of(crab) == whole.pile_of(crab) and lower.level_of(crab) == whole.level_of(crab)
    }
  }

  found_where_it_is(lower)
  found_where_it_is(whole)
}

proof fn who_falls(stages: Stages) {
  require stages.are_linked()

  claim every crab: Crab {
    Stages { forces, climbed, falls, .. } = stages
    has_toppled = climbed.level_of(crab) > standing_height(climbed, forces, climbed.pile_of(crab))
    times_fallen(falls, crab) == Int(forces.loose.has(crab) or has_toppled)
  }

  lower_crabs_keep_their_spaces(stages.standing, stages.climbed)
}

proof fn escape_was_earned(stages: Stages, pile: Int, escape: Escape) {
  require stages.are_linked() and 0 <= pile < stages.standing.piles.size
  require is_way_out(stages.standing.piles[pile], stages.forces)
  require stages.standing.piles[pile] == escape.stood_on + [escape.crab]

  claim has_earned_escape(stages.forces, stages.falls, escape.crab)
  claim credits_its_pile(escape, stages.forces)
  claim any crab in escape.stood_on { crab.owner != escape.crab.owner }

  Stages { forces, climbed, standing, falls } = stages
  crabs = standing.piles[pile]
  was = forces.bucket.piles[pile]
  under = escape.stood_on
  prove crabs == climbed.piles[pile]
  found_where_it_is(climbed)
  found_where_it_is(forces.bucket)
  prove every i, crab in under {
    crab == crabs[i] and climbed.pile_of(crab) == pile and climbed.level_of(crab) == i + 1
  }

  prove climbed.pile_of(escape.crab) == pile and climbed.level_of(escape.crab) == crabs.size
  prove every crab in under {
    pile_climbed(forces, crab) is none and was.has(crab) and crab != escape.crab
  }

  if crabs.size > 4 {
    pigeonhole(under, crab => crab, was)
  } else {
    pigeonhole(crabs, crab => crab, was)
  }

  prove was.size == 4 and pile_climbed(forces, escape.crab) == pile
  prove every crab in was { crab == escape.crab or under.has(crab) }
  prove every crab in was { standing.holds(crab) and times_fallen(falls, crab) == 0 }
  prove every crab: Crab {
    under.has(crab) == (forces.bucket.pile_of(crab) == pile and crab != escape.crab)
  }

  // No crab is stood on twice.
  prove every crab: Crab { under.count_of(crab) <= 1 }

  // A player has only two other crabs.
  prove [under[0], under[1], under[2]].any(crab => crab.owner != escape.crab.owner)
}

proof fn earned_escape_is_open(stages: Stages, crab: Crab) {
  require stages.are_linked() and has_earned_escape(stages.forces, stages.falls, crab)

  claim stages.standing.holds(crab) and stages.standing.is_on_top(crab)
  claim is_way_out(stages.standing.piles[stages.standing.pile_of(crab)], stages.forces)

  Stages { forces, climbed, standing, .. } = stages
  pile = pile_climbed(forces, crab) else return
  crabs = standing.piles[pile]
  was = forces.bucket.piles[pile]
  found_where_it_is(forces.bucket)
  lower_crabs_keep_their_spaces(standing, climbed)
  prove every other in was { standing.holds(other) and standing.pile_of(other) == pile }
  pigeonhole(was, other => other, crabs)
  prove climbed.pile_of(crab) == pile and climbed.is_on_top(crab)

  // A climber from another pile is a fifth crab.
  if not was.has(crab) { pigeonhole(was + [crab], other => other, crabs) }
}

proof fn who_escapes(stages: Stages, left: Bucket, escapes: [Escape]) {
  require stages.are_linked() and left.piles.size == stages.standing.piles.size
  require every pile, crabs in stages.standing.piles {
    left.piles[pile] == crabs[..crabs.size - Int(is_way_out(crabs, stages.forces))]
  }

  require every crab: Crab {
    left.copies(crab) + times_escaped(escapes, crab) == stages.standing.copies(crab)
  }

  require every escape in escapes { is_from_a_pile(escape, stages.standing, stages.forces) }

  claim every crab: Crab {
    times_escaped(escapes, crab) == Int(has_earned_escape(stages.forces, stages.falls, crab))
  }

  claim every escape in escapes { credits_its_pile(escape, stages.forces) }
  claim every escape in escapes {
    any crab in escape.stood_on { crab.owner != escape.crab.owner }
  }

  Stages { forces, standing, falls, .. } = stages
  prove every escape in escapes {
    has_earned_escape(forces, falls, escape.crab)
      and credits_its_pile(escape, forces)
      and any crab in escape.stood_on { crab.owner != escape.crab.owner }
  } by {
    if standing.piles.find_where(
      crabs => is_way_out(crabs, forces) and crabs == escape.stood_on + [escape.crab]
    ) is some(pile) {
      escape_was_earned(stages, pile, escape)
    }
  }

  lower_crabs_keep_their_spaces(left, standing)
  prove every crab: Crab {
    if has_earned_escape(forces, falls, crab) { times_escaped(escapes, crab) == 1 }
  } by {
    earned_escape_is_open(stages, crab)
  }
}

// `left` is the bucket once the escapees are out, and `after` is at the end of the turn.
proof fn who_stays(stages: Stages, left: Bucket, after: Bucket) {
  require stages.are_linked() and left.has_no_doubles() and after.has_no_doubles()
  require left.piles.size == stages.standing.piles.size and left.piles.size == after.piles.size
  require every pile, crabs in left.piles {
    crabs.is_prefix_of(stages.standing.piles[pile]) and crabs.is_prefix_of(after.piles[pile])
  }

  claim every crab: Crab {
    if left.holds(crab) or not stages.forces.bucket.holds(crab) and not after.holds(crab) {
      after.pile_of(crab) == stages.climbed.pile_of(crab)
        and after.level_of(crab) == stages.climbed.level_of(crab)
    }
  }

  lower_crabs_keep_their_spaces(stages.standing, stages.climbed)
  lower_crabs_keep_their_spaces(left, stages.standing)
  lower_crabs_keep_their_spaces(left, after)
}
