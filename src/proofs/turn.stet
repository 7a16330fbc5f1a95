// The lemmas behind turn.stet's claims.
part of turn

proof fn some_pile_is_low(piles: [List<Crab>], origin: Int) {
  require piles.sum(pile => pile.size) < 3 * (piles.size - 1)

  claim any pile in 0..piles.size { pile != origin and piles[pile].size < 3 }

  if 0 <= origin < piles.size {
    sum_without(piles, origin, pile => pile.size)
    others = piles.without(origin)
    if others.all(pile => pile.size >= 3) { sum_le(others, _ => 3, pile => pile.size) }
  } else if piles.all(pile => pile.size >= 3) {
    sum_le(piles, _ => 3, pile => pile.size)
  }
}

proof fn fewer_crabs(bucket: Bucket, falls: [Fall], before: Bucket) {
  require before.has_no_doubles()
  require every crab: Crab {
    bucket.copies(crab) + times_fallen(falls, crab) <= before.copies(crab)
  }

  claim bucket.crab_count() + falls.size <= before.crab_count()

  crabs = bucket.crab_list() + falls.map(fall => fall.crab)
  all = before.crab_list()
  prove every crab: Crab { all.count_of(crab) == before.copies(crab) }
  prove every crab: Crab { bucket.crab_list().count_of(crab) == bucket.copies(crab) }
  prove every crab: Crab {
    falls.map(fall => fall.crab).count_of(crab) == times_fallen(falls, crab)
  }

  prove every crab: Crab { crabs.count_of(crab) <= all.count_of(crab) }
  prove crabs.all_distinct(crab => crab)
  pigeonhole(crabs, crab => crab, all)
}

// Only one climber gets onto a pile.
proof fn piles_grow_by_one(forces: Forces, climbed: Bucket) {
  require forces.bucket.has_no_doubles() and climbed.has_no_doubles()
  require climbed.piles.size == forces.bucket.piles.size
  require has_climbs(climbed, forces, forces.bucket.crab_list())

  claim every pile, crabs in climbed.piles { crabs.size <= forces.bucket.piles[pile].size + 1 }

  found_where_it_is(climbed)
  prove every pile, crabs in climbed.piles { crabs.size <= forces.bucket.piles[pile].size + 1 } by {
    if crabs.size > 0 {
      under = crabs[..crabs.size - 1]
      prove every crab in under { forces.bucket.piles[pile].has(crab) }
      prove under.all_distinct(crab => crab)
      pigeonhole(under, crab => crab, forces.bucket.piles[pile])
    }
  }
}
