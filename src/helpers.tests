// A short way to write positions in tests.
import ./bucket { Bucket }
import ./crab { Crab }

pub fn named(name: Str) -> Crab { Crab.parse(name) else panic("not a crab") }

// Reads piles such as "A1 B1 | | C1", each from the floor up.
pub fn heap(piles: Str) -> Bucket {
  Bucket { piles: piles.split('|').map(pile => pile.words().map(word => named(word))) }
}
