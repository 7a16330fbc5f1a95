// Deals: orders that players promise one another for a turn. They bind nobody, so the game itself
// knows nothing of them.
import ./crab { Crab, Seat, max_players }
import ./orders { Orders }
import ./plan { Plan, Step }
import ./refusal { Refusal }

const max_offers = 5

pub type Standing = open | agreed | declined(party: Seat) | lapsed

pub type Deal {
  pub readonly proposer: Seat,
  pub readonly title: Text,
  pub readonly terms: Plan,  // sorted by crab
  pub readonly accepted_by: List<Seat>,
  pub readonly standing: Standing = :open,
}
  // A deal is agreed just when its proposer and the owner of every crab in it have accepted.
  claim @accepted_by.has(@proposer)
  claim (@standing is :agreed) == every term in @terms { @accepted_by.has(term.crab.owner) }

pub fn Deal.is_live(self) -> Bool { @standing is :open | :agreed }

pub fn Deal.has_party(self, seat: Seat) -> Bool {
  seat == @proposer or @terms.any(term => term.crab.owner == seat)
}

pub fn Deal.parties(self) -> List<Seat> {
  claim every seat: Seat { result.has(seat) == @has_party(seat) }

  List.filled_by(max_players, seat => Seat(seat)).filter(seat => @has_party(seat))
}

pub fn Deal.waiting_for(self) -> List<Seat> {
  @parties().filter(seat => not @accepted_by.has(seat))
}

// The players who didn't give the orders that were promised.
pub fn Deal.breakers(self, orders: Orders) -> List<Seat> {
  claim every seat: Seat {
    result.has(seat) == any term in @terms {
      term.crab.owner == seat and orders.given_to(term.crab) != term.order
    }
  }

  @parties().filter(seat => not @breaches(seat, orders).is_empty())
}

// The crabs with which one player broke the deal.
pub fn Deal.breaches(self, seat: Seat, orders: Orders) -> List<Crab> {
  claim every crab: Crab {
    result.has(crab)
      == (crab.owner == seat
        and any term in @terms { term.crab == crab and orders.given_to(crab) != term.order })
  }

  @terms
    .filter(term => term.crab.owner == seat and orders.given_to(term.crab) != term.order)
    .map(term => term.crab)
}

// One turn's offers, in the order made, including those that have ended. The list is private, and
// until the turn is over, other modules can only ask for one player's at a time.
pub type Deals { offers: List<Deal> = [] }
  // A name and a title never stand for two offers, so nobody accepts one in mistake for another.
  claim every at, deal in @offers {
    every earlier in 0..at {
      @offers[earlier].proposer != deal.proposer or @offers[earlier].title != deal.title
    }
  }

pub fn Deals.new() -> Deals { Deals {} }

pub spec fn Deals.all(self) -> [Deal] { @offers }

pub fn Deals.involving(self, seat: Seat) -> List<Deal> {
  @offers.filter(deal => deal.has_party(seat))
}

// This, `accept` and `decline` return the deal as it now stands, for its parties to be told.
pub fn Deals.offer(edit self, proposer: Seat, title: Str, plan: [Step]) -> Deal {
  claim succeeds
    == ((any step in plan { step.crab.owner != proposer })
      and (old @offers).count(deal => deal.proposer == proposer) < 5
      and not any deal in old @offers { deal.proposer == proposer and deal.title == title })
  claim if fails { identical(self, old self) }
  claim if succeeds {
    @offers == old @offers + [result]
      and result.proposer == proposer
      and result.title == title
      and is_permutation(result.terms, plan)
      and result.accepted_by == [proposer]
  }

  if plan.all(step => step.crab.owner == proposer) {
    fail Refusal("A deal needs an order for another player's crab.")
  }

  earlier = @involving(proposer).filter(deal => deal.proposer == proposer)
  if earlier.size >= max_offers {
    fail Refusal("You've already made {max_offers} offers this turn.")
  }

  if earlier.any(deal => deal.title == title) {
    fail Refusal("You've already used that title this turn.")
  }

  terms = plan.sorted_by(step => (step.crab.owner, step.crab.index))
  offered = Deal { proposer, title, terms, accepted_by: [proposer] }
  @offers.push(offered)
  offered
}

pub fn Deals.accept(edit self, seat: Seat, proposer: Seat, title: Str) -> Deal {
  claim succeeds == any was in old @offers {
    was.proposer == proposer
      and was.title == title
      and was.standing is :open
      and was.has_party(seat)
      and not was.accepted_by.has(seat)
  }

  claim if fails { identical(self, old self) }
  claim if succeeds {
    (old self).find(seat, proposer, title) is some(at)
      and @has_revised(old self, at, result)
      and result.proposer == proposer
      and result.title == title
      and result.accepted_by == (old @offers)[at].accepted_by + [seat]
  }

  at = @find(seat, proposer, title) else fail no_such_offer()
  edit deal = @offers[at]
  if deal.accepted_by.has(seat) { fail Refusal("You've already accepted that deal.") }

  deal.accepted_by.push(seat)
  if deal.terms.all(term => deal.accepted_by.has(term.crab.owner)) { deal.standing = :agreed }
  deal
}

pub fn Deals.decline(edit self, seat: Seat, proposer: Seat, title: Str) -> Deal {
  claim if fails { identical(self, old self) }
  claim if succeeds {
    (old self).find(seat, proposer, title) is some(at)
      and @has_revised(old self, at, result)
      and result.accepted_by == (old @offers)[at].accepted_by
      and result.standing == :declined(seat)
  }

  at = @find(seat, proposer, title) else fail no_such_offer()
  edit deal = @offers[at]
  if deal.standing is :agreed { fail Refusal("An agreed deal can't be declined.") }

  deal.standing = :declined(seat)
  deal
}

// Whether two deals differ at most in how their parties have answered.
pub spec fn Deal.is_same_offer(self, other: Deal) -> Bool {
  @proposer == other.proposer and @title == other.title and @terms == other.terms
}

// Whether the only change is to the answers to one offer, which is now `deal`.
spec fn Deals.has_revised(self, was: Deals, at: Int, deal: Deal) -> Bool {
  0 <= at < was.offers.size
    and deal.is_same_offer(was.offers[at])
    and @offers.size == was.offers.size
    and every i, each in @offers {
      each == if i == at { deal } else { was.offers[i] }
    }
}

pub fn Deals.lapse(edit self) {
  claim @offers.size == old @offers.size and every at, deal in @offers {
    was = (old @offers)[at]
    deal.is_same_offer(was) and deal.accepted_by == was.accepted_by and deal.standing is not :open
  }

  for edit deal in @offers {
    if deal.standing is :open { deal.standing = :lapsed }
  }
}

// Forgets the turn's offers, and returns those that were agreed.
pub fn Deals.close(edit self) -> List<Deal> {
  claim @offers.is_empty() and result == (old @offers).filter(deal => deal.standing is :agreed)

  replace(edit @offers, []).filter(deal => deal.standing is :agreed)
}

// Other players' deals are passed over, so that a refusal can't give them away.
fn Deals.find(self, seat: Seat, proposer: Seat, title: Str) -> Int? {
  @offers.find_where(deal => {
    deal.has_party(seat) and deal.is_live() and deal.proposer == proposer and deal.title == title
  })
}

pub fn no_such_offer() -> Refusal { Refusal("You have no such offer.") }
