// Deals: orders that players promise one another for a turn. They bind nobody, so the game itself
// knows nothing of them.
import ./crab { Crab, Seat, max_players }
import ./orders { Orders }
import ./plan { Plan, Step }
import ./refusal { Refusal }

const max_offers = 5

pub type Standing = open | agreed | declined(party: Seat) | lapsed

pub type Deal {
  pub readonly proposer: Seat,
  pub readonly title: Text,
  pub readonly terms: Plan,  // sorted by crab
  pub readonly accepted_by: List<Seat>,
  pub readonly standing: Standing = :open,
}

pub fn Deal.is_live(self) -> Bool { @standing is :open | :agreed }

pub fn Deal.has_party(self, seat: Seat) -> Bool {
  seat == @proposer or @terms.any(term => term.crab.owner == seat)
}

pub fn Deal.parties(self) -> List<Seat> {
  List.filled_by(max_players, seat => Seat(seat)).filter(seat => @has_party(seat))
}

pub fn Deal.waiting_for(self) -> List<Seat> {
  @parties().filter(seat => not @accepted_by.has(seat))
}

// The crabs that weren't given the orders that were promised for them.
pub fn Deal.breaches(self, orders: Orders) -> List<Crab> {
  @terms.filter(term => orders.given_to(term.crab) != term.order).map(term => term.crab)
}

// One turn's offers, in the order made, including those that have ended. The list is private, and
// until the turn is over, other modules can only ask for one player's at a time.
pub type Deals { offers: List<Deal> = [] }

pub fn Deals.new() -> Deals { Deals {} }

pub fn Deals.involving(self, seat: Seat) -> List<Deal> {
  @offers.filter(deal => deal.has_party(seat))
}

// This, `accept` and `decline` return the deal as it now stands, for its parties to be told.
pub fn Deals.offer(edit self, proposer: Seat, title: Str, plan: [Step]) -> Deal {
  if plan.all(step => step.crab.owner == proposer) {
    fail Refusal("A deal needs an order for another player's crab.")
  }

  earlier = @offers.filter(deal => deal.proposer == proposer)
  if earlier.size >= max_offers {
    fail Refusal("You've already made {max_offers} offers this turn.")
  }

  if earlier.any(deal => deal.title == title) {
    fail Refusal("You've already used that title this turn.")
  }

  terms = plan.sorted_by(step => (step.crab.owner, step.crab.index))
  offered = Deal { proposer, title, terms, accepted_by: [proposer] }
  @offers.push(offered)
  offered
}

pub fn Deals.accept(edit self, seat: Seat, proposer: Seat, title: Str) -> Deal {
  at = @find(seat, proposer, title) else fail no_such_offer()
  edit deal = @offers[at]
  if deal.accepted_by.has(seat) { fail Refusal("You've already accepted that deal.") }

  deal.accepted_by.push(seat)
  if deal.waiting_for().is_empty() { deal.standing = :agreed }
  deal
}

pub fn Deals.decline(edit self, seat: Seat, proposer: Seat, title: Str) -> Deal {
  at = @find(seat, proposer, title) else fail no_such_offer()
  edit deal = @offers[at]
  if deal.standing is :agreed { fail Refusal("An agreed deal can't be declined.") }

  deal.standing = :declined(seat)
  deal
}

pub fn Deals.lapse(edit self) {
  for edit deal in @offers {
    if deal.standing is :open { deal.standing = :lapsed }
  }
}

// Forgets the turn's offers, and returns those that were agreed.
pub fn Deals.close(edit self) -> List<Deal> {
  replace(edit @offers, []).filter(deal => deal.standing is :agreed)
}

// Other players' deals are passed over, so that a refusal can't give them away.
fn Deals.find(self, seat: Seat, proposer: Seat, title: Str) -> Int? {
  @offers.find_where(deal => {
    deal.has_party(seat) and deal.is_live() and deal.proposer == proposer and deal.title == title
  })
}

pub fn no_such_offer() -> Refusal { Refusal("You have no such offer.") }
