// Puts deals into words, and counts who kept them, for their parties.
import ./crab { Seat }
import ./deal { Deal }
import ./explain { listed }
import ./game { Player }
import ./orders { Orders }

pub fn status(deal: Deal, players: [Player]) -> Text {
  terms = deal.terms.map(term => "{term.crab} {term.order}").join(", ")
  heading(deal, players) + match deal.standing {
    :open => "{terms}. Waiting for {listed(deal.waiting_for().map(seat => players[seat].name))}."
    :agreed => "{terms}. Agreed."
    :declined(party) => "declined by {players[party].name}."
    :lapsed => "lapsed."
  }
}

// The open and agreed deals among these, a line each.
pub fn live(deals: [Deal], players: [Player]) -> Text {
  statuses(deals.filter(deal => deal.is_live()), players)
}

pub fn lapsed(deals: [Deal], players: [Player]) -> Text {
  statuses(deals.filter(deal => deal.standing is :lapsed), players)
}

fn statuses(deals: [Deal], players: [Player]) -> Text {
  deals.map(deal => "{status(deal, players)}\n").join("")
}

// Whether a deal was kept. The fields are private, so it can only be asked about by seat.
pub type Verdict { parties: List<Seat>, breakers: List<Seat>, line: Text }
  claim every seat in @breakers { @parties.has(seat) }

pub spec fn Verdict.has_party(self, seat: Seat) -> Bool { @parties.has(seat) }

pub spec fn Verdict.names(self, seat: Seat) -> Bool { @breakers.has(seat) }

pub fn verdict(deal: Deal, orders: Orders, players: [Player]) -> Verdict {
  claim every seat: Seat { result.parties.has(seat) == deal.has_party(seat) }
  claim every seat: Seat {
    result.names(seat) == any term in deal.terms {
      term.crab.owner == seat and orders.given_to(term.crab) != term.order
    }
  }

  breakers = deal.breakers(orders)
  named = breakers.map(seat => {
    crabs = deal.breaches(seat, orders).map(crab => "{crab}")
    "{players[seat].name} ({crabs.join(", ")})"
  })

  finding = if breakers.is_empty() { "kept" } else { "broken by {listed(named)}" }
  Verdict { parties: deal.parties(), breakers, line: "{heading(deal, players)}{finding}." }
}

// The verdicts on one player's deals, a line each.
pub fn own_verdicts(verdicts: [Verdict], seat: Seat, prefix: Str = "") -> Text {
  verdicts.filter(each => each.parties.has(seat)).map(each => "{prefix}{each.line}\n").join("")
}

// Whether a player was party to this deal, as far as the viewer may know.
pub fn Verdict.counts_for(self, seat: Seat, viewer: Seat) -> Bool {
  @parties.has(viewer) and @parties.has(seat)
}

pub fn Verdict.counts_as_kept(self, seat: Seat, viewer: Seat) -> Bool {
  @counts_for(seat, viewer) and not @breakers.has(seat)
}

fn heading(deal: Deal, players: [Player]) -> Text {
  "Deal {players[deal.proposer].name} {deal.title}: "
}
