// Puts deals into words for their parties.
import ./deal { Deal }
import ./explain { listed }
import ./game { Player }

pub fn status(deal: Deal, players: [Player]) -> Text {
  terms = deal.terms.map(term => "{term.crab} {term.order}").join(", ")
  heading(deal, players) + match deal.standing {
    :open => "{terms}. Waiting for {listed(deal.waiting_for().map(seat => players[seat].name))}."
    :agreed => "{terms}. Agreed."
    :declined(party) => "declined by {players[party].name}."
    :lapsed => "lapsed."
  }
}

// The open and agreed deals among these, a line each.
pub fn live(deals: [Deal], players: [Player]) -> Text {
  statuses(deals.filter(deal => deal.is_live()), players)
}

pub fn lapsed(deals: [Deal], players: [Player]) -> Text {
  statuses(deals.filter(deal => deal.standing is :lapsed), players)
}

fn statuses(deals: [Deal], players: [Player]) -> Text {
  deals.map(deal => "{status(deal, players)}\n").join("")
}

pub fn heading(deal: Deal, players: [Player]) -> Text {
  "Deal {players[deal.proposer].name} {deal.title}: "
}
