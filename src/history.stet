// What a game keeps of its past turns: their results, the verdicts on their deals, and the records
// that those add up to.
import ./crab { Seat }
import ./deal { Deal }
import ./deal_lines { heading }
import ./explain { listed }
import ./game { Player }
import ./orders { Orders }

// Whether a deal was kept. The fields are private, so it can only be asked about by seat.
pub type Verdict { parties: List<Seat>, breakers: List<Seat>, line: Text }
  claim every seat in @breakers { @parties.has(seat) }

pub spec fn Verdict.has_party(self, seat: Seat) -> Bool { @parties.has(seat) }

pub spec fn Verdict.names(self, seat: Seat) -> Bool { @breakers.has(seat) }

pub fn verdict(deal: Deal, orders: Orders, players: [Player]) -> Verdict {
  claim every seat: Seat { result.parties.has(seat) == deal.has_party(seat) }
  claim every seat: Seat {
    result.names(seat) == any term in deal.terms {
      term.crab.owner == seat and orders.given_to(term.crab) != term.order
    }
  }

  breakers = deal.breakers(orders)
  named = breakers.map(seat => {
    crabs = deal.breaches(seat, orders).map(crab => "{crab}")
    "{players[seat].name} ({crabs.join(", ")})"
  })

  finding = if breakers.is_empty() { "kept" } else { "broken by {listed(named)}" }
  Verdict { parties: deal.parties(), breakers, line: "{heading(deal, players)}{finding}." }
}

// The verdicts on one player's deals, a line each.
pub fn own_verdicts(verdicts: [Verdict], seat: Seat, prefix: Str = "") -> Text {
  verdicts.filter(each => each.parties.has(seat)).map(each => "{prefix}{each.line}\n").join("")
}

// What the room was told of a turn, and what the parties were told of its deals.
pub data PastTurn { report: Text, verdicts: List<Verdict> }

pub spec fn PastTurn.told_to(self, seat: Seat) -> [Verdict] {
  @verdicts.filter(each => each.has_party(seat))
}

// Each turn that has been resolved, oldest first. They're frozen because a room is copied whenever
// it changes.
pub type History = List<Frozen<PastTurn>>

// Whether one player was told the same verdicts in each turn of two histories.
pub spec fn have_same_verdicts(one: History, two: History, seat: Seat) -> Bool {
  one.size == two.size and every turn, past in one { past.told_to(seat) == two[turn].told_to(seat) }
}

pub data Record { kept: Int, deals: Int }

// A player's record, in just the deals that the viewer was party to, since the rest are secret.
pub fn record_of(history: History, seat: Seat, viewer: Seat) -> Record {
  // Each deal that the two were party to counts once.
  claim result.deals
    == history.sum(past => past.told_to(viewer).count(each => each.has_party(seat)))

  // A player is blamed just as often as the viewer was told that they broke a deal.
  claim result.deals - result.kept
    == history.sum(past => past.told_to(viewer).count(each => each.names(seat)))

  prove every past in history {
    past.verdicts.count(each => each.counts_for(seat, viewer))
      == past.verdicts.count(each => each.counts_as_kept(seat, viewer))
        + past.told_to(viewer).count(each => each.names(seat))
  }

  Record {
    kept: history.sum(past => past.verdicts.count(each => each.counts_as_kept(seat, viewer))),
    deals: history.sum(past => past.verdicts.count(each => each.counts_for(seat, viewer))),
  }
}

// Whether a player was party to this deal, as far as the viewer may know.
fn Verdict.counts_for(self, seat: Seat, viewer: Seat) -> Bool {
  @parties.has(viewer) and @parties.has(seat)
}

fn Verdict.counts_as_kept(self, seat: Seat, viewer: Seat) -> Bool {
  @counts_for(seat, viewer) and not @breakers.has(seat)
}
