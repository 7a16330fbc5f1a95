// A game as its room keeps it, while it's being played and once it's over.
import ./countdown { Countdown }
import ./crab { Seat }
import ./deal { Deals }
import ./deal_lines
import ./game { Game }
import ./history { History, PastTurn, own_verdicts, verdict }
import ./member { Member, seat_with_key }
import ./screen

// A game in progress, the time that's left in its phase, this turn's deals, and what's been told of
// the turns before.
pub data Play { game: Game, countdown: Countdown, deals: Deals = Deals(), history: History = [] }

pub fn Play.open_orders(edit self) {
  @game.open_orders()
  @deals.lapse()
}

// Returns what the room is told of the turn.
pub fn Play.resolve_turn(edit self) -> Text {
  claim @game.phase is not :ordering and @deals.all().is_empty()
  claim @history.last() is some(past)
    and past.report == result
    and @history == old @history + [past]

  // Each agreed deal gets a verdict, on the orders that the turn is resolved from.
  claim @history.last() is some(past)
    and past.verdicts == (old @deals).all()
      .filter(deal => deal.standing is :agreed)
      .map(deal => verdict(deal, (old @game).all_orders(), @game.players))

  outcome = @game.resolve_turn()
  report = screen.report(outcome)
  verdicts = @deals.close().map(deal => verdict(deal, outcome.forces.orders, @game.players))
  @history.push(Frozen.of(PastTurn { report, verdicts }))
  report
}

pub fn Play.view(self, seat: Seat, now: MonotonicTime) -> Text {
  screen.overview(@game, @history, seat, @deals.involving(seat), @countdown.deadline - now)
}

// What became of a player's deals as this phase began.
pub fn Play.deal_news(self, seat: Seat) -> Text {
  if @game.phase is :ordering {
    return deal_lines.lapsed(@deals.involving(seat), @game.players)
  }

  if @history.last() is some(past) { own_verdicts(past.verdicts, seat) } else { "" }
}

// A game that's over, and the members who had its seats, wherever they are now.
pub data PastGame { game: Game, history: History, seated: List<Member> }

// Returns none unless the name and key are those of one of its players.
pub fn PastGame.recap(self, name: Str, key: Str, is_in_room: Bool) -> Text? {
  seat = try seat_with_key(@seated, name, key)
  screen.past_results(@history, seat) + screen.last_overview(@game, @history, seat, is_in_room)
}
