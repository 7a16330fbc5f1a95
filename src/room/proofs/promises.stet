// Proves that nobody is held to a deal that they didn't accept, or hears of one that isn't theirs.
part of room

spec fn Room.deals(self) -> [Deal] {
  if @play is some(play) { play.deals.all() } else { [] }
}

// Whether this event is that player's own offer of this very deal, or their acceptance of it.
spec fn Room.is_consent(self, event: Event, seat: Seat, deal: Deal) -> Bool {
  :act(name, :negotiate(dealing)) = event else return false
  @members.get(seat)?.name == name and match dealing {
    :offer(title, plan) =>
      seat == deal.proposer and title == deal.title and is_permutation(deal.terms, plan)
    :accept(proposer, title) => title == deal.title
      and @play is some(play)
      and play.game.players.get(deal.proposer)?.name == proposer
    :decline(_, _) => false
  }
}

// No event changes what was offered, and only a player's own consent counts as their acceptance.
pub fn acceptance_needs_consent(edit room: Room, event: Event, now: MonotonicTime) fails nothing {
  claim every at, deal in room.deals() {
    before = (old room).deals().get(at)
    (if before is some(was) { deal.is_same_offer(was) }) and every seat in deal.accepted_by {
      (before is some(was) and was.accepted_by.has(seat))
        or (old room).is_consent(event, seat, deal)
    }
  }

  proof {
    unfold Room.act
    unfold Room.end_phase_if_all_finished
    unfold Room.check_deadline
    unfold Room.check_wait
    unfold Room.end_phase
    unfold Room.join
    unfold Room.leave
    unfold Room.lose_connection
    unfold Room.ask_for_game
    unfold Room.finish_bargaining
    unfold Room.negotiate
    unfold Room.rejoin
    unfold Room.start_game
    unfold Room.start_or_wait
    unfold apply_dealing
  }

  var post: Mail = []
  _ = room.answer(event, now, edit post)
}

spec fn Room.deals_of(self, seat: Seat) -> [Deal] {
  if @play is some(play) { play.deals.involving(seat) } else { [] }
}

spec fn Room.is_about(self, dealing: Dealing, seat: Seat, deal: Deal) -> Bool {
  match dealing {
    :offer(title, _) => title == deal.title and seat == deal.proposer
    :accept(name, title) | :decline(name, title) => title == deal.title
      and @play is some(play)
      and play.game.players.get(deal.proposer)?.name == name
  }
}

spec fn goes_to_parties(post: [Letter], deal: Deal, members: [Member]) -> Bool {
  every letter in post {
    any seat: Seat {
      deal.has_party(seat) and members.get(seat)?.presence == :connected(letter.client)
    }
  }
}

type Reply = done(Deal) | refused(Refusal)

inline fn reply(edit deals: Deals, game: Game, seat: Seat, dealing: Dealing) -> Reply {
  :done(apply_dealing(edit deals, game, seat, dealing) catch refusal { return :refused(refusal) })
}

// A player's offer, accept or decline gets the same answer, whatever deals the others have.
pub fn answers_hide_others_deals(
  edit one: Deals,
  edit two: Deals,
  game: Game,
  seat: Seat,
  dealing: Dealing,
) -> Bool fails nothing {
  proved require one.involving(seat) == two.involving(seat)
  claim result

  proof {
    unfold apply_dealing
    unfold Deals.offer
    unfold Deals.accept
    unfold Deals.decline
  }

  reply(edit one, game, seat, dealing) == reply(edit two, game, seat, dealing)
}

// Nor do the others' deals, past or present, change a player's screen, or what they're told of
// lapses and verdicts.
pub proof fn screens_hide_others_deals(one: Play, two: Play, seat: Seat, now: MonotonicTime) {
  require identical(one, Play { ..two, deals: one.deals, history: one.history })
  require have_same_verdicts(one.history, two.history, seat)
  require one.deals.involving(seat) == two.deals.involving(seat)

  claim if one.view(seat, now) returns first and two.view(seat, now) returns second {
    first == second
  }

  claim one.deal_news(seat) == two.deal_news(seat)

  screen.board_hides_others_deals(one.game, one.history, two.history, seat)
}
