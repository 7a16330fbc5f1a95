// Private messages and deals, and who hears of them.
part of room

fn Room.check_talk_is_open(self) {
  if @play?.game.phase == :ordering {
    fail Refusal("There's no talking while orders are being given.")
  }
}

fn Room.whisper(self, sender: Str, receiver: Str, message: Str, edit post: Mail) {
  // Nothing is posted to anyone but these two.
  claim every letter in post[(old post).size..] {
    any member in @members {
      member.presence == :connected(letter.client)
        and (member.name == sender or member.name == receiver)
    }
  }

  @check_talk_is_open()
  seat = @find(receiver) else fail Refusal("There's no {receiver} in this room.")
  if @members[seat].presence is not :connected(_) { fail Refusal("{receiver} isn't connected.") }

  @members[seat].tell(labeled("[{sender} to you] ", message), edit post)
  @members[@seat_of(sender)].tell(labeled("[to {receiver}] ", message), edit post)
}

fn Room.negotiate(edit self, seat: Seat, dealing: Dealing, edit post: Mail) {
  // Dealing changes nothing but the deals.
  claim @is_same_but_for_deals(old self)
  claim if fails { identical(self, old self) and post == old post }

  // Only the deal's parties hear of it, and everyone else's deals are as they were.
  claim if succeeds {
    any deal in @deals() {
      @is_about(dealing, seat, deal)
        and goes_to_parties(post[(old post).size..], deal, @members)
        and every other: Seat {
          deal.has_party(other) or @deals_of(other) == (old self).deals_of(other)
        }
    }
  }

  edit play = @play else fail no_game()
  changed = apply_dealing(edit play.deals, play.game, seat, dealing)
  post += letters_about(changed, @members, play.game.players)
}

// Once orders are open, every offer is agreed or has ended, so none can be accepted or declined.
fn apply_dealing(edit deals: Deals, game: Game, seat: Seat, dealing: Dealing) -> Deal {
  claim if succeeds { deals.all().has(result) }
  claim if succeeds {
    every other: Seat {
      result.has_party(other) or deals.involving(other) == (old deals).involving(other)
    }
  }

  match dealing {
    :offer(title, plan) => {
      if game.phase is not :bargaining { fail Refusal("Deals are made only during bargaining.") }
      if first_objection(game.bucket, plan) is some(refusal) { fail refusal }
      deals.offer(seat, title, plan)
    }
    :accept(name, title) => deals.accept(seat, proposer_named(game.players, name), title)
    :decline(name, title) => deals.decline(seat, proposer_named(game.players, name), title)
  }
}

fn proposer_named(players: [Player], name: Str) -> Seat {
  players.find_where(player => player.name == name) else fail no_such_offer()
}

fn letters_about(deal: Deal, members: [Member], players: [Player]) -> Mail {
  claim goes_to_parties(result, deal, members)

  status = deal_lines.status(deal, players)
  var post: Mail = []
  for party in deal.parties() { members[party].tell(status, edit post) }
  post
}
