// When a phase of the game ends, and what follows it.
part of room

fn Room.finish_bargaining(edit self, seat: Seat, now: MonotonicTime, edit post: Mail) {
  edit play = @play else panic("only a game has phases")
  play.game.finish_bargaining(seat)
  @announce("{@members[seat].name} is ready.", edit post)
  @end_phase_if_all_finished(now, edit post)
}

fn Room.end_phase_if_all_finished(edit self, now: MonotonicTime, edit post: Mail) {
  claim if (old self).is_taking_orders() and old @play is some(play) {
    if have_all_finished(old @members, play.game.players, now) {
      not @is_taking_orders()
    } else {
      identical(self, old self) and post == old post
    }
  }

  play = @play else return
  if have_all_finished(@members, play.game.players, now) { @end_phase(now, edit post) }
}

fn have_all_finished(members: [Member], players: [Player], now: MonotonicTime) -> Bool {
  for seat, member in members {
    if not member.has_left() and not players[seat].has_finished { return false }
  }

  // With nobody connected or waited for, a phase runs its full time.
  is_anyone_awaited(members, now)
}

fn Room.check_deadline(edit self, now: MonotonicTime, edit post: Mail) {
  edit play = @play else return
  if now >= play.countdown.deadline {
    @announce("Time's up.", edit post)
    @end_phase(now, edit post)
  } else if play.countdown.take_warning(now) is some(warning) {
    @announce(warning, edit post)
  }
}

fn Room.end_phase(edit self, now: MonotonicTime, edit post: Mail) {
  // Orders are revealed only once time is up, or everyone who's waited for has sealed theirs.
  proved require @play is some(current)
    and (now >= current.countdown.deadline or every seat, member in @members {
      member.presence is :quit | :cut_off(_, false)
        or (seat < current.game.players.size and current.game.players[seat].has_finished)
    })

  // With nobody connected or waited for, a phase runs its full time.
  proved require @play is some(current)
    and (now >= current.countdown.deadline or any member in @members {
      member.presence is :connected(_)
        or (member.presence is :cut_off(since, true) and now < since + 2m)
    })

  claim if (old self).is_taking_orders() { not @is_taking_orders() }

  claim if (old self).is_taking_orders() {
    @history().last() is some(past) and tells_everyone(post, @members, screen.results(past.report))
  }

  countdown = @next_countdown(now)
  edit play = @play else panic("only a game has phases")
  play.countdown = countdown
  if play.game.phase is :bargaining {
    play.open_orders()
  } else {
    report = play.resolve_turn()
    @announce(screen.results(report), edit post)
  }

  @show_everyone(now, edit post)
  @put_away_finished_game()
}

// The countdown for the phase that follows this one.
fn Room.next_countdown(self, now: MonotonicTime) -> Countdown {
  play = @play else panic("only a game has phases")

  // With nobody there, a game keeps to its schedule, though the timer is always a little late.
  start = if is_anyone_awaited(@members, now) { now } else { play.countdown.deadline }
  Countdown(
    start,
    if play.game.phase is :bargaining { @pace.order_time } else { @pace.bargain_time },
  )
}

// Sends the screens with which a phase begins.
fn Room.show_everyone(self, now: MonotonicTime, edit post: Mail) {
  claim post.size >= (old post).size and post[..(old post).size] == old post

  play = @play else panic("only a game has phases")
  for seat, member in @members {
    member.tell(play.deal_news(seat) + @view(seat, now), edit post)
  }
}

// Its players can still look back at it, but only those who are connected stay in the room.
fn Room.put_away_finished_game(edit self) {
  claim @seated() == (old self).seated() and @history() == (old self).history()
  claim if (old self).waits_when_three_are_ready() { @waits_when_three_are_ready() }

  if @play is some(play) and play.game.phase is :over(_) {
    @last_game = Frozen.of(PastGame { game: play.game, history: play.history, seated: @members })
    @play = none
    @members.retain(member => member.presence is :connected(_))
  }
}
