// The wait for a game, from the first `ready` until the seats are drawn.
part of room

fn Room.ask_for_game(edit self, seat: Seat, now: MonotonicTime, edit post: Mail) {
  proved require @play is none

  if @members[seat].wants_game { fail Refusal("You're already ready.") }
  @members[seat].wants_game = true
  @announce("{@members[seat].name} is ready.", edit post)
  @start_or_wait(now, edit post)
}

// Starts the game, or begins or calls off the wait for it, after a change in who's ready.
fn Room.start_or_wait(edit self, now: MonotonicTime, edit post: Mail) {
  proved require @play is none

  if @members.count(member => member.wants_game) < min_players {
    if @wait is not none {
      @announce("Too few are ready, so the start is off.", edit post)
    }

    @wait = none
  } else if @members.all(member => member.wants_game) {
    @start_game(now, edit post)
  } else if @wait is none {
    @wait = Countdown(now, @pace.ready_time)
    @announce(screen.start_notice(@pace.ready_time), edit post)
  }
}

fn Room.tell_of_wait(self, seat: Seat, now: MonotonicTime, edit post: Mail) {
  wait = @wait else return

  // A wait can outlast its deadline until the timer's next tick.
  @members[seat].tell(screen.start_notice(max(wait.deadline - now, 1s)), edit post)
}

fn Room.check_wait(edit self, now: MonotonicTime, edit post: Mail) -> List<ClientId> {
  edit wait = @wait else return []
  if now < wait.deadline {
    if wait.take_warning(now) is some(warning) { @announce(warning, edit post) }
    return []
  }

  left_out = @members.filter(member => not member.wants_game)
  @members.retain(member => member.wants_game)
  @start_game(now, edit post)

  notices = letters_to(left_out, "The game started without you. Type: join NAME [ROOM]")
  post += notices
  notices.map(letter => letter.client)
}

// The seats aren't quite alike, so they're drawn by lot.
fn Room.start_game(edit self, now: MonotonicTime, edit post: Mail) {
  claim @has_game()
  claim every was in old @members {
    any member in @members { member.name == was.name }
  }

  var rng = random.new(u64(Random.below(Int.max_value())))
  rng.shuffle(edit @members)
  for edit member in @members { member.wants_game = false }
  game = Game(@members.map(member => member.name))
  @wait = none
  @last_game = none
  @play = Play { game, countdown: Countdown(now, @pace.bargain_time) }
  @show_everyone(now, edit post)
}
