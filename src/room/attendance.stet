// Who is in a room: joining, leaving, being cut off and coming back.
part of room

pub fn Room.join(
  edit self,
  name: Str,
  key: Str,
  client: ClientId,
  now: MonotonicTime,
  edit post: Mail,
) {
  if @play is not none {
    fail Refusal("That room is in the middle of a game. Try another.")
  }

  if @find(name) is not none { fail Refusal("That name is taken.") }
  if @members.size == max_players { fail Refusal("That room is full. Try another.") }

  @members.push(Member { name, key, presence: :connected(client) })
  @announce("{name} joined. {@roll_call()}", edit post)
  @members[@seat_of(name)].tell(
    "A game starts when {min_players} to {max_players} players have all typed: ready",
    edit post,
  )

  @tell_of_wait(@seat_of(name), now, edit post)
}

pub data NoSuchSeat {}

// Where a `rejoin` leaves its client. `replaced` had the seat until now, and is still connected.
pub type Arrival = in_room(replaced: ClientId?) | outside

// A player of the last game who has since lost their place is shown that game, and stays outside.
pub fn Room.rejoin(
  edit self,
  name: Str,
  key: Str,
  client: ClientId,
  now: MonotonicTime,
  edit post: Mail,
) -> Arrival {
  // Only its key takes a seat, and so shows that seat's orders.
  claim if succeeds and result is :in_room(_) {
    any member in old @members { member.name == name and member.key == key }
  }

  // Any other key leaves the room undisturbed, and is shown nothing unless it's a past player's.
  claim if fails { identical(self, old self) and post == old post }
  claim if succeeds and result is :outside {
    identical(self, old self)
      and (every letter in post[(old post).size..] { letter.client == client })
      and @last_game is some(past)
      and any member in past.seated { member.name == name and member.key == key }
  }

  place = seat_with_key(@members, name, key)
  recap = @last_game?.value.recap(name, key, is_in_room: place is not none)
  seat = place else {
    post.push(Letter { client, text: recap else fail NoSuchSeat {} })
    return :outside
  }

  previous = replace(edit @members[seat].presence, :connected(client))
  @announce("{name} is back.", edit post)
  if recap is some(text) { @members[seat].tell(text, edit post) }
  so_far = if @play is some(play) { screen.past_results(play.history, seat) } else { "" }
  @members[seat].tell(so_far + @view(seat, now), edit post)
  @tell_of_wait(seat, now, edit post)

  // A player who had finished this phase may come back to find nobody left to wait for.
  @end_phase_if_all_finished(now, edit post)
  :in_room(if previous is :connected(replaced) { replaced } else { none })
}

pub fn Room.lose_connection(edit self, name: Str, now: MonotonicTime, edit post: Mail) {
  if @play is none { return @leave(name, now, edit post) }
  @members[@seat_of(name)].presence = :cut_off(now, is_awaited: true)
  @announce("{name} was cut off.", edit post)
}

pub fn Room.leave(edit self, name: Str, now: MonotonicTime, edit post: Mail) {
  seat = @seat_of(name)
  if @has_game() {
    @members[seat].leave()
    @announce("{name} left.", edit post)
    @end_phase_if_all_finished(now, edit post)
  } else {
    _ = @members.remove(seat)
    @announce("{name} left.", edit post)
    @start_or_wait(now, edit post)
  }
}

// Whether the room should close, as nobody is in it and it's being held for nobody.
pub fn Room.is_deserted(self, now: MonotonicTime) -> Bool {
  claim every player in @seated() {
    if player.held_until() is some(until) and now < until { not result }
  }

  if @last_game is some(past) and past.seated.any(member => member.holds_room(now)) { return false }
  @members.all(member => member.has_left() and not member.holds_room(now))
}
