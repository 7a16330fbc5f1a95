// The events that this folder's proofs are about. The program calls none of the folder's code.
//
// A proof that follows an event has to `unfold` the functions that the event goes through. The
// lists look alike, but they can't be shared: an `unfold` applies only to the function that it's
// written in, and isn't passed on by a lemma or an inline helper.
part of room

// All that can happen to a room. Add a case for each new way to change one. `tick` is made of
// `leave`, `check_deadline` and `check_wait`.
pub type Event =
  | join(name: Text, key: Text, client: ClientId)
  | rejoin(name: Text, key: Text, client: ClientId)
  | lose_connection(name: Text)
  | leave(name: Text)
  | act(name: Text, action: Action)
  | check_deadline
  | check_wait

type Answer = accepted | rejoined(Arrival) | refused(Refusal) | no_such_seat

inline fn Room.answer(edit self, event: Event, now: MonotonicTime, edit post: Mail) -> Answer {
  {
    match event {
      :join(name, key, client) => @join(name, key, client, now, edit post)
      :rejoin(name, key, client) => return :rejoined(@rejoin(name, key, client, now, edit post))
      :lose_connection(name) => @lose_connection(name, now, edit post)
      :leave(name) => @leave(name, now, edit post)
      :act(name, action) => @act(name, action, now, edit post)
      :check_deadline => @check_deadline(now, edit post)
      :check_wait => _ = @check_wait(now, edit post)
    }
  } catch failure {
    return match failure {
      Refusal(refusal) => :refused(refusal)
      NoSuchSeat(_) => :no_such_seat
    }
  }

  :accepted
}
