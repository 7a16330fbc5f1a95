// A room's members: whether each is present, and how mail reaches those who are.
import sha256
import ./mail { ClientId, Letter, Mail }

const reconnect_time = 2m  // how long the others wait for a player who's cut off
const hold_time = 10m      // how long the room stays open for one

// Someone who goes in the middle of a game keeps their seat. One who's cut off is awaited until
// the room is told that they've left, and it's held for them for longer than that.
pub type Presence = connected(ClientId) | cut_off(since: MonotonicTime, is_awaited: Bool) | quit

pub data Member { name: Text, key: Text, presence: Presence, wants_game: Bool = false }

// A player who was cut off still holds the room.
pub fn Member.leave(edit self) {
  @presence = if @presence is :cut_off(since, _) {
    :cut_off(since, is_awaited: false)
  } else {
    :quit
  }
}

pub fn Member.has_left(self) -> Bool { @presence is :quit | :cut_off(_, false) }

// Whether it's time that the others stopped waiting for this member.
pub fn Member.is_overdue(self, now: MonotonicTime) -> Bool {
  @presence is :cut_off(since, true) and now >= since + reconnect_time
}

pub fn Member.holds_room(self, now: MonotonicTime) -> Bool {
  @presence is :cut_off(since, _) and now < since + hold_time
}

// Until when the room has to stay open for this member.
pub spec fn Member.held_until(self) -> MonotonicTime? {
  if @presence is :cut_off(since, _) { since + 10m } else { none }
}

pub fn is_anyone_awaited(members: [Member], now: MonotonicTime) -> Bool {
  members.any(member => not member.has_left() and not member.is_overdue(now))
}

pub fn seat_with_key(members: [Member], name: Str, key: Str) -> Int? {
  members.find_where(member => member.name == name and sha256.constant_time_eq(member.key, key))
}

pub fn Member.tell(self, text: Str, edit post: Mail) {
  if @presence is :connected(client) { post.push(Letter { client, text }) }
}

pub fn letters_to(members: [Member], text: Str) -> Mail {
  claim tells_everyone(result, members, text)

  var post: Mail = []
  for member in members { member.tell(text, edit post) }
  post
}

pub spec fn tells_everyone(post: [Letter], members: [Member], text: Str) -> Bool {
  every member in members {
    if member.presence is :connected(client) {
      any letter in post { letter.client == client and letter.text == text }
    }
  }
}
